// Compares estimates with the real entropy, on streams of many shapes that overflow the meter.

import random { Rng }
import variety { Meter }
import ./plain

const length = 20_000
const capacity = 256
const runs = 16

// Each shape has the most bits that its root-mean-square error may be. The README's typical error
// is about 3 / sqrt(capacity), which is 0.19, and a stream with little variety has to do better.
table Shape         | tolerance: F64 {
  one_key_too_many  | 0.02
  uniform           | 0.19
  cyclic            | 0.19
  sorted_runs       | 0.19
  long_tail         | 0.19
  half_one_key      | 0.19
  two_common_keys   | 0.01
  nearly_constant   | 0.005
  collapses_to_one  | 0.01
  recovers_from_one | 0.19
}

fn key_at(shape: Shape, at: Int, edit rng: Rng) -> Int {
  match shape {
    :one_key_too_many => rng.below(capacity + 1)
    :uniform => rng.below(4000)
    :cyclic => at % 700
    :sorted_runs => at / 20
    :long_tail => (rng.float() * 10.0).exp().to_int_clamped()
    :half_one_key => if rng.chance(0.5) { -1 } else { rng.below(4000) }
    :two_common_keys => if rng.chance(0.95) { -1 - rng.below(2) } else { at }
    :nearly_constant => if rng.chance(0.95) { -1 } else { rng.below(500) }
    :collapses_to_one => if at < 1000 { at } else { -1 }
    :recovers_from_one => if at < length / 3 { -1 } else { rng.below(4000) }
  }
}

// Returns how far each run's estimate is above the real entropy. A run and a position are passed to
// random_number.
fn errors(shape: Shape, random_number: fn(Int, Int) -> u64) -> List<F64> {
  var rng = random.new(Int(shape))
  keys = List.filled_by(length, at => key_at(shape, at, edit rng))
  real = plain.entropy_of(keys)
  List.filled_by(runs, run => {
    var meter = Meter<Int>.new(capacity)
    for at, key in keys { meter.add(key, random_number(run, at)) }
    reading = meter.reading() else panic("keys were added")
    expect not reading.is_exact
    reading.bits - real
  })
}

fn mean(values: [F64]) -> F64 { values.sum() / F64(values.size) }

fn root_mean_square(values: [F64]) -> F64 { mean(values.map(value => value * value)).sqrt() }

test "estimates are close to the real entropy, and lean neither way" {
  shape = each(Shape.all)
  var rng = random.new(2027)
  found = errors(shape, (_, _) => rng.next())
  expect root_mean_square(found) <= shape.tolerance

  // Errors that all had one sign would have a mean near their root mean square.
  expect mean(found).abs() <= 3.0 * root_mean_square(found) / F64(runs).sqrt()
}

test "random numbers that repeat or count up still give a fair sample" {
  shape = each(Shape.cyclic, :long_tail)
  step = each(0, 1)
  expect root_mean_square(errors(shape, (run, at) => u64(run + at * step))) <= shape.tolerance
}

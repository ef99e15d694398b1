// Compares estimates with the real entropy, on streams of many shapes that overflow the meter.

import random { Rng }
import variety { Capacity }
import ./hardest
import ./meters { meter_with }
import ./plain

const length = 20_000

// The smallest capacity at which the README says that an estimate is close.
const smallest_close = 64

// Each shape has the most bits that its root-mean-square error may be, at a capacity of 256 and at
// the smallest close one. A stream with little variety has to do much better than the others.
table Shape         | tolerance: F64 | smallest_tolerance: F64 {
  one_key_too_many  | 0.02           | 0.04
  uniform           | 0.19           | 0.3
  cyclic            | 0.19           | 0.3
  sorted_runs       | 0.19           | 0.3
  long_tail         | 0.19           | 0.6
  half_one_key      | 0.19           | 0.3
  two_common_keys   | 0.01           | 0.04
  nearly_constant   | 0.005          | 0.015
  collapses_to_one  | 0.01           | 0.03
  recovers_from_one | 0.19           | 0.3
  sixty_forty       | 0.005          | 0.02
  late_dominant_key | 0.05           | 0.12
  half_strays       | 0.27           | 0.75
}

fn key_at(shape: Shape, at: Int, capacity: Capacity, edit rng: Rng) -> Int {
  match shape {
    :one_key_too_many => rng.below(capacity + 1)
    :uniform => rng.below(4000)
    :cyclic => at % 700
    :sorted_runs => at / 20
    :long_tail => (rng.float() * 10.0).exp().to_int_clamped()
    :half_one_key => if rng.chance(0.5) { -1 } else { rng.below(4000) }
    :two_common_keys => if rng.chance(0.95) { -1 - rng.below(2) } else { at }
    :nearly_constant => if rng.chance(0.95) { -1 } else { rng.below(500) }
    :collapses_to_one => if at < 1000 { at } else { -1 }
    :recovers_from_one => if at < length / 3 { -1 } else { rng.below(4000) }
    :sixty_forty => if rng.chance(0.6) { -1 } else { rng.below(capacity) }
    :late_dominant_key => if at < length * 45 / 100 { rng.below(2 * capacity) } else { -1 }

    // The extra key is so that there's a common one even at capacity 1.
    :half_strays => hardest.key_at(at, common_keys: capacity / 2 + 1, edit rng)
  }
}

fn keys_of(shape: Shape, capacity: Capacity) -> List<Int> {
  var rng = random.new(Int(shape))
  List.filled_by(length, at => key_at(shape, at, capacity, edit rng))
}

// Returns how far each run's estimate is above the real entropy. A run and a position are passed to
// random_number.
fn errors<K: Key + Ordered + Copy + Owned>(
  keys: [K],
  capacity: Capacity,
  random_number: fn(Int, Int) -> u64,
  runs: Size = 16,
) -> List<F64> {
  real = plain.entropy_of(keys)
  List.filled_by(runs, run => {
    meter = meter_with(keys, capacity, at => random_number(run, at))
    reading = meter.reading() else panic("keys were added")
    expect not reading.is_exact
    reading.bits - real
  })
}

fn mean(values: [F64]) -> F64 { values.sum() / F64(values.size) }

fn root_mean_square(values: [F64]) -> F64 { mean(values.map(value => value * value)).sqrt() }

// The most that the README says a typical error can be.
fn error_limit(keys: [Int], capacity: Capacity) -> F64 {
  F64(keys.size).log2() / (2.0 * F64(capacity).sqrt())
}

test "a meter with just enough room reads the real entropy, and one with less isn't exact" {
  keys = keys_of(each(Shape.all), 256)
  distinct = Set.of(keys).size
  fitting = meter_with(keys, distinct, _ => 0)
  cramped = meter_with(keys, distinct - 1, _ => 0)

  reading = fitting.reading() else panic("keys were added")
  expect reading.is_exact and reading.bits.is_near(plain.entropy_of(keys), 1e-10)
  expect cramped.reading()?.is_exact == false
}

test "estimates are close to the real entropy, and lean neither way" {
  shape = each(Shape.all)
  (capacity, tolerance) = each((256, shape.tolerance), (smallest_close, shape.smallest_tolerance))
  var rng = random.new(2027)
  found = errors(keys_of(shape, capacity), capacity, (_, _) => rng.next())
  expect root_mean_square(found) <= tolerance

  // Errors that all had one sign would have a mean near their root mean square.
  expect mean(found).abs() <= 3.0 * root_mean_square(found) / F64(found.size).sqrt()
}

test "a meter of texts that has overflowed is as close to the real entropy" {
  shape = each(Shape.all)
  keys = keys_of(shape, 256).map(key => "https://shop.example/search?q=café+{key}&page=1")
  var rng = random.new(2027)
  expect root_mean_square(errors(keys, 256, (_, _) => rng.next())) <= shape.tolerance
}

test "even a tiny meter's error is within the README's limit for its capacity" {
  shape = each(Shape.all)
  capacity = each(1, 2, 4, 16)
  var rng = random.new(2027)

  // A tiny meter is either nearly right or far out, so it takes more runs to measure its error.
  keys = keys_of(shape, capacity)
  found = errors(keys, capacity, (_, _) => rng.next(), runs: 64)
  expect root_mean_square(found) <= error_limit(keys, capacity)
}

test "a common key that comes, goes or is replaced doesn't look like a loss of variety" {
  capacity = each(1, 2, 4, 16)
  early_share = each(0.0, 0.6, 0.9)
  (late_key, late_share) = each((-1, 0.0), (-1, 0.3), (-1, 0.9), (-2, 0.9))
  change_at = each(600, 1000, 1600)
  other_keys = each(capacity + 1, Int.max_value())

  var rng = random.new(2027)
  keys = List.filled_by(2000, at => {
    (common, share) = if at < change_at { (-1, early_share) } else { (late_key, late_share) }
    if rng.chance(share) { common } else { rng.below(other_keys) }
  })

  found = errors(keys, capacity, (_, _) => rng.next(), runs: 64)
  expect root_mean_square(found) <= error_limit(keys, capacity)

  // With errors within that limit and no lean, this is at least four standard deviations away.
  expect mean(found) >= -error_limit(keys, capacity) / 2.0
}

test "random numbers that repeat or count up still give a fair sample" {
  shape = each(Shape.cyclic, :long_tail)
  step = each(0, 1)
  found = errors(keys_of(shape, 256), 256, (run, at) => u64(run + at * step))
  expect root_mean_square(found) <= shape.tolerance
}

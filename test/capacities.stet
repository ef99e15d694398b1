// Checks what the README says of each capacity's error, on the hardest shapes that are known and at
// a length that's too slow for a test.

import random { Rng }
import variety { Capacity, Meter }
import ../tests/hardest

const length = 1_000_000
const runs = 40

type Shape = half_strays | long_tail | uniform | nearly_constant

fn key_at(shape: Shape, at: Int, capacity: Capacity, edit rng: Rng) -> Int {
  match shape {
    :half_strays => hardest.key_at(at, common_keys: capacity / 2, edit rng)
    :long_tail => F64(length).pow(rng.float()).to_int_clamped()
    :uniform => rng.below(250_000)
    :nearly_constant => if rng.chance(0.99) { -1 } else { rng.below(10_000) }
  }
}

fn real_entropy(keys: [Int]) -> F64 {
  var counts = Map<Int, Int>()
  for key in keys { counts.increment(key) }
  counts.values().sum(count => F64(count) * (F64(length) / F64(count)).log2()) / F64(length)
}

fn root_mean_square_error(shape: Shape, capacity: Capacity, edit rng: Rng) -> F64 {
  keys = List.filled_by(length, at => key_at(shape, at, capacity, edit rng))
  real = real_entropy(keys)
  var squares = 0.0
  for _ in 0..runs {
    var meter = Meter<Int>.new(capacity)
    for key in keys { meter.add(key, rng.next()) }
    reading = meter.reading() else panic("keys were added")
    if reading.is_exact { panic("each shape has more keys than the meter can hold") }
    squares += (reading.bits - real).powi(2)
  }

  (squares / F64(runs)).sqrt()
}

// From a capacity of 64, an estimate is within a bit. A nearly constant stream's has to be much
// nearer, since its whole entropy is a fifth of a bit.
fn allowed_error(shape: Shape, capacity: Capacity) -> F64 {
  limit = min(F64(length).log2() / (2.0 * F64(capacity).sqrt()), 1.0)
  if shape is :nearly_constant { limit / 100.0 } else { limit }
}

fn main() -> u8 {
  var rng = random.new(1), all_close = true
  for shape in Shape.all {
    for capacity in [64, 256, 4096] {
      error = root_mean_square_error(shape, capacity, edit rng)
      allowed = allowed_error(shape, capacity)
      Console.print("{shape.name} at {capacity}: {error} bits out, where {allowed} is allowed")
      all_close = all_close and error <= allowed
    }
  }

  if all_close { 0 } else { 1 }
}

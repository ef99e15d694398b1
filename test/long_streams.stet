// Runs streams that are far too long for a test, and whose entropy is known from their pattern.

import random
import variety { Meter }

const length = 20_000_000
const capacity = 4096

type Pattern = all_different | cyclic | sorted_runs | nearly_constant

fn key_at(pattern: Pattern, at: Int) -> Int {
  match pattern {
    :all_different => at
    :cyclic => at % 100_000
    :sorted_runs => at / 200
    :nearly_constant => if at % 1000 == 0 { at } else { -1 }
  }
}

// Returns the real entropy, and how far from it an estimate may be.
fn expected(pattern: Pattern) -> (F64, F64) {
  match pattern {
    :all_different => (F64(length).log2(), 1e-9)
    :cyclic | :sorted_runs => (F64(100_000).log2(), 0.1)
    :nearly_constant => (0.001 * F64(length).log2() - 0.999 * F64(0.999).log2(), 1e-5)
  }
}

fn main() -> u8 {
  var rng = random.new(1), all_near = true
  for pattern in Pattern.all {
    start = Clock.monotonic()
    var meter = Meter<Int>.new(capacity)
    for at in 0..length { meter.add(key_at(pattern, at), rng.next()) }
    reading = meter.reading() else panic("keys were added")

    (real, tolerance) = expected(pattern)
    took = Clock.monotonic() - start
    Console.print("{pattern.name}: read {reading.bits} for {real}, in {took}")
    if reading.is_exact or not reading.bits.is_near(real, tolerance) { all_near = false }
  }

  if all_near { 0 } else { 1 }
}

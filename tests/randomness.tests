// Checks what a reading depends on: all of each random number, and nothing but those and the keys.

import random
import variety { DominantKey, Meter }
import ./meters { meter_with }
import ./ranges { OneOfEightKeys, OneToEight }

const long_tail = long_tail_of(2000)

fn long_tail_of(length: Size) -> List<Int> {
  var rng = random.new(1)
  List.filled_by(length, _ => (rng.float() * 7.0).exp().to_int_clamped())
}

// Reads the long tail with a meter that it overflows. A position is passed to random_number.
fn estimate(random_number: fn(Int) -> u64) -> F64 {
  reading = meter_with(long_tail, 32, random_number).reading() else panic("keys were added")
  expect not reading.is_exact
  reading.bits
}

// If some numbers gave the same sample, someone who chooses keys would have fewer to guess.
test "every bit of a random number changes the sample" {
  base = each(u64(0), u64.max_value(), 0x9e37_79b9_7f4a_7c15)
  numbers = [base] + List.filled_by(64, bit => base ^ (u64(1) << bit))
  expect Set.of(numbers.map(number => estimate(_ => number).bits())).size == numbers.size
}

data Step { key: OneOfEightKeys, random_number: u64, is_read: Bool }

test "the same keys and numbers read the same, whether or not they're read on the way" (
  steps: [Step],
  capacity: OneToEight,
) {
  var watched = Meter<Int>.new(capacity)
  for at, step in steps {
    watched.add(step.key, step.random_number)
    if not step.is_read and at < steps.size - 1 { continue }

    keys = steps[..at + 1].map(earlier => Int(earlier.key))
    unread = meter_with(keys, capacity, earlier => steps[earlier].random_number)
    expect watched.reading() == unread.reading()
    expect watched.exact_count(step.key) == unread.exact_count(step.key)
  }
}

test "a long stream reads the same however its keys are spelled, and however often it's read" {
  capacity = each(2, 32)
  var unread = Meter<Int>.new(capacity), watched = Meter<Text>.new(capacity), rng = random.new(1)
  for key in long_tail {
    random_number = rng.next()
    unread.add(key, random_number)
    watched.add("key {key}", random_number)
    expect watched.reading()?.is_exact == unread.is_exact()
  }

  expect not watched.is_exact() and watched.reading() == unread.reading()
}

// These are the package's own answers. They show a change to its draws or its order of arithmetic.
test "known keys and numbers give the same estimates, to the last digit" {
  (capacity, flood_from, bits, dominant) = each(
    (8, 1000, 6.870188722485659, none),
    (64, 1000, 6.788805970918296, none),
    (8, 400, 3.27679114110839, some(DominantKey { key: -1, count: 595 })),
    (64, 400, 3.632215789305228, some(DominantKey { key: -1, count: 600 })),
  )

  keys = List.filled_by(1000, at => if at < flood_from { at * at % 211 } else { -1 })
  meter = meter_with(keys, capacity, at => u64(at))
  expect meter.reading() is some(reading) and reading.bits == bits and not reading.is_exact
  expect meter.dominant_key() == dominant
}

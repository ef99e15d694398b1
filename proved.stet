// Laws about whole streams. This file is only here for its proofs, and users can't import it.

import ./variety { Capacity, Meter, Reading }

// Adds a stream to a new meter, with any random numbers at all.
fn meter_of<K: Key + Copy + Owned>(
  keys: [K],
  random_numbers: [u64],
  capacity: Capacity,
) -> Meter<K> {
  require random_numbers.size == keys.size

  claim result.length == keys.size

  // A meter is exact for just as long as the distinct keys fit, and never gives a wrong count.
  claim result.is_exact() == (distinct_count(keys) <= capacity)
  claim every key: K {
    result.exact_count(key)
      == if result.is_exact() { some(keys.count(other => other == key)) } else { none }
  }

  var meter = Meter<K>.new(capacity)
  for at, key in keys {
    invariant meter.is_exact() == (distinct_count(keys[..at]) <= capacity)
    invariant if meter.is_exact() { meter.kept() == distinct_count(keys[..at]) }
    invariant if meter.is_exact() {
      every other: K {
        meter.counted(other) == keys[..at].count(each => each == other)
      }
    }

    meter.add(key, random_numbers[at])
  }

  meter
}

fn reading_of<K: Key + Copy + Owned>(
  keys: [K],
  random_numbers: [u64],
  capacity: Capacity,
) -> Reading? {
  require random_numbers.size == keys.size

  claim (result is none) == keys.is_empty()

  // A stream of one repeated key reads zero.
  claim if result is some(reading) and every key in keys { key == keys[0] } {
    reading.is_exact and reading.bits == 0.0
  }

  meter = meter_of(keys, random_numbers, capacity)
  prove if keys.size >= 1 and every key in keys { key == keys[0] } {
    meter.exact_count(keys[0]) == keys.size
  }

  meter.reading()
}

// A generic function is only proved for the types that it's called with, so these name them.
pub fn reading_of_ints(keys: [Int], random_numbers: [u64], capacity: Capacity) -> Reading? {
  reading_of(keys, random_numbers, capacity)
}

pub fn reading_of_texts(keys: [Text], random_numbers: [u64], capacity: Capacity) -> Reading? {
  reading_of(keys, random_numbers, capacity)
}

spec fn distinct_count<K: Exact>(keys: [K]) -> Int {
  claim if keys.size >= 1 and every key in keys { key == keys[0] } { result == 1 }

  last = keys.last() else return 0
  earlier = keys[..keys.size - 1]
  distinct_count(earlier) + Int(not earlier.has(last))
}

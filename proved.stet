// Laws about whole streams. This file is only here for its proofs, and users can't import it.

import ./src/logarithms
import ./variety { Capacity, DominantKey, Meter, Reading }

// Adds a stream to a new meter, with any random numbers at all.
fn meter_of<K: Key + Copy + Owned>(
  keys: [K],
  random_numbers: [u64],
  capacity: Capacity,
) -> Meter<K> {
  require random_numbers.size == keys.size

  claim result.length == keys.size

  // A meter is exact for just as long as the distinct keys fit, and never gives a wrong count.
  claim result.is_exact() == (distinct_count(keys) <= capacity)
  claim every key: K {
    result.exact_count(key)
      == if result.is_exact() { some(keys.count(other => other == key)) } else { none }
  }

  // Even a sample never overcounts a key, so one that it finds to be dominant really is.
  claim every key: K { result.counted(key) <= keys.count(other => other == key) }

  var meter = Meter<K>.new(capacity)
  for at, key in keys {
    invariant every other: K {
      meter.counted(other) <= keys[..at].count(each => each == other)
    }

    invariant meter.is_exact() == (distinct_count(keys[..at]) <= capacity)
    invariant if meter.is_exact() { meter.kept() == distinct_count(keys[..at]) }
    invariant if meter.is_exact() {
      every other: K {
        meter.counted(other) == keys[..at].count(each => each == other)
      }
    }

    meter.add(key, random_numbers[at])
  }

  meter
}

fn reading_of<K: Key + Copy + Owned>(
  keys: [K],
  random_numbers: [u64],
  capacity: Capacity,
) -> Reading? {
  require random_numbers.size == keys.size

  // Any stream can be added and read, so long as std's logarithms and powers are in their ranges.
  claim terminates
  claim never panics except [logarithms.in_range]
  claim (result is none) == keys.is_empty()

  meter_of(keys, random_numbers, capacity).reading()
}

fn reading_of_repeats<K: Key + Copy + Owned>(
  key: K,
  random_numbers: [u64],
  capacity: Capacity,
) -> Reading? {
  require random_numbers.size >= 1

  // A stream of one repeated key always has a reading, which is exactly zero bits and one key.
  claim terminates
  claim never panics
  claim result
    == Reading { bits: 0.0, equivalent_keys: 1.0, is_exact: true, length: random_numbers.size }

  meter = meter_of(List.filled(random_numbers.size, key), random_numbers, capacity)
  prove meter.exact_count(key) == random_numbers.size
  meter.reading()
}

fn dominant_key_of<K: Key + Copy + Owned>(
  keys: [K],
  random_numbers: [u64],
  capacity: Capacity,
) -> DominantKey<K>? {
  require random_numbers.size == keys.size

  // A key with half or less is never named, and a count is never too high.
  claim if result is some(named) {
    keys.size < 2 * named.count and named.count <= keys.count(other => other == named.key)
  }

  // While the distinct keys fit, a key with more than half is always named, with its true count.
  claim every key: K {
    if distinct_count(keys) <= capacity and 2 * keys.count(other => other == key) > keys.size {
      result is some(named)
        and named.key == key
        and named.count == keys.count(other => other == key)
    }
  }

  meter_of(keys, random_numbers, capacity).dominant_key()
}

// A generic function is only proved for the types that it's called with, so this names them.
pub fn key_types(ints: [Int], texts: [Text], random_numbers: [u64], capacity: Capacity) {
  _ = reading_of(ints, random_numbers, capacity)
  _ = reading_of(texts, random_numbers, capacity)
  _ = reading_of_repeats(ints[0], random_numbers, capacity)
  _ = reading_of_repeats(texts[0], random_numbers, capacity)
  _ = dominant_key_of(ints, random_numbers, capacity)
  _ = dominant_key_of(texts, random_numbers, capacity)
}

spec fn distinct_count<K: Exact>(keys: [K]) -> Int {
  claim if keys.size >= 1 and every key in keys { key == keys[0] } { result == 1 }

  last = keys.last() else return 0
  earlier = keys[..keys.size - 1]
  distinct_count(earlier) + Int(not earlier.has(last))
}

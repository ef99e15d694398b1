// Laws about whole streams. This file is only here for its proofs, and users can't import it.

import ./variety { Capacity, Meter }

// Adds a stream to a new meter, with any random numbers at all.
pub fn meter_of(keys: [Int], random_numbers: [u64], capacity: Capacity) -> Meter<Int> {
  require random_numbers.size == keys.size

  claim result.length == keys.size

  // A meter is exact for just as long as the distinct keys fit, and never gives a wrong count.
  claim result.is_exact() == (distinct_count(keys) <= capacity)
  claim every key: Int {
    result.exact_count(key)
      == if result.is_exact() { some(keys.count(other => other == key)) } else { none }
  }

  var meter = Meter<Int>.new(capacity)
  for at, key in keys {
    invariant meter.is_exact() == (distinct_count(keys[..at]) <= capacity)
    invariant if meter.is_exact() { meter.kept() == distinct_count(keys[..at]) }
    invariant if meter.is_exact() {
      every other: Int {
        meter.counted(other) == keys[..at].count(each => each == other)
      }
    }

    meter.add(key, random_numbers[at])
  }

  meter
}

pub proof fn one_repeated_key_reads_zero(keys: [Int], random_numbers: [u64], capacity: Capacity) {
  require random_numbers.size == keys.size, keys.size >= 1, every key in keys { key == keys[0] }

  claim if meter_of(keys, random_numbers, capacity) returns meter {
    if meter.reading() returns found {
      meter.exact_count(keys[0]) == keys.size and found is some(reading) and reading.bits == 0.0
    }
  }
}

spec fn distinct_count(keys: [Int]) -> Int {
  claim if keys.size >= 1 and every key in keys { key == keys[0] } { result == 1 }

  last = keys.last() else return 0
  earlier = keys[..keys.size - 1]
  distinct_count(earlier) + Int(not earlier.has(last))
}

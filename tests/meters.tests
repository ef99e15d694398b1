// Helpers that fill a meter from a list of keys.

import random
import variety { Capacity, Meter }

// Each key's position is passed to random_number.
pub fn meter_with<K: Key + Copy + Owned>(
  keys: [K],
  capacity: Capacity,
  random_number: fn(Int) -> u64,
) -> Meter<K> {
  var meter = Meter<K>.new(capacity)
  for at, key in keys { meter.add(key, random_number(at)) }
  meter
}

pub fn meter_of(keys: [Int], capacity: Capacity, seed: Int = 0) -> Meter<Int> {
  var rng = random.new(seed)
  meter_with(keys, capacity, _ => rng.next())
}

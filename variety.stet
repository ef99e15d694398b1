// Measures the entropy of a stream of keys, which is how unpredictable its next key is.

pub module

import ./src/entropy

// The variety of a stream so far.
pub data Reading {
  // The Shannon entropy, from 0 to log2(length).
  bits: F64,
  // How many equally common keys would have the same entropy, from 1 to length.
  equivalent_keys: F64,
  // How many keys were added, including repeats.
  length: Int,
}

// Watches one stream.
pub type Meter<K: Key + Copy + Owned> { counts: Map<K, Int>, pub readonly length: Int }

pub fn Meter.new() -> Meter<K> { Meter { counts: Map(), length: 0 } }

// Adds the stream's next key.
pub fn Meter.add(edit self, key: K) {
  @length += 1
  @counts.increment(key)
}

// Returns the variety of all the keys so far, or none if there haven't been any.
pub fn Meter.reading(self) -> Reading? {
  if @length == 0 { return none }

  bits = entropy.of_counts(@counts.values(), @length)
  Reading { bits, equivalent_keys: entropy.equivalent_keys(bits, @length), length: @length }
}

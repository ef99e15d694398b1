// Estimates the entropy of a stream of keys, which is how unpredictable its next key is, in bounded
// memory.

pub module

import random { Rng }
import ./src/entropy
import ./src/sampling { Rate, Tally, every_position }

// The most keys that a meter keeps at once.
pub type Capacity = Int where it >= 1

// The variety of a stream so far.
pub data Reading {
  // The Shannon entropy, from 0 to log2(length).
  bits: F64,
  // How many equally common keys would have the same entropy, from 1 to length.
  equivalent_keys: F64,
  // Whether this comes from the exact count of every key, and not from a sample.
  is_exact: Bool,
  // How many keys were added, including repeats.
  length: Int,
}

// Watches one stream. It counts every key until there are more distinct keys than its capacity, and
// samples the stream from then on.
pub type Meter<K: Key + Copy + Owned> {
  pub readonly capacity: Capacity,
  pub readonly length: Int,
  rate: Rate,
  tallies: Map<K, Tally>,
}

// Memory is only taken as keys arrive, so a generous capacity costs nothing until it's needed.
pub fn Meter.new(capacity: Capacity) -> Meter<K> {
  Meter { capacity, length: 0, rate: every_position, tallies: Map() }
}

// Adds the stream's next key. Pass a fresh random number with each one. The same keys and numbers
// always give the same readings.
pub fn Meter.add(edit self, key: K, random_number: u64) {
  @length += 1
  if edit @tallies.get(key) is some(tally) {
    tally.count += 1
    return
  }

  // Making room can take many draws, so the caller's number seeds a generator. Mixing in the
  // position keeps the sample fair even if the caller's numbers are small or repeat.
  var rng = random.stream(random_number, @length)
  ticket = sampling.draw_ticket(edit rng)
  while ticket < @rate {
    if @tallies.size < @capacity {
      @tallies[key] = Tally { count: 1, rate: @rate }
      return
    }

    @rate = sampling.lowered(@rate)
    thin_all(edit @tallies, @rate, @length, edit rng)
  }
}

// Whether every key's count is still exact, which it is until the distinct keys no longer fit.
pub fn Meter.is_exact(self) -> Bool { @rate == every_position }

// Returns how many times a key has been added, or none if the counts are no longer exact.
pub fn Meter.exact_count(self, key: K) -> Int? {
  if not @is_exact() { return none }

  @tallies.get(key)?.count else 0
}

// Returns the variety of all the keys so far, or none if there haven't been any. It takes time in
// proportion to the number of keys that are kept.
pub fn Meter.reading(self) -> Reading? {
  if @length == 0 { return none }

  bits = entropy.estimate(@tallies.values(), @length)
  Reading {
    bits,
    equivalent_keys: entropy.equivalent_keys(bits, @length),
    is_exact: @is_exact(),
    length: @length,
  }
}

// Thins the tallies to a lower rate, and forgets the keys that have no picked position left.
fn thin_all<K: Key + Copy + Owned>(
  edit tallies: Map<K, Tally>,
  rate: Rate,
  length: Int,
  edit rng: Rng,
) {
  // A dominant key is spared. In a nearly constant stream, the few positions that it would lose
  // could be as many as all the other keys have.
  for _, edit tally in tallies {
    if not tally.is_dominant(length) { tally.thin(rate, edit rng) }
  }

  tallies.retain((_, tally) => tally.count > 0)
}

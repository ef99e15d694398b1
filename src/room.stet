// Makes room for a new key in a full meter, by thinning its sample.

import random { Rng }
import ./sampling { Rate, Tally, Ticket }

// Lowers the rate until a key gives up its place, or the new key's position is no longer picked.
// Returns whether the new key is to be kept. The length includes that key.
pub fn make_room<K: Key + Copy + Owned>(
  edit tallies: Map<K, Tally>,
  edit rate: Rate,
  ticket: Ticket,
  length: Int,
  edit rng: Rng,
) -> Bool {
  require ticket < rate and length >= 0 and tallies.size >= 1
  proved require are_counted(tallies)

  claim rate < old rate and is_thinned(old tallies, tallies, length)
  claim if result { tallies.size < old tallies.size } else { tallies.size >= 1 }

  capacity = tallies.size
  loop {
    decreases rate
    invariant ticket < rate <= old rate and is_thinned(old tallies, tallies, length)

    rate = sampling.lowered(rate)
    thin_all(edit tallies, rate, length, edit rng)

    // One step can unpick both this position and all of a tiny meter's sample. The key is then kept
    // anyway, since a dominant key by itself says nothing about the others.
    if ticket >= rate and tallies.size >= min(capacity, 2) { return false }
    if tallies.size < capacity { return true }
  }
}

// Thins the tallies to a lower rate, and forgets the keys that have no picked position left.
fn thin_all<K: Key + Copy + Owned>(
  edit tallies: Map<K, Tally>,
  rate: Rate,
  length: Int,
  edit rng: Rng,
) {
  proved require length >= 0 and are_counted(tallies)

  claim is_thinned(old tallies, tallies, length)

  // A dominant key is spared. In a nearly constant stream, the few positions that it would lose
  // could be as many as all the other keys have.
  for _, edit tally in tallies {
    invariant total_count(tallies) <= total_count(old tallies)
    invariant keeps_dominant(old tallies, tallies, length)
    invariant adds_nothing(old tallies, tallies)

    if not tally.is_dominant(length) { tally.thin(rate, edit rng) }
  }

  tallies.retain((_, tally) => tally.count > 0)
}

// The rest of this file is only for claims.

pub spec fn total_count<K: Key>(tallies: Map<K, Tally>) -> Int {
  tallies.values().sum(tally => tally.count)
}

spec fn are_counted<K: Key>(tallies: Map<K, Tally>) -> Bool {
  every _, tally in tallies { tally.count >= 1 }
}

// Thinning only lowers counts and forgets keys, and leaves a dominant key's count alone.
spec fn is_thinned<K: Key>(before: Map<K, Tally>, after: Map<K, Tally>, length: Int) -> Bool {
  after.size <= before.size
    and are_counted(after)
    and total_count(after) <= total_count(before)
    and adds_nothing(before, after)
    and keeps_dominant(before, after, length)
}

spec fn adds_nothing<K: Key>(before: Map<K, Tally>, after: Map<K, Tally>) -> Bool {
  every key, tally in after {
    before.get(key) is some(earlier) and tally.count <= earlier.count
  }
}

spec fn keeps_dominant<K: Key>(before: Map<K, Tally>, after: Map<K, Tally>, length: Int) -> Bool {
  every key, tally in before {
    if 2 * tally.count > length { after.get(key) is some(kept) and kept.count == tally.count }
  }
}

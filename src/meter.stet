// A meter, which measures the variety of a whole stream.

part of variety

// The most keys that a meter keeps at once. Below 64, an estimate can be several bits out.
pub type Capacity = Int where it >= 1

// The variety of a stream so far.
pub data Reading {
  // The Shannon entropy, from 0 to log2(length).
  bits: F64,
  // How many equally common keys would have the same entropy, from 1 to length.
  equivalent_keys: F64,
  // Whether this comes from the exact count of every key, and not from a sample.
  is_exact: Bool,
  // How many keys were added, including repeats.
  length: Int,
}

// A key that's known to be over half of a stream.
pub data DominantKey<K: Owned> {
  key: K,
  // How many times it was added. Once counts aren't exact, this may be too low but never too high.
  count: Int,
}

// Measures one stream. It counts every key until there are more distinct keys than its capacity,
// and samples the stream from then on.
pub type Meter<K: Key + Copy + Owned> {
  pub readonly capacity: Capacity,
  pub readonly length: Int,
  rate: Rate,
  tallies: Map<K, Tally>,
} where length >= 0
  // However long the stream is, no more keys are kept than the caller allowed.
  claim @tallies.size <= @capacity
  claim every _, tally in @tallies { tally.count >= 1 }
  claim total_count(@tallies) <= @length

  // Making room never leaves the meter with nothing to estimate from.
  claim if @length == 0 { @rate == every_position } else { @tallies.size >= 1 }

// Memory is only taken as keys arrive, so a generous capacity costs nothing until it's needed.
pub fn Meter.new(capacity: Capacity) -> Meter<K> {
  claim result.capacity == capacity and result.length == 0 and result.is_exact()
  claim every key: K { result.exact_count(key) == 0 }

  Meter { capacity, length: 0, rate: every_position, tallies: Map() }
}

// Adds the stream's next key. Pass a fresh random number with each one. The same keys and numbers
// always give the same readings.
pub fn Meter.add(edit self, key: K, random_number: u64) {
  spec fits = (old self).counted(key) > 0 or (old self).kept() < old @capacity

  claim terminates
  claim @length == old @length + 1 and @capacity == old @capacity
  claim @is_exact() == ((old self).is_exact() and fits)
  claim if @is_exact() {
    @kept() == (old self).kept() + Int((old self).counted(key) == 0)
  }

  claim if @is_exact() {
    every other: K {
      @counted(other) == (old self).counted(other) + Int(other == key)
    }
  }

  // No key is counted for a position that it didn't have.
  claim every other: K {
    @counted(other) <= (old self).counted(other) + Int(other == key)
  }

  // A key that's known to be over half of the stream loses none of its count.
  claim every other: K {
    if 2 * (old self).counted(other) > @length {
      @counted(other) == (old self).counted(other) + Int(other == key)
    }
  }

  @length += 1
  if edit @tallies.get(key) is some(tally) {
    tally.count += 1
    return
  }

  // Making room can take many draws, so the caller's number seeds a generator. Mixing in the
  // position keeps the sample fair even if the caller's numbers are small or repeat.
  var rng = random.stream(random_number, @length)
  ticket = sampling.draw_ticket(edit rng)
  if ticket >= @rate { return }

  has_room =
    @tallies.size < @capacity or make_room(edit @tallies, edit @rate, ticket, @length, edit rng)
  if has_room { @tallies[key] = Tally { count: 1, rate: @rate } }
}

// Whether every key's count is still exact, which it is until the distinct keys no longer fit.
pub fn Meter.is_exact(self) -> Bool { @rate == every_position }

// Returns how many times a key has been added, or none if the counts are no longer exact.
pub fn Meter.exact_count(self, key: K) -> Int? {
  if not @is_exact() { return none }

  @tallies.get(key)?.count else 0
}

// Returns the variety of all the keys so far, or none if there haven't been any. It takes time in
// proportion to the number of keys that are kept.
pub fn Meter.reading(self) -> Reading? {
  claim terminates
  claim never panics except [logarithms.in_range]
  claim (result is none) == (@length == 0)
  claim if result is some(reading) {
    reading.length == @length
      and reading.is_exact == @is_exact()
      and (reading.bits == 0.0 or 0.0 < reading.bits <= F64(@length).log2())
      and 1.0 <= reading.equivalent_keys <= F64(@length)
  }

  claim every key: K {
    if result is some(reading) and @counted(key) == @length {
      reading.bits == 0.0 and reading.equivalent_keys == 1.0
    }
  }

  if @length == 0 { return none }

  bits = entropy.estimate(@tallies.values(), @length, @rate)
  Reading {
    bits,
    equivalent_keys: entropy.equivalent_keys(bits, @length),
    is_exact: @is_exact(),
    length: @length,
  }
}

// Returns the key that's known to be over half of the stream, if there is one. A meter that isn't
// exact may miss a key that's only just over. It takes time in proportion to the number of keys
// that are kept.
pub fn Meter.dominant_key(self) -> DominantKey<K>? {
  claim terminates
  claim never panics
  claim if result is some(named) {
    named.count == @counted(named.key) and 2 * named.count > @length
  }

  claim every key: K {
    if 2 * @counted(key) > @length { result is some(named) and named.key == key }
  }

  for key, tally in @tallies {
    if tally.is_dominant(@length) { return DominantKey { key, count: tally.count } }
  }

  none
}

// The rest of this file is only for claims.

// How many keys have a tally.
pub spec fn Meter.kept(self) -> Int { @tallies.size }

// How many of a key's occurrences are in its tally.
pub spec fn Meter.counted(self, key: K) -> Int { @tallies.get(key)?.count else 0 }

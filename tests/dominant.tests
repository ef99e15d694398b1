// Checks which key a meter names as dominant, and with what count.

import random { Rng }
import variety { Capacity, DominantKey, Meter }
import ./meters { meter_of }
import ./ranges { OneOfFourKeys, OneToFour }

const common = -1

fn dominant_key_of(keys: [Int], capacity: Capacity, seed: Int) -> DominantKey<Int>? {
  meter_of(keys, capacity, seed).dominant_key()
}

fn different(count: Size) -> List<Int> { List.filled_by(count, at => at) }

test "an empty meter names no key" { expect Meter<Int>.new(64).dominant_key() is none }

test "a key that only comes once the meter has overflowed is named" {
  found = dominant_key_of(different(40_000) + List.filled(60_000, common), 64, each(0..5))
  expect found is some(named) and named.key == common and 50_000 < named.count <= 60_000
}

test "a key with exactly half isn't named, whether it comes first or last" {
  repeats = List.filled(50_000, common)
  keys = if each(true, false) { repeats + different(50_000) } else { different(50_000) + repeats }
  expect dominant_key_of(keys, 64, each(0..5)) is none
}

type Order = first | last | spread | shuffled | leaves_and_returns

// The common key has 60% of the stream. The others all differ, which makes the sample thinnest.
fn sixty_percent(length: Size, order: Order, edit rng: Rng) -> List<Int> {
  var keys = List.filled_by(length, at => {
    is_common = match order {
      :first | :shuffled => at < length * 6 / 10
      :last => at >= length * 4 / 10
      :spread => at % 5 >= 2
      :leaves_and_returns => at < length / 10 or at >= length / 2
    }

    if is_common { common } else { at }
  })

  if order is :shuffled { rng.shuffle(edit keys) }
  keys
}

test "a meter of capacity 64 names a key with 60%, wherever in the stream it is" {
  // The shortest of these is just long enough to overflow.
  length = each(160, 300, 5000)
  var rng = random.new(2027)
  keys = sixty_percent(length, each(Order.all), edit rng)
  for seed in 0..100 {
    named = dominant_key_of(keys, 64, seed) else panic("no key was named")
    expect named.key == common and length / 2 < named.count <= length * 6 / 10
  }
}

test "the named key agrees with a list of all the keys" (
  stream: [(OneOfFourKeys, u64)],
  capacity: OneToFour,
) {
  var meter = Meter<Int>.new(capacity), keys = List<Int>()
  for (key, random_number) in stream {
    meter.add(key, random_number)
    keys.push(key)

    counts = [0, 1, 2, 3].map(asked => keys.count(other => other == asked))
    if meter.dominant_key() is some(named) {
      expect keys.size < 2 * named.count and named.count <= counts[named.key]
      if meter.is_exact() { expect named.count == counts[named.key] }
    } else if meter.is_exact() {
      expect counts.all(count => 2 * count <= keys.size)
    }
  }
}

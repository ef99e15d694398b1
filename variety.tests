import ./tests/meters { meter_of }
import ./tests/plain
import ./tests/ranges { OneOfEightKeys, OneToEight }

fn reading_of(keys: [Int], capacity: Capacity, seed: Int = 0) -> Reading {
  meter_of(keys, capacity, seed).reading() else panic("the stream is empty")
}

test "an empty stream has no reading" { expect Meter<Int>.new(1).reading() is none }

test "four equally common keys are two bits" {
  expect reading_of([1, 2, 3, 4, 4, 3, 2, 1], 4)
    == Reading { bits: 2.0, equivalent_keys: 4.0, is_exact: true, length: 8 }
}

test "one repeated key is zero bits" {
  length = each(1, 2, 3, 1000)
  expect reading_of(List.filled(length, 7), each(1, Int.max_value()))
    == Reading { bits: 0.0, equivalent_keys: 1.0, is_exact: true, length }
}

test "keys that all differ read as much as their number allows, and no more" {
  length = each(1..60)
  reading = reading_of(List.filled_by(length, at => at), each(1, 8, 60))
  expect F64(length).log2() - 1e-12 <= reading.bits <= F64(length).log2()
  expect F64(length) - 1e-9 <= reading.equivalent_keys <= F64(length)
}

test "each reading agrees with a list of all the keys" (
  stream: [(OneOfEightKeys, u64)],
  capacity: OneToEight,
) {
  var meter = Meter<Int>.new(capacity), keys = List<Int>()
  for (key, random_number) in stream {
    meter.add(key, random_number)
    keys.push(key)

    fits = Set.of(keys).size <= capacity
    reading = meter.reading() else panic("a key was added")
    expect reading.is_exact == fits and reading.length == keys.size
    expect meter.tallies.size <= capacity
    expect 0.0 <= reading.bits <= F64(keys.size).log2()
    expect (reading.bits == 0.0) == keys.all(other => other == key)
    expect reading.equivalent_keys.is_near(F64(2).pow(reading.bits), 1e-9)
    if fits { expect reading.bits.is_near(plain.entropy_of(keys), 1e-12) }

    for asked in 0..8 {
      count = keys.count(other => other == asked)
      expect meter.exact_count(asked) == if fits { some(count) } else { none }
    }
  }
}

test "one key among strays that all differ reads its real entropy, however small the meter" {
  keys = List.filled_by(5000, at => if at % 50 == 49 { at } else { 0 })
  reading = reading_of(keys, each(1, 2, 16), seed: each(0..5))
  expect not reading.is_exact and reading.bits.is_near(plain.entropy_of(keys), 1e-12)
}

test "a key that's dominant from the start is never miscounted" (
  strays: [u8],
  capacity: OneToEight,
) {
  keys = [-1] + strays.flat_map(stray => [-1, Int(stray)])
  expect meter_of(keys, capacity).tallies.get(-1)?.count == strays.size + 1
}

test "a key that's no longer dominant gives up its place" {
  keys = List.filled_by(10_000, at => if at < 3 { 0 } else { at })
  expect not meter_of(keys, 2).tallies.has(0)
}

test "a key that has just stopped being dominant doesn't hide the others" {
  // The last key takes the common one down to half of the stream. The rest all differ.
  keys = List.filled_by(1800, at => if at < 1000 and at % 10 != 0 { -1 } else { at })
  meter = meter_of(keys, 1, seed: each(0..20))
  reading = meter.reading() else panic("keys were added")
  expect reading.bits >= plain.entropy_of(keys) - 1e-12

  // Any positions that the common key missed are taken to differ too.
  counted = meter.tallies.get(-1)?.count else panic("the common key is still held")
  as_counted = List.filled_by(keys.size, at => if at < counted { -1 } else { at })
  expect reading.bits.is_near(plain.entropy_of(as_counted), 1e-12)
}

test "making room never leaves a dominant key with no sample of the others" {
  // With no sample, the two rarer keys would be taken to be 800 different ones.
  keys = List.filled_by(2000, at => [0, 0, 1, 0, 1, 0, 2, 0, 1, 0][at % 10])
  for seed in 0..100 {
    meter = meter_of(keys, 2, seed)
    expect meter.tallies.has(0) and meter.tallies.size == 2
    expect meter.reading() is some(reading) and reading.bits.is_near(plain.entropy_of(keys), 2.0)
  }
}

test "a key's own random number decides whether it's sampled, by any of its bytes" {
  meter = meter_of(List.filled_by(256, at => at), 64)
  shift = 8 * each(0..8)
  var picked = 0
  for byte in 0..256 {
    var trial = copy meter
    trial.add(-1, u64(byte) << shift)
    if trial.tallies.has(-1) { picked += 1 }
  }

  // About a quarter should be picked, and this allows four standard deviations.
  expect F64(picked).is_near(256.0 * F64(meter.rate) / F64(every_position), 28.0)
}

test "early and late positions are as likely to be in the sample" {
  keys = List.filled_by(64, at => at)
  var kept_by_quarter = [0; 4]
  for seed in 0..10_000 {
    for key, _ in meter_of(keys, 4, seed).tallies { kept_by_quarter[key / 16] += 1 }
  }

  // Each count has to be within four of its standard deviations.
  mean = F64(kept_by_quarter.sum()) / 4.0
  for kept in kept_by_quarter { expect F64(kept).is_near(mean, 4.0 * mean.sqrt()) }
}

data Route { host: Text, port_number: u16 }

test "a key can be borrowed text or a record" {
  var words = Meter<Text>.new(4), routes = Meter<Route>.new(4)
  for word in "to be or not to be".words() { words.add(word, 0) }
  for port_number in [u16(80), 443] { routes.add(Route { host: "shop", port_number }, 0) }

  expect words.reading() is some(reading) and reading.bits.is_near(1.9182958340544896, 1e-12)
  expect routes.reading()?.bits == 1.0
}

test "a key can be a tuple, and a meter's copy goes its own way" {
  var meter = Meter<(Text, Int)>.new(3)
  for (name, number) in [("a", 1), ("a", 2), ("", 1), ("a", 1)] { meter.add((name, number), 0) }
  expect meter.reading() is some(reading) and reading.bits == 1.5 and reading.is_exact
  expect meter.dominant_key() is none
  expect meter.exact_count(("a", 1)) == 2 and meter.exact_count(("", 1)) == 1
  expect meter.exact_count(("", 2)) == 0

  var copied = copy meter
  copied.add(("b", 1), 0)
  expect not copied.is_exact() and copied.exact_count(("a", 1)) is none
  expect meter.is_exact() and meter.length == 4
}

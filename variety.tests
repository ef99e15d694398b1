import ./plain

fn reading_of(keys: [Int]) -> Reading {
  var meter = Meter<Int>.new()
  for key in keys { meter.add(key) }
  meter.reading() else panic("the stream is empty")
}

test "an empty stream has no reading" { expect Meter<Int>.new().reading() is none }

test "four equally common keys are two bits" {
  expect reading_of([1, 2, 3, 4, 4, 3, 2, 1])
    == Reading { bits: 2.0, equivalent_keys: 4.0, length: 8 }
}

test "one repeated key is zero bits" {
  length = each(1, 2, 3, 1000)
  expect reading_of(List.filled(length, 7)) == Reading { bits: 0.0, equivalent_keys: 1.0, length }
}

test "keys that all differ read as much as their number allows, and no more" {
  length = each(1..60)
  reading = reading_of(List.filled_by(length, at => at))
  expect F64(length).log2() - 1e-12 <= reading.bits <= F64(length).log2()
  expect F64(length) - 1e-9 <= reading.equivalent_keys <= F64(length)
}

// With so few keys, generated streams have plenty of repeats.
type FewKeys = Int where 0 <= it < 8
type Stream = List<FewKeys> where it.size >= 1

test "the entropy is the textbook's" (stream: Stream) {
  keys = stream.map(key => Int(key))
  reading = reading_of(keys)
  expect reading.bits.is_near(plain.entropy_of(keys), 1e-12)
  expect reading.equivalent_keys.is_near(F64(2).pow(plain.entropy_of(keys)), 1e-12)
}

data Route { host: Text, port_number: u16 }

test "a key can be borrowed text or a record" {
  var words = Meter<Text>.new(), routes = Meter<Route>.new()
  for word in "to be or not to be".words() { words.add(word) }
  for port_number in [u16(80), 443] { routes.add(Route { host: "shop", port_number }) }

  expect words.reading() is some(reading) and reading.bits.is_near(1.9182958340544896, 1e-12)
  expect routes.reading()?.bits == 1.0
}

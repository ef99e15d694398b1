// Watches a shop's search terms, a minute at a time, and flags the minutes whose variety is far
// below the first one's. The searches are made up: a bot starts to repeat one term in minute 4, and
// from minute 6 a broken page only sends a few.

import random { Rng }
import variety { Meter, Reading }

const searches_per_minute = 20_000

// Two bits fewer is a quarter as many equivalent keys.
const alarming_drop_bits = 2.0

fn next_search(minute: Int, edit traffic: Rng) -> Text {
  if minute >= 6 { return "category {traffic.below(4)}" }
  if minute >= 4 and traffic.chance(0.9) { return "free tickets" }
  "product {traffic.below(5000)}"
}

// A meter covers all that it's been given, so each minute gets a new one.
fn read_minute(minute: Int, edit traffic: Rng, edit rng: Rng) -> Reading {
  var meter = Meter<Text>.new(1024)
  for _ in 0..searches_per_minute { meter.add(next_search(minute, edit traffic), rng.next()) }
  meter.reading() else panic("every minute has searches")
}

fn describe(reading: Reading) -> Text {
  bits = reading.bits.to_fixed(2).pad_start(5)
  terms = reading.equivalent_keys.to_fixed(0).pad_start(4)
  label = if reading.is_exact { "exact" } else { "estimated" }
  "{bits} bits, like {terms} equally common terms ({label})"
}

fn main() {
  var traffic = random.new(1), rng = random.new(Random.below(Int.max_value()))
  readings = List.filled_by(7, at => read_minute(at + 1, edit traffic, edit rng))
  for at, reading in readings {
    has_dropped = reading.bits < readings[0].bits - alarming_drop_bits
    warning = if has_dropped { "  <- variety lost" } else { "" }
    Console.print("minute {at + 1}: {describe(reading)}{warning}")
  }
}

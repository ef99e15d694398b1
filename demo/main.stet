// Watches a shop's search terms for a loss of variety. The searches are made up: a bot repeats one
// term in windows 5 and 6, and from window 8 a broken page only sends a few.

import random { Rng }
import variety { Reading, Report, Watch }

const window_size = 20_000

// Two bits fewer is a quarter as many equivalent keys.
const alarming_drop_bits = 2.0

fn next_search(window: Int, edit traffic: Rng) -> Text {
  if window >= 8 { return "category {traffic.below(4)}" }
  if 5 <= window <= 6 and traffic.chance(0.9) { return "free tickets" }
  "product {traffic.below(5000)}"
}

fn describe(reading: Reading) -> Text {
  bits = reading.bits.to_fixed(2).pad_start(5)
  terms = reading.equivalent_keys.to_fixed(0).pad_start(4)
  label = if reading.is_exact { "exact" } else { "estimated" }
  "{bits} bits, like {terms} equally common terms ({label})"
}

fn print_report(report: Report<Text>) {
  var line = "window {report.number}: {describe(report.reading)}: "
  line.add(report.verdict.name.replace("_", " "))
  if report.dominant_key is some(dominant) {
    line.add(", with at least {dominant.count} searches for {dominant.key}")
  }

  Console.print(line)
}

fn main() {
  var watch = Watch<Text>.new(capacity: 1024, window_size, history: 3, drop: alarming_drop_bits)
  var traffic = random.new(1), rng = random.new(Random.below(Int.max_value()))
  for at in 0..9 * window_size {
    search = next_search(at / window_size + 1, edit traffic)
    if watch.add(search, rng.next()) is some(report) { print_report(report) }
  }
}

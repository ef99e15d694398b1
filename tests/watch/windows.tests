// Checks how a watch cuts a stream into windows, and what each one reads.

import random { Rng }
import variety { DominantKey, Reading, Report, Verdict, Watch }
import ./letters { add_unfinished, finish }

// Draws the kth key with a chance in proportion to 1/k, given the running totals of those weights.
fn draw_key(totals: [F64], edit rng: Rng) -> Text {
  target = rng.float() * totals[totals.size - 1]
  "key {totals.partition_point(total => total <= target)}"
}

test "each window has its own exact label, and the unfinished one can be read" {
  var watch = Watch<Char>.new(2, window_size: 4, history: 2, drop: 1.0)
  expect watch.unfinished_reading() is none
  expect not finish(edit watch, "abcd").reading.is_exact
  expect watch.unfinished_reading() is none

  add_unfinished(edit watch, "ab")
  one_bit = Reading { bits: 1.0, equivalent_keys: 2.0, is_exact: true, length: 2 }
  expect watch.unfinished_reading() == one_bit

  report = finish(edit watch, "ab")
  expect report.number == 2 and report.reading == Reading { ..one_bit, length: 4 }
}

test "with a window size of 1, each key names itself and no window is lost" {
  var watch = Watch<Char>.new(8, window_size: 1, history: 2, drop: each(1.0, 1e-300))
  for at, key in "abcaab".char_list() {
    report = watch.add(key, 0) else panic("each key is a window")
    expect report.number == at + 1 and report.reading.bits == 0.0
    expect report.dominant_key == DominantKey { key, count: 1 }
    expect report.verdict == if at < 2 { Verdict.learning } else { :steady }
  }
}

test "a long tail's estimates are steady, until one key takes over" {
  set_time_limit(120s)

  var totals: List<F64> = [1.0]
  for k in 2..=100_000 { totals.push(totals[k - 2] + 1.0 / F64(k)) }

  var watch = Watch<Text>.new(1024, window_size: 10_000, history: 5, drop: 1.0)
  var rng = random.new(2027), reports = List<Report<Text>>()
  for at in 0..1_010_000 {
    key = if at >= 1_000_000 and at % 10 != 0 { "x" } else { draw_key(totals, edit rng) }
    if watch.add(key, rng.next()) is some(report) { reports.push(report) }
  }

  expect reports.size == 101
  for at, report in reports[..100] {
    expect report.verdict == if at < 5 { Verdict.learning } else { :steady }
    expect not report.reading.is_exact and report.reading.bits.is_near(10.0, 0.5)
  }

  last = reports[100]
  expect last.number == 101 and last.verdict == :lost and last.reading.bits.is_near(1.3, 0.1)
  expect last.dominant_key is some(named) and named.key == "x" and 5000 < named.count <= 9000
}

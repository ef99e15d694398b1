// Follows a watch through streams whose reports are known. Each letter is a key.

import random { Rng }
import sim
import tasks
import variety { DominantKey, Reading, Report, Verdict, Watch }

fn watch_of(history: Int, drop: F64 = 1.0) -> Watch<Char> {
  Watch<Char>.new(8, window_size: 4, history, drop)
}

fn add_unfinished(edit watch: Watch<Char>, keys: Str) {
  for key in keys.chars { expect watch.add(key, 0) is none }
}

// Adds keys, of which only the last may give a report.
fn finish(edit watch: Watch<Char>, keys: Str) -> Report<Char> {
  add_unfinished(edit watch, keys[..keys.size - 1])
  watch.add(Char(keys[keys.size - 1]), 0) else panic("the last key gave no report")
}

data Window { keys: Str, bits: F64, baseline: F64?, verdict: Verdict, named: (Char, Int)? = none }

fn expect_reports(history: Int, windows: [Window]) {
  var watch = watch_of(history)
  for at, window in windows {
    report = finish(edit watch, window.keys)
    expect report.number == at + 1 and report.reading.is_exact and report.reading.length == 4
    expect report.reading.bits.is_near(window.bits, 1e-12)
    expect report.baseline == window.baseline and report.verdict == window.verdict
    expect report.dominant_key.map(named => (named.key, named.count)) == window.named
  }
}

const aaab_bits = 0.811278124459133

test "a watch learns, loses variety and recovers" {
  expect_reports(history: 3, [
    Window { keys: "abcd", bits: 2.0, baseline: none, verdict: :learning },
    Window { keys: "aabc", bits: 1.5, baseline: none, verdict: :learning },
    Window { keys: "abcd", bits: 2.0, baseline: none, verdict: :learning },
    Window { keys: "aabc", bits: 1.5, baseline: 2.0, verdict: :steady },
    Window { keys: "aaaa", bits: 0.0, baseline: 1.5, verdict: :lost, named: ('a', 4) },
    Window { keys: "aaab", bits: aaab_bits, baseline: 1.5, verdict: :still_lost, named: ('a', 3) },
    Window { keys: "abcd", bits: 2.0, baseline: 1.5, verdict: :recovered },
    Window { keys: "abcd", bits: 2.0, baseline: 2.0, verdict: :steady },
  ])
}

test "a fall of exactly the drop is lost, and one of exactly half is still lost" {
  expect_reports(history: 1, [
    Window { keys: "abcd", bits: 2.0, baseline: none, verdict: :learning },
    Window { keys: "aabb", bits: 1.0, baseline: 2.0, verdict: :lost },
    Window { keys: "aabc", bits: 1.5, baseline: 2.0, verdict: :still_lost },
    Window { keys: "abcd", bits: 2.0, baseline: 2.0, verdict: :recovered },
  ])
}

// Returns the fall from six equally common keys to three, and the verdict on it.
fn halving(window_size: Int, drop: F64) -> (F64, Verdict) {
  var watch = Watch<Char>.new(8, window_size, history: 1, drop)
  _ = finish(edit watch, "abcdef".repeat(window_size / 6))
  report = finish(edit watch, "abc".repeat(window_size / 3))
  baseline = report.baseline else panic("one window fills the history")
  (baseline - report.reading.bits, report.verdict)
}

test "a verdict makes no allowance for rounding" {
  expect halving(window_size: 6, drop: 1.0) == (1.0, :lost)
  expect halving(window_size: 60, drop: 1.0) == (0.9999999999999998, :steady)
  expect halving(window_size: 60, drop: 0.9) == (0.9999999999999998, :lost)
}

test "an even history's baseline is the mean of the middle two" {
  expect_reports(history: 2, [
    Window { keys: "abcd", bits: 2.0, baseline: none, verdict: :learning },
    Window { keys: "aabb", bits: 1.0, baseline: none, verdict: :learning },
    Window { keys: "aabc", bits: 1.5, baseline: 1.5, verdict: :steady },
    Window { keys: "aaab", bits: aaab_bits, baseline: 1.25, verdict: :steady, named: ('a', 3) },
  ])
}

test "a long loss only becomes normal by relearning" {
  var watch = watch_of(history: 1)
  expect finish(edit watch, "abcd").verdict == :learning
  for number in 2..=100_001 {
    report = finish(edit watch, "aaaa")
    expect report.number == number and report.baseline == 2.0
    expect report.verdict == if number == 2 { Verdict.lost } else { :still_lost }
  }

  add_unfinished(edit watch, "aa")
  watch.relearn()
  relearned = finish(edit watch, "aa")
  expect relearned.number == 100_002 and relearned.reading.bits == 0.0
  expect relearned.verdict == :learning and relearned.baseline is none

  next = finish(edit watch, "aaaa")
  expect next.verdict == :steady and next.baseline == 0.0
}

test "each window has its own exact label, and the unfinished one can be read" {
  var watch = Watch<Char>.new(2, window_size: 4, history: 2, drop: 1.0)
  expect watch.unfinished_reading() is none
  expect not finish(edit watch, "abcd").reading.is_exact
  expect watch.unfinished_reading() is none

  add_unfinished(edit watch, "ab")
  one_bit = Reading { bits: 1.0, equivalent_keys: 2.0, is_exact: true, length: 2 }
  expect watch.unfinished_reading() == one_bit

  report = finish(edit watch, "ab")
  expect report.number == 2 and report.reading == Reading { ..one_bit, length: 4 }
}

test "with a window size of 1, each key names itself and no window is lost" {
  var watch = Watch<Char>.new(8, window_size: 1, history: 2, drop: each(1.0, 1e-300))
  for at, key in "abcaab".char_list() {
    report = watch.add(key, 0) else panic("each key is a window")
    expect report.number == at + 1 and report.reading.bits == 0.0
    expect report.dominant_key == DominantKey { key, count: 1 }
    expect report.verdict == if at < 2 { Verdict.learning } else { :steady }
  }
}

// Draws the kth key with a chance in proportion to 1/k, given the running totals of those weights.
fn draw_key(totals: [F64], edit rng: Rng) -> Text {
  target = rng.float() * totals[totals.size - 1]
  "key {totals.partition_point(total => total <= target)}"
}

test "a long tail's estimates are steady, until one key takes over" {
  set_time_limit(120s)

  var totals: List<F64> = [1.0]
  for k in 2..=100_000 { totals.push(totals[k - 2] + 1.0 / F64(k)) }

  var watch = Watch<Text>.new(1024, window_size: 10_000, history: 5, drop: 1.0)
  var rng = random.new(2027), reports = List<Report<Text>>()
  for at in 0..1_010_000 {
    key = if at >= 1_000_000 and at % 10 != 0 { "x" } else { draw_key(totals, edit rng) }
    if watch.add(key, rng.next()) is some(report) { reports.push(report) }
  }

  expect reports.size == 101
  for at, report in reports[..100] {
    expect report.verdict == if at < 5 { Verdict.learning } else { :steady }
    expect not report.reading.is_exact and report.reading.bits.is_near(10.0, 0.5)
  }

  last = reports[100]
  expect last.number == 101 and last.verdict == :lost and last.reading.bits.is_near(1.3, 0.1)
  expect last.dominant_key is some(named) and named.key == "x" and 5000 < named.count <= 9000
}

// A setting that's out of range panics, unless it's a constant, which doesn't compile.
fn is_refused(capacity: Int, window_size: Int, history: Int, drop: F64) -> Bool {
  tasks.isolated(() => { _ = Watch<Int>.new(capacity, window_size, history, drop) }) catch _ {
    return true
  }

  false
}

test "a capacity, a window size or a history under 1 is refused" {
  sim.allow_panics(3)
  bad = each(0, -1)
  expect is_refused(bad, 4, 3, 1.0) and is_refused(8, bad, 3, 1.0) and is_refused(8, 4, bad, 1.0)
}

test "a drop that isn't finite and above zero is refused" {
  sim.allow_panics(1)
  expect is_refused(8, 4, 3, each(0.0, -0.0, -1.0, F64.infinity(), -F64.infinity(), F64.nan()))
}

expect not is_refused(1, 1, 1, F64(0).nextafter(1.0))
expect not is_refused(Int.max_value(), Int.max_value(), Int.max_value(), F64.max_value())

// Adds a whole window, and checks how it's judged.
fn expect_window(edit watch: Watch<Char>, keys: Str, verdict: Verdict, against: F64? = none) {
  report = finish(edit watch, keys)
  expect report.verdict == verdict and report.baseline == against
}

// Returns a watch whose reports on these windows all said that it was learning.
fn watch_after(history: Int, windows: Str, drop: F64 = 1.0) -> Watch<Char> {
  var watch = watch_of(history, drop)
  for keys in windows.words() { expect_window(edit watch, keys, :learning) }
  watch
}

test "each collapse during an alarm is lost, and one recovery ends them all" {
  var watch = watch_after(history: 3, "aabb aabb aabb", drop: 0.9)
  for _ in 0..2 { expect_window(edit watch, "abcd", :steady, against: 1.0) }
  expect_window(edit watch, "aabb", :lost, against: 2.0)
  expect_window(edit watch, "aabb", :still_lost, against: 2.0)
  expect_window(edit watch, "aaaa", :lost, against: 2.0)
  expect_window(edit watch, "aaaa", :still_lost, against: 2.0)
  expect_window(edit watch, "aabb", :still_lost, against: 2.0)
  expect_window(edit watch, "aaaa", :lost, against: 2.0)
  expect_window(edit watch, "abcd", :recovered, against: 2.0)
  expect_window(edit watch, "abcd", :steady, against: 2.0)
}

test "a further loss of exactly the drop is lost again" {
  var watch = watch_after(history: 1, "abcd")
  for keys in ["aabb", "aaaa"] { expect_window(edit watch, keys, :lost, against: 2.0) }
}

test "a further loss makes no allowance for rounding" {
  (drop, verdict) = each((1.0, Verdict.still_lost), (0.9, Verdict.lost))
  var watch = Watch<Char>.new(30, window_size: 60, history: 1, drop)
  expect finish(edit watch, "abcdefghijklmnopqrst".repeat(3)).verdict == :learning
  six_keys = finish(edit watch, "abcdef".repeat(10))
  three_keys = finish(edit watch, "abc".repeat(20))
  expect six_keys.reading.bits - three_keys.reading.bits == 0.9999999999999998
  expect six_keys.verdict == :lost and three_keys.verdict == verdict
}

test "a further loss in steps under the drop is only still lost" {
  var watch = watch_after(history: 1, "abcd")
  expect_window(edit watch, "aabb", :lost, against: 2.0)
  for keys in ["aaab", "aaaa"] { expect_window(edit watch, keys, :still_lost, against: 2.0) }
}

// Returns the verdicts on 30 windows of 500 keys. A crawler adds keys that never recur to windows
// 11 to 13, and window 25 is all one key.
fn verdicts_with_crawler(history: Int) -> List<Verdict> {
  var watch = Watch<Int>.new(1024, window_size: 10_000, history, drop: 1.0)
  var rng = random.new(2027), verdicts = List<Verdict>()
  for window in 1..=30 {
    for at in 0..10_000 {
      is_crawler = 11 <= window <= 13 and at < 3000
      key = if is_crawler { window * 10_000 + at } else if window == 25 { 0 } else { at % 500 }
      if watch.add(key, rng.next()) is some(report) { verdicts.push(report.verdict) }
    }
  }

  verdicts
}

test "an alarm that a crawler caused doesn't hide a collapse" {
  expect verdicts_with_crawler(history: 5) == List.filled_by(30, at => match at + 1 {
    1..=5 => Verdict.learning
    6..=13 => :steady
    14 | 25 => :lost
    else => :still_lost
  })
}

test "a history over twice as long as a crawler's visit only reports the collapse" {
  expect verdicts_with_crawler(history: 7) == List.filled_by(30, at => match at + 1 {
    1..=7 => Verdict.learning
    25 => :lost
    26 => :recovered
    else => :steady
  })
}

test "a smaller drop is used for the window that's unfinished" {
  var watch = watch_after(history: 1, "abcd")
  add_unfinished(edit watch, "aa")
  watch.set_drop(0.4)
  report = finish(edit watch, "bc")
  expect report.number == 2 and report.reading.bits == 1.5 and report.reading.length == 4
  expect report.verdict == :lost and report.baseline == 2.0
  expect_window(edit watch, "abcd", :recovered, against: 2.0)
}

test "a larger drop lets a larger fall pass" {
  var watch = watch_after(history: 1, "abcd")
  watch.set_drop(1.5)
  expect_window(edit watch, "aabb", :steady, against: 2.0)
}

test "a new drop leaves an alarm on, and a larger one doesn't ease its recovery" {
  var watch = watch_after(history: 1, "abcd")
  expect_window(edit watch, "aabb", :lost, against: 2.0)
  watch.set_drop(2.0)
  expect_window(edit watch, "aabb", :still_lost, against: 2.0)
  watch.set_drop(2.5)
  expect_window(edit watch, "aabb", :still_lost, against: 2.0)
}

test "a larger drop doesn't make a loss normal" {
  var watch = watch_after(history: 3, "abcd abcd abcd")
  expect_window(edit watch, "aabb", :lost, against: 2.0)
  watch.set_drop(2.5)
  for _ in 0..2 { expect_window(edit watch, "aabb", :still_lost, against: 2.0) }
  watch.set_drop(1.0)
  expect_window(edit watch, "aabb", :still_lost, against: 2.0)
  expect_window(edit watch, "abcd", :recovered, against: 2.0)
}

test "a larger drop counts for being lost again, and once the alarm has ended" {
  var watch = watch_after(history: 1, "abcd")
  expect_window(edit watch, "aabb", :lost, against: 2.0)
  watch.set_drop(2.5)
  expect_window(edit watch, "aaaa", :still_lost, against: 2.0)
  expect_window(edit watch, "abcd", :recovered, against: 2.0)
  expect_window(edit watch, "aaaa", :steady, against: 2.0)
}

test "a smaller drop makes a recovery harder, until it's changed back" {
  var watch = watch_after(history: 1, "abcd", drop: 1.5)
  expect_window(edit watch, "aaaa", :lost, against: 2.0)
  watch.set_drop(0.8)
  expect_window(edit watch, "aabc", :still_lost, against: 2.0)
  watch.set_drop(1.5)
  expect_window(edit watch, "aabc", :recovered, against: 2.0)
}

test "being lost again keeps the drop that started an alarm, and the next alarm has its own" {
  var watch = watch_after(history: 1, "abcd", drop: 0.4)
  expect_window(edit watch, "aabc", :lost, against: 2.0)
  watch.set_drop(1.2)
  expect_window(edit watch, "aaaa", :lost, against: 2.0)
  expect_window(edit watch, "aabc", :still_lost, against: 2.0)
  if each(true, false) {
    watch.relearn()
    expect_window(edit watch, "abcd", :learning)
  } else {
    expect_window(edit watch, "abcd", :recovered, against: 2.0)
  }

  expect_window(edit watch, "aaaa", :lost, against: 2.0)
  expect_window(edit watch, "aabc", :recovered, against: 2.0)
}

test "relearning keeps the latest drop" {
  var watch = watch_after(history: 1, "abcd")
  watch.set_drop(0.4)
  watch.relearn()
  expect_window(edit watch, "abcd", :learning)
  expect_window(edit watch, "aabc", :lost, against: 2.0)
}

test "a shorter history keeps the newest windows" {
  var watch = watch_after(history: 3, "abcd abcd aabc")
  watch.set_history(1)
  expect_window(edit watch, "aabb", :steady, against: 1.5)
  expect_window(edit watch, "aabb", :steady, against: 1.0)
}

test "a shorter history forgets the rest for good" {
  var watch = watch_after(history: 3, "abcd abcd aabc")
  watch.set_history(1)
  watch.set_history(3)
  expect_window(edit watch, "aabb", :steady, against: 1.5)
  for baseline in [1.25, 1.5, 2.0] { expect_window(edit watch, "abcd", :steady, baseline) }
}

test "a longer history judges by the windows that it has" {
  var watch = watch_after(history: 1, "abcd")
  watch.set_history(3)
  expect_window(edit watch, "aabc", :steady, against: 2.0)
  expect_window(edit watch, "aaaa", :lost, against: 1.75)
  expect_window(edit watch, "abcd", :recovered, against: 1.75)
  expect_window(edit watch, "aabc", :steady, against: 2.0)
}

test "a shorter history brings the end of learning nearer" {
  var watch = watch_after(history: 5, "abcd aabc")
  watch.set_history(3)
  expect_window(edit watch, "abcd", :learning)
  expect_window(edit watch, "abcd", :steady, against: 2.0)
}

test "a shorter history can finish the learning, and a longer one doesn't undo that" {
  var watch = watch_after(history: 5, "abcd aabc")
  watch.set_history(2)
  if each(false, true) { watch.set_history(5) }
  expect_window(edit watch, "abcd", :steady, against: 1.75)
}

test "a longer history makes a watch that's still learning learn for longer" {
  var watch = watch_after(history: 2, "abcd")
  watch.set_history(3)
  for keys in ["aabc", "aabb"] { expect_window(edit watch, keys, :learning) }
  expect_window(edit watch, "abcd", :steady, against: 1.5)
}

test "relearning uses the latest history" {
  var watch = watch_after(history: 1, "abcd")
  watch.set_history(2)
  watch.relearn()
  for keys in ["abcd", "aabc"] { expect_window(edit watch, keys, :learning) }
  report = finish(edit watch, "abcd")
  expect report.number == 4 and report.verdict == :steady and report.baseline == 1.75
}

test "a shorter history doesn't move an alarm's baseline, but still forgets for good" {
  var watch = watch_after(history: 3, "abcd abcd aabc")
  expect_window(edit watch, "aabb", :lost, against: 2.0)
  watch.set_history(1)
  expect_window(edit watch, "aabc", :still_lost, against: 2.0)
  watch.set_history(3)
  expect_window(edit watch, "aabc", :still_lost, against: 2.0)
  expect_window(edit watch, "abcd", :recovered, against: 2.0)
  expect_window(edit watch, "abcd", :steady, against: 1.75)
}

// The next three are limits that the README gives, where the keys can't tell a watch what's right.
test "a new watch learns a loss as normal" {
  var watch = watch_after(history: 3, "abcd abcd abcd", drop: 0.9)
  expect_window(edit watch, "aaaa", :lost, against: 2.0)
  var restarted = watch_after(history: 3, "aaaa aaaa aaaa", drop: 0.9)
  expect_window(edit restarted, "aaaa", :steady, against: 0.0)
}

test "a loss that starts partway through a window slips by one remembered window, but not three" {
  (history, verdict) = each((1, Verdict.steady), (3, Verdict.lost))
  var watch = watch_after(history, "abcd ".repeat(history), drop: 1.5)
  watch.set_history(60)
  expect_window(edit watch, "abaa", :steady, against: 2.0)
  expect finish(edit watch, "aaaa").verdict == verdict
  expect finish(edit watch, "aaaa").verdict == if history == 1 { verdict } else { :still_lost }
}

test "a change of keys starts an alarm at a history of 1, even with relearning" {
  var watch = watch_after(history: 1, "aabb", drop: 0.9)
  add_unfinished(edit watch, "ab")
  if each(false, true) { watch.relearn() }
  expect finish(edit watch, "cd").reading.bits == 2.0
  expect_window(edit watch, "ccdd", :lost, against: 2.0)
}

test "a slow decline raises no alarm" {
  var watch = watch_after(history: 1, "abcd", drop: 0.9)
  expect_window(edit watch, "aabc", :steady, against: 2.0)
  expect_window(edit watch, "aabb", :steady, against: 1.5)
  expect_window(edit watch, "aaab", :steady, against: 1.0)
  report = finish(edit watch, "aaaa")
  expect report.verdict == :steady
  expect report.baseline is some(baseline) and baseline.is_near(aaab_bits, 1e-12)
}

test "a rise in exactly half the history starts an alarm" {
  var watch = watch_after(history: 4, "aabb ".repeat(4), drop: 0.5)
  for _ in 0..2 { expect_window(edit watch, "abcd", :steady, against: 1.0) }
  expect_window(edit watch, "aabb", :lost, against: 1.5)
  expect_window(edit watch, "aabb", :still_lost, against: 1.5)
}

test "a rise in less than half the history doesn't move the baseline" {
  var watch = watch_after(history: 5, "aabb ".repeat(5), drop: 0.5)
  for keys in "abcd abcd aabb aabb".words() {
    expect_window(edit watch, keys, :steady, against: 1.0)
  }
}

test "a recovery above the baseline is remembered" {
  var watch = watch_after(history: 1, "aabb", drop: 0.9)
  expect_window(edit watch, "aaaa", :lost, against: 1.0)
  expect_window(edit watch, "abcd", :recovered, against: 1.0)
  expect_window(edit watch, "aabb", :lost, against: 2.0)
}

test "a smaller drop counts for being lost again" {
  var watch = watch_after(history: 1, "abcd")
  expect_window(edit watch, "aabb", :lost, against: 2.0)
  watch.set_drop(0.1)
  expect_window(edit watch, "aaab", :lost, against: 2.0)
  expect_window(edit watch, "aaab", :still_lost, against: 2.0)
  expect_window(edit watch, "abcd", :recovered, against: 2.0)
}

test "relearning with no alarm on starts the learning again, and the numbering carries on" {
  var watch = watch_of(history: 2, drop: 0.9)
  watch.relearn()
  expect_window(edit watch, "abcd", :learning)
  for _ in 0..2 { watch.relearn() }
  for _ in 0..2 { expect_window(edit watch, "aabb", :learning) }
  report = finish(edit watch, "aaaa")
  expect report.number == 4 and report.verdict == :lost and report.baseline == 1.0
}

fn is_change_refused(change: concurrent fn(edit Watch<Char>)) -> Bool {
  running = watch_after(history: 1, "abcd")
  tasks.isolated(() => {
    var watch = copy running
    change(edit watch)
  }) catch _ {
    return true
  }

  false
}

test "a change to a drop that isn't finite and above zero is refused" {
  sim.allow_panics(1)
  bad = each(0.0, -0.0, -1.0, F64.infinity(), -F64.infinity(), F64.nan())
  expect is_change_refused(watch => watch.set_drop(bad))
}

expect not is_change_refused(watch => watch.set_drop(F64(0).nextafter(1.0)))
expect not is_change_refused(watch => watch.set_drop(F64.max_value()))

test "a change to a history under 1 is refused" {
  sim.allow_panics(1)
  bad = each(0, -1, Int.min_value())
  expect is_change_refused(watch => watch.set_history(bad))
}

expect not is_change_refused(watch => watch.set_history(Int.max_value()))

// Shows what the README says that a watch can miss or mistake, where the keys can't tell it what's
// right.

import random
import variety { Verdict, Watch }
import ./letters { aaab_bits, add_unfinished, expect_window, finish, watch_after }

// Returns the verdicts on 30 windows of 500 keys. A crawler adds keys that never recur to windows
// 11 to 13, and window 25 is all one key.
fn verdicts_with_crawler(history: Int) -> List<Verdict> {
  var watch = Watch<Int>.new(1024, window_size: 10_000, history, drop: 1.0)
  var rng = random.new(2027), verdicts = List<Verdict>()
  for window in 1..=30 {
    for at in 0..10_000 {
      is_crawler = 11 <= window <= 13 and at < 3000
      key = if is_crawler { window * 10_000 + at } else if window == 25 { 0 } else { at % 500 }
      if watch.add(key, rng.next()) is some(report) { verdicts.push(report.verdict) }
    }
  }

  verdicts
}

// A loss that comes in small steps.

test "a slow decline raises no alarm" {
  var watch = watch_after(history: 1, "abcd", drop: 0.9)
  expect_window(edit watch, "aabc", :steady, against: 2.0)
  expect_window(edit watch, "aabb", :steady, against: 1.5)
  expect_window(edit watch, "aaab", :steady, against: 1.0)
  report = finish(edit watch, "aaaa")
  expect report.verdict == :steady
  expect report.baseline is some(baseline) and baseline.is_near(aaab_bits, 1e-12)
}

test "a further loss in steps under the drop is only still lost" {
  var watch = watch_after(history: 1, "abcd")
  expect_window(edit watch, "aabb", :lost, against: 2.0)
  for keys in ["aaab", "aaaa"] { expect_window(edit watch, keys, :still_lost, against: 2.0) }
}

test "a loss that starts partway through a window slips by one remembered window, but not three" {
  (history, verdict) = each((1, Verdict.steady), (3, Verdict.lost))
  var watch = watch_after(history, "abcd ".repeat(history), drop: 1.5)
  watch.set_history(60)
  expect_window(edit watch, "abaa", :steady, against: 2.0)
  expect finish(edit watch, "aaaa").verdict == verdict
  expect finish(edit watch, "aaaa").verdict == if history == 1 { verdict } else { :still_lost }
}

// A passing rise.

test "a rise in exactly half the history starts an alarm" {
  var watch = watch_after(history: 4, "aabb ".repeat(4), drop: 0.5)
  for _ in 0..2 { expect_window(edit watch, "abcd", :steady, against: 1.0) }
  expect_window(edit watch, "aabb", :lost, against: 1.5)
  expect_window(edit watch, "aabb", :still_lost, against: 1.5)
}

test "a rise in less than half the history doesn't move the baseline" {
  var watch = watch_after(history: 5, "aabb ".repeat(5), drop: 0.5)
  for keys in "abcd abcd aabb aabb".words() {
    expect_window(edit watch, keys, :steady, against: 1.0)
  }
}

test "an alarm that a crawler caused doesn't hide a collapse" {
  expect verdicts_with_crawler(history: 5) == List.filled_by(30, at => match at + 1 {
    1..=5 => Verdict.learning
    6..=13 => :steady
    14 | 25 => :lost
    else => :still_lost
  })
}

test "a history over twice as long as a crawler's visit only reports the collapse" {
  expect verdicts_with_crawler(history: 7) == List.filled_by(30, at => match at + 1 {
    1..=7 => Verdict.learning
    25 => :lost
    26 => :recovered
    else => :steady
  })
}

test "a change of keys starts an alarm at a history of 1, even with relearning" {
  var watch = watch_after(history: 1, "aabb", drop: 0.9)
  add_unfinished(edit watch, "ab")
  if each(false, true) { watch.relearn() }
  expect finish(edit watch, "cd").reading.bits == 2.0
  expect_window(edit watch, "ccdd", :lost, against: 2.0)
}

// A loss that's there from the start.

test "a new watch learns a loss as normal" {
  var watch = watch_after(history: 3, "abcd abcd abcd", drop: 0.9)
  expect_window(edit watch, "aaaa", :lost, against: 2.0)
  var restarted = watch_after(history: 3, "aaaa aaaa aaaa", drop: 0.9)
  expect_window(edit restarted, "aaaa", :steady, against: 0.0)
}

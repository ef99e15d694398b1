// Checks the baseline and each verdict, while the settings stay the same.

import variety { Verdict, Watch }
import ./letters { add_unfinished, expect_window, finish, watch_after, watch_of }

// Returns the fall from six equally common keys to three, and the verdict on it.
fn halving(window_size: Int, drop: F64) -> (F64, Verdict) {
  var watch = Watch<Char>.new(8, window_size, history: 1, drop)
  _ = finish(edit watch, "abcdef".repeat(window_size / 6))
  report = finish(edit watch, "abc".repeat(window_size / 3))
  baseline = report.baseline else panic("one window fills the history")
  (baseline - report.reading.bits, report.verdict)
}

// Learning, being lost and recovering.

test "a watch learns, loses variety and recovers" {
  var watch = watch_of(history: 3)
  expect_window(edit watch, "abcd", :learning, number: 1)
  expect_window(edit watch, "aabc", :learning, number: 2)
  expect_window(edit watch, "abcd", :learning, number: 3)
  expect_window(edit watch, "aabc", :steady, against: 2.0, number: 4)
  expect_window(edit watch, "aaaa", :lost, against: 1.5, number: 5)
  expect_window(edit watch, "aaab", :still_lost, against: 1.5, number: 6)
  expect_window(edit watch, "abcd", :recovered, against: 1.5, number: 7)
  expect_window(edit watch, "abcd", :steady, against: 2.0, number: 8)
}

test "an even history's baseline is the mean of the middle two" {
  var watch = watch_of(history: 2)
  expect_window(edit watch, "abcd", :learning, number: 1)
  expect_window(edit watch, "aabb", :learning, number: 2)
  expect_window(edit watch, "aabc", :steady, against: 1.5, number: 3)
  expect_window(edit watch, "aaab", :steady, against: 1.25, number: 4)
}

test "a fall of exactly the drop is lost, and one of exactly half is still lost" {
  var watch = watch_of(history: 1)
  expect_window(edit watch, "abcd", :learning, number: 1)
  expect_window(edit watch, "aabb", :lost, against: 2.0, number: 2)
  expect_window(edit watch, "aabc", :still_lost, against: 2.0, number: 3)
  expect_window(edit watch, "abcd", :recovered, against: 2.0, number: 4)
}

test "a verdict makes no allowance for rounding" {
  expect halving(window_size: 6, drop: 1.0) == (1.0, :lost)
  expect halving(window_size: 60, drop: 1.0) == (0.9999999999999998, :steady)
  expect halving(window_size: 60, drop: 0.9) == (0.9999999999999998, :lost)
}

test "a recovery above the baseline is remembered" {
  var watch = watch_after(history: 1, "aabb", drop: 0.9)
  expect_window(edit watch, "aaaa", :lost, against: 1.0)
  expect_window(edit watch, "abcd", :recovered, against: 1.0)
  expect_window(edit watch, "aabb", :lost, against: 2.0)
}

// Being lost again.

test "each collapse during an alarm is lost, and one recovery ends them all" {
  var watch = watch_after(history: 3, "aabb aabb aabb", drop: 0.9)
  for _ in 0..2 { expect_window(edit watch, "abcd", :steady, against: 1.0) }
  expect_window(edit watch, "aabb", :lost, against: 2.0)
  expect_window(edit watch, "aabb", :still_lost, against: 2.0)
  expect_window(edit watch, "aaaa", :lost, against: 2.0)
  expect_window(edit watch, "aaaa", :still_lost, against: 2.0)
  expect_window(edit watch, "aabb", :still_lost, against: 2.0)
  expect_window(edit watch, "aaaa", :lost, against: 2.0)
  expect_window(edit watch, "abcd", :recovered, against: 2.0)
  expect_window(edit watch, "abcd", :steady, against: 2.0)
}

test "a further loss of exactly the drop is lost again" {
  var watch = watch_after(history: 1, "abcd")
  for keys in ["aabb", "aaaa"] { expect_window(edit watch, keys, :lost, against: 2.0) }
}

test "a further loss makes no allowance for rounding" {
  (drop, verdict) = each((1.0, Verdict.still_lost), (0.9, Verdict.lost))
  var watch = Watch<Char>.new(30, window_size: 60, history: 1, drop)
  expect finish(edit watch, "abcdefghijklmnopqrst".repeat(3)).verdict == :learning
  six_keys = finish(edit watch, "abcdef".repeat(10))
  three_keys = finish(edit watch, "abc".repeat(20))
  expect six_keys.reading.bits - three_keys.reading.bits == 0.9999999999999998
  expect six_keys.verdict == :lost and three_keys.verdict == verdict
}

// Relearning.

test "a long loss only becomes normal by relearning" {
  var watch = watch_of(history: 1)
  expect finish(edit watch, "abcd").verdict == :learning
  for number in 2..=100_001 {
    report = finish(edit watch, "aaaa")
    expect report.number == number and report.baseline == 2.0
    expect report.verdict == if number == 2 { Verdict.lost } else { :still_lost }
  }

  add_unfinished(edit watch, "aa")
  watch.relearn()
  relearned = finish(edit watch, "aa")
  expect relearned.number == 100_002 and relearned.reading.bits == 0.0
  expect relearned.verdict == :learning and relearned.baseline is none

  next = finish(edit watch, "aaaa")
  expect next.verdict == :steady and next.baseline == 0.0
}

test "relearning with no alarm on starts the learning again, and the numbering carries on" {
  var watch = watch_of(history: 2, drop: 0.9)
  watch.relearn()
  expect_window(edit watch, "abcd", :learning)
  for _ in 0..2 { watch.relearn() }
  for _ in 0..2 { expect_window(edit watch, "aabb", :learning) }
  expect_window(edit watch, "aaaa", :lost, against: 1.0, number: 4)
}

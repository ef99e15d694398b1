// Checks what a change of a running watch's drop does.

import ./letters { add_unfinished, expect_window, finish, watch_after }

test "a smaller drop is used for the window that's unfinished" {
  var watch = watch_after(history: 1, "abcd")
  add_unfinished(edit watch, "aa")
  watch.set_drop(0.4)
  report = finish(edit watch, "bc")
  expect report.number == 2 and report.reading.bits == 1.5 and report.reading.length == 4
  expect report.verdict == :lost and report.baseline == 2.0
  expect_window(edit watch, "abcd", :recovered, against: 2.0)
}

test "a larger drop lets a larger fall pass" {
  var watch = watch_after(history: 1, "abcd")
  watch.set_drop(1.5)
  expect_window(edit watch, "aabb", :steady, against: 2.0)
}

test "relearning keeps the latest drop" {
  var watch = watch_after(history: 1, "abcd")
  watch.set_drop(0.4)
  watch.relearn()
  expect_window(edit watch, "abcd", :learning)
  expect_window(edit watch, "aabc", :lost, against: 2.0)
}

// During an alarm.

test "a new drop leaves an alarm on, and a larger one doesn't ease its recovery" {
  var watch = watch_after(history: 1, "abcd")
  expect_window(edit watch, "aabb", :lost, against: 2.0)
  watch.set_drop(2.0)
  expect_window(edit watch, "aabb", :still_lost, against: 2.0)
  watch.set_drop(2.5)
  expect_window(edit watch, "aabb", :still_lost, against: 2.0)
}

test "a larger drop doesn't make a loss normal" {
  var watch = watch_after(history: 3, "abcd abcd abcd")
  expect_window(edit watch, "aabb", :lost, against: 2.0)
  watch.set_drop(2.5)
  for _ in 0..2 { expect_window(edit watch, "aabb", :still_lost, against: 2.0) }
  watch.set_drop(1.0)
  expect_window(edit watch, "aabb", :still_lost, against: 2.0)
  expect_window(edit watch, "abcd", :recovered, against: 2.0)
}

test "a smaller drop makes a recovery harder, until it's changed back" {
  var watch = watch_after(history: 1, "abcd", drop: 1.5)
  expect_window(edit watch, "aaaa", :lost, against: 2.0)
  watch.set_drop(0.8)
  expect_window(edit watch, "aabc", :still_lost, against: 2.0)
  watch.set_drop(1.5)
  expect_window(edit watch, "aabc", :recovered, against: 2.0)
}

test "a larger drop counts for being lost again, and once the alarm has ended" {
  var watch = watch_after(history: 1, "abcd")
  expect_window(edit watch, "aabb", :lost, against: 2.0)
  watch.set_drop(2.5)
  expect_window(edit watch, "aaaa", :still_lost, against: 2.0)
  expect_window(edit watch, "abcd", :recovered, against: 2.0)
  expect_window(edit watch, "aaaa", :steady, against: 2.0)
}

test "a smaller drop counts for being lost again" {
  var watch = watch_after(history: 1, "abcd")
  expect_window(edit watch, "aabb", :lost, against: 2.0)
  watch.set_drop(0.1)
  expect_window(edit watch, "aaab", :lost, against: 2.0)
  expect_window(edit watch, "aaab", :still_lost, against: 2.0)
  expect_window(edit watch, "abcd", :recovered, against: 2.0)
}

test "being lost again keeps the drop that started an alarm, and the next alarm has its own" {
  var watch = watch_after(history: 1, "abcd", drop: 0.4)
  expect_window(edit watch, "aabc", :lost, against: 2.0)
  watch.set_drop(1.2)
  expect_window(edit watch, "aaaa", :lost, against: 2.0)
  expect_window(edit watch, "aabc", :still_lost, against: 2.0)
  if each(true, false) {
    watch.relearn()
    expect_window(edit watch, "abcd", :learning)
  } else {
    expect_window(edit watch, "abcd", :recovered, against: 2.0)
  }

  expect_window(edit watch, "aaaa", :lost, against: 2.0)
  expect_window(edit watch, "aabc", :recovered, against: 2.0)
}

// Checks what a change of a running watch's history does.

import ./letters { expect_window, finish, watch_after }

test "a shorter history keeps the newest windows" {
  var watch = watch_after(history: 3, "abcd abcd aabc")
  watch.set_history(1)
  expect_window(edit watch, "aabb", :steady, against: 1.5)
  expect_window(edit watch, "aabb", :steady, against: 1.0)
}

test "a shorter history forgets the rest for good" {
  var watch = watch_after(history: 3, "abcd abcd aabc")
  watch.set_history(1)
  watch.set_history(3)
  expect_window(edit watch, "aabb", :steady, against: 1.5)
  for baseline in [1.25, 1.5, 2.0] { expect_window(edit watch, "abcd", :steady, baseline) }
}

test "a longer history judges by the windows that it has" {
  var watch = watch_after(history: 1, "abcd")
  watch.set_history(3)
  expect_window(edit watch, "aabc", :steady, against: 2.0)
  expect_window(edit watch, "aaaa", :lost, against: 1.75)
  expect_window(edit watch, "abcd", :recovered, against: 1.75)
  expect_window(edit watch, "aabc", :steady, against: 2.0)
}

// While learning.

test "a shorter history brings the end of learning nearer" {
  var watch = watch_after(history: 5, "abcd aabc")
  watch.set_history(3)
  expect_window(edit watch, "abcd", :learning)
  expect_window(edit watch, "abcd", :steady, against: 2.0)
}

test "a shorter history can finish the learning, and a longer one doesn't undo that" {
  var watch = watch_after(history: 5, "abcd aabc")
  watch.set_history(2)
  if each(false, true) { watch.set_history(5) }
  expect_window(edit watch, "abcd", :steady, against: 1.75)
}

test "a longer history makes a watch that's still learning learn for longer" {
  var watch = watch_after(history: 2, "abcd")
  watch.set_history(3)
  for keys in ["aabc", "aabb"] { expect_window(edit watch, keys, :learning) }
  expect_window(edit watch, "abcd", :steady, against: 1.5)
}

test "relearning uses the latest history" {
  var watch = watch_after(history: 1, "abcd")
  watch.set_history(2)
  watch.relearn()
  for keys in ["abcd", "aabc"] { expect_window(edit watch, keys, :learning) }
  expect_window(edit watch, "abcd", :steady, against: 1.75, number: 4)
}

// During an alarm.

test "a shorter history doesn't move an alarm's baseline, but still forgets for good" {
  var watch = watch_after(history: 3, "abcd abcd aabc")
  expect_window(edit watch, "aabb", :lost, against: 2.0)
  watch.set_history(1)
  expect_window(edit watch, "aabc", :still_lost, against: 2.0)
  watch.set_history(3)
  expect_window(edit watch, "aabc", :still_lost, against: 2.0)
  expect_window(edit watch, "abcd", :recovered, against: 2.0)
  expect_window(edit watch, "abcd", :steady, against: 1.75)
}

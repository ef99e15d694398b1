// Checks that a setting that's out of range panics, on a new watch or a running one. A constant
// that's out of range doesn't compile.

import sim
import tasks
import variety { Watch }
import ./letters { watch_after }

// Makes a watch with these settings, or gives one of them to a running watch.
type Attempt = new(Int, Int, Int, F64) | set_drop(F64) | set_history(Int)

fn is_refused(attempt: Attempt) -> Bool {
  running = watch_after(history: 1, "abcd")
  tasks.isolated(() => {
    var watch = copy running
    match attempt {
      :new(capacity, window_size, history, drop) =>
        _ = Watch<Int>.new(capacity, window_size, history, drop)
      :set_drop(drop) => watch.set_drop(drop)
      :set_history(history) => watch.set_history(history)
    }
  }) catch _ {
    return true
  }

  false
}

test "a capacity, a window size or a history under 1 is refused" {
  sim.allow_panics(4)
  bad = each(0, -1, Int.min_value())
  expect is_refused(:new(bad, 4, 3, 1.0))
  expect is_refused(:new(8, bad, 3, 1.0))
  expect is_refused(:new(8, 4, bad, 1.0)) and is_refused(:set_history(bad))
}

test "a drop that isn't finite and above zero is refused" {
  sim.allow_panics(2)
  bad = each(0.0, -0.0, -1.0, F64.infinity(), -F64.infinity(), F64.nan())
  expect is_refused(:new(8, 4, 3, bad)) and is_refused(:set_drop(bad))
}

test "the smallest and the largest settings are accepted" {
  (count, drop) = each((1, F64(0).nextafter(1.0)), (Int.max_value(), F64.max_value()))
  expect not is_refused(:new(count, count, count, drop))
  expect not is_refused(:set_drop(drop)) and not is_refused(:set_history(count))
}

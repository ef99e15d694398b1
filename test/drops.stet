// Checks the README's drop for each capacity, on the shape that's hardest to estimate. A watch has
// to stay steady while the traffic does, catch a flood of one key, and recover right after it.

import random { Rng }
import variety { Capacity, DropBits, Verdict, Watch }
import ../tests/hardest

const advised_drops = [(64, 5.0), (256, 2.5), (1024, 1.0), (4096, 0.5)]

// A history of 1 has the noisiest baseline.
const history = 1

fn key_at(at: Int, is_flood: Bool, capacity: Capacity, edit rng: Rng) -> Int {
  if is_flood and rng.chance(0.9) { return -1 }
  hardest.key_at(at, common_keys: capacity / 2, edit rng)
}

fn expected_verdict(window: Int, flood_window: Int) -> Verdict {
  if window <= history { return :learning }
  if window == flood_window { return :lost }
  if window == flood_window + 1 { :recovered } else { :steady }
}

fn wrong_verdicts(capacity: Capacity, drop: DropBits, window_size: Int, windows: Int) -> Int {
  var watch = Watch<Int>.new(capacity, window_size, history, drop)
  var rng = random.new(1), right = 0
  flood_window = windows - 1
  for window in 1..=windows {
    for at in 0..window_size {
      key = key_at(at, window == flood_window, capacity, edit rng)
      report = watch.add(key, rng.next()) else continue
      if report.verdict == expected_verdict(window, flood_window) { right += 1 }
    }
  }

  windows - right
}

fn main() -> u8 {
  var all_right = true
  for (capacity, drop) in advised_drops {
    for (window_size, windows) in [(10_000, 1000), (1_000_000, 40)] {
      wrong = wrong_verdicts(capacity, drop, window_size, windows)
      Console.print("capacity {capacity}, {windows} windows of {window_size}: {wrong} wrong")
      all_right = all_right and wrong == 0
    }
  }

  if all_right { 0 } else { 1 }
}

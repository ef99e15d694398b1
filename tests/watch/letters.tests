// Helpers for the tests in this folder, which follow a watch through streams whose reports are
// known. Each letter is a key.

import variety { Report, Verdict, Watch }

pub const aaab_bits = 0.811278124459133

// A window's bits, and its dominant key with that key's count.
fn known_reading(keys: Str) -> (F64, (Char, Int)?) {
  match keys {
    "abcd" => (2.0, none)
    "aabc" => (1.5, none)
    "aabb" | "ccdd" => (1.0, none)
    "aaab" | "abaa" => (aaab_bits, ('a', 3))
    "aaaa" => (0.0, ('a', 4))
    else => panic("{keys} isn't a known window")
  }
}

pub fn watch_of(history: Int, drop: F64 = 1.0) -> Watch<Char> {
  Watch<Char>.new(8, window_size: 4, history, drop)
}

// Returns a watch whose reports on these windows all said that it was learning.
pub fn watch_after(history: Int, windows: Str, drop: F64 = 1.0) -> Watch<Char> {
  var watch = watch_of(history, drop)
  for keys in windows.words() { expect_window(edit watch, keys, :learning) }
  watch
}

pub fn add_unfinished(edit watch: Watch<Char>, keys: Str) {
  for key in keys.chars { expect watch.add(key, 0) is none }
}

// Adds keys, of which only the last may give a report.
pub fn finish(edit watch: Watch<Char>, keys: Str) -> Report<Char> {
  add_unfinished(edit watch, keys[..keys.size - 1])
  watch.add(Char(keys[keys.size - 1]), 0) else panic("the last key gave no report")
}

// Adds a whole window, and checks how it's read and judged. Its number is checked if one is given.
pub fn expect_window(
  edit watch: Watch<Char>,
  keys: Str,
  verdict: Verdict,
  against: F64? = none,
  number: Int? = none,
) {
  report = finish(edit watch, keys)
  expect report.verdict == verdict and report.baseline == against
  if number is not none { expect report.number == number }

  (bits, dominant) = known_reading(keys)
  expect report.reading.is_exact and report.reading.length == 4
  expect report.reading.bits.is_near(bits, 1e-12)
  expect report.dominant_key.map(named => (named.key, named.count)) == dominant
}

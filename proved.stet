// Laws about whole streams. This file is only here for its proofs, and users can't import it.

import ./src/logarithms
import ./variety {
  Capacity, DominantKey, DropBits, History, Meter, Reading, Report, Watch, WindowSize,
}

// The laws of a meter.

// Adds a stream to a new meter, with any random numbers at all.
fn meter_of<K: Key + Copy + Owned>(
  keys: [K],
  random_numbers: [u64],
  capacity: Capacity,
) -> Meter<K> {
  require random_numbers.size == keys.size

  claim result.length == keys.size

  // A meter is exact for just as long as the distinct keys fit, and never gives a wrong count.
  claim result.is_exact() == (distinct_count(keys) <= capacity)
  claim every key: K {
    result.exact_count(key)
      == if result.is_exact() { some(keys.count(other => other == key)) } else { none }
  }

  // Even a sample never overcounts a key, so one that it finds to be dominant really is.
  claim every key: K { result.counted(key) <= keys.count(other => other == key) }

  var meter = Meter<K>.new(capacity)
  for at, key in keys {
    invariant every other: K {
      meter.counted(other) <= keys[..at].count(each => each == other)
    }

    invariant meter.is_exact() == (distinct_count(keys[..at]) <= capacity)
    invariant if meter.is_exact() { meter.kept() == distinct_count(keys[..at]) }
    invariant if meter.is_exact() {
      every other: K {
        meter.counted(other) == keys[..at].count(each => each == other)
      }
    }

    meter.add(key, random_numbers[at])
  }

  meter
}

spec fn distinct_count<K: Exact>(keys: [K]) -> Int {
  claim if keys.size >= 1 and every key in keys { key == keys[0] } { result == 1 }

  last = keys.last() else return 0
  earlier = keys[..keys.size - 1]
  distinct_count(earlier) + Int(not earlier.has(last))
}

fn reading_of<K: Key + Copy + Owned>(
  keys: [K],
  random_numbers: [u64],
  capacity: Capacity,
) -> Reading? {
  require random_numbers.size == keys.size

  // Any stream can be added and read, so long as std's logarithms and powers are in their ranges.
  claim terminates
  claim never panics except [logarithms.in_range]
  claim (result is none) == keys.is_empty()

  meter_of(keys, random_numbers, capacity).reading()
}

fn reading_of_repeats<K: Key + Copy + Owned>(
  key: K,
  random_numbers: [u64],
  capacity: Capacity,
) -> Reading? {
  require random_numbers.size >= 1

  // A stream of one repeated key always has a reading, which is exactly zero bits and one key.
  claim terminates
  claim never panics
  claim result
    == Reading { bits: 0.0, equivalent_keys: 1.0, is_exact: true, length: random_numbers.size }

  meter = meter_of(List.filled(random_numbers.size, key), random_numbers, capacity)
  prove meter.exact_count(key) == random_numbers.size
  meter.reading()
}

fn dominant_key_of<K: Key + Copy + Owned>(
  keys: [K],
  random_numbers: [u64],
  capacity: Capacity,
) -> DominantKey<K>? {
  require random_numbers.size == keys.size

  // A key with half or less is never named, and a count is never too high.
  claim if result is some(named) {
    keys.size < 2 * named.count and named.count <= keys.count(other => other == named.key)
  }

  // While the distinct keys fit, a key with more than half is always named, with its true count.
  claim every key: K {
    if distinct_count(keys) <= capacity and 2 * keys.count(other => other == key) > keys.size {
      result is some(named)
        and named.key == key
        and named.count == keys.count(other => other == key)
    }
  }

  meter_of(keys, random_numbers, capacity).dominant_key()
}

// The laws of a watch.

// Anything that can be done to a running watch, except relearning.
pub type Step<K: Owned> = add(K, u64) | set_drop(DropBits) | set_history(History)

fn take_step<K: Key + Copy + Owned>(edit watch: Watch<K>, step: Step<K>) -> Report<K>? {
  match step {
    :add(key, random_number) => return watch.add(key, random_number)
    :set_drop(drop) => watch.set_drop(drop)
    :set_history(history) => watch.set_history(history)
  }

  none
}

// Takes any steps on a new watch, and returns it with its reports.
fn watch_of<K: Key + Copy + Owned>(
  steps: [Step<K>],
  capacity: Capacity,
  window_size: WindowSize,
  history: History,
  drop: DropBits,
) -> (Watch<K>, List<Report<K>>) {
  claim terminates
  claim never panics except [logarithms.in_range]
  claim keeps_to(result.0, capacity, window_size, latest_history(steps, history))

  // Every key is in a reported window or the unfinished one.
  claim result.1.size * window_size + result.0.meter.length == key_count(steps)
  claim result.0.meter.length < window_size
  claim are_numbered_windows(result.1, window_size)
  claim never_learns_again(result.1)

  var watch = Watch<K>.new(capacity, window_size, history, drop), reports = List<Report<K>>()
  for at, step in steps {
    invariant keeps_to(watch, capacity, window_size, latest_history(steps[..at], history))
    invariant watch.finished_windows == reports.size <= at and watch.meter.length <= at
    invariant reports.size * window_size + watch.meter.length == key_count(steps[..at])
    invariant are_numbered_windows(reports, window_size)
    invariant never_learns_again(reports)
    invariant if reports.last() is some(last) and last.verdict != :learning {
      not watch.judge.is_learning()
    }

    if take_counted_step(edit watch, step) is some(report) { reports.push(report) }
  }

  (watch, reports)
}

// `watch_of` meets this `require`, but the prover needs it spelled out to rule out an overflow.
fn take_counted_step<K: Key + Copy + Owned>(edit watch: Watch<K>, step: Step<K>) -> Report<K>? {
  require watch.finished_windows < Int.max_value()

  claim never panics except [logarithms.in_range]

  take_step(edit watch, step)
}

spec fn key_count<K: Owned>(steps: [Step<K>]) -> Int { steps.count(step => step is :add(_, _)) }

spec fn latest_history<K: Owned>(steps: [Step<K>], first: Int) -> Int {
  last = steps.last() else return first
  if last is :set_history(history) {
    history
  } else {
    latest_history(steps[..steps.size - 1], first)
  }
}

// Whether a watch has these settings, and keeps no more keys or windows than they allow.
spec fn keeps_to<K: Key + Copy + Owned>(
  watch: Watch<K>,
  capacity: Int,
  window_size: Int,
  history: Int,
) -> Bool {
  watch.meter.kept() <= watch.meter.capacity == capacity
    and watch.judge.remembered.size <= watch.judge.history == history
    and watch.window_size == window_size
}

spec fn are_numbered_windows<K: Owned>(reports: [Report<K>], window_size: Int) -> Bool {
  every at, report in reports {
    report.number == at + 1 and report.reading.length == window_size
  }
}

spec fn never_learns_again<K: Owned>(reports: [Report<K>]) -> Bool {
  every at in 1..reports.size {
    if reports[at].verdict == :learning { reports[at - 1].verdict == :learning }
  }
}

// Takes any steps on a watch that has no alarm on, such as one that's new or has just relearned. It
// judges each report during an alarm by what a user knows: the report before it, and the drops.
fn alarms_report_truly<K: Key + Copy + Owned>(
  take watch: Watch<K>,
  steps: [Step<K>],
) -> ProofOnly<Bool> {
  require watch.judge.phase is not :alarmed(_)

  claim result

  var latest_drop = watch.judge.drop, starting_drop = latest_drop, last_lost: Report<K>? = none
  spec var are_true = true
  for step in steps {
    invariant are_true and identical(watch.judge.drop, latest_drop)
    invariant watch.judge.has_alarm() == (last_lost is not none)
    invariant if watch.judge.alarm() is some(alarm) and last_lost is some(before) {
      identical(some(alarm.baseline), before.baseline)
        and identical(alarm.last_bits, before.reading.bits)
        and identical(alarm.starting_drop, starting_drop)
    }

    if step is :set_drop(changed) { latest_drop = changed }
    report = take_step(edit watch, step) else continue
    if last_lost is some(before) {
      spec are_true = are_true
        and follows_loss(before, report, starting_drop, latest_drop)
        and watch.judge.has_alarm() == (report.verdict != :recovered)
    } else {
      starting_drop = latest_drop
    }

    last_lost = if report.verdict is :lost | :still_lost { report } else { none }
  }

  proof_only(are_true)
}

// The laws for the report after one that was lost or still lost.
spec fn follows_loss<K: Owned>(
  before: Report<K>,
  report: Report<K>,
  starting_drop: F64,
  latest_drop: F64,
) -> Bool {
  // A loss never becomes normal by itself.
  is_held = identical(report.baseline, before.baseline)
    and report.verdict is :lost | :still_lost | :recovered

  // An alarm hides no collapse, and repeats `:lost` for nothing less.
  has_collapsed = before.reading.bits - report.reading.bits >= latest_drop

  // It only ends when the variety is back by both drops' measure, and then it always does.
  is_back = report.baseline is some(baseline)
    and 2.0 * (baseline - report.reading.bits) < starting_drop
    and 2.0 * (baseline - report.reading.bits) < latest_drop

  is_held
    and (report.verdict == :lost) == has_collapsed
    and (report.verdict == :recovered) == is_back
}

// Gives the same keys to two copies of a watch, and only changes the settings of one.
fn changes_leave_windows_alone<K: Key + Copy + Owned>(
  watch: Watch<K>,
  steps: [Step<K>],
) -> ProofOnly<Bool> {
  claim result

  var changed = copy watch, unchanged = copy watch
  spec var have_agreed = true
  for step in steps {
    invariant have_agreed and have_same_windows(changed, unchanged)

    report = take_step(edit changed, step)
    :add(key, random_number) = step else continue
    expected = unchanged.add(key, random_number)
    spec have_agreed = have_agreed and are_of_same_window(report, expected)
  }

  reading = changed.unfinished_reading()
  expected_reading = unchanged.unfinished_reading()
  proof_only(have_agreed and identical(reading, expected_reading))
}

// Whether two watches differ in nothing but how they judge their windows.
spec fn have_same_windows<K: Key + Copy + Owned>(first: Watch<K>, second: Watch<K>) -> Bool {
  identical(first.meter, second.meter)
    and first.window_size == second.window_size
    and first.finished_windows == second.finished_windows
}

spec fn are_of_same_window<K: Owned>(first: Report<K>?, second: Report<K>?) -> Bool {
  first?.number == second?.number
    and identical(first?.reading, second?.reading)
    and identical(first?.dominant_key, second?.dominant_key)
}

// Gives the same keys to a new meter, and to a watch that's between windows, whatever it has seen.
fn window_reads_as_new_meter<K: Key + Copy + Owned>(
  take watch: Watch<K>,
  keys: [K],
  random_numbers: [u64],
) -> ProofOnly<Bool> {
  require watch.meter.length == 0 and random_numbers.size == keys.size == watch.window_size

  claim result

  var meter = Meter<K>.new(watch.meter.capacity)
  for at, key in keys {
    invariant identical(watch.meter, meter) and meter.length == at

    meter.add(key, random_numbers[at])
    if watch.add(key, random_numbers[at]) is some(report) {
      return proof_only(
        at == keys.size - 1
          and identical(some(report.reading), meter.reading())
          and identical(report.dominant_key, meter.dominant_key())
      )
    }
  }

  proof_only(false)
}

// The types of key that all of this is proved for.

// A generic function is only proved for the types that it's called with, so this names them.
pub fn key_types(ints: Inputs<Int>, texts: Inputs<Text>) {
  call_all(ints)
  call_all(texts)
}

pub data Inputs<K: Key + Copy + Owned> {
  keys: List<K>,
  random_numbers: List<u64>,
  steps: List<Step<K>>,
  capacity: Capacity,
  window_size: WindowSize,
  history: History,
  drop: DropBits,
  watch: Watch<K>,
}

// Calls each law, and each method that no law calls. This never runs, and the order doesn't matter,
// since each is proved for all the arguments that meet its own `require`.
fn call_all<K: Key + Copy + Owned>(inputs: Inputs<K>) {
  Inputs { keys, random_numbers, steps, capacity, window_size, history, drop, watch } = inputs
  _ = reading_of(keys, random_numbers, capacity)
  _ = reading_of_repeats(keys[0], random_numbers, capacity)
  _ = dominant_key_of(keys, random_numbers, capacity)
  _ = alarms_report_truly(watch, steps)
  _ = changes_leave_windows_alone(watch, steps)
  _ = window_reads_as_new_meter(watch, keys, random_numbers)

  var (running, _) = watch_of(steps, capacity, window_size, history, drop)
  running.relearn()
}

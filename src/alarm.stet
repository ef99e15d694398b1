// Judges each window's bits against those of the windows before it.

// How many windows are remembered.
pub type History = Int where it >= 1

// The fall in bits that starts an alarm.
pub type DropBits = F64 where it.is_finite() and it > 0.0

pub type Verdict = learning | steady | lost | still_lost | recovered

// What an alarm holds while it's on.
pub data Loss {
  // What the first lost window was judged against.
  baseline: F64,
  // The drop that it was judged by.
  starting_drop: DropBits,
  // The bits of the latest window.
  last_bits: F64,
}

pub type Phase = learning | watching | holding(Loss)

pub type Alarm {
  pub readonly history: History,
  pub readonly drop: DropBits,
  // The bits of the latest windows that weren't lost, oldest first.
  pub readonly remembered: List<F64>,
  pub readonly phase: Phase,
}
  // However many windows there have been, no more are remembered than the history.
  claim @remembered.size <= @history
  claim if @phase is :learning { @remembered.size < @history } else { @remembered.size >= 1 }
  claim if @phase is :holding(loss) { 0.0 <= loss.last_bits <= loss.baseline <= 64.0 }
  claim every bits in @remembered { 0.0 <= bits <= 64.0 }

pub fn Alarm.new(history: History, drop: DropBits) -> Alarm {
  Alarm { history, drop, remembered: [], phase: :learning }
}

pub fn Alarm.is_on(self) -> Bool { @phase is :holding(_) }

// Returns what the next window will be judged against, or none while it's still learning.
pub fn Alarm.baseline(self) -> F64? {
  claim (result is none) == (@phase is :learning)
  claim if result is some(baseline) { 0.0 <= baseline <= 64.0 }
  claim if result is some(baseline) and not @is_on() { is_median(baseline, @remembered) }

  match @phase {
    :learning => none
    :watching => median(@remembered)
    :holding(loss) => loss.baseline
  }
}

// Judges the next window, and returns the baseline that it was judged against, with the verdict.
pub fn Alarm.judge(edit self, bits: F64) -> (F64?, Verdict) {
  proved require 0.0 <= bits <= 64.0

  claim judged(old self, self, bits, result.0, result.1)
  claim if (old self).uses_whole_history() { @uses_whole_history() }
  claim if result.0 is some(baseline) and bits >= baseline { not @is_on() }

  baseline = @baseline() else {
    @remembered.push(bits)
    if @remembered.size == @history { @phase = :watching }
    return (none, :learning)
  }

  verdict = if @phase is :holding(loss) {
    loss.verdict_on(bits, @drop)
  } else {
    verdict_on(baseline - bits, @drop)
  }

  // If a lost window were remembered, a long loss would become the baseline.
  if verdict is :lost | :still_lost {
    starting_drop = if @phase is :holding(loss) { loss.starting_drop } else { @drop }
    @phase = :holding(Loss { baseline, starting_drop, last_bits: bits })
  } else {
    @phase = :watching
    if @remembered.size == @history { @remembered.remove(0) }
    @remembered.push(bits)
  }

  (baseline, verdict)
}

// Whether its baseline, if it has one, is the median of a full history. Only a change of history
// can make this false.
pub spec fn Alarm.uses_whole_history(self) -> Bool {
  if @baseline() is some(baseline) {
    @remembered.size == @history and is_median(baseline, @remembered)
  }
}

// The rules for one window, given the alarm as it was before and after.
pub spec fn judged(
  before: Alarm,
  after: Alarm,
  bits: F64,
  baseline: F64?,
  verdict: Verdict,
) -> Bool {
  is_earned = if before.phase is :holding(loss) {
    twice_fall = 2.0 * (loss.baseline - bits)
    verdict is :lost | :still_lost | :recovered
      and (verdict == :lost) == (loss.last_bits - bits >= before.drop)
      and (verdict == :recovered) == (twice_fall < loss.starting_drop and twice_fall < before.drop)
  } else if baseline is some(normal) {
    verdict is :steady | :lost and (verdict == :lost) == (normal - bits >= before.drop)
  } else {
    verdict == :learning
  }

  is_remembered_rightly = match verdict {
    :learning => identical(after.remembered, before.remembered + [bits])
    :steady | :recovered =>
      identical(after.remembered, newest(before.remembered + [bits], before.history))
    :lost | :still_lost => identical(after.remembered, before.remembered)
  }

  starting_drop = if before.phase is :holding(loss) { loss.starting_drop } else { before.drop }
  is_held_rightly = if after.phase is :holding(loss) {
    identical(some(loss.baseline), baseline)
      and identical(loss.starting_drop, starting_drop)
      and identical(loss.last_bits, bits)
  } else {
    true
  }

  identical(baseline, before.baseline())
    and is_earned
    and is_remembered_rightly
    and (after.phase is :learning)
      == (verdict == :learning and after.remembered.size < before.history)
    and is_held_rightly
    and after.is_on() == (verdict == :lost or verdict == :still_lost)
    and after.history == before.history
    and after.drop == before.drop
}

pub fn Alarm.set_drop(edit self, drop: DropBits) { @drop = drop }

// An alarm that's on keeps its baseline, even if the windows that it came from are forgotten.
// Otherwise a shorter history could lower the baseline, and a loss would seem to have recovered.
pub fn Alarm.set_history(edit self, history: History) {
  @history = history
  if @remembered.size > history { @remembered.remove_range(0, @remembered.size - history) }
  if @phase is :learning and @remembered.size == history { @phase = :watching }
}

pub fn Alarm.relearn(edit self) {
  @remembered.clear()
  @phase = :learning
}

// Judges a window while no alarm is on.
fn verdict_on(fall: F64, drop: DropBits) -> Verdict {
  if fall >= drop { :lost } else { :steady }
}

// Judges a window during an alarm.
fn Loss.verdict_on(self, bits: F64, drop: DropBits) -> Verdict {
  if @last_bits - bits >= drop { return :lost }

  // By the latest drop alone, raising it would end the alarm with the traffic no better.
  smaller_drop = min(@starting_drop, drop)

  // Doubling the fall is exact, where halving the very smallest drops would round.
  if 2.0 * (@baseline - bits) < smaller_drop { :recovered } else { :still_lost }
}

fn median(values: [F64]) -> F64 {
  proved require values.size >= 1 and every value in values { 0.0 <= value <= 64.0 }

  claim is_median(result, values)

  in_order = values.sorted()
  upper = in_order[values.size / 2]
  if values.size % 2 == 1 { upper } else { (in_order[values.size / 2 - 1] + upper) / 2.0 }
}

spec fn is_median(middle: F64, values: [F64]) -> Bool {
  in_order = values.sorted()
  half = values.size / 2
  values.size >= 1
    and 0.0 <= middle <= 64.0
    and if values.size == 2 * half {
      middle == (in_order[half - 1] + in_order[half]) / 2.0
    } else {
      middle == in_order[half]
    }
}

// The last `count` windows, or all of them if there are fewer.
pub spec fn newest(windows: [F64], count: History) -> [F64] {
  windows[max(0, windows.size - count)..]
}

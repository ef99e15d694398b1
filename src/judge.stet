// Judges each window's bits against those of the windows before it.

// How many windows are remembered.
pub type History = Int where it >= 1

// The fall in bits that starts an alarm.
pub type DropBits = F64 where it.is_finite() and it > 0.0

pub type Verdict = learning | steady | lost | still_lost | recovered

// A window reads at most log2 of its length, and a length is an Int. The limit lets the prover see
// that no fall or median overflows or is NaN.
pub type Bits = F64 where 0.0 <= it <= 64.0

// This conversion's guard needs claims, so it's kept out of the watch's generic code.
pub fn to_bits(value: F64) -> Bits {
  proved require 0.0 <= value <= 64.0

  value
}

// A loss of variety that hasn't yet recovered.
pub data Alarm {
  // What the first lost window was judged against.
  baseline: Bits,
  // The drop that it was judged by.
  starting_drop: DropBits,
  // The bits of the latest window.
  last_bits: Bits,
}

pub type Phase = learning | watching | alarmed(Alarm)

pub type Judge {
  pub readonly history: History,
  pub readonly drop: DropBits,
  // The bits of the latest windows that weren't lost, oldest first.
  pub readonly remembered: List<Bits>,
  pub readonly phase: Phase,
}
  // However many windows there have been, no more are remembered than the history.
  claim @remembered.size <= @history
  claim if @phase is :learning { @remembered.size < @history } else { @remembered.size >= 1 }
  claim if @phase is :alarmed(alarm) { alarm.last_bits <= alarm.baseline }

pub fn Judge.new(history: History, drop: DropBits) -> Judge {
  Judge { history, drop, remembered: [], phase: :learning }
}

// Judges the next window, and returns the baseline that it was judged against, with the verdict.
pub fn Judge.judge(edit self, bits: Bits) -> (F64?, Verdict) {
  claim judged(old self, self, bits, result.0, result.1)
  claim if (old self).uses_whole_history() { @uses_whole_history() }
  claim if result.0 is some(baseline) and bits >= baseline { not @has_alarm() }

  (baseline, verdict) = match @phase {
    :learning => (none, Verdict.learning)
    :watching => @judge_while_watching(bits)
    :alarmed(alarm) => @judge_during(alarm, bits)
  }

  // If a lost window were remembered, a long loss would become the baseline.
  if verdict is :learning | :steady | :recovered { @remember(bits) }
  (baseline, verdict)
}

fn Judge.judge_while_watching(edit self, bits: Bits) -> (F64?, Verdict) {
  proved require @phase is :watching

  baseline = median(@remembered)
  if not is_lost(baseline, bits, @drop) { return (baseline, :steady) }

  @phase = :alarmed(Alarm { baseline, starting_drop: @drop, last_bits: bits })
  (baseline, :lost)
}

fn Judge.judge_during(edit self, alarm: Alarm, bits: Bits) -> (F64?, Verdict) {
  proved require identical(@alarm(), some(alarm))

  verdict = alarm.verdict_on(bits, @drop)
  @phase = if verdict is :recovered {
    :watching
  } else {
    :alarmed(Alarm { ..alarm, last_bits: bits })
  }

  (alarm.baseline, verdict)
}

fn Judge.remember(edit self, bits: Bits) {
  if @remembered.size == @history { @remembered.remove(0) }
  @remembered.push(bits)
  if @phase is :learning and @remembered.size == @history { @phase = :watching }
}

pub fn Judge.set_drop(edit self, drop: DropBits) { @drop = drop }

// An alarm keeps its baseline, even if the windows that it came from are forgotten. Otherwise a
// shorter history could lower the baseline, and a loss would seem to have recovered.
pub fn Judge.set_history(edit self, history: History) {
  @history = history
  if @remembered.size > history { @remembered.remove_range(0, @remembered.size - history) }
  if @phase is :learning and @remembered.size == history { @phase = :watching }
}

pub fn Judge.relearn(edit self) {
  @remembered.clear()
  @phase = :learning
}

// A window is compared with the baseline, or during an alarm, with the window before it.
fn is_lost(earlier_bits: Bits, bits: Bits, drop: DropBits) -> Bool { earlier_bits - bits >= drop }

fn Alarm.verdict_on(self, bits: Bits, drop: DropBits) -> Verdict {
  if is_lost(@last_bits, bits, drop) { return :lost }

  // By the latest drop alone, raising it would end the alarm with the traffic no better.
  smaller_drop = min(@starting_drop, drop)

  // Doubling the fall is exact, where halving the very smallest drops would round.
  if 2.0 * (@baseline - bits) < smaller_drop { :recovered } else { :still_lost }
}

fn median(values: [Bits]) -> Bits {
  proved require values.size >= 1

  claim is_median(result, values)

  in_order = values.sorted()
  upper = in_order[values.size / 2]
  if values.size % 2 == 1 { upper } else { (in_order[values.size / 2 - 1] + upper) / 2.0 }
}

// The rest of this file is only for claims.

// The alarm that's on, if there is one.
pub spec fn Judge.alarm(self) -> Alarm? {
  if @phase is :alarmed(alarm) { alarm } else { none }
}

pub spec fn Judge.has_alarm(self) -> Bool { @phase is :alarmed(_) }

pub spec fn Judge.is_learning(self) -> Bool { @phase is :learning }

// What the next window will be judged against, or none while it's still learning.
pub spec fn Judge.baseline(self) -> Bits? {
  claim (result is none) == @is_learning()
  claim if result is some(baseline) and not @has_alarm() { is_median(baseline, @remembered) }

  match @phase {
    :learning => none
    :watching => median(@remembered)
    :alarmed(alarm) => alarm.baseline
  }
}

// Whether its baseline, if it has one, is the median of a full history. Only a change of history
// can make this false.
pub spec fn Judge.uses_whole_history(self) -> Bool {
  if @baseline() is some(baseline) {
    @remembered.size == @history and is_median(baseline, @remembered)
  }
}

// The rules for one window, given the judge as it was before and after.
pub spec fn judged(
  before: Judge,
  after: Judge,
  bits: Bits,
  baseline: F64?,
  verdict: Verdict,
) -> Bool {
  is_earned = if before.phase is :alarmed(alarm) {
    twice_fall = 2.0 * (alarm.baseline - bits)
    verdict is :lost | :still_lost | :recovered
      and (verdict == :lost) == (alarm.last_bits - bits >= before.drop)
      and (verdict == :recovered) == (twice_fall < alarm.starting_drop and twice_fall < before.drop)
  } else if baseline is some(normal) {
    verdict is :steady | :lost and (verdict == :lost) == (normal - bits >= before.drop)
  } else {
    verdict == :learning
  }

  is_remembered_rightly = match verdict {
    :learning => identical(after.remembered, before.remembered + [bits])
    :steady | :recovered =>
      identical(after.remembered, newest(before.remembered + [bits], before.history))
    :lost | :still_lost => identical(after.remembered, before.remembered)
  }

  starting_drop = if before.phase is :alarmed(alarm) { alarm.starting_drop } else { before.drop }
  is_held_rightly = if after.phase is :alarmed(alarm) {
    identical(some(alarm.baseline), baseline)
      and identical(alarm.starting_drop, starting_drop)
      and identical(alarm.last_bits, bits)
  } else {
    true
  }

  identical(baseline, before.baseline())
    and is_earned
    and is_remembered_rightly
    and (after.phase is :learning)
      == (verdict == :learning and after.remembered.size < before.history)
    and is_held_rightly
    and after.has_alarm() == (verdict == :lost or verdict == :still_lost)
    and after.history == before.history
    and after.drop == before.drop
}

spec fn is_median(middle: Bits, values: [Bits]) -> Bool {
  in_order = values.sorted()
  half = values.size / 2
  values.size >= 1
    and if values.size == 2 * half {
      middle == (in_order[half - 1] + in_order[half]) / 2.0
    } else {
      middle == in_order[half]
    }
}

// The last `count` windows, or all of them if there are fewer.
pub spec fn newest(windows: [Bits], count: History) -> [Bits] {
  windows[max(0, windows.size - count)..]
}

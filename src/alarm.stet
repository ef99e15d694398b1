// Judges each window's bits against those of the windows before it.

// How many windows are remembered.
pub type History = Int where it >= 1

// The fall in bits that starts an alarm.
pub type DropBits = F64 where it.is_finite() and it > 0.0

pub type Verdict = learning | steady | lost | still_lost | recovered

pub type Alarm {
  history: History,
  drop: DropBits,
  // The bits of the latest windows that weren't lost, oldest first.
  remembered: List<F64>,
  is_on: Bool,
}

pub fn Alarm.new(history: History, drop: DropBits) -> Alarm {
  Alarm { history, drop, remembered: [], is_on: false }
}

// Returns what the next window will be judged against, or none while it's still learning.
pub fn Alarm.baseline(self) -> F64? {
  if @remembered.size < @history { return none }

  median(@remembered)
}

// Judges the next window, and returns the baseline that it was judged against, with the verdict.
pub fn Alarm.judge(edit self, bits: F64) -> (F64?, Verdict) {
  baseline = @baseline() else {
    @remembered.push(bits)
    return (none, :learning)
  }

  verdict = verdict_on(baseline - bits, @drop, @is_on)
  @is_on = verdict is :lost | :still_lost

  // If a lost window were remembered, a long loss would become the baseline.
  if not @is_on {
    @remembered.remove(0)
    @remembered.push(bits)
  }

  (baseline, verdict)
}

pub fn Alarm.relearn(edit self) {
  @remembered.clear()
  @is_on = false
}

fn verdict_on(fall: F64, drop: DropBits, is_on: Bool) -> Verdict {
  if not is_on {
    return if fall >= drop { :lost } else { :steady }
  }

  // Doubling the fall is exact, where halving the very smallest drops would round.
  if 2.0 * fall < drop { :recovered } else { :still_lost }
}

fn median(values: [F64]) -> F64 {
  require values.size >= 1

  in_order = values.sorted()
  upper = in_order[values.size / 2]
  if values.size % 2 == 1 { upper } else { (in_order[values.size / 2 - 1] + upper) / 2.0 }
}

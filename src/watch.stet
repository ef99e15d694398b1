// A watch, which reads a stream a window at a time, and has each window judged.

part of variety

// How many keys make up each of a watch's windows.
pub type WindowSize = Int where it >= 1

// How many windows a watch remembers, which is 1 or more.
pub type History = judge.History

// The fall in bits that starts an alarm, which is finite and above zero.
pub type DropBits = judge.DropBits

// One of `:learning`, `:steady`, `:lost`, `:still_lost` and `:recovered`.
pub type Verdict = judge.Verdict

// What a watch found in one window.
pub data Report<K: Owned> {
  // The first window is number 1.
  number: Int,
  reading: Reading,
  dominant_key: DominantKey<K>?,
  // The bits that the window was judged against, or none if the watch was learning.
  baseline: F64?,
  verdict: Verdict,
}

// Cuts a stream into windows of one size, and raises an alarm when a window has much less variety
// than those before it.
pub type Watch<K: Key + Copy + Owned> {
  // The laws in proved.stet read these fields, and users can't.
  internal readonly window_size: WindowSize,
  internal readonly finished_windows: Int,
  // The unfinished window.
  internal readonly meter: Meter<K>,
  internal readonly judge: Judge,
}
  claim @meter.length < @window_size
  claim if @meter.length == 0 { identical(@meter, Meter<K>.new(@meter.capacity)) }

// Makes a watch that starts by learning from `history` windows. The median bits of the windows that
// it remembers are its baseline, and a window that's `drop` bits or more below that starts an
// alarm. The alarm holds the baseline until a window falls by less than half of both the drop that
// started it and the latest drop. README.md gives the rule for each verdict.
pub fn Watch.new(
  capacity: Capacity,
  window_size: WindowSize,
  history: History,
  drop: DropBits,
) -> Watch<K> {
  claim identical(result.meter, Meter<K>.new(capacity))
  claim result.window_size == window_size and result.finished_windows == 0
  claim result.judge.history == history and result.judge.drop == drop
  claim result.judge.remembered.is_empty() and result.judge.is_learning()

  Watch {
    window_size,
    finished_windows: 0,
    meter: Meter<K>.new(capacity),
    judge: Judge.new(history, drop),
  }
}

// Adds the stream's next key, with a fresh random number, and returns a report if it's the last key
// of a window.
pub fn Watch.add(edit self, key: K, random_number: u64) -> Report<K>? {
  spec window = with_key(old @meter, key, random_number)

  claim terminates
  claim @window_size == old @window_size
  claim (result is not none) == (old @meter.length + 1 == @window_size)
  claim if result is none { identical(self, Watch { ..old self, meter: window }) }

  // A report is of its own window, and nothing of that window's keys is left for the next.
  claim if result is some(report) {
    identical(some(report.reading), window.reading())
      and identical(report.dominant_key, window.dominant_key())
      and identical(@meter, Meter<K>.new(old @meter.capacity))
      and report.number == @finished_windows == old @finished_windows + 1
      and judge.judged(old @judge, @judge, report.reading.bits, report.baseline, report.verdict)
  }

  // An alarm holds the baseline still, and only a recovery ends it.
  claim if (old @judge).has_alarm() and result?.verdict != :recovered {
    @judge.has_alarm() and identical(@judge.baseline(), (old @judge).baseline())
  }

  // Unless the history is changed, each baseline is the median of that many windows.
  claim if (old @judge).uses_whole_history() { @judge.uses_whole_history() }

  // A window with as much variety as the baseline never starts an alarm, or keeps one on.
  claim if result is some(report) and report.baseline is some(baseline) {
    if report.reading.bits >= baseline { not @judge.has_alarm() }
  }

  @meter.add(key, random_number)
  if @meter.length < @window_size { return none }

  reading = @meter.reading() else panic("a finished window has keys")
  dominant_key = @meter.dominant_key()
  @meter = Meter<K>.new(@meter.capacity)
  @finished_windows += 1

  (baseline, verdict) = @judge.judge(judge.to_bits(reading.bits))
  Report { number: @finished_windows, reading, dominant_key, baseline, verdict }
}

// Returns the variety of the unfinished window, or none while it's empty.
pub fn Watch.unfinished_reading(self) -> Reading? {
  claim identical(result, @meter.reading())

  @meter.reading()
}

// Changes the drop from the next report on, even during an alarm. But a recovery is judged by the
// drop that started the alarm, if that's smaller.
pub fn Watch.set_drop(edit self, drop: DropBits) {
  claim terminates
  claim never panics
  claim identical(self, Watch { ..old self, judge: @judge })
  claim @judge.drop == drop and @judge.history == old @judge.history
  claim identical(@judge.remembered, old @judge.remembered)
  claim identical(@judge.phase, old @judge.phase)
  claim if drop == old @judge.drop { identical(self, old self) }

  @judge.set_drop(drop)
}

// Changes how many windows are remembered. A shorter history forgets the oldest for good, which can
// finish the learning, and a longer one never starts it again. An alarm keeps its baseline.
pub fn Watch.set_history(edit self, history: History) {
  claim terminates
  claim never panics
  claim identical(self, Watch { ..old self, judge: @judge })
  claim @judge.history == history and @judge.drop == old @judge.drop
  claim identical(@judge.remembered, judge.newest(old @judge.remembered, history))
  claim @judge.is_learning()
    == ((old @judge).is_learning() and old @judge.remembered.size < history)
  claim if history == old @judge.history { identical(self, old self) }

  // It never starts an alarm, ends one or changes what it holds, such as its baseline.
  claim identical(@judge.alarm(), (old @judge).alarm())

  @judge.set_history(history)
}

// Accepts a change as permanent, by ending any alarm and forgetting the remembered windows. The
// unfinished window and the numbering carry on.
pub fn Watch.relearn(edit self) {
  claim identical(self, Watch { ..old self, judge: Judge.new(old @judge.history, old @judge.drop) })

  @judge.relearn()
}

// A claim can't call a method that edits, so this gives it the meter that `add` would leave.
fn with_key<K: Key + Copy + Owned>(meter: Meter<K>, key: K, random_number: u64) -> Meter<K> {
  var next = copy meter
  next.add(key, random_number)
  next
}

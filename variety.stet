// Estimates the entropy of a stream of keys, which is how unpredictable its next key is, in bounded
// memory, and watches a stream for a sudden loss of it.

pub module

must only panic explicitly

import random
import ./src/judge { Judge }
import ./src/entropy
import ./src/logarithms
import ./src/room { make_room, total_count }
import ./src/sampling { Rate, Tally, every_position }

// The most keys that a meter keeps at once. Below 64, an estimate can be several bits out.
pub type Capacity = Int where it >= 1

// The variety of a stream so far.
pub data Reading {
  // The Shannon entropy, from 0 to log2(length).
  bits: F64,
  // How many equally common keys would have the same entropy, from 1 to length.
  equivalent_keys: F64,
  // Whether this comes from the exact count of every key, and not from a sample.
  is_exact: Bool,
  // How many keys were added, including repeats.
  length: Int,
}

// A key that's known to be over half of a stream.
pub data DominantKey<K: Owned> {
  key: K,
  // How many times it was added. Once counts aren't exact, this may be too low but never too high.
  count: Int,
}

// Measures one stream. It counts every key until there are more distinct keys than its capacity,
// and samples the stream from then on.
pub type Meter<K: Key + Copy + Owned> {
  pub readonly capacity: Capacity,
  pub readonly length: Int,
  rate: Rate,
  tallies: Map<K, Tally>,
}
  // However long the stream is, no more keys are kept than the caller allowed.
  claim @tallies.size <= @capacity
  claim every _, tally in @tallies { tally.count >= 1 }
  claim total_count(@tallies) <= @length

  // Making room never leaves the meter with nothing to estimate from.
  claim if @length == 0 { @rate == every_position } else { @tallies.size >= 1 }

// Memory is only taken as keys arrive, so a generous capacity costs nothing until it's needed.
pub fn Meter.new(capacity: Capacity) -> Meter<K> {
  claim result.capacity == capacity and result.length == 0 and result.is_exact()
  claim every key: K { result.exact_count(key) == 0 }

  Meter { capacity, length: 0, rate: every_position, tallies: Map() }
}

// Adds the stream's next key. Pass a fresh random number with each one. The same keys and numbers
// always give the same readings.
pub fn Meter.add(edit self, key: K, random_number: u64) {
  spec fits = (old self).counted(key) > 0 or (old self).kept() < old @capacity

  claim terminates
  claim @length == old @length + 1 and @capacity == old @capacity
  claim @is_exact() == ((old self).is_exact() and fits)
  claim if @is_exact() {
    @kept() == (old self).kept() + Int((old self).counted(key) == 0)
  }

  claim if @is_exact() {
    every other: K {
      @counted(other) == (old self).counted(other) + Int(other == key)
    }
  }

  // No key is counted for a position that it didn't have.
  claim every other: K {
    @counted(other) <= (old self).counted(other) + Int(other == key)
  }

  // A key that's known to be over half of the stream loses none of its count.
  claim every other: K {
    if 2 * (old self).counted(other) > @length {
      @counted(other) == (old self).counted(other) + Int(other == key)
    }
  }

  @length += 1
  if edit @tallies.get(key) is some(tally) {
    tally.count += 1
    return
  }

  // Making room can take many draws, so the caller's number seeds a generator. Mixing in the
  // position keeps the sample fair even if the caller's numbers are small or repeat.
  var rng = random.stream(random_number, @length)
  ticket = sampling.draw_ticket(edit rng)
  if ticket >= @rate { return }

  has_room =
    @tallies.size < @capacity or make_room(edit @tallies, edit @rate, ticket, @length, edit rng)
  if has_room { @tallies[key] = Tally { count: 1, rate: @rate } }
}

// Whether every key's count is still exact, which it is until the distinct keys no longer fit.
pub fn Meter.is_exact(self) -> Bool { @rate == every_position }

// Returns how many times a key has been added, or none if the counts are no longer exact.
pub fn Meter.exact_count(self, key: K) -> Int? {
  if not @is_exact() { return none }

  @tallies.get(key)?.count else 0
}

// Returns the variety of all the keys so far, or none if there haven't been any. It takes time in
// proportion to the number of keys that are kept.
pub fn Meter.reading(self) -> Reading? {
  claim terminates
  claim never panics except [logarithms.in_range]
  claim (result is none) == (@length == 0)
  claim if result is some(reading) {
    reading.length == @length
      and reading.is_exact == @is_exact()
      and (reading.bits == 0.0 or 0.0 < reading.bits <= F64(@length).log2())
      and 1.0 <= reading.equivalent_keys <= F64(@length)
  }

  claim every key: K {
    if result is some(reading) and @counted(key) == @length {
      reading.bits == 0.0 and reading.equivalent_keys == 1.0
    }
  }

  if @length == 0 { return none }

  bits = entropy.estimate(@tallies.values(), @length, @rate)
  Reading {
    bits,
    equivalent_keys: entropy.equivalent_keys(bits, @length),
    is_exact: @is_exact(),
    length: @length,
  }
}

// Returns the key that's known to be over half of the stream, if there is one. A meter that isn't
// exact may miss a key that's only just over. It takes time in proportion to the number of keys
// that are kept.
pub fn Meter.dominant_key(self) -> DominantKey<K>? {
  claim terminates
  claim never panics
  claim if result is some(named) {
    named.count == @counted(named.key) and 2 * named.count > @length
  }

  claim every key: K {
    if 2 * @counted(key) > @length { result is some(named) and named.key == key }
  }

  for key, tally in @tallies {
    if tally.is_dominant(@length) { return DominantKey { key, count: tally.count } }
  }

  none
}

// How many keys have a tally.
pub spec fn Meter.kept(self) -> Int { @tallies.size }

// How many of a key's occurrences are in its tally.
pub spec fn Meter.counted(self, key: K) -> Int { @tallies.get(key)?.count else 0 }

// How many keys make up each of a watch's windows.
pub type WindowSize = Int where it >= 1

// How many windows a watch remembers, which is 1 or more.
pub type History = judge.History

// The fall in bits that starts an alarm, which is finite and above zero.
pub type DropBits = judge.DropBits

// One of `:learning`, `:steady`, `:lost`, `:still_lost` and `:recovered`.
pub type Verdict = judge.Verdict

// What a watch found in one window.
pub data Report<K: Owned> {
  // The first window is number 1.
  number: Int,
  reading: Reading,
  dominant_key: DominantKey<K>?,
  // The bits that the window was judged against, or none if the watch was learning.
  baseline: F64?,
  verdict: Verdict,
}

// Cuts a stream into windows of one size, and raises an alarm when a window has much less variety
// than those before it.
pub type Watch<K: Key + Copy + Owned> {
  window_size: WindowSize,
  finished_windows: Int,
  // The unfinished window.
  meter: Meter<K>,
  judge: Judge,
}
  claim @meter.length < @window_size
  claim if @meter.length == 0 { identical(@meter, Meter<K>.new(@meter.capacity)) }

// The baseline is the median bits of the last `history` windows that weren't lost. A window that's
// `drop` bits or more below it starts an alarm, and one that's less than half as far below ends it.
// Until then, a window that's `drop` bits or more below the one before it is lost again.
pub fn Watch.new(
  capacity: Capacity,
  window_size: WindowSize,
  history: History,
  drop: DropBits,
) -> Watch<K> {
  claim identical(result.meter, Meter<K>.new(capacity))
  claim result.window_size == window_size and result.finished_windows == 0
  claim result.judge.history == history and result.judge.drop == drop
  claim result.judge.remembered.is_empty() and result.is_learning()

  Watch {
    window_size,
    finished_windows: 0,
    meter: Meter<K>.new(capacity),
    judge: Judge.new(history, drop),
  }
}

// Adds the stream's next key, with a fresh random number, and returns a report if it's the last key
// of a window.
pub fn Watch.add(edit self, key: K, random_number: u64) -> Report<K>? {
  spec window = with_key(old @meter, key, random_number)

  claim terminates
  claim @window_size == old @window_size
  claim (result is not none) == (old @meter.length + 1 == @window_size)
  claim if result is none { identical(self, Watch { ..old self, meter: window }) }

  // A report is of its own window, and nothing of that window's keys is left for the next.
  claim if result is some(report) {
    identical(some(report.reading), window.reading())
      and identical(report.dominant_key, window.dominant_key())
      and identical(@meter, Meter<K>.new(old @meter.capacity))
      and report.number == @finished_windows == old @finished_windows + 1
      and judge.judged(old @judge, @judge, report.reading.bits, report.baseline, report.verdict)
  }

  // An alarm holds the baseline still, and only a recovery ends it.
  claim if (old @judge).has_alarm() and result?.verdict != :recovered {
    @judge.has_alarm() and identical(@judge.baseline(), (old @judge).baseline())
  }

  // Unless the history is changed, each baseline is the median of that many windows.
  claim if (old @judge).uses_whole_history() { @judge.uses_whole_history() }

  // A window with as much variety as the baseline never starts an alarm, or keeps one on.
  claim if result is some(report) and report.baseline is some(baseline) {
    if report.reading.bits >= baseline { not @judge.has_alarm() }
  }

  @meter.add(key, random_number)
  if @meter.length < @window_size { return none }

  reading = @meter.reading() else panic("a finished window has keys")
  dominant_key = @meter.dominant_key()
  @meter = Meter<K>.new(@meter.capacity)
  @finished_windows += 1

  (baseline, verdict) = @judge.judge(reading.bits)
  Report { number: @finished_windows, reading, dominant_key, baseline, verdict }
}

// Returns the variety of the unfinished window, or none while it's empty.
pub fn Watch.unfinished_reading(self) -> Reading? {
  claim identical(result, @window().reading())

  @meter.reading()
}

// Changes the drop from the next report on, even during an alarm. But a recovery is judged by the
// drop that started the alarm, if that's smaller.
pub fn Watch.set_drop(edit self, drop: DropBits) {
  claim terminates
  claim never panics
  claim identical(self, Watch { ..old self, judge: @judge })
  claim @judge.drop == drop and @judge.history == old @judge.history
  claim identical(@judge.remembered, old @judge.remembered)
  claim identical(@judge.phase, old @judge.phase)
  claim if drop == old @judge.drop { identical(self, old self) }

  @judge.set_drop(drop)
}

// Changes how many windows are remembered. A shorter history forgets the oldest for good, which can
// finish the learning, and a longer one never starts it again. An alarm keeps its baseline.
pub fn Watch.set_history(edit self, history: History) {
  claim terminates
  claim never panics
  claim identical(self, Watch { ..old self, judge: @judge })
  claim @judge.history == history and @judge.drop == old @judge.drop
  claim identical(@judge.remembered, judge.newest(old @judge.remembered, history))
  claim @is_learning() == ((old self).is_learning() and old @judge.remembered.size < history)
  claim if history == old @judge.history { identical(self, old self) }

  // It never starts an alarm, ends one or changes what it holds, such as its baseline.
  claim identical(@held_baseline(), (old self).held_baseline())
  claim if (old @judge).has_alarm() { identical(@judge.phase, old @judge.phase) }

  @judge.set_history(history)
}

// Accepts a change as permanent, by ending any alarm and forgetting the remembered windows. The
// unfinished window and the numbering carry on.
pub fn Watch.relearn(edit self) {
  claim identical(self, Watch { ..old self, judge: Judge.new(old @judge.history, old @judge.drop) })

  @judge.relearn()
}

// The meter of the unfinished window.
pub spec fn Watch.window(self) -> Meter<K> { @meter }

// How many reports it has given.
pub spec fn Watch.reported(self) -> Int { @finished_windows }

// Whether it has these settings, and keeps no more keys or windows than they allow.
pub spec fn Watch.keeps_to(self, capacity: Int, window_size: Int, history: Int) -> Bool {
  @meter.kept() <= @meter.capacity == capacity
    and @judge.remembered.size <= @judge.history == history
    and @window_size == window_size
}

// Whether the two differ in nothing but how they judge their windows.
pub spec fn Watch.has_windows_of(self, other: Watch<K>) -> Bool {
  identical(@meter, other.meter)
    and @window_size == other.window_size
    and @finished_windows == other.finished_windows
}

// The drop that its next report will use.
pub spec fn Watch.latest_drop(self) -> F64 { @judge.drop }

// Whether its next report will say that it's learning.
pub spec fn Watch.is_learning(self) -> Bool { @judge.phase is :learning }

// The baseline that an alarm is holding, or none if no alarm is on.
pub spec fn Watch.held_baseline(self) -> F64? {
  if @judge.has_alarm() { @judge.baseline() } else { none }
}

// The drop that started an alarm, or none if no alarm is on.
pub spec fn Watch.held_drop(self) -> F64? {
  if @judge.phase is :alarmed(alarm) { alarm.starting_drop } else { none }
}

// The bits of an alarm's latest window, or none if no alarm is on.
pub spec fn Watch.held_bits(self) -> F64? {
  if @judge.phase is :alarmed(alarm) { alarm.last_bits } else { none }
}

// A claim can't call a method that edits, so this gives it the meter that `add` would leave.
fn with_key<K: Key + Copy + Owned>(meter: Meter<K>, key: K, random_number: u64) -> Meter<K> {
  var next = copy meter
  next.add(key, random_number)
  next
}

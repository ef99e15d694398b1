# variety

Estimates the entropy of a stream of keys in bounded memory. Entropy says how unpredictable the next
key is, so a sudden fall in it, among error codes, search terms or destinations, is often the first
sign of trouble. A **meter** measures a whole stream, and a **watch** raises an alarm at such a
fall.

Add the package to your program with `stet add PATH/TO/THIS/FOLDER my/variety`, and then:

```stet
import random
import my/variety { Meter }

fn main() {
  var meter = Meter<Text>.new(1024)  // It keeps at most 1,024 keys.
  var rng = random.new(Random.below(Int.max_value()))
  for code in ["ok", "timeout", "ok", "refused"] { meter.add(code, rng.next()) }

  if meter.reading() is some(reading) {
    // This prints "1.5 bits, like 2.8 equally common keys (exact)".
    label = if reading.is_exact { "exact" } else { "estimated" }
    keys = reading.equivalent_keys.to_fixed(1)
    Console.print("{reading.bits} bits, like {keys} equally common keys ({label})")
  }
}
```

| Call | What it does |
|-|-|
| `Meter<K>.new(capacity)` | Makes a meter that keeps at most `capacity` keys, which has to be 1 or more, and 64 or more for close estimates. A key can be a number, a text, a tuple, a record or any other owned value that a Map takes as a key. |
| `add(key, random_number)` | Adds the stream's next key, with a fresh random `u64`. |
| `reading()` | Returns `bits`, `equivalent_keys` (2 to the power of `bits`), `is_exact` and `length`, or none if the stream is empty. |
| `is_exact()` | Says whether all the distinct keys so far have fit. |
| `exact_count(key)` | Returns how often a key was added, or none once the meter isn't exact. |
| `dominant_key()` | Returns the `key` that's known to be over half of the stream, with its `count`, or none. |

While counts are exact, a key with more than half is always named, with its true count. After that,
the count may be too low but never too high, so a key that's only just over half may be missed. At a
capacity of 64 or more, a key with 60% is named in all but very unlucky runs.

## Watching for a loss
A meter never forgets, so a sudden change hardly moves it. A watch cuts the stream into windows of a
fixed number of keys, reads each one as a new meter would, and compares it with those before it.

```stet
import random
import my/variety { Watch }

fn main() {
  var watch = Watch<Text>.new(capacity: 1024, window_size: 10_000, history: 5, drop: 1.0)
  var rng = random.new(Random.below(Int.max_value()))
  for at in 0..100_000 {
    search = if at < 80_000 { "product {at % 500}" } else { "free tickets" }
    report = watch.add(search, rng.next()) else continue
    if report.verdict is :lost {
      // This prints "window 9 lost variety", and then "free tickets came at least 10000 times".
      Console.print("window {report.number} lost variety")
      if report.dominant_key is some(dominant) {
        Console.print("{dominant.key} came at least {dominant.count} times")
      }
    }
  }
}
```
demo/main.stet is a longer example, and `stet run demo/main.stet` runs it.

| Call | What it does |
|-|-|
| `Watch<K>.new(capacity, window_size, history, drop)` | Makes a watch. The first three have to be 1 or more, and `drop`, in bits, has to be finite and above zero. As with a meter's capacity, a bad constant doesn't compile and any other bad value panics, so check a setting from outside first, as in `DropBits.of(drop)`. |
| `add(key, random_number)` | Adds the next key. If that's the last of a window, it returns a report, with the window's `number` (from 1), `reading`, `dominant_key`, `baseline` and `verdict`. Otherwise it returns none. |
| `unfinished_reading()` | Returns the unfinished window's reading, or none while it's empty. |
| `set_drop(drop)`, `set_history(history)` | Changes that setting, and gives no report. Each takes the same values as `new`, and refuses others in the same way. |
| `relearn()` | Accepts a permanent change, by ending any alarm and forgetting the remembered windows. The unfinished window, the numbering and the latest settings carry on. |

A watch remembers the bits of up to `history` windows, and their median is the baseline. With an
even number, that's the mean of the middle two. A window's fall is the baseline minus its bits.

| Verdict | When | The window is |
|-|-|-|
| `:learning` | It hasn't yet remembered `history` windows, so there's no baseline. | remembered |
| `:steady` | No alarm is on, and the fall is less than the drop. That includes a rise. | remembered, in place of the oldest if the history is full |
| `:lost` | No alarm is on, and the fall is the drop or more. This starts an alarm. | not remembered |
| `:lost` again | An alarm is on, and the window's bits are the drop or more below those of the window just before it. It's the same alarm, with the same baseline. | not remembered |
| `:still_lost` | An alarm is on, and the window is neither lost again nor recovered. | not remembered |
| `:recovered` | An alarm is on, and the fall is less than half the smaller of two drops: the one that started the alarm, and the latest. This ends it, however many windows were lost. | remembered, in place of the oldest if the history is full |

The last key of a window takes longer to add, since the watch reads the window and sorts the
remembered bits. That sort takes about 0.25 ms at a history of 10,000.

### What a watch can miss or mistake
**A slow decline raises no alarm.** Each window that falls by less than the drop is remembered, so
the baseline follows it down, even to zero. Likewise, during an alarm, a further loss in steps under
the drop is only still lost. A collapse that starts partway through a window can be two such steps.
To catch these, also compare each report's bits with a floor of your own.

**Have at least 3 windows remembered.** With only 1 or 2, even a sudden loss can slip by as two
small falls, if it starts partway through a window. A history of 3 or more gives you that once the
watch has learned. But lengthening a running watch's history adds no windows, so it's no protection
until they've come.

**A passing rise can start an alarm.** A watch can't know whether a rise will last, so it remembers
it. A rise in at least half the remembered windows, as when a crawler visits, lifts the baseline.
Ordinary traffic can then be lost, and stay lost until you call `relearn()`. So use a history more
than twice as long as any passing rise, counting every window that the rise touches.

**A change of keys is a passing rise too.** If some keys give way to others partway through a
window, that window has both sets, and so more variety. With a history of 1, the next window can be
lost, though it has as much variety as before the change. Relearning at the change doesn't help,
since the unfinished window carries on.

**A loss that's there while the watch is learning is learned as normal.** That includes a restart
during a loss, since **a watch can't be saved.** So keep the last report's baseline yourself, and
compare it with the bits of the first reports after a restart, before you replace it.

### Changing the drop or the history
You can change either on a running watch, even partway through a window. The capacity and the window
size stay fixed.

```stet
watch.set_drop(0.9)  // The next report catches a smaller fall.
watch.set_history(60)  // It goes on judging while it fills the longer history.
```
- A new drop is used from the next report on. But **a recovery always has to come within half the
  drop that started the alarm,** however large the latest is. Being lost again doesn't change which
  drop started it. Once a recovery or relearning ends the alarm, only the latest drop counts.
- A shorter history keeps the newest of the remembered windows, and forgets the rest for good. A
  watch that's learning finishes as soon as it remembers as many windows as its history.
- A longer history keeps them all, and later windows are remembered beside them until it's full. A
  watch that has finished learning doesn't start again, and judges by the windows that it has.
- **An alarm keeps its baseline until it ends,** even if a shorter history forgets the windows that
  it came from. To accept the loss, call `relearn()`.

### Choosing a drop
**Use a drop of at least eight times an estimate's typical error,** which is under Choosing a
capacity below. A window and its baseline can each be out, and a recovery has to come within half
the drop. For the hardest stream that's known, in windows of up to a million keys, that's about:

| Capacity | 64 | 256 | 1,024 | 4,096 |
|-|-:|-:|-:|-:|
| Smallest drop, in bits | 5 | 2.5 | 1 | 0.5 |

For a smaller drop, use a larger capacity. A capacity of at least the window size makes every window
exact. Your traffic also varies by itself, and more so in small windows, so see how far ordinary
windows fall, and stay well above that. But keep the drop under your usual bits, since no window can
fall further than its baseline. A fall of 1 is half as many equivalent keys, and 2 is a quarter.

**Set the drop a little under the fall that you want to catch,** such as 0.9 for a halving. A
verdict follows from the reported numbers, with no allowance for rounding. So six equally common
keys going to three can be steady at a drop of 1: in windows of 60 keys, the fall comes to
0.9999999999999998 bits.

## How a meter works
A meter counts exactly until the distinct keys outnumber its capacity. Then it samples the stream's
positions, at a rate that falls whenever it needs room, and counts how often each sampled key
recurs. A key that's known to be over half of the stream keeps its count, and is corrected
separately, so it doesn't drown out the few others.

## Choosing a capacity
**Use a capacity of at least 64 if the keys might not fit.** On streams of up to a million keys, an
estimate is then typically within one bit. A smaller meter still counts exactly while it can, but
its estimates can be several bits out. At capacity 1, a dominant key leaves no room for a sample, so
until it's replaced, all the other keys are taken to differ: two keys drawn 60:40 can read 7 bits
for a real 0.97.

At any capacity, the typical error is at most about `log2(length) / (2 * sqrt(capacity))` bits, and
on most streams it's much less. These are root-mean-square errors, in bits, over 200 runs of a
million keys. They're measurements, and an unlucky run can be several times as far out.

| Stream | Entropy | Capacity 16 | 64 | 256 | 1,024 | 4,096 |
|-|-:|-:|-:|-:|-:|-:|
| Half common keys, and half that never recur (the hardest known) | 12 to 16 | 1.5 | 0.65 | 0.32 | 0.13 | 0.05 |
| Long tail (Zipf) | 13.3 | 1.4 | 0.52 | 0.23 | 0.09 | 0.03 |
| Uniform over 250,000 keys | 17.7 | 0.40 | 0.18 | 0.09 | 0.05 | 0.02 |
| 99% one key | 0.21 | 0.003 | 0.0014 | 0.0007 | 0.0003 | 0.0001 |

Adding an Int takes 5 to 20 ns at capacities of 256 to 4,096. An `add` that has to make room visits
every key that's kept, as a `reading` does. Keys are kept whole, so long ones take more memory, and
a `Str` is copied to a Text for the call.

## What's proved
For every stream that a list can hold, any capacity and any random numbers, with Int or Text as the
type of key:
- A meter is labeled exact for just as long as the distinct keys fit. Until then it gives each key's
  true count, and after that it gives none.
- It never holds more keys than its capacity, and holds at least one once any has been added.
- It never counts a key more often than it was added, even in a sample. While a key's count stays
  over half of the stream, it's never lowered, and each new repeat is added to it.
- A stream of one repeated key always reads exactly zero bits and one equivalent key.
- A key with half of the stream or less is never named as dominant, and a named key's count is never
  too high. While the distinct keys fit, a key with more is always named, with its true count.
- Only an empty stream has no reading, and a reading is never NaN.

And of a watch, with any settings:
- Only the last key of each window gives a report, and reports are numbered from 1. Each has the
  reading and the dominant key that a new meter would give for that window's keys and random
  numbers.
- Each baseline and verdict, and what's then remembered, follows the rules under Watching for a
  loss. A window with at least the baseline's bits is never lost or still lost.
- During an alarm, neither adding keys nor changing a setting moves the baseline. Only a recovery or
  relearning ends the alarm. However the settings are changed, a window recovers just when its fall
  is less than half of both the drop that started the alarm and the latest.
- During an alarm, a window is lost again just when it's the latest drop or more below the one
  before it, however the settings are changed.
- Relearning ends any alarm and forgets the remembered windows, and changes nothing else.
- Each change of a setting follows the rules under Changing the drop or the history. It never
  changes a window's number, reading or dominant key, including the unfinished window's. Giving a
  setting the value that it already has changes nothing.
- A watch that has finished learning only learns again if it's told to relearn.
- If its history is never changed, each baseline is the median of that many windows.
- It never holds more keys than its capacity, or remembers more windows than its history.

And of both:
- Adding a key, taking a reading and changing a setting to a valid value always finish.
- None of those panics, unless Stet's standard library gives a wrong logarithm or power (see below).
  Once a watch's settings have been changed, that's proved for reading and judging its windows, but
  not for the rest of `add`, such as counting the keys and windows.

Apart from one repeated key, the proofs don't say that a reading is the right number, even one
that's labeled exact. They assume the claims of Stet's own libraries, and that memory doesn't run
out.

**Checked as a reading is made,** since the prover can't follow logarithms:
- That each logarithm and power from Stet's standard library is in its range, or else it panics. The
  arguments are proved to be valid, so only a fault in that library could cause this.
- That `bits` is from 0 to log2(length), and `equivalent_keys` is from 1 to length. A value outside
  is moved to the limit. Tests show that only rounding ever needs that correction.

**Only tested:**
- That an exact reading is the textbook entropy, apart from rounding.
- That estimates are as close as this page says. That's tried on thirteen shapes of stream at
  capacities from 1 to 256 (with Text keys at 256), on four shapes of a million keys at 64 to 4,096,
  and on runs of 20 million keys. At 64 and 256, they're also tested to lean neither way.
- That a common key that comes, goes or is replaced doesn't make estimates lean far too low, at
  capacities from 1 to 16.
- That a meter of capacity 64 names a key with 60% of the stream. In a million runs of 1,000 keys in
  which that key came last, it was missed once.
- That the drops under Choosing a drop raise no false alarm on the hardest known stream, and let a
  real one end, in 1,000 windows of 10,000 keys and 40 windows of a million.
- That a watch's settings are refused when they're out of range, whether it's new or running.
- That a meter of capacity 2 keeps a sample beside a dominant key.
- That every bit of a random number affects the sample.
- That the same keys and random numbers give the same readings, whether or not others were taken on
  the way.
- That a record works as a meter's key, and a Char as a watch's. No other type of key is tried.

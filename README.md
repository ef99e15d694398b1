# variety

This package measures the variety in a stream of keys, such as error codes, search terms or
destinations, in bounded memory. The measure is entropy, in bits, which says how unpredictable the
next key is. A sudden fall in it is often the first sign of trouble.

A **meter** measures a whole stream. A **watch** measures it a window at a time, and raises an alarm
when the variety falls.

## Measuring a stream
Add the package to your program with `stet add PATH/TO/THIS/FOLDER my/variety`. Then put this in
src/main.stet, and run it with `stet run src/main.stet`, or ship it with `stet release`. Your
program may say `must only panic explicitly`, but adding a key won't pass `must not panic`.

```stet
import random
import my/variety { Meter }

fn main() {
  var meter = Meter<Text>.new(1024)  // It keeps at most 1,024 keys.
  var rng = random.new(Random.below(Int.max_value()))
  for code in ["ok", "timeout", "ok", "refused"] { meter.add(code, rng.next()) }

  if meter.reading() is some(reading) {
    // This prints "1.5 bits, like 2.8 equally common keys (exact)".
    label = if reading.is_exact { "exact" } else { "estimated" }
    keys = reading.equivalent_keys.to_fixed(1)
    Console.print("{reading.bits} bits, like {keys} equally common keys ({label})")
  }
}
```

| Call | What it does |
|-|-|
| `Meter<K>.new(capacity)` | Makes a meter that keeps at most `capacity` keys, which has to be 1 or more. A key can be a number, a text, a tuple, a record or any other owned value that a Map takes as a key. |
| `add(key, random_number)` | Adds the stream's next key, with a fresh random `u64`. The same keys and numbers always give the same readings. |
| `reading()` | Returns `bits`, `equivalent_keys` (2 to the power of `bits`), `is_exact` and `length`. An empty stream has no reading, since zero would look like a total loss of variety. |
| `is_exact()` | Says whether all the distinct keys so far have fit. |
| `exact_count(key)` | Returns how often a key was added, or none once the meter isn't exact. |
| `dominant_key()` | Returns the `key` that's known to be over half of the stream, with its `count`, or none. |

A meter counts exactly until the distinct keys outnumber its capacity. Then it estimates: it samples
the stream's positions, at a rate that falls whenever it needs room, and counts how often each
sampled key recurs. A dominant key keeps its count and is corrected separately, so it doesn't drown
out the few others. That count may be too low, so a key that's only just over half may not be named.
At a capacity of 64 or more, a key with 60% is named in all but very unlucky runs.

### Choosing a capacity
**Use a capacity of at least 64 if the keys might not fit.** On streams of up to a million keys, an
estimate is then typically within one bit. A smaller meter's estimates can be several bits out, with
no warning. At capacity 1, a dominant key leaves no room for a sample, so until it's replaced, all
the other keys are taken to differ: two keys drawn 60:40 can read 7 bits for a real 0.97.

At any capacity, the typical error is at most about `log2(length) / (2 * sqrt(capacity))` bits, and
on most streams it's much less. These are root-mean-square errors, in bits, measured over 200 runs
of a million keys. An unlucky run can be several times as far out.

| Stream | Entropy | Capacity 16 | 64 | 256 | 1,024 | 4,096 |
|-|-:|-:|-:|-:|-:|-:|
| Half common keys, and half that never recur (the hardest known) | 12 to 16 | 1.5 | 0.65 | 0.32 | 0.13 | 0.05 |
| Long tail (Zipf) | 13.3 | 1.4 | 0.52 | 0.23 | 0.09 | 0.03 |
| Uniform over 250,000 keys | 17.7 | 0.40 | 0.18 | 0.09 | 0.05 | 0.02 |
| 99% one key | 0.21 | 0.003 | 0.0014 | 0.0007 | 0.0003 | 0.0001 |

## Watching for a loss
A meter never forgets, so a sudden change hardly moves it. A watch cuts the stream into windows of a
fixed number of keys, and compares each one with those before it. Run this example in the same way.
For a longer one, run `stet run demo/main.stet` in this folder.

```stet
import random
import my/variety { Watch }

fn main() {
  var watch = Watch<Text>.new(capacity: 1024, window_size: 10_000, history: 5, drop: 1.0)
  var rng = random.new(Random.below(Int.max_value()))
  for at in 0..100_000 {
    search = if at < 80_000 { "product {at % 500}" } else { "free tickets" }
    report = watch.add(search, rng.next()) else continue
    if report.verdict is :lost {
      // This prints "window 9 lost variety", and then "free tickets came at least 10000 times".
      Console.print("window {report.number} lost variety")
      if report.dominant_key is some(dominant) {
        Console.print("{dominant.key} came at least {dominant.count} times")
      }
    }
  }
}
```

| Call | What it does |
|-|-|
| `Watch<K>.new(capacity, window_size, history, drop)` | Makes a watch. The first three have to be 1 or more, and `drop`, in bits, has to be finite and above zero. |
| `add(key, random_number)` | Adds the next key. It returns a report if that's the last key of a window, and otherwise none. A report has the window's `number`, `reading`, `dominant_key`, `baseline` and `verdict`. |
| `unfinished_reading()` | Returns the unfinished window's reading, or none while it's empty. |
| `set_drop(drop)`, `set_history(history)` | Changes that setting at any time, and gives no report. Each takes the same values as `new`. The capacity and the window size stay fixed. |
| `relearn()` | Accepts a change in the stream as permanent. |

For a meter or a watch, a bad setting doesn't compile if it's a constant, and otherwise panics. So
check one that comes from outside first, as in `DropBits.of(drop)`.

### A watch's rules
1. **Windows** are numbered from 1. Each has the reading and the dominant key that a new meter would
   give for just its keys and random numbers. Relearning and changes of settings affect neither the
   numbering nor any window's reading or dominant key, even partway through a window.
2. **The baseline** is the median bits of the windows that the watch remembers, or the mean of the
   middle two if their number is even. A window's *fall* is the baseline minus its bits. Every
   window that isn't lost or still lost is remembered, in place of the oldest if there are already
   `history` of them.
3. **A new watch learns.** Its verdict is `:learning`, with no baseline, until it remembers
   `history` windows. It only learns again if you call `relearn()`.
4. **While no alarm is on,** a window whose fall is the drop or more is `:lost`, and starts an
   alarm. Any other window is `:steady`, including one that rises.
5. **During an alarm,** the baseline doesn't move, whatever keys come and however the settings
   change. A window that's the drop or more below the one just before it is `:lost` again, in the
   same alarm. A window is `:recovered` if its fall is less than half of both the drop that started
   the alarm and the latest drop. Any other window is `:still_lost`.
6. **An alarm ends** with one recovery, however many windows were lost, or with `relearn()`, and in
   no other way. Relearning also forgets the remembered windows, and keeps the latest settings.
7. **A new drop** is used from the next report on. An earlier drop only counts for the recovery of
   an alarm that it started.
8. **A shorter history** keeps the newest of the remembered windows, and forgets the rest for good,
   which can finish the learning. **A longer history** keeps them all, and a watch that has learned
   goes on judging by the windows that it has while the rest come.
9. Giving a setting the value that it already has changes nothing.

### Choosing a drop
**Use a drop of at least eight times an estimate's typical error.** A window and its baseline can
each be out, and a recovery has to come within half the drop. For the hardest stream that's known,
in windows of up to a million keys, that's about:

| Capacity | 64 | 256 | 1,024 | 4,096 |
|-|-:|-:|-:|-:|
| Smallest drop, in bits | 5 | 2.5 | 1 | 0.5 |

A watch accepts a smaller drop, but may then raise false alarms, so give it a larger capacity. A
capacity of at least the window size makes every window exact. Your traffic also varies by itself,
and more so in small windows, so see how far ordinary windows fall, and stay well above that. But
keep the drop under your usual bits, since no window can fall further than its baseline. A fall of 1
is half as many equivalent keys, and 2 is a quarter.

**Set the drop a little under the fall that you want to catch,** such as 0.9 for a halving. A
verdict follows from the reported numbers, with no allowance for rounding. So six equally common
keys going to three can be steady at a drop of 1: in windows of 60 keys, the fall comes to
0.9999999999999998 bits.

### What a watch can miss or mistake
**A slow decline raises no alarm.** Each window that falls by less than the drop is remembered, so
the baseline follows it down, even to zero. Likewise, during an alarm, a further loss in steps under
the drop is only still lost. A collapse that starts partway through a window can be two such steps.
To catch these, also compare each report's bits with a floor of your own.

**A sudden loss can slip by if only 1 or 2 windows are remembered.** If it starts partway through a
window, it can pass as two small falls. So use a history of 3 or more. Lengthening a running watch's
history adds no windows, so it's no protection until they've come.

**A passing rise can start an alarm.** A watch can't know whether a rise will last, so it remembers
it. A rise in at least half the remembered windows, as when a crawler visits, lifts the baseline.
Ordinary traffic can then be lost, and stay lost until you call `relearn()`. So use a history more
than twice as long as any passing rise, counting every window that the rise touches.

**A change of keys is a passing rise too.** If some keys give way to others partway through a
window, that window has both sets, and so more variety. With a history of 1, the next window can be
lost, though it has as much variety as before the change. Relearning at the change doesn't help,
since the unfinished window carries on.

**A loss that's there while the watch is learning is learned as normal.** That includes a restart
during a loss, since **a watch can't be saved.** So keep the last report's baseline yourself, and
compare it with the bits of the first reports after a restart, before you replace it.

## Time and memory
Adding an Int took 5 to 16 ns on average, in an optimized build on one core of an AMD EPYC, over 10
million keys at capacities of 256 to 4,096. That includes drawing the random number and making room,
but not making the keys or taking a reading. It was 5 to 6 ns when the keys fit or nearly all were
the same, and 12 to 16 ns on the other streams under Choosing a capacity. A separate measurement,
also with the random number, gave 8 to 32 ns, so time it on your own machine and keys.

An `add` that has to make room visits every key that's kept, as a `reading` does. The last key of a
window also takes longer, since the watch reads the window and sorts the remembered bits. That sort
takes about 0.25 ms at a history of 10,000. Keys are kept whole, so long ones take more memory, and
a `Str` is copied to a Text for the call.

## What's proved and what's only tested
`stet prove --thorough` checks the proofs, and `stet test --thorough --scripts` runs the tests.

**These are proved** for Int and Text keys, with any stream that a list can hold, any random numbers
and any valid settings. The proofs trust Stet's own libraries, and assume that memory doesn't run
out.
- A meter says that it's exact for just as long as the distinct keys fit. Until then it gives each
  key's true count, and after that it gives none.
- A key with half of the stream or less is never named as dominant. While the distinct keys fit, a
  key with more always is, with its true count.
- No key's count is ever too high, even in a sample. While a count is over half of the stream, it's
  never lowered, and each new repeat is added to it.
- A stream of one repeated key reads exactly zero bits and one equivalent key.
- Every stream but an empty one has a reading, and no reading is NaN.
- A meter or a watch never holds more keys than its capacity, and a watch never remembers more
  windows than its history. A meter holds at least one key once any has been added.
- A watch reports at the last key of each window, and follows all nine of the rules above. So a
  window with at least the baseline's bits is never lost or still lost, and if the history is never
  changed, each baseline is the median of that many windows.
- Adding a key, taking a reading and changing a setting always finish. They don't panic, unless the
  first check below fails.

**These are checked as each reading is made,** since the proofs can't follow logarithms.
- Each logarithm and power from Stet's standard library is in its range, or else the call panics.
  Only a fault in that library could cause this.
- `bits` is from 0 to log2(length), and `equivalent_keys` is from 1 to length. A value outside is
  moved to the limit. Tests show that only rounding ever needs that correction.

**These are only tested.** Apart from one repeated key, no proof says that a reading is the right
number, even if it's labeled exact.
- An exact reading is the textbook entropy, apart from rounding.
- Estimates are as close as this page says. That's tried on thirteen shapes of stream at capacities
  from 1 to 256 (with Text keys at 256), on four shapes of a million keys at 64 to 4,096, and on
  runs of 20 million keys. At 64 and 256, they lean neither way.
- A common key that comes, goes or is replaced doesn't make estimates lean far too low, at
  capacities from 1 to 16. A meter of capacity 2 keeps a sample beside a dominant key.
- A meter of capacity 64 names a key with 60% of the stream. In a million runs of 1,000 keys in
  which that key came last, it was missed once.
- The drops under Choosing a drop raise no false alarm on the hardest known stream, and let a real
  one end, in 1,000 windows of 10,000 keys and 40 windows of a million.
- A watch refuses settings that are out of range, whether it's new or running.
- Every bit of a random number affects the sample. The same keys and numbers give the same readings,
  whether or not others were taken on the way.
- A record, a tuple or a Char works as a meter's or a watch's key. No other type of key is tried.
- A new program that adds the package can be released, with or without `must only panic explicitly`.
  That's tried on both examples, the demo, and programs that make every call and round the readings.

# variety

Estimates the entropy of a stream of keys in bounded memory. Entropy says how unpredictable the next
key is, so a sudden fall in it, among error codes, search terms or destinations, is often the first
sign of trouble.

Add the package to your program with `stet add PATH/TO/THIS/FOLDER my/variety`, and then:

```stet
import random
import my/variety { Meter }

fn main() {
  var meter = Meter<Text>.new(1024)  // It keeps at most 1,024 keys.
  var rng = random.new(Random.below(Int.max_value()))
  for code in ["ok", "timeout", "ok", "refused"] { meter.add(code, rng.next()) }

  if meter.reading() is some(reading) {
    // This prints "1.5 bits, like 2.8 equally common keys (exact)".
    label = if reading.is_exact { "exact" } else { "estimated" }
    keys = reading.equivalent_keys.to_fixed(1)
    Console.print("{reading.bits} bits, like {keys} equally common keys ({label})")
  }
}
```

| Call | What it does |
|-|-|
| `Meter<K>.new(capacity)` | Makes a meter that keeps at most `capacity` keys, which has to be 1 or more, and 64 or more for close estimates. A key can be a number, a text, a tuple, a record or any other owned value that a Map takes as a key. |
| `add(key, random_number)` | Adds the stream's next key, with a fresh random `u64`. |
| `reading()` | Returns `bits`, `equivalent_keys` (2 to the power of `bits`), `is_exact` and `length`, or none if the stream is empty. |
| `is_exact()` | Says whether all the distinct keys so far have fit. |
| `exact_count(key)` | Returns how often a key was added, or none once the meter isn't exact. |

A meter covers everything that it's been given, so to see a change, start a new one for each period.
demo/main.stet does that, and `stet run demo/main.stet` runs it.

## How it works
A meter counts exactly until the distinct keys outnumber its capacity. Then it samples the stream's
positions, at a rate that falls whenever it needs room, and counts how often each sampled key
recurs. A key that's known to be over half of the stream keeps its count, and is corrected
separately, so it doesn't drown out the few others.

## Choosing a capacity
**Use a capacity of at least 64 if the keys might not fit.** On streams of up to a million keys, an
estimate is then typically within one bit. A smaller meter still counts exactly while it can, but
its estimates can be several bits out. At capacity 1, a dominant key leaves no room for a sample, so
until it's replaced, all the other keys are taken to differ: two keys drawn 60:40 can read 7 bits
for a real 0.97.

At any capacity, the typical error is at most about `log2(length) / (2 * sqrt(capacity))` bits, and
on most streams it's much less. These are root-mean-square errors, in bits, over 200 runs of a
million keys. They're measurements, and an unlucky run can be several times as far out.

| Stream | Entropy | Capacity 16 | 64 | 256 | 1,024 | 4,096 |
|-|-:|-:|-:|-:|-:|-:|
| Half common keys, and half that never recur (the hardest known) | 12 to 16 | 1.5 | 0.65 | 0.32 | 0.13 | 0.05 |
| Long tail (Zipf) | 13.3 | 1.4 | 0.52 | 0.23 | 0.09 | 0.03 |
| Uniform over 250,000 keys | 17.7 | 0.40 | 0.18 | 0.09 | 0.05 | 0.02 |
| 99% one key | 0.21 | 0.003 | 0.0014 | 0.0007 | 0.0003 | 0.0001 |

Adding an Int takes 5 to 20 ns at capacities of 256 to 4,096. An `add` that has to make room visits
every key that's kept, as a `reading` does. Keys are kept whole, so long ones take more memory, and
a `Str` is copied to a Text for the call.

## What's proved
For every stream that a list can hold, any capacity and any random numbers, with Int or Text as the
type of key:
- A meter is labeled exact for just as long as the distinct keys fit. Until then it gives each key's
  true count, and after that it gives none.
- It never holds more keys than its capacity, and `add` never leaves it empty.
- It never counts a key more often than it was added, even in a sample. While a key's count is over
  half of the stream, that count loses nothing and misses nothing.
- A stream of one repeated key always reads exactly zero bits and one equivalent key.
- `add` and `reading` always finish, and only an empty stream has no reading. The formula never
  gives NaN, and nothing panics unless the first check below fails.

The proofs assume the claims of Stet's own libraries, and that memory doesn't run out. Apart from
one repeated key, they don't say that a reading is the right number.

**Checked as a reading is made,** since the prover can't follow logarithms:
- That each logarithm and power from Stet's standard library is in its range, or else it panics. The
  arguments are proved to be valid, so only a fault in that library could cause this.
- That `bits` is from 0 to log2(length), and `equivalent_keys` is from 1 to length. A value outside
  is moved to the limit. Tests show that only rounding ever needs that correction.

**Only tested:**
- That an exact reading is the textbook entropy, apart from rounding.
- That estimates are as close as this page says. That's tried on thirteen shapes of stream at
  capacities from 1 to 256 (with Text keys at 256), on four shapes of a million keys at 64 to 4,096,
  and on runs of 20 million keys. At 64 and 256, they're also tested to lean neither way.
- That a common key that comes, goes or is replaced doesn't make estimates lean far too low, at
  capacities from 1 to 16.
- That a meter of capacity 2 keeps a sample beside a dominant key.
- That every bit of a random number affects the sample.
- That the same keys and random numbers give the same readings, whether or not others were taken on
  the way.
- That a record works as a key. No other type of key is tried.

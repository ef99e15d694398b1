# variety

Estimates the entropy of a stream of keys in bounded memory. Entropy says how unpredictable the next
key is, so a sudden fall in it, among error codes, search terms or destinations, is often the first
sign of trouble.

Add the package to your program with `stet add PATH/TO/THIS/FOLDER my/variety`, and then:

```stet
import random
import my/variety { Meter }

fn main() {
  var meter = Meter<Text>.new(1024)  // It keeps at most 1,024 keys.
  var rng = random.new(Random.below(Int.max_value()))
  for code in ["ok", "timeout", "ok", "refused"] { meter.add(code, rng.next()) }

  if meter.reading() is some(reading) {
    // This prints "1.5 bits, like 2.8 equally common keys (exact)".
    label = if reading.is_exact { "exact" } else { "estimated" }
    keys = reading.equivalent_keys.to_fixed(1)
    Console.print("{reading.bits} bits, like {keys} equally common keys ({label})")
  }
}
```

| Call | What it does |
|-|-|
| `Meter<K>.new(capacity)` | Makes a meter that keeps at most `capacity` keys, which has to be 1 or more. A key can be a number, a text, a tuple, a record or any other owned value that a Map takes as a key. |
| `add(key, random_number)` | Adds the stream's next key, with a fresh random `u64`. |
| `reading()` | Returns `bits`, `equivalent_keys` (2 to the power of `bits`), `is_exact` and `length`, or none if the stream is empty. |
| `is_exact()` | Says whether all the distinct keys so far have fit. |
| `exact_count(key)` | Returns how often a key was added, or none once the meter isn't exact. |

A meter covers everything that it's been given, so to see a change, start a new one for each period.
demo/main.stet does that, and `stet run demo/main.stet` runs it.

## How it works
A meter counts exactly until the distinct keys outnumber its capacity. Then it samples the stream's
positions, at a rate that falls whenever it needs room, and counts how often each sampled key
recurs. A key that's known to be over half of the stream keeps its count, and is corrected
separately, so it doesn't drown out the few others.

An estimate's typical error is about `3 / sqrt(capacity)` bits on a stream with a long tail of rare
keys, and less on the other shapes that were tried. These are root-mean-square errors, in bits, over
100 runs of a million keys. They're measurements, and an unlucky run can be several times as far
out.

| Stream | Entropy | Capacity 256 | 1,024 | 4,096 |
|-|-:|-:|-:|-:|
| Long tail (Zipf) | 13.38 | 0.22 | 0.09 | 0.03 |
| Uniform over 250,000 keys | 17.74 | 0.09 | 0.04 | 0.02 |
| 99% one key | 0.207 | 0.0008 | 0.0003 | 0.0001 |

Adding an Int takes 5 to 20 ns at those capacities. An `add` that has to make room visits every key
that's kept, as a `reading` does. Keys are kept whole, so long ones take more memory, and a `Str` is
copied to a Text for the call.

## What's proved
For every stream and any random numbers, with Int as the type of key:
- A meter is labeled exact for just as long as the distinct keys fit. Until then it gives each key's
  true count, and after that it gives none.
- It never holds more keys than its capacity, and `add` always finishes.
- A stream of one repeated key reads zero bits, and only an empty stream has no reading.

**Checked on every reading:** `bits` is from 0 to log2(length), and `equivalent_keys` is from 1 to
length. A value outside is moved to the limit, and one that isn't a number would panic. Tests show
that only rounding ever needs that correction.

**Only tested:** that an exact reading is the textbook entropy, apart from rounding; that estimates
are close and lean neither way, on ten shapes of stream and on runs of 20 million keys; that a
dominant key keeps its count; and other types of key.

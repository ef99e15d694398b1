# Notes

## Open questions
- The spec doesn't say how close an estimate has to be, or name a smallest capacity, and a sample of
  a few keys can't be close on every stream. Rule 5 takes close to mean within a bit, which needs a
  capacity of 64. Should `Meter.new` refuse less? It doesn't, since a smaller meter keeps the spec's
  rules and suits a stream with few keys. But its estimates carry no warning, and at capacity 1 a
  dominant key makes them far too high. That includes some nearly constant streams, which the spec
  says should read sensibly: 340 of one key and then 49,660 of another are 0.06 bits, and the
  typical error is about 2. A key that's held beside the capacity would break rule 4.
- The spec doesn't say what an empty stream reads. It has no reading, since zero would look like a
  total loss of variety to a caller who watches for one.
- The spec doesn't say when a key is dominant. It's taken to be one that's known to make up more
  than half of the stream, so there's at most one at a time.

## Rules that must always hold
1. While my distinct keys fit in memory, their counts are exact and the result says so. Once they
   don't, it never says so again.
2. A stream of one repeated key reads zero.
3. No reading is negative, or more than a stream of that length could have.
4. No more keys are kept than I allowed, however long the stream is.
5. An estimate is close to the real entropy, even if the stream is nearly uniform or nearly
   constant. Its typical error is at most about log2(length) / (2 * sqrt(capacity)) bits. With a
   capacity of 64 or more, it's under one bit on streams of up to a million keys.
6. Adding a key always finishes, whatever random number I pass.

## Other rules
- The same keys and random numbers always give the same readings.
- Random numbers that are small or repeat still give a fair sample. They only have to be
  unpredictable if someone might choose keys to mislead the meter.
- If a meter holds nothing but a key that it kept for being dominant, it reads the keys that it
  didn't count as all different, even once that key is no longer dominant. At capacity 1, that
  happens whenever it finds one. A larger meter never gives up the last of its other keys without
  taking the new one.

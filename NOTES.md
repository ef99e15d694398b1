# Notes

## Rules that must always hold
1. While my distinct keys fit in memory, their counts are exact and the result says so. Once they
   don't, it never says so again.
2. A stream of one repeated key reads zero.
3. No reading is negative, or more than a stream of that length could have.
4. No more keys are kept than I allowed, however long the stream is.
5. An estimate is close to the real entropy, even if the stream is nearly uniform or nearly
   constant. Its typical error is at most about log2(length) / (2 * sqrt(capacity)) bits. With a
   capacity of 64 or more, it's under one bit on streams of up to a million keys.
6. Adding a key always finishes, whatever random number I pass.
7. However long a loss lasts, it never becomes normal by itself: a watch's baseline doesn't move
   during an alarm, and only a recovery or my relearning ends one.
8. Each of a watch's windows reads just as a new meter would, given only that window's keys and
   random numbers.
9. A watch keeps no more keys than its capacity, and its memory doesn't grow with the number of
   windows.
10. A key with half of a stream or window, or less, is never named as dominant, and a named key's
    count is never too high. While counts are exact, a key with more is always named, with its true
    count.
11. Changing a watch's drop or history never changes a window's number, reading or dominant key,
    including the unfinished window's.
12. A watch that has finished learning only learns again when I tell it to relearn.
13. Giving a setting the value that it already has changes nothing.
14. A verdict follows from the reported numbers, with no allowance for rounding: its own report's,
    and during an alarm, the bits of the report before it.
15. During an alarm, a window that's the latest drop or more below the one before it is always lost.
16. However I change the settings, an alarm only ends when I relearn, or when a window's fall is
    less than half the drop that started it.

## Other rules
- An empty stream has no reading, since zero would look like a total loss of variety.
- A key is dominant when it's known to be more than half of the stream, so there's at most one.
- Any capacity from 1 is allowed. Estimates below 64 carry no warning but the README's.
- The same keys and random numbers always give the same readings.
- Random numbers that are small or repeat still give a fair sample. They only have to be
  unpredictable if someone might choose keys to mislead the meter.
- If a meter holds nothing but a key that it kept for being dominant, it reads the keys that it
  didn't count as all different, even once that key is no longer dominant. At capacity 1, that
  happens whenever it finds one. A larger meter never gives up the last of its other keys without
  taking the new one.

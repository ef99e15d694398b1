# Notes

## Open question
- Does a program's "rule of its own against panics" include `must not panic`? Rule 14 takes it to
  mean `must only panic explicitly`. The stricter line also refuses the package's checks of
  logarithms and its counts of keys and windows, so passing it would mean dropping those checks and
  limiting a stream's length.

## Rules that must always hold
1. While my distinct keys fit in memory, their counts are exact and the result says so. Once they
   don't, it never says so again.
2. A stream of one repeated key reads zero.
3. No reading is negative, or more than a stream of that length could have.
4. A meter or a watch keeps no more keys than I allowed, however long the stream is, and a watch's
   memory doesn't grow with the number of windows.
5. An estimate is close to the real entropy, even if the stream is nearly uniform or nearly
   constant. Its typical error is at most about log2(length) / (2 * sqrt(capacity)) bits. With a
   capacity of 64 or more, it's under one bit on streams of up to a million keys.
6. Adding a key always finishes, whatever random number I pass.
7. A key with half of a stream or window, or less, is never named as dominant, and a named key's
   count is never too high. While counts are exact, a key with more is always named, with its true
   count.
8. Each of a watch's windows reads just as a new meter would, given only that window's keys and
   random numbers. No change of drop or history alters a window's number, reading or dominant key,
   even if the window is unfinished.
9. However long a loss lasts and however I change the settings, it never becomes normal by itself.
   The baseline doesn't move during an alarm, and the alarm only ends when I relearn, or when a
   window recovers, with a fall of less than half the drop that started it.
10. During an alarm, a window that's the latest drop or more below the one before it is always lost.
11. A verdict follows from the reported numbers, with no allowance for rounding: its own report's,
    and during an alarm, the bits of the report before it.
12. A watch that has finished learning only learns again when I tell it to relearn.
13. Giving a setting the value that it already has changes nothing.
14. I can release a program that adds the package, whether or not it rounds numbers or says
    `must only panic explicitly`. That includes the README's examples and the demo.

## Other rules
- Random numbers that are small or repeat still give a fair sample. They only have to be
  unpredictable if someone might choose keys to mislead the meter.
- If a meter holds nothing but a key that it kept for being dominant, it reads the keys that it
  didn't count as all different, even once that key is no longer dominant. Above capacity 1, a meter
  never gives up the last of its other keys without taking the new one.

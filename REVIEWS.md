# Reviews

## 2027-01-08, at e6b9148
**No bug was found.**

### What was tried
All of it was done from a separate program that added the package with `stet add`.
- Both of the README's programs, which print what they say.
- 6,000 watches against an independent model, with changes of drop and history and relearning at
  random points, the smallest and largest settings, and many ties. All 538,022 reports agreed, and
  each window read as a new meter did. Bad settings were refused, on a new watch and a running one.
- Estimates on 30 shapes of stream with a known entropy, at 3 to a million keys and capacities of 1
  to 4,096. They included sorted runs, and a dominant key that comes, goes or sits at half. Every
  typical error was within the README's limit, and from capacity 64 the worst was 0.73 bits.
- Random numbers that are constant, count down, alternate or equal the key. Errors were much the
  same as with fresh ones.
- Empty text, optionals, tuples, lists, variants, records, Bools and i128s as keys.
- 20 million keys at capacities of up to a million (under 3 s each), and a history of 100,000.

### Known gaps, for the owner to decide
Each is documented or follows from a documented rule, but could hurt a user. In the examples with
letters, each letter is a key, the capacity is 8 and the window size is 4.
1. **A larger drop during an alarm can report a loss as recovered, and make it normal.** History 3,
   drop 1. After three windows of abcd, aabb is lost. Change the drop to 2.5: the next aabb is
   recovered, and another is steady. Change it back to 1: aabb is now steady against 1, though the
   traffic never improved and nobody called `relearn`. Should an alarm keep the drop that started
   it?
2. **A longer history doesn't protect a watch until it has filled.** The README advises 3 or more,
   so that a sudden loss can't slip by as two small falls. History 1, drop 1.5. After abcd, change
   the history to 60. Then abaa, aaaa and aaaa are all steady, against 2, 1.41 and 0.81. Should that
   advice speak of the windows that are remembered, and not of the setting?
3. **An alarm keeps a baseline from windows that were forgotten,** which is the open question in
   NOTES.md. History 3, drop 1. After abcd, abcd and aabc, aabb is lost. Change the history to 1:
   aabc stays lost against 2, though the only remembered window is aabc too. Keeping the alarm on
   seems the safer choice.
4. **A drop that's too small for the capacity is taken without warning.** At capacity 64, history 5
   and drop 0.9, the hardest known stream raised 73 false alarms in 1,000 windows of 100,000 keys.
   At 256 and 1,024 it raised none.
5. **A key that's only just over half is often missed.** At capacity 64, in 10,000 keys with the
   common one last, it was missed in 30% of runs with a share of 51%, in 0.2% with 55%, and in none
   of 20,000 with 60%.

Earlier tickets accepted the following, which are as the README describes:
- At capacity 1, a nearly constant stream can read as nearly all different. 7,000 of one key and
  then 993,000 of another are 0.06 bits. The typical error was 2.7 bits, and the worst was 19.8.
- A slow decline from 2 bits to 0 raised no alarm, and a loss during learning became the baseline.
- Six equally common keys going to three, in windows of 60, is steady at a drop of 1.

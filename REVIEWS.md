# Reviews

## 2027-01-08, at e6b9148
**No bug was found.**

### What was tried
All of it was done from a separate program that added the package with `stet add`.
- Both of the README's programs, which print what they say.
- 6,000 watches against an independent model, with changes of drop and history and relearning at
  random points, the smallest and largest settings, and many ties. All 538,022 reports agreed, and
  each window read as a new meter did. Bad settings were refused, on a new watch and a running one.
- Estimates on 30 shapes of stream with a known entropy, at 3 to a million keys and capacities of 1
  to 4,096. They included sorted runs, and a dominant key that comes, goes or sits at half. Every
  typical error was within the README's limit, and from capacity 64 the worst was 0.73 bits.
- Random numbers that are constant, count down, alternate or equal the key. Errors were much the
  same as with fresh ones.
- Empty text, optionals, tuples, lists, variants, records, Bools and i128s as keys.
- 20 million keys at capacities of up to a million (under 3 s each), and a history of 100,000.

### Known gaps, for the owner to decide
Each is documented or follows from a documented rule, but could hurt a user. In the examples with
letters, each letter is a key, the capacity is 8 and the window size is 4.
1. **A larger drop during an alarm can report a loss as recovered, and make it normal.** History 3,
   drop 1. After three windows of abcd, aabb is lost. Change the drop to 2.5: the next aabb is
   recovered, and another is steady. Change it back to 1: aabb is now steady against 1, though the
   traffic never improved and nobody called `relearn`. Should an alarm keep the drop that started
   it?
2. **A longer history doesn't protect a watch until it has filled.** The README advises 3 or more,
   so that a sudden loss can't slip by as two small falls. History 1, drop 1.5. After abcd, change
   the history to 60. Then abaa, aaaa and aaaa are all steady, against 2, 1.41 and 0.81. Should that
   advice speak of the windows that are remembered, and not of the setting?
3. **An alarm keeps a baseline from windows that were forgotten,** which is the open question in
   NOTES.md. History 3, drop 1. After abcd, abcd and aabc, aabb is lost. Change the history to 1:
   aabc stays lost against 2, though the only remembered window is aabc too. Keeping the alarm on
   seems the safer choice.
4. **A drop that's too small for the capacity is taken without warning.** At capacity 64, history 5
   and drop 0.9, the hardest known stream raised 73 false alarms in 1,000 windows of 100,000 keys.
   At 256 and 1,024 it raised none.
5. **A key that's only just over half is often missed.** At capacity 64, in 10,000 keys with the
   common one last, it was missed in 30% of runs with a share of 51%, in 0.2% with 55%, and in none
   of 20,000 with 60%.

Earlier tickets accepted the following, which are as the README describes:
- At capacity 1, a nearly constant stream can read as nearly all different. 7,000 of one key and
  then 993,000 of another are 0.06 bits. The typical error was 2.7 bits, and the worst was 19.8.
- A slow decline from 2 bits to 0 raised no alarm, and a loss during learning became the baseline.
- Six equally common keys going to three, in windows of 60, is steady at a drop of 1.

## 2027-01-08, second review, at 8c83c23
**No bug was found.** This looked where the review above didn't, and its gaps still stand.

### What was tried
All of it was done from separate programs that added the package with `stet add`.
- 74 searches for the stream with the worst error, which varied its phases, their mix of keys and
  their order, at capacities of 1 to 256 and lengths of 4 to a million. The worst typical error was
  93% of the README's limit, at capacity 1. From capacity 64, the worst was 0.66 bits.
- `stet release` of three callers, one under `must only panic explicitly` with a tuple as its key.
  A released caller still refused bad settings, including NaN, infinity and -0.
- 100 watches of text, built natively, as JavaScript and as Wasm. Their reports were identical.
- One stream as 14 kinds of key, including Decimals, arrays, Frozen, Box, times, the extreme Ints
  and texts of only NULs. Their reports were identical. A float key doesn't compile.
- Keys that could defeat a hash, such as multiples of 2^43 and long texts that only differ in the
  middle. A million took under a second, at capacities of 1,024 and 500,000.
- 5 billion nearly constant keys, exact and sampled. Both readings were right to 14 digits.
- Memory, with 200-byte keys and changes of history. It was 14 MB at both 300,000 keys and 30
  million.
- Random numbers from a clock, a hash of the position, SplitMix64 and the meter's own generator.
  Only a counter made to cancel that generator's step did harm (1.5 bits out, against 0.43). No
  caller would pass it by chance.

### More known gaps, for the owner to decide
Each follows from the documented rules, but could hurt a user. Letters are keys, as above.

6. **A short rise in variety can start an alarm that ordinary traffic never ends, and that hides a
   real loss.** History 3, drop 0.9. After three windows of aabb, abcd and abcd are steady. The
   usual aabb is then lost against 2, and stays so. A real collapse to aaaa is only `:still_lost`.
   With the README's settings and 500 equally common keys, three windows in which 30% of the keys
   were one-offs, as from a crawler, did the same. The alarm lasted from window 14 to the run's end
   at 1,000. Window 900 was all one key, and wasn't `:lost`, which is all that the README's program
   looks for. Only `relearn` or a larger drop gets out of it. Should the README warn of this, as it
   does of a slow decline?
7. **With a history of 1, a mere change of keys is such a rise.** Drop 0.9. In aabb, abcd, ccdd and
   ccdd, two keys give way to two others partway through window 2. Windows 3 and 4 are lost and
   still lost against 2, though they have window 1's variety. Calling `relearn` at the change
   doesn't help, since the unfinished window carries on. With a history of 3, that relearning
   raised no alarm.
8. **A watch can't be saved, so a restart during a loss makes it normal.** A caller's record that
   holds a watch can't be `Bytes`, and there's no call to give a new watch its baseline. History 3,
   drop 0.9. After three windows of abcd, aaaa is lost. A new watch, given the aaaa that follow,
   learns them and is steady against 0. Restarts are likeliest during trouble. Should a watch's
   remembered windows and alarm be savable?

## What the owner has since decided
Gap 1 is fixed, and so is the hidden collapse in gap 6. Gap 3 is settled as it stands. The rest of
gap 6, and gaps 2, 7 and 8, are limits that the README gives under What a watch can miss or mistake.

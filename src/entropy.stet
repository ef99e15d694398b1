// Works out a stream's entropy from the tallies of its keys.
//
// A key that occurs n times has a surprise of n * log2(length / n) bits, and entropy is the keys'
// total surprise divided by the stream's length. A position adds to that total what its key's
// surprise gains from it, counting from the end of the stream. The gains of the counted positions
// are known. The tallies' first positions are a random sample, and stand for all the others.
//
// The wide ranges in the claims are only there to prove that no step overflows or gives NaN. They
// follow from an Int being under 1e19, and a list having fewer than 3e14 items.

import ./logarithms { exp2, log2, log2_of_one_plus }
import ./sampling { Rate, Tally }

// Returns the entropy in bits, given the rate that positions are now picked at. If the tallies
// count every position, only rounding makes it inexact.
pub fn estimate(tallies: [Tally], length: Int, rate: Rate) -> F64 {
  require length >= 1
  proved require could_be_from(tallies, length)

  claim 0.0 <= result <= 64.0
  claim result == 0.0 or result <= F64(length).log2()
  claim if any tally in tallies { tally.count == length } { result == 0.0 }

  // A constant stream takes no logarithm, so its reading doesn't rest on their checks.
  if tallies.any(tally => tally.count == length) { return 0.0 }

  rounded_into(total_surprise(tallies, length, rate) / F64(length), 0.0, log2(F64(length)))
}

// Returns how many equally common keys have this entropy.
pub fn equivalent_keys(bits: F64, length: Int) -> F64 {
  require length >= 1
  proved require 0.0 <= bits <= 64.0

  claim 1.0 <= result <= F64(length)
  claim if bits == 0.0 { result == 1.0 }

  if bits == 0.0 { return 1.0 }
  rounded_into(exp2(bits), 1.0, F64(length))
}

// The formulas can't leave their limits, but rounding can, by a few of the last digits.
fn rounded_into(value: F64, low: F64, high: F64) -> F64 {
  proved require not value.is_nan() and low <= high

  claim low <= result <= high

  value.clamp(low, high)
}

// Whether a stream of this length could have left these tallies.
spec fn could_be_from(tallies: [Tally], length: Int) -> Bool {
  (every tally in tallies { tally.count >= 1 }) and tallies.sum(tally => tally.count) <= length
}

// What the tallies hold, which decides how the uncounted positions are estimated.
type Makeup =
  // An ordinary sample, or the exact counts. This is the usual case.
  | sample
  // A dominant key, and any sample of the others.
  | dominant(Tally)
  // Only a key that was spared while it was dominant, and so has an older rate. It was kept for
  // being common, and not by chance, so by itself it's no sample of the others.
  | only_spared

fn makeup_of(tallies: [Tally], length: Int, rate: Rate) -> Makeup {
  if tallies.first_where(tally => tally.is_dominant(length)) is some(tally) {
    return :dominant(tally)
  }

  if tallies.any(tally => tally.rate == rate) { :sample } else { :only_spared }
}

fn total_surprise(tallies: [Tally], length: Int, rate: Rate) -> F64 {
  proved require length >= 1 and could_be_from(tallies, length)

  claim result.abs() <= 1e57

  uncounted = F64(uncounted_positions(tallies, length))
  match makeup_of(tallies, length, rate) {
    :sample => Sample.of(tallies, length).surprise_with(uncounted)
    :dominant(tally) => surprise_with_dominant(tally, tallies, length, uncounted)
    :only_spared => Sample.of(tallies, length).surprise_with_strays(uncounted)
  }
}

// Without `inline`, a reading with a dominant key was measured to be 3% slower.
inline fn surprise_with_dominant(
  dominant: Tally,
  tallies: [Tally],
  length: Int,
  uncounted: F64,
) -> F64 {
  proved require length >= 1 and could_be_from(tallies, length)
  proved require 0 <= dominant.count <= length
  proved require 0.0 <= uncounted <= F64(length - dominant.count) <= F64(dominant.count)

  claim result.abs() <= 1e57

  // The dominant key missed its own share of the uncounted positions, which is none if it was
  // never thinned. The other keys' sample only stands for what's left.
  others = Sample.of(tallies.filter(tally => not tally.is_dominant(length)), length)
  missed = dominant_share(uncounted, sampling.mean_gap(dominant.rate), others.gaps)
  dominant_surprise(F64(dominant.count) + missed, F64(length - dominant.count) - missed)
    + others.surprise_with(uncounted - missed)
}

// With no sample of the other keys, all of the uncounted positions are left to them.
fn dominant_share(uncounted: F64, own_gap: F64, other_gaps: F64) -> F64 {
  proved require 0.0 <= uncounted <= 1e19 and 0.0 <= own_gap <= 1e19
  proved require other_gaps == 0.0 or 1e-19 <= other_gaps <= 1e34

  claim 0.0 <= result <= uncounted

  if other_gaps == 0.0 { return 0.0 }

  prove own_gap <= own_gap + other_gaps
  share = own_gap / (own_gap + other_gaps)
  uncounted * share
}

fn uncounted_positions(tallies: [Tally], length: Int) -> Int {
  proved require could_be_from(tallies, length)

  claim result == length - tallies.sum(tally => tally.count)

  var left = length
  for at, tally in tallies {
    invariant left >= tallies[at..].sum(later => later.count)

    left -= tally.count
  }

  left
}

// Totals over the keys that aren't dominant. Each key's gain is weighted by its rate's mean gap,
// which is how many uncounted positions it stands for.
type Sample { length: F64, counted_surprise: F64 = 0.0, gains: F64 = 0.0, gaps: F64 = 0.0 }

spec fn Sample.is_in_range(self) -> Bool {
  1.0 <= @length <= 1e19
    and 0.0 <= @counted_surprise <= 1e36
    and @gains.abs() <= if @gaps <= 1.0 { 1e17 } else { 1e36 }
    and (@gaps == 0.0 or 1e-19 <= @gaps <= 1e34)
}

fn Sample.of(tallies: [Tally], length: Int) -> Sample {
  proved require length >= 1 and every tally in tallies { 1 <= tally.count <= length }

  claim result.is_in_range()

  var sample = Sample { length: F64(length) }
  for at, tally in tallies {
    invariant sample.length == F64(length)
    invariant 0.0 <= sample.counted_surprise <= F64(at) * 2e21
    invariant sample.gains.abs() <= F64(at) * 1e21
    invariant if sample.gaps <= 1.0 { sample.gains.abs() <= F64(at) * 100.0 }
    invariant 0.0 <= sample.gaps <= F64(at) * 1e19
    invariant sample.gaps == 0.0 or sample.gaps >= 1e-19

    gap = sampling.mean_gap(tally.rate)
    sample.counted_surprise += surprise(F64(tally.count), sample.length)
    sample.gains += gap * gain(F64(tally.count), sample.length)
    sample.gaps += gap
  }

  sample
}

// The number of uncounted positions is known, so the sample only has to give their mean gain.
// Otherwise the luck of how many were picked would swamp a nearly uniform stream's reading.
fn Sample.surprise_with(self, uncounted: F64) -> F64 {
  proved require @is_in_range() and uncounted.abs() <= 1e19

  claim result.abs() <= 1e56

  if @gaps == 0.0 { return @surprise_with_strays(uncounted) }

  mean_gain = @gains / @gaps
  @counted_surprise + uncounted * mean_gain
}

// A tiny meter can be left with no sample, and has then seen none of the uncounted keys recur.
fn Sample.surprise_with_strays(self, uncounted: F64) -> F64 {
  proved require @is_in_range() and uncounted.abs() <= 1e19

  claim result.abs() <= 1e56

  @counted_surprise + uncounted * gain(1.0, @length)
}

fn surprise(count: F64, length: F64) -> F64 {
  proved require 1.0 <= count <= length <= 1e19

  claim 0.0 <= result <= 1e21

  count * log2(length / count)
}

// This is surprise(count, count + others), but keeps its digits when that ratio is very near 1.
fn dominant_surprise(count: F64, others: F64) -> F64 {
  proved require 1.0 <= count <= 1e20 and 0.0 <= others <= 1.5 * count

  claim 0.0 <= result <= 1e21

  count * log2_of_one_plus(others / count)
}

// This is surprise(count) - surprise(count - 1), without the loss of digits in that subtraction.
fn gain(count: F64, length: F64) -> F64 {
  proved require 1.0 <= count <= length <= 1e19 and (count == 1.0 or count >= 2.0)

  claim result.abs() <= 70.0

  earlier = count - 1.0
  dilution = if earlier == 0.0 { 0.0 } else { earlier * log2_of_one_plus(1.0 / earlier) }
  log2(length / count) - dilution
}

// Works out a stream's entropy from the tallies of its keys.
//
// A key that occurs n times has a surprise of n * log2(length / n) bits, and entropy is the keys'
// total surprise divided by the stream's length. A position adds to that total what its key's
// surprise gains from it, counting from the end of the stream. The gains of the counted positions
// are known. The tallies' first positions are a random sample, and stand for all the others.

import ./sampling { Tally }

const ln_2 = F64(2).ln()

// Returns the entropy in bits. If the tallies count every position, only rounding makes it inexact.
pub fn estimate(tallies: [Tally], length: Int) -> F64 {
  require length >= 1
  proved require could_be_from(tallies, length)

  claim 0.0 <= result <= F64(length).log2()
  claim if any tally in tallies { tally.count == length } { result == 0.0 }

  is_constant = tallies.any(tally => tally.count == length)
  bits = if is_constant { 0.0 } else { total_surprise(tallies, length) / F64(length) }
  rounded_into(bits, 0.0, F64(length).log2())
}

// Returns how many equally common keys have this entropy.
pub fn equivalent_keys(bits: F64, length: Int) -> F64 {
  require length >= 1

  claim 1.0 <= result <= F64(length)

  rounded_into(bits.exp2(), 1.0, F64(length))
}

// The formulas can't leave their limits, but rounding can, by a few of the last digits.
fn rounded_into(value: F64, low: F64, high: F64) -> F64 {
  claim low <= result <= high
  claim if value == low { result == low }

  limited = value.clamp(low, high)
  if low <= limited <= high { limited } else { panic("an estimate isn't a number") }
}

// Whether a stream of this length could have left these tallies.
spec fn could_be_from(tallies: [Tally], length: Int) -> Bool {
  (every tally in tallies { tally.count >= 1 }) and tallies.sum(tally => tally.count) <= length
}

fn total_surprise(tallies: [Tally], length: Int) -> F64 {
  proved require could_be_from(tallies, length)

  uncounted = F64(uncounted_positions(tallies, length))
  dominant = tallies.first_where(tally => tally.is_dominant(length))
    else return Sample.of(tallies, length).surprise_with(uncounted)

  // The dominant key missed its own share of the uncounted positions, which is none if it was
  // never thinned. The other keys' sample only stands for what's left.
  others = Sample.of(tallies.filter(tally => not tally.is_dominant(length)), length)
  own_gap = sampling.mean_gap(dominant.rate)
  missed = if others.gaps > 0.0 { uncounted * (own_gap / (own_gap + others.gaps)) } else { 0.0 }
  dominant_surprise(F64(dominant.count) + missed, F64(length - dominant.count) - missed)
    + others.surprise_with(uncounted - missed)
}

fn uncounted_positions(tallies: [Tally], length: Int) -> Int {
  proved require could_be_from(tallies, length)

  var left = length
  for at, tally in tallies {
    invariant left >= tallies[at..].sum(later => later.count)

    left -= tally.count
  }

  left
}

// Totals over the keys that aren't dominant. Each key's gain is weighted by its rate's mean gap,
// which is how many uncounted positions it stands for.
type Sample { length: F64, counted_surprise: F64 = 0.0, gains: F64 = 0.0, gaps: F64 = 0.0 }

fn Sample.of(tallies: [Tally], length: Int) -> Sample {
  var sample = Sample { length: F64(length) }
  for tally in tallies {
    gap = sampling.mean_gap(tally.rate)
    sample.counted_surprise += surprise(F64(tally.count), sample.length)
    sample.gains += gap * gain(F64(tally.count), sample.length)
    sample.gaps += gap
  }

  sample
}

// The number of uncounted positions is known, so the sample only has to give their mean gain.
// Otherwise the luck of how many were picked would swamp a nearly uniform stream's reading.
fn Sample.surprise_with(self, uncounted: F64) -> F64 {
  // A tiny meter can be left with no sample, and has then seen none of those keys recur.
  mean_gain = if @gaps > 0.0 { @gains / @gaps } else { gain(1.0, @length) }
  @counted_surprise + uncounted * mean_gain
}

fn surprise(count: F64, length: F64) -> F64 { count * (length / count).log2() }

// This is surprise(count, count + others), but keeps its digits when that ratio is very near 1.
fn dominant_surprise(count: F64, others: F64) -> F64 { count * (others / count).log1p() / ln_2 }

// This is surprise(count) - surprise(count - 1), without the loss of digits in that subtraction.
fn gain(count: F64, length: F64) -> F64 {
  earlier = count - 1.0
  dilution = if earlier == 0.0 { 0.0 } else { earlier * (1.0 / earlier).log1p() / ln_2 }
  (length / count).log2() - dilution
}

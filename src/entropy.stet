// Works out a stream's entropy from how often its keys occurred.

// Returns the entropy, in bits, of a stream whose keys have these counts.
pub fn of_counts(counts: [Int], length: Int) -> F64 {
  require length >= 1

  var total = 0.0
  for count in counts { total += surprise(F64(count), F64(length)) }

  // Only rounding can take the mean outside these limits.
  (total / F64(length)).clamp(0.0, F64(length).log2())
}

// Returns how many equally common keys have this entropy.
pub fn equivalent_keys(bits: F64, length: Int) -> F64 {
  require length >= 1

  // Rounding can make exp2(log2(length)) a little more than length.
  bits.exp2().clamp(1.0, F64(length))
}

// The bits that all of one key's occurrences carry together. Entropy is the sum of this over the
// keys, divided by the stream's length.
fn surprise(count: F64, length: F64) -> F64 { count * (length / count).log2() }

// The prover can't follow std's logarithms and powers. These check that each result is in the range
// that the mathematics gives, which lets it prove that no formula built from them is ever NaN.

const ln_2 = F64(2).ln()

pub fn log2(ratio: F64) -> F64 {
  proved require 1.0 <= ratio <= 1e19

  claim 0.0 <= result <= 64.0

  in_range(ratio.log2(), 0.0, 64.0)
}

// Returns log2(1 + excess), and keeps its digits when the excess is tiny.
pub fn log2_of_one_plus(excess: F64) -> F64 {
  proved require 0.0 <= excess <= 2.0

  claim 0.0 <= result <= 2.0 * excess

  in_range(excess.log1p() / ln_2, 0.0, 2.0 * excess)
}

pub fn exp2(bits: F64) -> F64 {
  proved require 0.0 <= bits <= 64.0

  claim 1.0 <= result <= 1e20

  in_range(bits.exp2(), 1.0, 1e20)
}

// This is public so that claims can name it as the only place that may panic.
pub fn in_range(value: F64, low: F64, high: F64) -> F64 {
  claim low <= result <= high and result == value

  if low <= value <= high { value } else { panic("a logarithm or a power is out of its range") }
}

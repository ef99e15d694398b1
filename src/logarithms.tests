// The proofs take it on trust that std's results pass these functions' checks.

test "the ends of each range pass its check" {
  expect log2(1.0) == 0.0 and log2(F64(1).nextafter(2.0)) > 0.0 and log2(1e19).is_near(63.1, 0.1)
  expect log2_of_one_plus(0.0) == 0.0 and log2_of_one_plus(2.0).is_near(1.584962500721156, 1e-15)
  expect log2_of_one_plus(F64(0).nextafter(1.0)) > 0.0
  expect exp2(0.0) == 1.0 and exp2(F64(0).nextafter(1.0)) == 1.0 and exp2(64.0) == F64(2).powi(64)
}

type Count = Int where it >= 1

test "any ratio of counts passes the checks, and a power undoes its logarithm" (
  a: Count,
  b: Count,
) {
  ratio = F64(max(a, b)) / F64(min(a, b))
  expect exp2(log2(ratio)).is_near(ratio, ratio * 1e-13)
  expect log2_of_one_plus(1.0 / ratio).is_near(log2(1.0 + 1.0 / ratio), 1e-15)
}

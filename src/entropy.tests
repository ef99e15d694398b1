import ./sampling { Rate, every_position }

test "a key's gains add up to its surprise" {
  var total = 0.0
  for count in 1..=500 {
    total += gain(F64(count), 500.0)
    expect total.is_near(surprise(F64(count), 500.0), 1e-10)
  }
}

test "a gain keeps its digits at a huge count" {
  expect gain(1e18, 8e18).is_near(3.0 - 1.0 / F64(2).ln(), 1e-12)
}

test "uncounted positions gain what the sampled ones do" {
  // Of 16 positions, a count of 1 has a surprise and a gain of 4. For 2, those are 6 and 2.
  rate = each(1, every_position / 4, every_position - 1)
  tallies = [1, 2].map(count => Tally { count, rate })
  expect estimate(tallies, 16, rate).is_near((4.0 + 6.0 + 13.0 * 3.0) / 16.0, 1e-12)
}

test "with no sample, uncounted positions are taken to differ" {
  expect estimate([], 16, every_position / 4) == 4.0
}

test "a key that was spared is no sample by itself, but stands for its own share of one" {
  // Of 16 positions, a count of 2 has a surprise of 6 and a gain of 2. For 1, both are 4.
  rate = every_position / 4
  spared = Tally { count: 2, rate: every_position / 2 }
  expect estimate([spared], 16, rate).is_near((6.0 + 14.0 * 4.0) / 16.0, 1e-12)

  // The two rates' mean gaps are 1 and 3.
  expected = 6.0 + 4.0 + 13.0 * (1.0 * 2.0 + 3.0 * 4.0) / 4.0
  expect estimate([spared, Tally { count: 1, rate }], 16, rate).is_near(expected / 16.0, 1e-12)
}

test "a dominant key gets back its share of the uncounted positions" {
  // Of the 8 that are uncounted, 2 go to the dominant key, and 6 gain 3 bits each.
  tallies = [
    Tally { count: 22, rate: every_position / 2 },
    Tally { count: 2, rate: every_position / 4 },
  ]
  expected = 24.0 * F64(32.0 / 24.0).log2() + 2.0 * 4.0 + 6.0 * 3.0
  expect estimate(tallies, 32, every_position / 4).is_near(expected / 32.0, 1e-12)
}

test "keys that were picked at the same rate share the uncounted positions equally" {
  rate = each(1, every_position / 4, every_position - 1)
  tallies = [20, 2].map(count => Tally { count, rate })
  expected = 25.0 * F64(32.0 / 25.0).log2() + 2.0 * 4.0 + 5.0 * 3.0
  expect estimate(tallies, 32, rate).is_near(expected / 32.0, 1e-12)
}

test "one stray key in a huge stream keeps its digits" {
  tallies = [(1 << 60) - 1, 1].map(count => Tally { count, rate: every_position })
  bits = estimate(tallies, 1 << 60, every_position)
  expect (bits * F64(1 << 60)).is_near(60.0 + 1.0 / F64(2).ln(), 1e-9)
}

// Any five of these add up to an Int.
type Count = Int where 1 <= it <= 1 << 60
type Samples = List<(Count, Rate)> where it.size <= 4

test "the limits only ever correct rounding" (samples: Samples, extra: Count) {
  tallies = samples.map(((count, rate)) => Tally { count, rate })
  length = tallies.sum(tally => tally.count) + extra
  rate = each(samples.first()?.1 else 1, 1)
  unlimited = total_surprise(tallies, length, rate) / F64(length)
  expect unlimited.is_near(estimate(tallies, length, rate), 1e-12)
}

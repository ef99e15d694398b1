import random

// The plain way to sample a key: toss a coin at each of its positions, until one is picked.
fn count_by_coins(occurrences: Int, probability: F64, edit rng: Rng) -> Int {
  for at in 0..occurrences {
    if rng.chance(probability) { return occurrences - at }
  }

  0
}

test "thinning in steps gives the counts that a coin at each position would" {
  steps = each(1, 5, 16)
  var rng = random.new(steps), thinned = [0; 7], tossed = [0; 7]
  for _ in 0..20_000 {
    var tally = Tally { count: 6, rate: every_position }
    for _ in 0..steps {
      if tally.count > 0 { tally.thin(lowered(tally.rate), edit rng) }
    }

    thinned[tally.count] += 1
    tossed[count_by_coins(6, F64(0.875).powi(steps), edit rng)] += 1
  }

  // Each difference has to be within four of its standard deviations.
  for count in 0..=6 {
    expect F64(thinned[count] - tossed[count]).abs()
      <= 4.0 * F64(thinned[count] + tossed[count]).sqrt()
  }
}

test "a huge count loses the mean gap, on average" {
  rate = every_position / 1_000_000_000
  var rng = random.new(1), lost = 0
  for _ in 0..10_000 {
    var tally = Tally { count: Int.max_value(), rate: every_position }
    tally.thin(rate, edit rng)
    lost += Int.max_value() - tally.count
  }

  expect mean_gap(rate).is_near(1e9, 2.0)
  expect (F64(lost) / 10_000.0).is_near(1e9, 4e7)
}

expect mean_gap(every_position) == 0.0
expect mean_gap(every_position / 8) == 7.0

test lowered {
  800 => 700
  7   => 6
  2   => 1
}

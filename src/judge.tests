expect median([3.0]) == 3.0
expect median([4.0, 1.0]) == 2.5
expect median([9.0, 0.0, 1.0]) == 1.0
expect median([9.0, 1.0, 0.0, 2.0]) == 1.5
expect median([2.0, 2.0, 7.0, 0.0, 2.0]) == 2.0

fn verdict_while_watching(baseline: Bits, bits: Bits, drop: DropBits) -> Verdict {
  var judge = Judge { history: 1, drop, remembered: [baseline], phase: :watching }
  judge.judge(bits).1
}

test verdict_while_watching {
  0.0, 5.0, 1.0  => :steady
  0.99, 0.0, 1.0 => :steady
  1.0, 0.0, 1.0  => :lost
}

fn verdict_in_alarm(last_bits: Bits, bits: Bits, drop: DropBits) -> Verdict {
  Alarm { baseline: 5.0, starting_drop: drop, last_bits }.verdict_on(bits, drop)
}

test verdict_in_alarm {
  0.0, 0.0, 1.0  => :still_lost
  0.0, 4.5, 1.0  => :still_lost
  0.0, 4.51, 1.0 => :recovered
  0.0, 10.0, 1.0 => :recovered
  3.0, 2.01, 1.0 => :still_lost
  3.0, 2.0, 1.0  => :lost
}

test "a return to the baseline is a recovery, however small or large the drop" {
  drop = each(F64(0).nextafter(1.0), F64.max_value())
  expect verdict_while_watching(baseline: 5.0, bits: 5.0, drop) == :steady
  expect verdict_in_alarm(last_bits: 0.0, bits: 5.0, drop) == :recovered
}

test "a window is remembered in place of the oldest, unless it's lost" {
  var judge = Judge.new(3, 1.0)
  for bits in [6.0, 4.0, 5.0] { expect judge.judge(bits) == (none, :learning) }
  expect judge.judge(7.0) == (5.0, :steady) and judge.remembered == [4.0, 5.0, 7.0]
  expect judge.judge(1.0) == (5.0, :lost) and judge.remembered == [4.0, 5.0, 7.0]
  expect judge.judge(4.25) == (5.0, :still_lost) and judge.remembered == [4.0, 5.0, 7.0]
  expect judge.judge(4.75) == (5.0, :recovered) and judge.remembered == [5.0, 7.0, 4.75]
}

test "relearning ends an alarm, and takes the whole history again" {
  var judge = Judge.new(2, 1.0)
  for bits in [8.0, 8.0, 2.0] { _ = judge.judge(bits) }
  judge.relearn()
  for bits in [2.0, 3.0] { expect judge.judge(bits) == (none, :learning) }
  expect judge.judge(1.75) == (2.5, :steady)
}

test "a history takes no memory until its windows come" {
  var judge = Judge.new(Int.max_value(), 1.0)
  expect judge.judge(2.0) == (none, :learning)
}

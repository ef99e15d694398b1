expect median([3.0]) == 3.0
expect median([4.0, 1.0]) == 2.5
expect median([9.0, 0.0, 1.0]) == 1.0
expect median([9.0, 1.0, 0.0, 2.0]) == 1.5
expect median([2.0, 2.0, 7.0, 0.0, 2.0]) == 2.0

test verdict_on {
  -5.0, 1.0 => :steady
  0.99, 1.0 => :steady
  1.0, 1.0  => :lost
}

fn verdict_in_alarm(last_bits: F64, bits: F64, drop: DropBits) -> Verdict {
  Loss { baseline: 5.0, starting_drop: drop, last_bits }.verdict_on(bits, drop)
}

test verdict_in_alarm {
  0.0, 0.0, 1.0  => :still_lost
  0.0, 4.5, 1.0  => :still_lost
  0.0, 4.51, 1.0 => :recovered
  0.0, 10.0, 1.0 => :recovered
  3.0, 2.01, 1.0 => :still_lost
  3.0, 2.0, 1.0  => :lost
}

test "a return to the baseline is a recovery, however small or large the drop" {
  drop = each(F64(0).nextafter(1.0), F64.max_value())
  expect verdict_on(0.0, drop) == :steady
  expect verdict_in_alarm(last_bits: 0.0, bits: 5.0, drop) == :recovered
}

test "a window is remembered in place of the oldest, unless it's lost" {
  var alarm = Alarm.new(3, 1.0)
  for bits in [6.0, 4.0, 5.0] { expect alarm.judge(bits) == (none, :learning) }
  expect alarm.judge(7.0) == (5.0, :steady) and alarm.remembered == [4.0, 5.0, 7.0]
  expect alarm.judge(1.0) == (5.0, :lost) and alarm.remembered == [4.0, 5.0, 7.0]
  expect alarm.judge(4.25) == (5.0, :still_lost) and alarm.remembered == [4.0, 5.0, 7.0]
  expect alarm.judge(4.75) == (5.0, :recovered) and alarm.remembered == [5.0, 7.0, 4.75]
}

test "relearning ends an alarm, and takes the whole history again" {
  var alarm = Alarm.new(2, 1.0)
  for bits in [8.0, 8.0, 2.0] { _ = alarm.judge(bits) }
  alarm.relearn()
  for bits in [2.0, 3.0] { expect alarm.judge(bits) == (none, :learning) }
  expect alarm.judge(1.75) == (2.5, :steady)
}

test "a history takes no memory until its windows come" {
  var alarm = Alarm.new(Int.max_value(), 1.0)
  expect alarm.judge(2.0) == (none, :learning)
}

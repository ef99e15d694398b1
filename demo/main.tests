import system { FakeLog, FakeStdout }

test "the bot and the broken page are flagged, and ordinary minutes aren't" {
  var stdout = FakeStdout.new()
  with Console = edit stdout, Log = FakeLog.new() { main() }

  printed = stdout.out.utf8_lossy()
  lines = printed.lines()
  expect lines.map(line => line.ends_with("variety lost"))
    == [false, false, false, true, true, true, true]
  expect lines[0].ends_with("(estimated)")
  expect lines[6] == "minute 7:  2.00 bits, like    4 equally common terms (exact)  <- variety lost"
}

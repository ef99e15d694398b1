import system { FakeLog, FakeStdout }

test "the bot and the broken page are flagged, and ordinary windows aren't" {
  var stdout = FakeStdout.new()
  with Console = edit stdout, Log = FakeLog.new() { main() }

  printed = stdout.out.utf8_lossy()
  lines = printed.lines()
  endings = lines.map(line => line.cut_text("): ").1 else "")
  expect endings.map(ending => ending.cut(',').0).join(", ")
    == "learning, learning, learning, steady, lost, still lost, recovered, lost, still lost"
  expect lines.map(line => line.ends_with("searches for free tickets"))
    == [false, false, false, false, true, true, false, false, false]
  expect lines[0].ends_with("(estimated): learning")
  expect lines[7] == "window 8:  2.00 bits, like    4 equally common terms (exact): lost"
}

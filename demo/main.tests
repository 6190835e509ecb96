import system { FakeLog, FakeStdout }

test "each of the demo's coins lands heads about as often as its formula says" {
  set_time_limit(120s)
  var stdout = FakeStdout.new()
  code = with Console = edit stdout, Log = FakeLog.new() { main() }
  expect code == 0

  output = stdout.out.utf8_lossy()
  for line in output.lines()[1..7] {
    [formula, heads, ..] = line[18..].words().list() else panic("a row has five numbers")

    // This is just over four standard deviations, and the seed is fixed.
    gap = (formula.to_float() else panic("not a number"))
      - (heads.to_float() else panic("not a number"))
    expect gap.abs() < 0.007
  }

  expect output.contains("Paused after 4 flips.") and output.contains("Landed ")
  expect output.contains("2p is refused: this polynomial is outside 0 to 1")
}

import system { FakeLog, FakeStdout }

// This also notices any change to what a seed draws.
test "the tour prints the same each time" {
  var stdout = FakeStdout.new()
  code = with Console = edit stdout, Log = FakeLog.new() { main() }
  expect code == 0
  expect stdout.out.utf8_lossy() == """
    [0, 1) has 4607182418800017408 floats, and a scaled fraction reaches 9007199254740992.
    Of 1000 weighted draws, 332 were floats that it skips.
    The chance of 0.1 is exactly 1/72057594037927932.
    From all finite floats:
      weighted: -1.4802610135099456e+308
      equally likely: -2.4022120404401184e+55
      on a grid: 1.567856399828711e+306
    With 0 bits, there aren't enough bits left to finish the draw.
    With 16 bits, there aren't enough bits left to finish the draw.
    The F32 is -0.66146845, with 6 bits to spare.
    (1, 1 + epsilon) is refused: the interval has no finite float in it.

    """
}

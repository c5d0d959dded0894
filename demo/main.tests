import system { FakeStdout }

test "the demo finds the ring, and shrinks it by a merge" {
  var stdout = FakeStdout.new()
  code = with Console = edit stdout { main() }
  expect code == 0
  expect stdout.out.utf8_lossy() == """
    A ring opens at 4.0 km, with Cedar, Dale
    It closes at 5.0 km, with Ash, Cedar, Dale
    Within 4 km, the villages ring the lake:
      3.0 km  Birch, Cedar
      3.0 km  Ash, Dale, Elm
      4.0 km  Ash, Birch
      4.0 km  Cedar, Dale
    Elm's groups:
      0.0 km  Elm
      1.8 km  Ash, Elm
      1.8 km  Dale, Elm
      3.0 km  Ash, Dale, Elm
    Groups among Ash, Birch and Cedar:
      0.0 km  Ash
      0.0 km  Birch
      0.0 km  Cedar
      3.0 km  Birch, Cedar
      4.0 km  Ash, Birch
    Once Cedar joins Dale:
      3.0 km  Birch, Dale
      3.0 km  Ash, Dale, Elm
      4.0 km  Ash, Birch
    Birch and Dale have the ferry
    Seven more are refused: the tree would exceed its budget of 100 sets

    """
}

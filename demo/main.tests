import system { FakeLog, FakeStdout }

test "the demo prints the known values" {
  var stdout = FakeStdout.new()
  code = with Console = edit stdout, Log = FakeLog.new() { main() }
  expect code == 0
  expect stdout.out.utf8_lossy().lines() == [
    "A(4, 0) = 13",
    "A(4, 1) = 65533",
    "A(4, 2) = 2^65536 - 3",
    "A(4, 3) = 2^(2^65536) - 3",
    "The last ten digits of A(4, 3) are 7437428733",
    "The Goodstein sequence from 4 ends at base 3*2^402653211 - 1",
    "That's above A(4, 2)",
    "That's not above A(4, 3)",
    "2^(2^65536) things make 2^(2^65537 - 1) - 2^(2^65536 - 1) pairs",
    "Three times as many make 9*2^(3*2^65536 - 1) - 9*2^(2^65537 - 1) + 2^(2^65536) triples",
    "With 8 colours, 2^(2^65536) things have 2^(3*2^(2^65536)) colourings",
    "40 rounds of tripling multiply by 12157665459056928801",
    "Squaring the pairs on a tiny budget is refused: "
      + "the operation needs more runs than the budget's max_runs of 5",
  ]
}

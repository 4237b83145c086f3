import system { FakeLog, FakeStdout }

test "each word appears with its time, once the guesses agree or it's a second old" {
  var stdout = FakeStdout.new()
  code = with Console = edit stdout, Log = FakeLog.new() { main() }
  expect code == 0
  expect stdout.out.utf8_lossy().lines() == [
    "At 1.0 s: we (0.5 s)",
    "At 1.5 s: sail (1.0 s), to (1.5 s)",
    "At 3.0 s: their (2.0 s), harbor (2.5 s), at (3.0 s)",
    "At 3.5 s: night (3.5 s)",
    "The score is 37.",
  ]
}

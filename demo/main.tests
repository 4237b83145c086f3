import system { FakeLog, FakeStdout }

test "the caption grows as the guesses agree" {
  var stdout = FakeStdout.new()
  code = with Console = edit stdout, Log = FakeLog.new() { main() }
  expect code == 0
  expect stdout.out.utf8_lossy().lines() == [
    " 2 links:  [we]",
    " 2 links: we [sail]",
    "  1 link: we sail to []",
    " 2 links: we sail to [their]",
    " 4 links: we sail to [their harbor]",
    "(settled)",
    "  1 link: we sail to their harbor at []",
    "  1 link: we sail to their harbor at night []",
    "\"we sail to their harbor at night\", with a score of 37",
  ]
}

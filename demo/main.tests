import system { FakeLog, FakeStdout }

test "the demo finds two regions of DNA, and an article with its caption" {
  var stdout = FakeStdout.new()
  code = with Console = edit stdout, Log = FakeLog.new() { main() }
  expect code == 0
  expect stdout.out.utf8_lossy().lines() == [
    "bases 7..19 total 19: GCGCCGAGCGGC",
    "bases 32..39 total 14: CCGGCGC",
    "lines 2..5 total 16",
  ]
}

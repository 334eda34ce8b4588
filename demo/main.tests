import system { FakeLog, FakeStdout }

test "the build recovers from its failure" {
  var stdout = FakeStdout.new()
  code = with Console = edit stdout, Log = FakeLog.new() { main() }
  expect code == 0
  expect stdout.out.utf8_lossy().lines() == [
    "scan succeeded on attempt 1",
    "lint succeeded on attempt 1",
    "compile main.c succeeded on attempt 1",
    "compile parser.c failed on attempt 1",
    "  link is skipped because of compile parser.c",
    "  test is skipped because of compile parser.c",
    "report succeeded on attempt 1",
    "retrying compile parser.c reopens link, test, report, compile parser.c",
    "compile parser.c succeeded on attempt 2",
    "link succeeded on attempt 1",
    "test succeeded on attempt 1",
    "report succeeded on attempt 2",
  ]
}

import system { FakeLog, FakeStdout }

test "the demo blames the fraud check most, and reports the bank's clock and the receipt" {
  var stdout = FakeStdout.new()
  code = with Console = edit stdout, Log = FakeLog.new() { main() }
  expect code == 0

  printed = stdout.out.utf8_lossy()
  expect printed.contains("stock        |       ##------------##                           |\n")
  expect printed.contains("\n\nfraud-check  160 ms  32%\n")
  expect printed.ends_with("\n\nbank was shifted by -4990 ms\nsend-receipt had 400 ms clipped\n")
}

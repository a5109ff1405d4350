import system { FakeLog, FakeStdout }

test "only the write in place shows a torn payment" {
  var stdout = FakeStdout.new()
  code = with Console = edit stdout, Log = FakeLog.new() { main() }
  printed = stdout.out.utf8_lossy()
  expect code == 0
  expect printed.count("[Ann $200, Bo  $100]") == 1 and printed.count("[Ann $500, Bo  $400]") == 1
  expect printed.contains("cut after step 5: [Ann $500, Bo  $100] or [Ann $200, Bo  $400]\n")
  expect printed.contains("group's step 7: [Ann $500, Bo  $100] or [Ann $200, Bo  $400]\n")
  expect printed.contains("is waiting\n  the reader gets [Ann $500, Bo  $100]\n")
}

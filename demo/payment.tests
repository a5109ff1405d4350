import system { FakeLog, FakeStdout }

const readme: [u8] = embed "../README.md"
const program: [u8] = embed "payment.stet"

test "README.md shows this payment, and just what it prints" {
  var stdout = FakeStdout.new()
  code = with Console = edit stdout, Log = FakeLog.new() { main() }
  expect code == 0
  expect readme.contains(program.replace("import untearable", "import acme/untearable"))
  expect readme.contains("```text\n{stdout.out.utf8_lossy()}```")
}

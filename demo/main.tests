import system { FakeLog, FakeStdout }

test "each answer in the demo is borne out after the power cut" {
  var stdout = FakeStdout.new()
  code = with Console = edit stdout, Log = FakeLog.new() { main() }
  expect code == 0

  printed = stdout.out.utf8_lossy()
  expect printed.lines().filter(line => line.starts_with("  ")).map(line => line.trim()) == [
    "pay Ann: committed (1 flush)",
    "pay Bo: committed (3 flushes)",
    "pay Cy: failed, because the disk reported an error (5 flushes)",
    "pay Di: unknown (1 flush)",
    "pay Ed: failed, because the disk reported an error (0 flushes)",
    "settle Di: committed",
    "Ann: paid",
    "Bo: paid",
    "Cy: not paid",
    "Di: paid",
    "Ed: not paid",
  ]
}

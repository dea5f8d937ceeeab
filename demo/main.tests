import system { FakeLog, FakeStdout }

test "the demo finds the fridge and the three habits" {
  var stdout = FakeStdout.new()
  code = with Console = edit stdout, Log = FakeLog.new() { main() }
  expect code == 0

  parts =
    stdout.out.utf8_lossy().lines().filter(line => line.contains(", size ")).map(line => copy line)
  expect parts.size == 4 and parts[0].contains("fridge")
  for peak in ["07:00", "12:00", "19:00"] { expect parts.any(line => line.contains(": {peak}")) }
}

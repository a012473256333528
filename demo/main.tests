import system { FakeLog, FakeStdout }

test "only the planted pattern stands out from chance" {
  var stdout = FakeStdout.new()
  code = with Console = edit stdout, Log = FakeLog.new() { main() }
  expect code == 0
  expect stdout.out.utf8_lossy().lines().filter(line => line.contains("ratio")) == [
    "  chance suggests 1.5, so the ratio is 38.9",
    "  chance suggests 1.5, so the ratio is 0.6",
    "  chance suggests 218.6, so the ratio is 1.0",
  ]
}

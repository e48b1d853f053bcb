import system { FakeLog, FakeStdout }

test "the demo learns that decode needs 11 workers, and not 8" {
  var stdout = FakeStdout.new()
  code = with Console = edit stdout, Log = FakeLog.new() { main() }
  expect code == 0
  lines = stdout.out.utf8_lossy().lines().map(line => line.words().list().join(" "))
  expect lines.has("decode bottleneck 25 1 200 2 8")
    and lines.has("decode bottleneck 20 1 200 8 11")
  expect lines.last()
    == "upload will get 174.2 of 200 items/s: decode needs more workers than the budget has left."
}

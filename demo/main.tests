import system { FakeLog, FakeStdout }

test "the demo draws six panels, and meets each budget" {
  var stdout = FakeStdout.new()
  code = with Console = edit stdout, Log = FakeLog.new() { main() }
  picture = stdout.out.utf8_lossy()
  expect code == 0 and picture.count("<polyline") == 6
  expect [12, 60, 600].all(budget => picture.contains("Budget {budget}: {budget} points"))
}

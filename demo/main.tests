import system { FakeEnv, FakeLog, FakeStdout }

test "the demo draws its lots, lanes and spare land" {
  var stdout = FakeStdout.new()
  code = with Console = edit stdout, Env = FakeEnv.new(), Log = FakeLog.new() { main() }
  svg = stdout.out.utf8_lossy()
  expect code == 0 and svg.starts_with("<svg") and svg.count("<polygon") > 200
  expect svg.count("#b8b8b8") > 5 and svg.count("#c9e0b8") > 5
}

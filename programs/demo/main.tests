import system { FakeEnv, FakeLog, FakeStdout }

test "clicking a heading again turns the order around" {
  var entries = logbook.made_up(50), stdout = FakeStdout.new()
  with Console = edit stdout { click_through(edit entries, [:date, :date, :date, :miles]) }
  printed = stdout.out.utf8_lossy()
  expect printed.lines().filter(line => line.contains("flights")) == [
    "50 flights by date, up, in 0 ms",
    "50 flights by date, down, in 0 ms",
    "50 flights by date, up, in 0 ms",
    "50 flights by miles, up, in 0 ms",
  ]
}

test "a heading that isn't there is refused" {
  var stdout = FakeStdout.new()
  env = FakeEnv { arguments: ["date", "fuel"] }
  code = with Env = env, Console = edit stdout, Log = FakeLog.new() { main() }
  expect code == 2 and stdout.out.is_empty()
}

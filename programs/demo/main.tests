import system { FakeEnv, FakeLog, FakeStdout }

test "clicking a heading again turns the order around" {
  var entries = logbook.made_up(50), stdout = FakeStdout.new()
  with Console = edit stdout { click_through(edit entries, [:date, :date, :date, :miles]) }
  printed = stdout.out.utf8_lossy()
  expect printed.lines().filter(line => line.contains("flights")) == [
    "50 flights by date, up, in 0 ms",
    "50 flights by date, down, in 0 ms",
    "50 flights by date, up, in 0 ms",
    "50 flights by miles, up, in 0 ms",
  ]
}

// Runs the demo, and returns the numbers of the flights that it shows after each click.
fn flights_shown(take clicks: List<Text>) -> List<Int> {
  var stdout = FakeStdout.new()
  env = FakeEnv { arguments: clicks }
  code = with Env = env, Console = edit stdout { main() }
  expect code == 0

  printed = stdout.out.utf8_lossy()
  printed.lines().filter_map(line => line.words().first()?.to_int())
}

test "each type's flights stay in date order, either way" {
  expect flights_shown(["aircraft", "aircraft"]) == [2, 14, 15, 19, 21, 10, 31, 33, 34, 36]
}

test "each click keeps the order of the one before among its ties" {
  expect flights_shown(["miles", "miles", "aircraft"]) == [
    51041, 60683, 71149, 86836, 218563,
    50154, 94718, 212615, 243210, 479920,
    95757, 250830, 437711, 471947, 591629,
  ]
}

test "a heading that isn't there is refused" {
  var stdout = FakeStdout.new()
  env = FakeEnv { arguments: ["date", "fuel"] }
  code = with Env = env, Console = edit stdout, Log = FakeLog.new() { main() }
  expect code == 2 and stdout.out.is_empty()
}

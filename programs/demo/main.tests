import system { FakeEnv, FakeLog, FakeStdout }

test "clicking a heading again turns the order around" {
  var entries = logbook.made_up(50), stdout = FakeStdout.new()
  with Console = edit stdout { click_through(edit entries, [:date, :date, :date, :miles]) }
  printed = stdout.out.utf8_lossy()
  expect printed.lines().filter(line => line.contains("flights")) == [
    "50 flights by date, up, in 0 ms",
    "50 flights by date, down, in 0 ms",
    "50 flights by date, up, in 0 ms",
    "50 flights by miles, up, in 0 ms",
  ]
}

// Runs the demo, which has to exit with status 0, and returns what it prints.
fn printed_for(take clicks: List<Text>) -> Text {
  var stdout = FakeStdout.new()
  env = FakeEnv { arguments: clicks }
  code = with Env = env, Console = edit stdout { main() }
  expect code == 0

  stdout.out.utf8_lossy()
}

// The numbers of the flights that are shown after each click.
fn flights_in(printed: Str) -> List<Int> {
  printed.lines().filter_map(line => line.words().first()?.to_int())
}

test "with no arguments, each heading is clicked once, upward" {
  set_time_limit(120s)
  printed = printed_for([])
  headings = ["number", "date", "aircraft", "route", "minutes", "miles", "landing"]
  expect printed.lines().filter(line => line.contains("flights")).map(line => copy line)
    == headings.map(heading => "1,000,000 flights by {heading}, up, in 0 ms")
  expect flights_in(printed).chunks(rows_shown).map(shown => shown[0])
    == [1, 1, 2, 13978, 610252, 456215, 132335]
}

test "each type's flights stay in date order, either way" {
  expect flights_in(printed_for(["aircraft", "aircraft"]))
    == [2, 14, 15, 19, 21, 10, 31, 33, 34, 36]
}

test "each click keeps the order of the one before among its ties" {
  expect flights_in(printed_for(["miles", "miles", "aircraft"])) == [
    51041, 60683, 71149, 86836, 218563,
    50154, 94718, 212615, 243210, 479920,
    95757, 250830, 437711, 471947, 591629,
  ]
}

test "a heading that isn't there is refused" {
  var stdout = FakeStdout.new()
  env = FakeEnv { arguments: ["date", "fuel"] }
  code = with Env = env, Console = edit stdout, Log = FakeLog.new() { main() }
  expect code == 2 and stdout.out.is_empty()
}

// A made-up logbook for a flight simulator.
import random
import time

// The cases are in the order of their names, which is how their column sorts.
pub table Aircraft | title: Str   | knots: Int {
  a320             | "A320"       | 450
  b747             | "B747"       | 490
  c172             | "C172"       | 115
  dc3              | "DC-3"       | 180
  spitfire         | "Spitfire"   | 280
  twin_otter       | "Twin Otter" | 170
}

pub data Entry {
  number: Int,
  date: time.Date,
  aircraft: Aircraft,
  route: Text,
  minutes: Int,
  miles: Int,

  // The rate of descent at touchdown, in feet per minute.
  landing: Int,
}

const airports: List<Text> = [
  "BIKF", "CYVR", "EDDF", "EGLL", "EGPR", "EHAM", "ENTC", "FACT", "KASE", "KJFK", "KSEA", "KSFO",
  "LFLJ", "LFPG", "LOWI", "LPMA", "LXGB", "NZQN", "OMDB", "PAJN", "PHNL", "RJTT", "SBRJ", "SCEL",
  "TFFJ", "TNCM", "VHHH", "VNLK", "VQPR", "WSSS", "YSSY", "ZBAA",
]

const days_covered = 20 * 365

// Returns flights in the order in which they were flown. The same size always gives the same ones.
pub fn made_up(size: Size) -> List<Entry> {
  first_day = time.Date { year: 2007, month: 1, day: 1 }.day_number()
  var rng = random.new(1903), here = 0
  List.filled_by(size, index => {
    from = here
    here = (from + rng.between(1, airports.size - 1)) % airports.size
    aircraft = Aircraft.all[rng.below(Aircraft.all.size)]
    minutes = rng.between(15, 600)
    Entry {
      number: index + 1,
      date: time.Date.from_day_number(first_day + index * days_covered / size),
      aircraft,
      route: "{airports[from]}-{airports[here]}",
      minutes,
      miles: minutes * aircraft.knots * rng.between(80, 110) / (60 * 100),
      landing: 20 + rng.below(rng.between(100, 900)),
    }
  })
}

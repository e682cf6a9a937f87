// Gives both sorts awkward items and comparisons, as a program that test/release.sh releases.
must only panic explicitly

import local/pdqsort

type Leg = flown(F32) | diverted(List<Leg>)

// It can't be copied, and it holds a borrow, a float, a map and a recursive type.
unique type Flight { route: Str, fuel: F64?, crew: Map<Text, Int> = Map(), legs: List<Leg> = [] }

data Cancelled {}

fn main() {
  var flights = List<Flight>(), has_compared = false
  flights.push(Flight { route: "tncm-tffj", fuel: 0.5 })
  flights.push(Flight { route: "EGLL-KJFK", fuel: none })

  // This comparison allocates, keeps notes, uses a port and can fail.
  pdqsort.sort(edit flights, (a, b) => {
    has_compared = true
    if Env.args().size > 0 { fail Cancelled {} }
    a.route.lower_ascii() < b.route.lower_ascii()
  })

  Console.print("{flights.map(flight => flight.route)} {has_compared}")

  var room = List.filled(pdqsort.room_needed(flights.size), 0)
  pdqsort.sort_stable(
    edit flights,
    edit room,
    (a, b) => (a.fuel else 0.0) > (b.fuel else 0.0),
    (from, to) => Console.print("{from} to {to}"),
  )
}

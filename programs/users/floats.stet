// Sorts flights by a float, as a program that test/release.sh releases.
import local/pdqsort

data Flight { route: Text, minutes: F64 }

fn main() {
  var flights = [
    Flight { route: "EGLL-KJFK", minutes: 470.0 },
    Flight { route: "TNCM-TFFJ", minutes: 15.0 },
    Flight { route: "LOWI-EDDF", minutes: 65.0 },
  ]

  pdqsort.sort(edit flights, (a, b) => a.minutes < b.minutes)
  for flight in flights { Console.print(flight.route) }
}

// A program whose own claims rest on the package's. slow/claims.sh proves it.
import local/pdqsort

data Flight { route: Text, minutes: Int }

fn sort_by_minutes(edit flights: [Flight]) {
  claim is_permutation(flights, old flights)
  claim every at in 1..flights.size { flights[at - 1].minutes <= flights[at].minutes }
  claim never panics except ["deep recursion"]
  claim terminates
  claim never allocates

  pdqsort.sort(edit flights, (a, b) => a.minutes < b.minutes)
}

data Negative {}

fn sort_longest_first(edit minutes: [Int]) {
  claim is_permutation(minutes, old minutes)
  claim never panics except ["deep recursion"]
  claim terminates

  pdqsort.sort(edit minutes, (a, b) => if a < 0 { fail Negative {} } else { a > b })
}

fn main() {
  var flights = Env.args().map(route => Flight { route: route.utf8_lossy(), minutes: route.size })
  sort_by_minutes(edit flights)
  for flight in flights { Console.print(flight.route) }

  var minutes = flights.map(flight => flight.minutes)
  sort_longest_first(edit minutes)
  Console.print("{minutes}")
}

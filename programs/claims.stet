// A program whose own claims rest on the package's. slow/claims.sh proves it.
import local/pdqsort

data Flight { route: Text, minutes: Int }

fn sort_by_minutes(edit flights: [Flight]) {
  claim is_permutation(flights, old flights)

  pdqsort.sort(edit flights, (a, b) => a.minutes < b.minutes)
}

fn main() {
  var flights = Env.args().map(route => Flight { route: route.utf8_lossy(), minutes: route.size })
  sort_by_minutes(edit flights)
  for flight in flights { Console.print(flight.route) }
}

// A program whose own claims rest on the package's. slow/claims.sh proves it.
import local/pdqsort

data Flight { route: Text, minutes: Int }

fn sort_by_minutes(edit flights: [Flight]) {
  claim is_permutation(flights, old flights)
  claim every at in 1..flights.size { flights[at - 1].minutes <= flights[at].minutes }
  claim never panics except ["deep recursion"]
  claim terminates
  claim never allocates

  pdqsort.sort(edit flights, (a, b) => a.minutes < b.minutes)
}

data Negative {}

fn sort_longest_first(edit minutes: [Int]) {
  claim is_permutation(minutes, old minutes)
  claim never panics except ["deep recursion"]
  claim terminates

  pdqsort.sort(edit minutes, (a, b) => if a < 0 { fail Negative {} } else { a > b })
}

fn sort_stably_by_minutes(edit flights: [Flight], edit room: [Int]) {
  claim if succeeds {
    flights.sorted((a, b) => a.minutes < b.minutes)
      and keeps_ties(flights, old flights, (a, b) => a.minutes < b.minutes)
  }

  claim if fails { identical(flights, old flights) }
  claim succeeds == (room.size >= pdqsort.room_needed(flights.size))
  claim never panics except ["deep recursion"]
  claim terminates
  claim never allocates

  pdqsort.sort_stable(edit flights, edit room, (a, b) => a.minutes < b.minutes)
}

fn sort_or_cancel(edit minutes: [Int], edit room: [Int]) {
  claim is_permutation(minutes, old minutes)
  claim if fails { minutes == old minutes }

  pdqsort.sort_stable(edit minutes, edit room, (a, b) => if a < 0 {
    fail Negative {}
  } else {
    a > b
  })
}

// A listener that keeps notes doesn't stand in the way of a claim about the order.
fn sort_and_follow(edit minutes: [Int], edit room: [Int], highlighted: Int) -> Int {
  claim if succeeds { minutes.sorted((a, b) => a < b) }
  claim if fails { minutes == old minutes }
  claim never allocates

  var row = highlighted
  pdqsort.sort_stable(
    edit minutes,
    edit room,
    (a, b) => a < b,
    (from, to) => {
      if from == highlighted { row = to }
    },
  )

  row
}

fn main() {
  var flights = Env.args().map(route => Flight { route: route.utf8_lossy(), minutes: route.size })
  sort_by_minutes(edit flights)
  for flight in flights { Console.print(flight.route) }

  var minutes = flights.map(flight => flight.minutes)
  sort_longest_first(edit minutes)
  Console.print("{minutes}")

  var room = List.filled(pdqsort.room_needed(flights.size), 0)
  sort_stably_by_minutes(edit flights, edit room)
  sort_or_cancel(edit minutes, edit room)
  Console.print("{sort_and_follow(edit minutes, edit room, 0)}")
}

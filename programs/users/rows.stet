// Sorts row numbers by what they look up, as a program that test/release.sh releases.
import local/pdqsort

fn main() {
  routes: List<Text> = ["TNCM-TFFJ", "EGLL-KJFK", "LOWI-EDDF"]
  var rows = [0, 1, 2]
  pdqsort.sort(edit rows, (a, b) => routes[a] < routes[b])
  Console.print("{rows}")

  rows = [0, 1, 2]
  var room = List.filled(pdqsort.room_needed(rows.size), 0)
  pdqsort.sort_stable(edit rows, edit room, (a, b) => routes[a] < routes[b])
  Console.print("{rows}")
}

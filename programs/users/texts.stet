// Sorts texts, as a program that test/release.sh releases.
import local/pdqsort

fn main() {
  var routes: List<Text> = ["TNCM-TFFJ", "EGLL-KJFK"]
  pdqsort.sort(edit routes, (a, b) => a < b)
  Console.print("{routes}")
}

// A logbook that's small enough to sort by hand.

pub data Flight { number: Int, aircraft: Text, minutes: Int }

pub fn six_flights() -> List<Flight> {
  aircraft: List<Text> = ["DC-3", "A320", "DC-3", "C172", "A320", "DC-3"]
  minutes = [90, 60, 30, 60, 45, 30]
  List.filled_by(6, i => Flight { number: i + 1, aircraft: aircraft[i], minutes: minutes[i] })
}

pub fn by_aircraft(a: Flight, b: Flight) -> Bool { a.aircraft < b.aircraft }

const size = 6400

// Whether a new pass over these keys goes on, with this many strays among the first 800.
fn goes_on(keys: [Int], count: Size, is_direction_guessed: Bool = false) -> Bool {
  var allowance = Allowance.new(keys.size, is_direction_guessed)
  allowance.covers(keys, count, seen: 800, (a, b) => a < b)
}

test "a pass gives up early, unless the middle is in order" {
  falling = List.filled_by(size, i => -i)
  is_direction_guessed = each(false, true)
  expect goes_on(falling, 204, is_direction_guessed)
  expect not goes_on(falling, 205, is_direction_guessed)
}

test "if the middle is in order, a pass goes on to a limit that's higher after a guess" {
  rising = List.filled_by(size, i => i)
  (is_direction_guessed, limit) = each((false, 904), (true, 1604))
  expect goes_on(rising, limit, is_direction_guessed)
  expect not goes_on(rising, limit + 1, is_direction_guessed)
}

expect are_few_after_split(size, crossings: 51) and not are_few_after_split(size, crossings: 52)

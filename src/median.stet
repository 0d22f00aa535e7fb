// Unlike a mean, a median isn't moved by a few cells that were misread.

// Halves the range of values until it has the middle one, which takes a few quick passes.
pub simd fn of(values: [i16]) -> Int {
  require not values.is_empty()

  var least = values[0], most = values[0]
  for value in values { (least, most) = (min(least, value), max(most, value)) }

  var low = Int(least), high = Int(most)
  while low < high {
    middle = (low + high) >> 1
    if 2 * count_up_to(values, i16(middle)) >= values.size {
      high = middle
    } else {
      low = middle + 1
    }
  }

  lower = i16(low)
  if 2 * count_up_to(values, lower) > values.size { return low }

  var upper = most
  for value in values {
    upper = min(upper, if value > lower { value } else { most })
  }

  (low + upper) / 2
}

inline fn count_up_to(values: [i16], limit: i16) -> Int {
  var count = 0
  for piece in values.chunks(65_535) {
    var part: u16 = 0  // A piece is too short to overflow it.
    for value in piece { part +%= u16(value <= limit) }
    count += part
  }

  count
}

test "it's the mean of the middle two" (first: i16, rest: List<i16>, has_ties: Bool) {
  values = (rest + [first]).map(value => if has_ties { value % 3 } else { value })
  sorted = values.sorted()
  expect of(values) == (Int(sorted[(sorted.size - 1) / 2]) + sorted[sorted.size / 2]) / 2
}

expect of(List.filled(70_000, i16(5)) + List.filled(70_000, i16(9))) == 7

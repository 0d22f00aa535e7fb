// Unlike a mean, a median isn't moved by a few cells that were misread.

// Halves the range of values until it has the middle one, which takes a few quick passes.
pub simd fn of(values: [i16]) -> Int {
  require not values.is_empty()

  claim is_median(values, result)

  var least = values[0], most = values[0]
  for done, value in values {
    invariant values.has(most) and every seen in values[..done] { least <= seen <= most }

    (least, most) = (min(least, value), max(most, value))
  }

  var low = Int(least), high = Int(most)
  while low < high {
    invariant 2 * rank(values, low - 1) < values.size <= 2 * rank(values, high)

    middle = (low + high) >> 1
    if 2 * count_up_to(values, i16(middle)) >= values.size {
      high = middle
    } else {
      low = middle + 1
    }
  }

  lower = i16(low)
  proof gap_keeps_rank(values, low - 1, low)
  if 2 * count_up_to(values, lower) > values.size { return low }

  var upper = most
  for done, value in values {
    invariant values.has(upper) and upper > lower
    invariant every seen in values[..done] { seen <= lower or seen >= upper }

    upper = min(upper, if value > lower { value } else { most })
  }

  proof gap_keeps_rank(values, lower, upper - 1)
  proof gap_keeps_rank(values, upper - 1, upper)

  (low + upper) / 2
}

inline fn count_up_to(values: [i16], limit: i16) -> Int {
  claim result == rank(values, limit)

  var count = 0
  for piece in values.chunks(65_535) {
    var part: u16 = 0  // A piece is too short to overflow it.
    for done, value in piece {
      invariant part == rank(piece[..done], limit)

      part +%= u16(value <= limit)
    }

    count += part
  }

  count
}

// It's the mean of the middle two values, which are the same one if there's an odd number.
pub spec fn is_median(values: [i16], median: Int) -> Bool {
  opaque

  any lower in values {
    any upper in values {
      is_nth(values, (values.size - 1) / 2, lower)
        and is_nth(values, values.size / 2, upper)
        and median == (lower + upper) / 2
    }
  }
}

// The value would be at this position, if they were sorted.
spec fn is_nth(values: [i16], position: Int, value: Int) -> Bool {
  rank(values, value - 1) <= position < rank(values, value)
}

spec fn rank(values: [i16], limit: Int) -> Int { values.count(value => value <= limit) }

pub proof fn lies_between(values: [i16], median: Int) {
  require is_median(values, median)

  claim (any value in values { value <= median }) and any value in values { value >= median }
}

proof fn gap_keeps_rank(values: [i16], low: Int, high: Int) {
  require low <= high

  claim rank(values, low) <= rank(values, high)
  claim (rank(values, low) < rank(values, high)) == any value in values { low < value <= high }
}

test "it's the mean of the middle two" (first: i16, rest: List<i16>, has_ties: Bool) {
  values = (rest + [first]).map(value => if has_ties { value % 3 } else { value })
  sorted = values.sorted()
  expect of(values) == (Int(sorted[(sorted.size - 1) / 2]) + sorted[sorted.size / 2]) / 2
}

expect of(List.filled(70_000, i16(5)) + List.filled(70_000, i16(9))) == 7

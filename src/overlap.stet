// Lays two profiles side by side.
import ./match_rules { clear_in_both, firsts, seconds }
import ./profile { Point, Profile }
import ./shortlist

// The points at each place where both profiles are clear. Nothing else is ever compared.
pub data Overlap { first: List<Point>, second: List<Point> } where first.size == second.size

pub fn Overlap.size(self) -> Size { @first.size }

pub spec fn Overlap.pairs(self) -> [(Point, Point)] {
  range_list(0, @first.size).map(i => (@first[i], @second[i]))
}

// The second profile's first point lies beside `first[offset]`, which may be beyond either end.
pub inline fn at(first: Profile, second: Profile, offset: Int) -> Overlap {
  claim result.first == firsts(clear_in_both(first, second, offset))
  claim result.second == seconds(clear_in_both(first, second, offset))
  claim result.pairs() == clear_in_both(first, second, offset)

  // Filling in lists of the full size is several times quicker than pushing each point.
  (start, end) = (offset.clamp(0, first.size), (offset + second.size).clamp(0, first.size))
  var a = List.filled(end - start, Point { spacing: 1 })
  var b = List.filled(end - start, Point { spacing: 1 })
  var count: Size = 0
  proof shortlist.overlap_is_limited(first[..start], second, offset)
  proof shortlist.nothing_lies_beyond(first, second, offset, end)
  for i in start..end {
    // The two lists hold the two sides of the pairs so far.
    invariant a[..count] == firsts(clear_in_both(first[..i], second, offset))
      and b[..count] == seconds(clear_in_both(first[..i], second, offset))

    if first[i] is some(upper) and second[i - offset] is some(lower) {
      (a[count], b[count]) = (upper, lower)
      count += 1
    }
  }

  a.truncate(count)
  b.truncate(count)
  Overlap { first: a, second: b }
}

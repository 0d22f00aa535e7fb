part of shortlist

spec fn is_laid_out(second: [Point?], spacings: [u32]) -> Bool {
  spacings.size == second.size + 2 * lanes and every at in 0..spacings.size {
    spacings[at] == spacing_at(second, lanes + second.size - 1 - at)
  }
}

spec fn spacing_at(profile: [Point?], at: Int) -> Int {
  if profile.get(at) is some(some(point)) { point.spacing } else { 0 }
}

spec fn Sums.lane(self, k: Int) -> Totals {
  require 0 <= k < lanes

  Totals { n: @n[k], a: @a[k], b: @b[k], aa: @aa[k], ab: @ab[k], bb: @bb[k] }
}

spec fn has_matches_below(
  found: [Int],
  end: Int,
  first: [Point?],
  second: [Point?],
  min_overlap: Int,
) -> Bool {
  every offset: Int {
    if offset < end and are_alike(clear_in_both(first, second, offset), min_overlap) {
      found.has(offset)
    }
  }
}

// Adds a pair of spacings, unless either is 0.
spec fn plus(sums: Totals, a: Int, b: Int) -> Totals {
  if a == 0 or b == 0 { return sums }
  Totals {
    n: sums.n + 1,
    a: sums.a + a,
    b: sums.b + b,
    aa: sums.aa + a * a,
    ab: sums.ab + a * b,
    bb: sums.bb + b * b,
  }
}

spec fn is_within(sums: Totals, points: Int) -> Bool {
  0 <= sums.n <= points
    and 0 <= sums.a <= points * 10_000
    and 0 <= sums.b <= points * 10_000
    and 0 <= sums.aa <= points * 100_000_000
    and 0 <= sums.ab <= points * 100_000_000
    and 0 <= sums.bb <= points * 100_000_000
}

spec fn is_small(sums: Totals) -> Bool { is_within(sums, max_overlap) }

pub proof fn overlap_is_limited(first: [Point?], second: [Point?], offset: Int) {
  claim clear_in_both(first, second, offset).size
    <= max(min(first.size, offset + second.size) - max(offset, 0), 0)
}

proof fn overlaps_are_limited(first: [Point?], second: [Point?]) {
  claim every offset: Int {
    clear_in_both(first, second, offset).size
      <= max(min(first.size, offset + second.size) - max(offset, 0), 0)
  }
}

proof fn totals_are_limited(pairs: [(Point, Point)]) { claim is_within(totals(pairs), pairs.size) }

proof fn totals_are_small(first: [Point?], second: [Point?], offset: Int) {
  require min(first.size, second.size) <= max_overlap

  claim is_small(totals(clear_in_both(first, second, offset)))

  overlap_is_limited(first, second, offset)
  totals_are_limited(clear_in_both(first, second, offset))
}

proof fn one_more_point(first: [Point?], second: [Point?], offset: Int, i: Int) {
  require 0 <= i < first.size

  claim totals(clear_in_both(first[..i + 1], second, offset)) == plus(
    totals(clear_in_both(first[..i], second, offset)),
    spacing_at(first, i),
    spacing_at(second, i - offset),
  )
}

pub proof fn nothing_lies_beyond(first: [Point?], second: [Point?], offset: Int, end: Int) {
  require 0 <= end <= first.size, end == first.size or end >= offset + second.size

  claim clear_in_both(first[..end], second, offset) == clear_in_both(first, second, offset)
}

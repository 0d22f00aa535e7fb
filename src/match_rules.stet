// What a match is, in README.md's numbers. Claims use these, which share no constants with the
// search that they judge.
import ./overlap { Overlap }
import ./profile { Point }
import ./similarity

// The points that lie side by side, wherever both are clear.
pub spec fn clear_in_both(first: [Point?], second: [Point?], offset: Int) -> [(Point, Point)] {
  claim result.size <= first.size
  claim every pair in result { first.has(pair.0) and second.has(pair.1) }

  last = first.last() else return []
  before = clear_in_both(first[..first.size - 1], second, offset)
  if last is some(a) and second.get(first.size - 1 - offset) is some(some(b)) {
    before + [(a, b)]
  } else {
    before
  }
}

pub spec fn firsts(pairs: [(Point, Point)]) -> [Point] { pairs.map(pair => pair.0) }
pub spec fn seconds(pairs: [(Point, Point)]) -> [Point] { pairs.map(pair => pair.1) }

// No clear point's spacing is as much as 1% above another's.
pub spec fn is_even(profile: [Point?]) -> Bool {
  every a in profile {
    every b in profile {
      if a is some(loose) and b is some(tight) { 100 * loose.spacing < 101 * tight.spacing }
    }
  }
}

// All that a match needs, apart from its score.
pub spec fn are_alike(pairs: [(Point, Point)], min_overlap: Int) -> Bool {
  pairs.size >= min_overlap
    and has_one_count(totals(pairs))
    and pearson(totals(pairs)) >= 0.7
    and has_real_bands(firsts(pairs))
    and has_real_bands(seconds(pairs))
    and agree_without_any_seam(pairs)
    and varies_without_any_seam(firsts(pairs))
    and varies_without_any_seam(seconds(pairs))
}

// The formula for a score is only tested, so this is the one rule that calls the search's code.
pub spec fn score_of(pairs: [(Point, Point)]) -> F64 {
  require pairs.size <= 1 << 48

  shared = Overlap { first: firsts(pairs), second: seconds(pairs) }
  (full, ceiling) =
    (similarity.full_score(shared, pearson(totals(pairs))), similarity.max_score(shared))
  if ceiling < full { ceiling } else { full }
}

// Exact sums over some pairs, with a for the first one's spacing and b for the second's.
pub spec data Totals { n: Int, a: Int, b: Int, aa: Int, ab: Int, bb: Int }

pub spec fn totals(pairs: [(Point, Point)]) -> Totals {
  Totals {
    n: pairs.size,
    a: pairs.sum(pair => pair.0.spacing),
    b: pairs.sum(pair => pair.1.spacing),
    aa: pairs.sum(pair => pair.0.spacing * pair.0.spacing),
    ab: pairs.sum(pair => pair.0.spacing * pair.1.spacing),
    bb: pairs.sum(pair => pair.1.spacing * pair.1.spacing),
  }
}

// The mean spacings are within 5% of each other.
pub spec fn has_one_count(sums: Totals) -> Bool {
  100 * sums.a <= 105 * sums.b and 100 * sums.b <= 105 * sums.a
}

// Pearson's correlation. It's NaN if either side is constant.
pub spec fn pearson(sums: Totals) -> F64 {
  opaque

  spread_a = float(sums.n * sums.aa - sums.a * sums.a)
  spread_b = float(sums.n * sums.bb - sums.b * sums.b)
  float(sums.n * sums.ab - sums.a * sums.b) / (spread_a * spread_b).sqrt()
}

// Wherever 12 points in a row are set aside, the rest still correlate at 0.5.
pub spec fn agree_without_any_seam(pairs: [(Point, Point)]) -> Bool {
  opaque

  pairs.size >= 12 and every seam in 0..=pairs.size - 12 {
    pooled_pearson(totals(pairs[..seam]), totals(pairs[seam + 12..])) >= 0.5
  }
}

// Wherever 12 points in a row are set aside, the part before them or the part after still varies.
pub spec fn varies_without_any_seam(points: [Point]) -> Bool {
  opaque

  points.size >= 12 and every seam in 0..=points.size - 12 {
    varies(points, 0, seam) or varies(points, seam + 12, points.size)
  }
}

// One point in this range is surely 1% looser than another.
pub spec fn varies(points: [Point], start: Int, end: Int) -> Bool {
  require 0 <= start, end <= points.size

  any loose in start..end {
    any tight in start..end { 100 * least(points[loose]) >= 101 * most(points[tight]) }
  }
}

// Pearson's correlation over two parts together, each relative to its own means. It's NaN if either
// side is constant within both parts.
pub spec fn pooled_pearson(left: Totals, right: Totals) -> F64 {
  opaque

  // All three sums are scaled by both parts' sizes, to keep them whole. An empty part adds nothing.
  (m, n) = (max(left.n, 1), max(right.n, 1))
  aa = n * (left.n * left.aa - left.a * left.a) + m * (right.n * right.aa - right.a * right.a)
  ab = n * (left.n * left.ab - left.a * left.b) + m * (right.n * right.ab - right.a * right.b)
  bb = n * (left.n * left.bb - left.b * left.b) + m * (right.n * right.bb - right.b * right.b)
  float(ab) / (float(aa) * float(bb)).sqrt()
}

// A list's sums always fit in an i128.
pub spec fn float(n: Int) -> F64 {
  if -(1 << 127) <= n < 1 << 127 { F64(i128(n)) } else { F64.nan() }
}

// Over a fifth of the points are surely 1% looser than another fifth, whatever their noise.
pub spec fn has_real_bands(points: [Point]) -> Bool { has_bands_for(points, points.size) }

// There are enough loose and tight points for an overlap of this size to have real bands.
pub spec fn has_bands_for(points: [Point], overlap: Int) -> Bool {
  opaque

  any loose in points {
    any tight in points {
      100 * least(loose) >= 101 * most(tight)
        and 5 * points.count(point => least(point) >= least(loose)) > overlap
        and 5 * points.count(point => most(point) <= most(tight)) > overlap
    }
  }
}

// The limits of a point's true spacing.
pub spec fn least(point: Point) -> Int { point.spacing - point.margin }
pub spec fn most(point: Point) -> Int { point.spacing + point.margin }

// What a match is, in README.md's numbers. Claims use these, and they share no code or constants
// with the search that they judge.
import ./profile { Point }

// The points that lie side by side, wherever both are clear.
pub spec fn clear_in_both(first: [Point?], second: [Point?], offset: Int) -> [(Point, Point)] {
  claim result.size <= first.size

  last = first.last() else return []
  before = clear_in_both(first[..first.size - 1], second, offset)
  if last is some(a) and second.get(first.size - 1 - offset) is some(some(b)) {
    before + [(a, b)]
  } else {
    before
  }
}

pub spec fn firsts(pairs: [(Point, Point)]) -> [Point] { pairs.map(pair => pair.0) }
pub spec fn seconds(pairs: [(Point, Point)]) -> [Point] { pairs.map(pair => pair.1) }

// No clear point's spacing is as much as 1% above another's.
pub spec fn is_even(profile: [Point?]) -> Bool {
  every a in profile {
    every b in profile {
      if a is some(loose) and b is some(tight) { 100 * loose.spacing < 101 * tight.spacing }
    }
  }
}

pub spec fn both_have_bands(pairs: [(Point, Point)]) -> Bool {
  has_real_bands(firsts(pairs)) and has_real_bands(seconds(pairs))
}

// Over a fifth of the points are surely 1% looser than another fifth, whatever their noise.
pub spec fn has_real_bands(points: [Point]) -> Bool {
  any loose in points {
    any tight in points {
      100 * least(loose) >= 101 * most(tight)
        and 5 * points.count(point => least(point) >= least(loose)) > points.size
        and 5 * points.count(point => most(point) <= most(tight)) > points.size
    }
  }
}

// The limits of a point's true spacing.
pub spec fn least(point: Point) -> Int { point.spacing - point.margin }
pub spec fn most(point: Point) -> Int { point.spacing + point.margin }

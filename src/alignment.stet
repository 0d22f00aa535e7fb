// Slides one profile along another, to find where their bands line up.
part proofs/alignment

import ./match_rules {
  both_have_bands, clear_in_both, firsts, has_real_bands, is_even, least, most, seconds,
}
import ./profile { Point, Profile }
import ./shortlist
import ./similarity

// The second profile's first point lies beside `first[offset]`, which may be beyond either end.
pub type Alignment {
  pub readonly offset: Int,
  pub readonly overlap: Size,  // The number of points where both are clear.
  pub readonly correlation: F64,
  pub readonly score: F64,
}

// What an alignment needs, to count as a match.
pub data Demands { min_overlap: Size, min_score: F64 } where min_overlap > 0

// The points at each place where both profiles are clear. Nothing else is ever compared.
data Overlap { first: List<Point>, second: List<Point> }

pub const min_correlation = 0.7

// Pieces of one roll have the same threads, though stretching can change their spacing by up to 5%.
pub const max_stretch_percent = 105

// Returns the match with the highest score, or none if the profiles don't match at any offset.
pub fn best(first: Profile, second: Profile, demands: Demands) -> Alignment? {
  // The overlap is long enough, and only counts places where both canvases have a clear weave.
  claim if result is some(found) {
    found.overlap == clear_in_both(first, second, found.offset).size
      and found.overlap >= demands.min_overlap
  }

  // Both have real bands inside the overlap.
  claim if result is some(found) { both_have_bands(clear_in_both(first, second, found.offset)) }

  // An even canvas matches nothing.
  claim if is_even(first) or is_even(second) { result is none }

  var found: Alignment? = none
  for offset in shortlist.offsets(first, second, demands.min_overlap) {
    invariant if is_even(first) or is_even(second) { found is none }

    candidate = match_at(first, second, offset, demands) else continue
    if found is some(leader) and leader.score >= candidate.score { continue }
    found = candidate
  }

  found
}

fn match_at(first: Profile, second: Profile, offset: Int, demands: Demands) -> Alignment? {
  claim if result is some(found) {
    pairs = clear_in_both(first, second, offset)
    found.offset == offset
      and found.overlap == pairs.size >= demands.min_overlap
      and both_have_bands(pairs)
  }

  claim if is_even(first) or is_even(second) { result is none }

  shared = overlap(first, second, offset)
  if shared.first.size < demands.min_overlap or not has_same_count(shared) { return none }

  a = shared.first.map(point => point.spacing)
  b = shared.second.map(point => point.spacing)
  correlation = try similarity.correlation(a, b)
  if correlation < min_correlation { return none }
  if not has_bands(shared.first) or not has_bands(shared.second) { return none }

  score = similarity.score(a, b, correlation)
  if score < demands.min_score { return none }
  Alignment { offset, overlap: shared.first.size, correlation, score }
}

fn overlap(first: Profile, second: Profile, offset: Int) -> Overlap {
  claim result.first == firsts(clear_in_both(first, second, offset))
  claim result.second == seconds(clear_in_both(first, second, offset))
  claim every point in result.first { first.has(point) }
  claim every point in result.second { second.has(point) }

  var shared = Overlap { first: [], second: [] }
  for i, point in first {
    if point is some(a) and second.get(i - offset) is some(some(b)) {
      shared.first.push(a)
      shared.second.push(b)
    }
  }

  shared
}

fn has_same_count(shared: Overlap) -> Bool {
  a = shared.first.sum(point => Int(point.spacing))
  b = shared.second.sum(point => Int(point.spacing))
  100 * max(a, b) <= max_stretch_percent * min(a, b)
}

// Whether the spacing varies by 1% more than noise could explain, even without its tightest and
// loosest fifths. Leaving those out stops one seam or stretcher bar from passing for bands.
pub fn has_bands(points: [Point]) -> Bool {
  require not points.is_empty()

  claim result == has_real_bands(points)

  fifth = points.size / 5
  by_least = points.sorted_by(point => point.spacing - point.margin)
  by_most = points.sorted_by(point => point.spacing + point.margin)
  (loose, tight) = (by_least[points.size - 1 - fifth], by_most[fifth])
  proof fifths_decide_bands(points, by_least, by_most)
  100 * (loose.spacing - loose.margin) >= 101 * (tight.spacing + tight.margin)
}

// Slides one profile along another, to find where their bands line up.
part proofs/alignment

import ./match_rules {
  are_alike, clear_in_both, firsts, has_bands_for, has_one_count, has_real_bands, is_even, least,
  most, pearson, score_of, seconds, totals,
}
import ./overlap { Overlap }
import ./profile { Point, Profile }
import ./seam
import ./shortlist
import ./similarity

// The second profile's first point lies beside `first[offset]`, which may be beyond either end.
pub type Alignment {
  pub readonly offset: Int,
  pub readonly overlap: Size,  // The number of points where both are clear.
  pub readonly correlation: F64,
  pub readonly score: F64,
}

// Returns how far the first and the second profile each start from the left end of the two.
pub fn indents(offset: Int) -> (Size, Size) { (max(-offset, 0), max(offset, 0)) }

// What an alignment needs, to count as a match.
pub data Demands { min_overlap: Size, min_score: F64 } where min_overlap > 0

pub const min_correlation = 0.7

// Pieces of one roll have the same threads, though stretching can change their spacing by up to 5%.
pub const max_stretch_percent = 105

// It meets every rule for a match, judged only where both have a clear weave, and reports the true
// overlap, correlation and score.
pub spec fn is_match(first: Profile, second: Profile, found: Alignment, demands: Demands) -> Bool {
  pairs = clear_in_both(first, second, found.offset)
  are_alike(pairs, demands.min_overlap)
    and found.overlap == pairs.size
    and found.correlation == pearson(totals(pairs))
    and found.score == score_of(pairs) >= demands.min_score
}

// Returns the match with the highest score, or none if the profiles don't match at any offset.
pub fn best(first: Profile, second: Profile, demands: Demands) -> Alignment? {
  claim if result is some(found) { is_match(first, second, found, demands) }

  // If any offset matches, then a match is found, and none has a higher score.
  claim every offset: Int {
    pairs = clear_in_both(first, second, offset)
    if are_alike(pairs, demands.min_overlap) and score_of(pairs) >= demands.min_score {
      result is some(found) and found.score >= score_of(pairs)
    }
  }

  // An even canvas matches nothing.
  claim if is_even(first) or is_even(second) { result is none }

  var found: Alignment? = none
  offsets = shortlist.offsets(first, second, demands.min_overlap)
  for done, offset in offsets {
    invariant every tried in offsets[..done] {
      pairs = clear_in_both(first, second, tried)
      if are_alike(pairs, demands.min_overlap) and score_of(pairs) >= demands.min_score {
        found is some(leader) and leader.score >= score_of(pairs)
      }
    }

    candidate = match_at(first, second, offset, demands) else continue
    if found is some(leader) and leader.score >= candidate.score { continue }
    found = candidate
  }

  proof if found is some(leader) { even_cloth_is_unlike(first, second, leader.offset) }
  found
}

fn match_at(first: Profile, second: Profile, offset: Int, demands: Demands) -> Alignment? {
  spec pairs = clear_in_both(first, second, offset)
  claim if result is some(found) {
    found.offset == offset and is_match(first, second, found, demands)
  }

  claim if result is none and are_alike(pairs, demands.min_overlap) {
    not (score_of(pairs) >= demands.min_score)
  }

  // The rating comes first, since it refuses most offsets sooner than the other rules could.
  shared = overlap.at(first, second, offset)
  rating = try similarity.rating(shared, min_correlation, demands.min_score)
  if not could_be_one_roll(shared, demands.min_overlap) { return none }
  Alignment { offset, overlap: shared.size(), correlation: rating.correlation, score: rating.score }
}

// Whether it meets the rules for a match, apart from those on its correlation and score.
fn could_be_one_roll(shared: Overlap, min_overlap: Size) -> Bool {
  spec pairs = shared.pairs()
  claim (result and pearson(totals(pairs)) >= 0.7) == are_alike(pairs, min_overlap)

  prove firsts(pairs) == shared.first and seconds(pairs) == shared.second
  prove shared.first.sum(point => point.spacing) == totals(pairs).a
    and shared.second.sum(point => point.spacing) == totals(pairs).b
  shared.size() >= min_overlap
    and has_same_count(shared)
    and has_bands(shared.first)
    and has_bands(shared.second)
    and seam.varies_around_any(shared.first)
    and seam.varies_around_any(shared.second)
    and seam.correlates_around_any(shared)
}

fn has_same_count(shared: Overlap) -> Bool {
  a = shared.first.sum(point => Int(point.spacing))
  b = shared.second.sum(point => Int(point.spacing))
  100 * max(a, b) <= max_stretch_percent * min(a, b)
}

// Whether the spacing varies by 1% more than noise could explain, even without its tightest and
// loosest fifths. Leaving those out stops one seam or stretcher bar from passing for bands.
pub fn has_bands(points: [Point]) -> Bool {
  require not points.is_empty()

  claim result == has_real_bands(points)

  could_show_bands(points, points.size)
}

// If this is false, then no overlap that has at least this many of the points has bands.
pub fn could_show_bands(points: [Point], min_overlap: Size) -> Bool {
  require 0 < min_overlap <= points.size

  claim result == has_bands_for(points, min_overlap)

  fifth = min_overlap / 5
  by_least = points.sorted_by(point => point.spacing - point.margin)
  by_most = points.sorted_by(point => point.spacing + point.margin)
  (loose, tight) = (by_least[points.size - 1 - fifth], by_most[fifth])
  proof fifths_decide_bands(points, min_overlap, by_least, by_most)
  100 * (loose.spacing - loose.margin) >= 101 * (tight.spacing + tight.margin)
}

// Slides one profile along another, to find where their bands line up.
import ./peak { Spacing }
import ./profile { Profile }
import ./similarity

// The second profile's first point lies beside `first[offset]`, which may be beyond either end.
pub type Alignment {
  pub readonly offset: Int,
  pub readonly overlap: Size,  // The number of points where both are clear.
  pub readonly correlation: F64,
  pub readonly score: F64,
}

// What an alignment needs, to count as a match.
pub data Demands { min_overlap: Size, min_score: F64 } where min_overlap > 0

// The spacings at each place where both profiles are clear. Nothing else is ever compared.
data Overlap { first: List<Spacing>, second: List<Spacing> }

const min_correlation = 0.7

// Returns the match with the highest score, or none if the profiles don't match at any offset.
pub fn best(first: Profile, second: Profile, demands: Demands) -> Alignment? {
  // The overlap is long enough, and only counts places where both canvases have a clear weave.
  claim if result is some(found) {
    found.overlap == clear_in_both(first, second, found.offset).size
      and found.overlap >= demands.min_overlap
  }

  // An even canvas matches nothing.
  claim if is_even(first) or is_even(second) { result is none }

  var found: Alignment? = none
  for offset in demands.min_overlap - second.size..=first.size - demands.min_overlap {
    invariant if is_even(first) or is_even(second) { found is none }

    candidate = match_at(first, second, offset, demands) else continue
    if found is some(leader) and leader.score >= candidate.score { continue }
    found = candidate
  }

  found
}

fn match_at(first: Profile, second: Profile, offset: Int, demands: Demands) -> Alignment? {
  claim if is_even(first) or is_even(second) { result is none }

  shared = overlap(first, second, offset)
  if shared.first.size < demands.min_overlap or not has_same_count(shared) { return none }

  correlation = try similarity.correlation(shared.first, shared.second)
  if correlation < min_correlation { return none }
  if not has_bands(shared.first) or not has_bands(shared.second) { return none }

  score = similarity.score(shared.first, shared.second, correlation)
  if score < demands.min_score { return none }
  Alignment { offset, overlap: shared.first.size, correlation, score }
}

fn overlap(first: Profile, second: Profile, offset: Int) -> Overlap {
  claim result.first == clear_in_both(first, second, offset).map(pair => pair.0)
  claim result.second == clear_in_both(first, second, offset).map(pair => pair.1)
  claim every spacing in result.first { first.has(spacing) }
  claim every spacing in result.second { second.has(spacing) }

  var shared = Overlap { first: [], second: [] }
  for i, point in first {
    invariant shared.first == clear_in_both(first[..i], second, offset).map(pair => pair.0)
    invariant shared.second == clear_in_both(first[..i], second, offset).map(pair => pair.1)

    if point is some(a) and second.get(i - offset) is some(some(b)) {
      shared.first.push(a)
      shared.second.push(b)
    }
  }

  shared
}

// Pieces of one roll have the same threads, though stretching can change their spacing by up to 5%.
fn has_same_count(shared: Overlap) -> Bool {
  a = shared.first.sum(spacing => Int(spacing))
  b = shared.second.sum(spacing => Int(spacing))
  100 * max(a, b) <= 105 * min(a, b)
}

// Whether the spacing varies by 1%, even without its tightest and loosest fifths. Leaving those out
// stops one seam or stretcher bar from passing for bands.
fn has_bands(spacings: [Spacing]) -> Bool {
  require not spacings.is_empty()

  claim if result {
    any loose in spacings {
      any tight in spacings { 100 * loose >= 101 * tight }
    }
  }

  sorted = spacings.sorted()
  fifth = sorted.size / 5
  100 * sorted[sorted.size - 1 - fifth] >= 101 * sorted[fifth]
}

// The spacings that lie side by side, wherever both are clear.
spec fn clear_in_both(first: [Spacing?], second: [Spacing?], offset: Int) -> [(Spacing, Spacing)] {
  last = first.last() else return []
  before = clear_in_both(first[..first.size - 1], second, offset)
  if last is some(a) and second.get(first.size - 1 - offset) is some(some(b)) {
    before + [(a, b)]
  } else {
    before
  }
}

// No clear point's spacing is as much as 1% above another's.
spec fn is_even(profile: [Spacing?]) -> Bool {
  every a in profile {
    every b in profile {
      if a is some(loose) and b is some(tight) { 100 * loose < 101 * tight }
    }
  }
}

// Says how alike the two sides of an overlap are, and how hard that would be to get by chance.
import math
import ./match_rules { Totals, firsts, pearson, score_of, seconds, totals }
import ./overlap { Overlap }
import ./profile { Point }

// Anything closer than this is within the rounding of the spacings.
const max_correlation = 0.999

// The score is the full score, or its ceiling if that's lower.
pub data Rating { correlation: F64, score: F64 }

// Returns none unless the overlap reaches both limits. The full score is slow, so it's only worked
// out once the ceiling and the correlation allow it.
pub fn rating(shared: Overlap, min_correlation: F64, min_score: F64) -> Rating? {
  spec pairs = shared.pairs()
  claim (result is not none)
    == (pearson(totals(pairs)) >= min_correlation and score_of(pairs) >= min_score)
  claim if result is some(found) {
    found.correlation == pearson(totals(pairs)) and found.score == score_of(pairs)
  }

  prove firsts(pairs) == shared.first and seconds(pairs) == shared.second
  ceiling = max_score(shared)
  if ceiling < min_score { return none }
  found = try correlation(shared)
  if not (found >= min_correlation) { return none }

  full = full_score(shared, found)
  score = if ceiling < full { ceiling } else { full }
  if score >= min_score { Rating { correlation: found, score } } else { none }
}

// Returns Pearson's correlation, or none if either side is constant. Its sums are exact, so code
// that adds them up in another order gets the very same answer.
pub fn correlation(shared: Overlap) -> F64? {
  spec expected = pearson(totals(shared.pairs()))
  claim match result {
    some(found) => identical(found, expected) and not found.is_nan()
    none => expected.is_nan()
  }

  var a: i128 = 0, b: i128 = 0, aa: i128 = 0, ab: i128 = 0, bb: i128 = 0
  for i, point in shared.first {
    invariant totals(shared.pairs()[..i]) == Totals { n: i, a, b, aa, ab, bb }

    (own, other) = (point.spacing, shared.second[i].spacing)
    (a, b) = (a + own, b + other)
    (aa, ab, bb) = (aa + own * own, ab + own * other, bb + other * other)
  }

  // Each is scaled by the square of the size, to keep it whole.
  n = i128(shared.size())
  found = correlation_from(F64(n * ab - a * b), F64(n * aa - a * a), F64(n * bb - b * b))
  if found.is_nan() { none } else { found }
}

pub inline fn correlation_from(covariance: F64, first_spread: F64, second_spread: F64) -> F64 {
  covariance / (first_spread * second_spread).sqrt()
}

// Returns about how many standard deviations the correlation is above that of unrelated cloth, by
// Fisher's transformation. A long overlap with many bands scores more than a short or smooth one.
pub fn full_score(shared: Overlap, correlation: F64) -> F64 {
  claim never panics

  fisher(correlation, independent_points(centered(shared.first), centered(shared.second)))
}

fn fisher(correlation: F64, points: F64) -> F64 {
  freedom = points - 3.0
  if freedom <= 0.0 { return 0.0 }
  min(correlation, max_correlation).atanh() * freedom.sqrt()
}

// A ceiling on the score, which takes a few passes in place of one for each shift. It's low for
// runs that only share a slow drift, and those correlate at nearly every offset.
//
// It's Bartlett's formula with each run's agreement averaged over the near shifts, and over the far
// ones. Runs that correlate agree with themselves best at the same shifts, so that counts too few
// repeats. It's only tested that this doesn't lower the score of any that could match.
pub simd fn max_score(shared: Overlap) -> F64 {
  claim never panics

  if shared.size() < min_ceiling_points { return F64.infinity() }

  // These would take 200,000 km of cloth to wrap, and guards would slow the vector code.
  var sum_a = 0, sum_b = 0, aa = 0, ab = 0, bb = 0
  for i, point in shared.first {
    (own, other) = (Int(point.spacing), Int(shared.second[i].spacing))
    sum_a +%= own
    sum_b +%= other
    aa +%= own * own
    ab +%= own * other
    bb +%= other * other
  }

  size = F64(shared.size())
  (mean_a, mean_b) = (F64(sum_a) / size, F64(sum_b) / size)
  (a, b) = (agreement_of(shared.first, mean_a), agreement_of(shared.second, mean_b))
  spread = (F64(aa) - size * mean_a * mean_a) * (F64(bb) - size * mean_b * mean_b)
  repeats = (a.near * b.near + a.far * b.far) / spread
  if not (repeats > 1.0) { return F64.infinity() }
  fisher((F64(ab) - size * mean_a * mean_b) / spread.sqrt(), size / repeats) + headroom
}

// The ceiling adds up this many points at a time. So it only suits runs that are much longer than
// that, and leaves some room for the blur.
const block_points = 8
const min_ceiling_points = 32 * block_points
const headroom = 0.1

// A run's total agreement with itself over each range of shifts, divided by the root of how many
// there are. The near ones reach an eighth of its length either way, and the far ones a quarter.
data Agreement { near: F64, far: F64 }

inline fn agreement_of(points: [Point], mean: F64) -> Agreement {
  whole = points.size / block_points
  var blocks = List.filled(whole + 1, excess(points[whole * block_points..], mean))
  for i in 0..whole {
    blocks[i] = excess(points[i * block_points..][..block_points], mean)
  }

  (near, far) = (whole / 8, whole / 4)
  (within_near, within_far) = (agreement_within(blocks, near), agreement_within(blocks, far))
  Agreement {
    near: within_near / F64(2 * block_points * near).sqrt(),
    far: (within_far - within_near) / F64(2 * block_points * (far - near)).sqrt(),
  }
}

inline fn excess(block: [Point], mean: F64) -> F64 {
  F64(block.sum(point => Int(point.spacing))) - F64(block.size) * mean
}

// Two blocks that are exactly `reach` apart count half, since half of their shifts are longer.
inline fn agreement_within(blocks: [F64], reach: Size) -> F64 {
  var total = 0.0, recent = 0.0
  for i, block in blocks {
    change = if i < reach { block } else { block - blocks[i - reach] }
    total += block * (2.0 * recent + change)
    recent += change
  }

  total
}

// Neighboring points share their windows and their bands, so they aren't separate evidence. This is
// Bartlett's formula for how many are, from how well each run agrees with itself when it's shifted.
fn independent_points(a: [F64], b: [F64]) -> F64 {
  spread = math.dot(a, a) * math.dot(b, b)
  var repeats = 1.0
  for lag in 1..=a.size / 4 {
    end = a.size - lag
    repeats += 2.0 * math.dot(a[..end], a[lag..]) * math.dot(b[..end], b[lag..]) / spread
  }

  F64(a.size) / max(repeats, 1.0)
}

fn centered(points: [Point]) -> List<F64> {
  mean = F64(points.sum(point => Int(point.spacing))) / F64(points.size)
  points.map(point => F64(point.spacing) - mean)
}

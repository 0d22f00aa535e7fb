// Says how alike two runs of spacings are, and how hard that would be to get by chance.
import math
import ./match_rules { Totals, pearson }
import ./reading { Spacing }

// Anything closer than this is within the rounding of the spacings.
const max_correlation = 0.999

// Returns Pearson's correlation, or none if either run is constant. Its sums are exact, so code
// that adds them up in another order gets the very same answer.
pub fn correlation(first: [Spacing], second: [Spacing]) -> F64? {
  require first.size == second.size

  claim match result {
    some(found) => identical(found, pearson(totals_of(first, second))) and not found.is_nan()
    none => pearson(totals_of(first, second)).is_nan()
  }

  found = correlation_from(
    F64(covariance(first, second)),
    F64(covariance(first, first)),
    F64(covariance(second, second)),
  )
  if found.is_nan() { none } else { found }
}

pub inline fn correlation_from(covariance: F64, first_spread: F64, second_spread: F64) -> F64 {
  covariance / (first_spread * second_spread).sqrt()
}

// It's scaled by the square of their size, to keep it whole.
fn covariance(first: [Spacing], second: [Spacing]) -> i128 {
  require first.size == second.size

  claim result == first.size * dot(first, second) - first.sum() * second.sum()

  var a: i128 = 0, b: i128 = 0, ab: i128 = 0
  for i, spacing in first {
    invariant a == first[..i].sum()
      and b == second[..i].sum()
      and ab == dot(first[..i], second[..i])

    a += spacing
    b += second[i]
    ab += spacing * second[i]
  }

  i128(first.size) * ab - a * b
}

pub spec fn totals_of(first: [Spacing], second: [Spacing]) -> Totals {
  Totals {
    n: first.size,
    a: first.sum(),
    b: second.sum(),
    aa: dot(first, first),
    ab: dot(first, second),
    bb: dot(second, second),
  }
}

spec fn dot(first: [Spacing], second: [Spacing]) -> Int {
  if first.is_empty() or second.is_empty() { return 0 }
  (i, j) = (first.size - 1, second.size - 1)
  dot(first[..i], second[..j]) + first[i] * second[j]
}

// Returns about how many standard deviations the correlation is above that of unrelated cloth, by
// Fisher's transformation. A long overlap with many bands scores more than a short or smooth one.
pub fn score(first: [Spacing], second: [Spacing], correlation: F64) -> F64 {
  require first.size == second.size

  claim never panics
  claim not (result > max_score(first, second))

  full = fisher(correlation, independent_points(centered(first), centered(second)))
  ceiling = max_score(first, second)
  if ceiling < full { ceiling } else { full }
}

fn fisher(correlation: F64, points: F64) -> F64 {
  freedom = points - 3.0
  if freedom <= 0.0 { return 0.0 }
  min(correlation, max_correlation).atanh() * freedom.sqrt()
}

// A ceiling on the score, which takes a few passes in place of one for each shift. It's low for
// runs that only share a slow drift, and those correlate at nearly every offset.
//
// It's Bartlett's formula with each run's agreement averaged over the near shifts, and over the far
// ones. Runs that correlate agree with themselves best at the same shifts, so that counts too few
// repeats. It's only tested that this doesn't lower the score of any that could match.
pub simd fn max_score(first: [Spacing], second: [Spacing]) -> F64 {
  require first.size == second.size

  claim never panics

  if first.size < min_ceiling_points { return F64.infinity() }

  // These would take 200,000 km of cloth to wrap, and guards would slow the vector code.
  var aa = 0, ab = 0, bb = 0
  for i, own in first {
    aa +%= own * own
    ab +%= own * second[i]
    bb +%= second[i] * second[i]
  }

  (a, b, size) = (agreement_of(first), agreement_of(second), F64(first.size))
  spread = (F64(aa) - size * a.mean * a.mean) * (F64(bb) - size * b.mean * b.mean)
  repeats = (a.near * b.near + a.far * b.far) / spread
  if not (repeats > 1.0) { return F64.infinity() }
  fisher((F64(ab) - size * a.mean * b.mean) / spread.sqrt(), size / repeats) + headroom
}

// The ceiling adds up this many points at a time. So it only suits runs that are much longer than
// that, and leaves some room for the blur.
const block_points = 8
const min_ceiling_points = 32 * block_points
const headroom = 0.1

// A run's total agreement with itself over each range of shifts, divided by the root of how many
// there are. The near ones reach an eighth of its length either way, and the far ones a quarter.
data Agreement { mean: F64, near: F64, far: F64 }

inline fn agreement_of(spacings: [Spacing]) -> Agreement {
  mean = F64(spacings.sum(spacing => Int(spacing))) / F64(spacings.size)
  whole = spacings.size / block_points
  var blocks = List.filled(whole + 1, excess(spacings[whole * block_points..], mean))
  for i in 0..whole {
    blocks[i] = excess(spacings[i * block_points..][..block_points], mean)
  }

  (near, far) = (whole / 8, whole / 4)
  (within_near, within_far) = (agreement_within(blocks, near), agreement_within(blocks, far))
  Agreement {
    mean,
    near: within_near / F64(2 * block_points * near).sqrt(),
    far: (within_far - within_near) / F64(2 * block_points * (far - near)).sqrt(),
  }
}

inline fn excess(block: [Spacing], mean: F64) -> F64 {
  F64(block.sum(spacing => Int(spacing))) - F64(block.size) * mean
}

// Two blocks that are exactly `reach` apart count half, since half of their shifts are longer.
inline fn agreement_within(blocks: [F64], reach: Size) -> F64 {
  var total = 0.0, recent = 0.0
  for i, block in blocks {
    change = if i < reach { block } else { block - blocks[i - reach] }
    total += block * (2.0 * recent + change)
    recent += change
  }

  total
}

// Neighboring points share their windows and their bands, so they aren't separate evidence. This is
// Bartlett's formula for how many are, from how well each run agrees with itself when it's shifted.
fn independent_points(a: [F64], b: [F64]) -> F64 {
  spread = math.dot(a, a) * math.dot(b, b)
  var repeats = 1.0
  for lag in 1..=a.size / 4 {
    end = a.size - lag
    repeats += 2.0 * math.dot(a[..end], a[lag..]) * math.dot(b[..end], b[lag..]) / spread
  }

  F64(a.size) / max(repeats, 1.0)
}

fn centered(spacings: [Spacing]) -> List<F64> {
  mean = F64(spacings.sum(spacing => Int(spacing))) / F64(spacings.size)
  spacings.map(spacing => F64(spacing) - mean)
}

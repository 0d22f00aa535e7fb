// Says how alike two runs of spacings are, and how hard that would be to get by chance.
import math
import ./match_rules { Totals, pearson }
import ./reading { Spacing }

// Anything closer than this is within the rounding of the spacings.
const max_correlation = 0.999

// Returns Pearson's correlation, or none if either run is constant. Its sums are exact, so code
// that adds them up in another order gets the very same answer.
pub fn correlation(first: [Spacing], second: [Spacing]) -> F64? {
  require first.size == second.size

  claim match result {
    some(found) => identical(found, pearson(totals_of(first, second))) and not found.is_nan()
    none => pearson(totals_of(first, second)).is_nan()
  }

  found = correlation_from(
    F64(covariance(first, second)),
    F64(covariance(first, first)),
    F64(covariance(second, second)),
  )
  if found.is_nan() { none } else { found }
}

pub inline fn correlation_from(covariance: F64, first_spread: F64, second_spread: F64) -> F64 {
  covariance / (first_spread * second_spread).sqrt()
}

// It's scaled by the square of their size, to keep it whole.
fn covariance(first: [Spacing], second: [Spacing]) -> i128 {
  require first.size == second.size

  claim result == first.size * dot(first, second) - first.sum() * second.sum()

  var a: i128 = 0, b: i128 = 0, ab: i128 = 0
  for i, spacing in first {
    invariant a == first[..i].sum()
      and b == second[..i].sum()
      and ab == dot(first[..i], second[..i])

    a += spacing
    b += second[i]
    ab += spacing * second[i]
  }

  i128(first.size) * ab - a * b
}

pub spec fn totals_of(first: [Spacing], second: [Spacing]) -> Totals {
  Totals {
    n: first.size,
    a: first.sum(),
    b: second.sum(),
    aa: dot(first, first),
    ab: dot(first, second),
    bb: dot(second, second),
  }
}

spec fn dot(first: [Spacing], second: [Spacing]) -> Int {
  if first.is_empty() or second.is_empty() { return 0 }
  (i, j) = (first.size - 1, second.size - 1)
  dot(first[..i], second[..j]) + first[i] * second[j]
}

// Returns about how many standard deviations the correlation is above that of unrelated cloth, by
// Fisher's transformation. A long overlap with many bands scores more than a short or smooth one.
pub fn score(first: [Spacing], second: [Spacing], correlation: F64) -> F64 {
  require first.size == second.size

  claim never panics

  freedom = independent_points(centered(first), centered(second)) - 3.0
  if freedom <= 0.0 { return 0.0 }
  min(correlation, max_correlation).atanh() * freedom.sqrt()
}

// Neighboring points share their windows and their bands, so they aren't separate evidence. This is
// Bartlett's formula for how many are, from how well each run agrees with itself when it's shifted.
fn independent_points(a: [F64], b: [F64]) -> F64 {
  spread = math.dot(a, a) * math.dot(b, b)
  var repeats = 1.0
  for lag in 1..=a.size / 4 {
    end = a.size - lag
    repeats += 2.0 * math.dot(a[..end], a[lag..]) * math.dot(b[..end], b[lag..]) / spread
  }

  F64(a.size) / max(repeats, 1.0)
}

fn centered(spacings: [Spacing]) -> List<F64> {
  mean = F64(spacings.sum(spacing => Int(spacing))) / F64(spacings.size)
  spacings.map(spacing => F64(spacing) - mean)
}

// Says how alike two runs of spacings are, and how hard that would be to get by chance.
import math
import ./reading { Spacing }

// Anything closer than this is within the rounding of the spacings.
const max_correlation = 0.999

// Returns Pearson's correlation, or none if either run is constant.
pub fn correlation(first: [Spacing], second: [Spacing]) -> F64? {
  require first.size == second.size

  (a, b) = (centered(first), centered(second))
  spread = (math.dot(a, a) * math.dot(b, b)).sqrt()
  if spread == 0.0 { none } else { math.dot(a, b) / spread }
}

// Returns about how many standard deviations the correlation is above that of unrelated cloth, by
// Fisher's transformation. A long overlap with many bands scores more than a short or smooth one.
pub fn score(first: [Spacing], second: [Spacing], correlation: F64) -> F64 {
  require first.size == second.size

  freedom = independent_points(centered(first), centered(second)) - 3.0
  if freedom <= 0.0 { return 0.0 }
  min(correlation, max_correlation).atanh() * freedom.sqrt()
}

// Neighboring points share their windows and their bands, so they aren't separate evidence. This is
// Bartlett's formula for how many are, from how well each run agrees with itself when it's shifted.
fn independent_points(a: [F64], b: [F64]) -> F64 {
  spread = math.dot(a, a) * math.dot(b, b)
  var repeats = 1.0
  for lag in 1..=a.size / 4 {
    end = a.size - lag
    repeats += 2.0 * math.dot(a[..end], a[lag..]) * math.dot(b[..end], b[lag..]) / spread
  }

  F64(a.size) / max(repeats, 1.0)
}

fn centered(spacings: [Spacing]) -> List<F64> {
  mean = F64(spacings.sum(spacing => Int(spacing))) / F64(spacings.size)
  spacings.map(spacing => F64(spacing) - mean)
}

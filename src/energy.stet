// Limits the strengths of a whole slant, without running its filters.
//
// A slant's two waves give each column a complex number z, and its filters are the Fourier
// transform of z under the Hann window h. By Parseval's theorem, their squares add up to the energy
// of h z. Nearly all of that comes from paint, at counts 0 and 1. So this takes the energy of h z
// minus a copy that's shifted by a few columns, which scales each count's square by a gain that's
// near 0 for paint. For a slant and its opposite together,
//
//   the sum of gain(count) * strength^2  <=  the sum of weights[x] * of_column(x)
//
// and the right side is the slant's energy. The columns' parts are shared by overlapping windows.
import math { tau }
import ./filters { gray_level }

pub type Energy {
  window: Size,
  pub readonly lag: Size,           // The shift, in columns.
  leak: F32,                        // How much of |z|^2 comes through, because h slopes.
  pub readonly weights: List<F32>,  // For each column, with 0 for the padding at each end.
}

pub const padding = 16

// The gain is greatest at half of this count, which is the middle of those that could be threads.
const lags_per_window = 38

// Rounding moves a filter's output by under 1e-4 of the sum of h |z|, which is at most
// sqrt(energy / leak). Over all 64 filters, that and the energy's own rounding come to under 5%.
// energy.tests works that out for each size of window.
const rounding_allowance = 1.05

pub fn Energy.new(window: Size) -> Energy {
  require lags_per_window <= window <= 960

  claim never panics
  claim 1 <= result.lag <= 32 and result.weights.size == window + 2 * padding

  lag = window / lags_per_window
  leak = 1.0 - (tau * F64(lag) / F64(window)).cos()
  hann =
    List.filled_by(window, x => (1.0 - (tau * (F64(x) + 0.5) / F64(window)).cos()) / F64(window))
  scale = rounding_allowance * F64(window) * F64(2 * gray_level).powi(2)

  // The shift wraps around the window. Inside it, |a z - b w|^2 is
  // a b |z - w|^2 + a (a - b) |z|^2 + b (b - a) |w|^2. Across its ends, it's at most
  // a (a + b) |z|^2 + b (b + a) |w|^2.
  var weights = List.filled(window + 2 * padding, F32(0))
  for x, here in hann {
    before = if x >= lag { hann[x - lag] } else { -hann[x - lag + window] }
    after = if x + lag < window { hann[x + lag] } else { -hann[x + lag - window] }
    weights[padding + x] =
      F32(scale * here * max(max(here, before), (2.0 * here - before - after) / leak))
  }

  Energy { window, lag, leak: F32(leak), weights }
}

pub fn Energy.gain(self, count: Int) -> F64 {
  2.0 - 2.0 * (tau * F64(count * @lag) / F64(@window)).cos()
}

// Takes a column's two waves, and those of the column that's `lag` before it.
pub inline fn Energy.of_column(self, cos: F32, sin: F32, cos_before: F32, sin_before: F32) -> F32 {
  (cos_change, sin_change) = (cos - cos_before, sin - sin_before)
  leaked = cos.mul_add(cos, sin * sin) * @leak
  cos_change.mul_add(cos_change, sin_change.mul_add(sin_change, leaked))
}

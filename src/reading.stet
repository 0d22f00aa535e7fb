// Works out the spacing and tilt of the threads from a window's peak.
import math { pi }
import ./grid { Dpi }
import ./peak { Peak }

// The distance from one thread to the next, in micrometers.
pub type Spacing = i32 where 1 <= it <= 10_000

// How far noise could have moved a spacing, in micrometers. It's about two standard deviations.
pub type Margin = i32 where 0 <= it <= 10_000

// The tilt is in hundredths of a degree, clockwise. The fields are narrow, since a map has one of
// these for each cell.
pub data Reading { spacing: i16, tilt: i16, margin: i16 = 0 }
  where 1 <= spacing <= 10_000 and -9000 <= tilt <= 9000 and 0 <= margin <= 10_000

// Returns the reading that the window's mirror image has.
pub fn Reading.reflected(self) -> Reading { Reading { ..self, tilt: -@tilt } }

pub fn clear_values(cells: [Reading?], value: fn(Reading) -> i16) -> List<i16> {
  claim result == clear(cells).map(value)

  var values = List.filled(cells.size, i16(0)), count: Size = 0
  for cell in cells {
    values[count] = value(cell else continue)
    count += 1
  }

  values.truncate(count)
  values
}

pub spec fn clear(cells: [Reading?]) -> [Reading] { cells.filter_map(cell => cell) }

// Raised to this power, a Hann window's peak is a parabola to a thousandth of a filter. The fit
// also holds for the wider peaks of irregular or half-hidden threads.
const parabola_power = 0.23

// This defines a peak's reading. `each` only needs it where its own answer is in doubt.
pub fn of(peak: Peak, dpi: Dpi) -> Reading {
  count = F64(peak.filter.count) + refine(peak.sides[0], peak.top, peak.sides[1])
  slant = F64(peak.filter.slant) + refine(peak.sides[2], peak.top, peak.sides[3])

  // A flip only changes the slant's sign, so leaving that out keeps the rounding the same.
  spacing = nearest(window_micrometers(dpi) * F64(peak.harmonic) / count.hypot(slant.abs()))
  tilt = nearest(slant.abs().atan2(count).to_degrees() * 100.0)
  with_margin(peak, spacing, if slant < 0.0 { -tilt } else { tilt })
}

fn window_micrometers(dpi: Dpi) -> F64 { F64(grid.window_size(dpi)) * 25_400.0 / F64(dpi) }

// Returns how far the stripes lie from the peak's filter toward the one after it.
fn refine(before: u32, top: u32, after: u32) -> F64 {
  (left, right) = (F64(before).pow(parabola_power), F64(after).pow(parabola_power))
  if left == right { return 0.0 }
  (right - left) / (2.0 * (2.0 * F64(top).pow(parabola_power) - (left + right)))
}

fn nearest(x: F64) -> Int { whole(x.round()) }

inline fn whole(x: F64) -> Int { x.to_int(-10_000, 10_000) else out_of_range() }

// The prover can't follow `pow` or `atan2`, so it's only tested that this is never called.
fn out_of_range() -> never { panic("stripes lie within half a filter of their peak") }

// Noise moves the count by about its ratio to the peak. The nearby slants hold nothing but noise,
// while the nearby counts also hold the cloth's own irregularity.
fn with_margin(peak: Peak, spacing: Int, tilt: Int) -> Reading {
  if not (1 <= spacing <= 10_000 and -9000 <= tilt <= 9000) { out_of_range() }
  margin = (spacing * Int(peak.noise)).ceil_div(Int(peak.top) * peak.filter.count)
  Reading { spacing: i16(spacing), tilt: i16(tilt), margin: i16(margin) }
}

const lanes = 8

// The series below are good to 1e-11. With a peak that's at least this sharp, that moves a spacing
// or a tilt by under 1e-5, so they can only round the wrong way when they're that near to a half.
const min_sharpness = 0.01
const max_rounding = 0.4999

// Calls `visit` with each peak's position and its reading, which is the same as `of` gives.
pub simd fn each_of(peaks: [Peak], dpi: Dpi, visit: fn(Size, Reading)) {
  window = window_micrometers(dpi)
  for first in 0..peaks.size by lanes {
    group = peaks[first..min(first + lanes, peaks.size)]
    var sides = [[0.0; lanes]; 4], tops = [1.0; lanes], counts = [1.0; lanes], slants = [0.0; lanes]
    var harmonics = [1.0; lanes]
    for k, peak in group {
      harmonics[k] = F64(peak.harmonic)
      for side in 0..4 { sides[side][k] = F64(peak.sides[side]) }
      (tops[k], counts[k], slants[k]) =
        (F64(peak.top), F64(peak.filter.count), F64(peak.filter.slant))
    }

    var heights = [[0.0; lanes]; 4]
    for side in 0..4 {
      for k in 0..lanes { heights[side][k] = height(sides[side][k] / tops[k]) }
    }

    var spacings = [0.0; lanes], tilts = [0.0; lanes], doubts = [0.0; lanes]
    for k in 0..lanes {
      count_sharpness = 2.0 - (heights[0][k] + heights[1][k])
      slant_sharpness = 2.0 - (heights[2][k] + heights[3][k])
      count = counts[k] + (heights[1][k] - heights[0][k]) / (2.0 * count_sharpness)
      slant = slants[k] + (heights[3][k] - heights[2][k]) / (2.0 * slant_sharpness)
      spacing = window * harmonics[k] / (count * count + slant * slant).sqrt()
      tilt = small_atan(slant / count) * (18_000.0 / pi)
      (spacings[k], tilts[k]) = (spacing.round_half_even(), tilt.round_half_even())
      is_sure = (count_sharpness >= min_sharpness)
        & (slant_sharpness >= min_sharpness)
        & ((spacing - spacings[k]).abs() <= max_rounding)
        & ((tilt - tilts[k]).abs() <= max_rounding)
      doubts[k] = if is_sure { 0.0 } else { 1.0 }
    }

    for k, peak in group {
      visit(
        first + k,
        if doubts[k] == 0.0 {
          with_margin(peak, whole(spacings[k]), whole(tilts[k]))
        } else {
          of(peak, dpi)
        },
      )
    }
  }
}

// Raises a share to `parabola_power`. It's 0, or from 2^-30 to 1.
inline fn height(share: F64) -> F64 {
  // The share is 2^exponent times a number that's between 0.7 and 1.42.
  bits = share.bits()
  biased = (bits +% 0x0009_5f61_9980_c433) >> 52
  near_one = F64.from_bits(bits -% ((biased -% 1023) <<% 52))
  exponent = F64.from_bits(biased | 0x4330_0000_0000_0000) - (4_503_599_627_370_496.0 + 1023.0)

  ratio = (near_one - 1.0) / (near_one + 1.0)
  logarithm = 2.0 * odd_series<7>(ratio, ratio * ratio) + exponent * ln_2
  var power = exp_series(logarithm * (parabola_power / 16.0))
  for _ in 0..4 { power *= power }
  if share == 0.0 { 0.0 } else { power }
}

const ln_2 = 2.0.ln()

// The slope is at most a third.
inline fn small_atan(slope: F64) -> F64 { odd_series<11>(slope, -(slope * slope)) }

// Returns x (1 + step / 3 + step^2 / 5 + …).
inline fn odd_series<terms>(x: F64, step: F64) -> F64 {
  var total = 0.0
  for i in reverse 0..terms { total = total.mul_add(step, 1.0 / F64(2 * i + 1)) }
  x * total
}

inline fn exp_series(x: F64) -> F64 {
  var total = 1.0
  for i in reverse 1..=10 { total = total.mul_add(x * (1.0 / F64(i)), 1.0) }
  total
}

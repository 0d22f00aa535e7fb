// The bank of stripe-detecting filters, in vector code.
//
// Each filter is a wave under a Hann window. It has a whole number of cycles across the window,
// which is its count, and a whole number down it, which is its slant. So the bank finds stripes
// that are close to vertical. A filter is the product of a wave in x and a wave in y, so one pass
// down a band of rows does the y part for every window in that band.
//
// Both passes fold the window about its middle, and work on the sum and the difference of each
// pair of mirrored pixels. That halves the work. It also makes the strengths exactly symmetric,
// despite rounding, since a flip leaves each sum alone and only changes each difference's sign.
// Adding the pixels in any other order would break the rule about quarter turns.
import math { tau }
import ./grid { Dpi }

pub const min_count = 2
pub const counts = 32
pub const max_slant = 6
pub const slants = 2 * max_slant + 1

// The strength of stripes that go one gray level above and below their mean.
pub const gray_level = 256

// The amplitude that each filter found in one window, at `[slant + max_slant][count - min_count]`.
// A positive slant leans clockwise.
pub type Strengths = [[u32; counts]; slants]

const lanes = 8
const strip_width = 64  // Two cache lines, and less than the smallest window.

// Each list has the filters' weights for the second half of the window, from the middle outward.
pub type Bank {
  // The cosines for the slants from 0 up, and then the sines for the slants from 1 up.
  down: List<[F32; slants]>,
  across_cos: List<[F32; counts]>,
  across_sin: List<[F32; counts]>,
}

pub fn Bank.new(dpi: Dpi) -> Bank {
  window = grid.window_size(dpi)
  var bank = Bank { down: [], across_cos: [], across_sin: [] }
  for i in 0..window / 2 {
    angle = tau * (F64(i) + 0.5) / F64(window)
    hann = (1.0 + angle.cos()) / F64(window)  // These add up to 1 over the whole window.
    var down = [F32(hann); slants], cos = [F32(0); counts], sin = [F32(0); counts]
    for slant in 1..=max_slant {
      down[slant] = F32(hann * (angle * F64(slant)).cos())
      down[max_slant + slant] = F32(hann * (angle * F64(slant)).sin())
    }

    for k in 0..counts {
      cos[k] = F32(hann * (angle * F64(min_count + k)).cos())
      sin[k] = F32(hann * (angle * F64(min_count + k)).sin())
    }

    bank.down.push(down)
    bank.across_cos.push(cos)
    bank.across_sin.push(sin)
  }

  bank
}

pub fn Bank.window(self) -> Size { 2 * @down.size }

// Slides the bank along a band of whole rows that's one window high, and calls `visit` for the
// window at each of `starts`.
pub fn Bank.slide(self, band: [u16], width: Size, starts: [Size], visit: fn(Strengths)) {
  require band.size == @window() * width, width >= @window()

  var waves = List.filled(slants * width, F32(0))
  filter_down(@down, band, width, edit waves)
  for start in starts { visit(@filter_across(waves, width, start)) }
}

// Fills a row of `waves` for each wave in y. The lanes are neighboring columns of pixels.
simd fn filter_down(weights: [[F32; slants]], band: [u16], width: Size, edit waves: [F32]) {
  half = weights.size
  var strip = List.filled(2 * half, [u16(0); strip_width])
  for next_strip in 0..width by strip_width {
    // Walking down the band's own columns would spend most of the time waiting for memory.
    left = min(next_strip, width - strip_width)  // The last strip overlaps the one before it.
    for y in 0..strip.size {
      at = y * width + left
      band.prefetch(at + strip_width)
      band.prefetch(at + strip_width + strip_width / 2)
      strip[y].copy_from(band[at..at + strip_width])
    }

    for x in 0..strip_width by lanes {
      var totals = [[F32(0); lanes]; slants]
      for i, weight in weights {
        above = strip[half - 1 - i][x..x + lanes]
        below = strip[half + i][x..x + lanes]
        var sum = [F32(0); lanes], difference = [F32(0); lanes]
        for k in 0..lanes { sum[k] = F32(i32(below[k]) + i32(above[k])) }
        for k in 0..lanes { difference[k] = F32(i32(below[k]) - i32(above[k])) }
        for wave in 0..=max_slant { add_scaled(edit totals[wave], sum, weight[wave]) }
        for wave in max_slant + 1..slants {
          add_scaled(edit totals[wave], difference, weight[wave])
        }
      }

      for wave in 0..slants {
        at = wave * width + left + x
        waves[at..at + lanes].copy_from(totals[wave])
      }
    }
  }
}

// The lanes are the counts. One pair of rows gives both a slant and its opposite.
simd fn Bank.filter_across(self, waves: [F32], width: Size, start: Size) -> Strengths {
  var strengths = [[u32(0); counts]; slants]
  for slant in 0..=max_slant {
    (cos_cos, cos_sin) = @across_row(waves[slant * width + start..])
    (sin_cos, sin_sin) = if slant == 0 {
      ([F32(0); counts], [F32(0); counts])
    } else {
      @across_row(waves[(max_slant + slant) * width + start..])
    }

    var clockwise = [u32(0); counts], counterclockwise = [u32(0); counts]
    for k in 0..counts {
      clockwise[k] = strength(cos_cos[k] - sin_sin[k], cos_sin[k] + sin_cos[k])
      counterclockwise[k] = strength(cos_cos[k] + sin_sin[k], cos_sin[k] - sin_cos[k])
    }

    strengths[max_slant + slant] = clockwise
    strengths[max_slant - slant] = counterclockwise
  }

  strengths
}

// Returns the cosine part and the sine part of each count, for the window that `row` starts with.
inline fn Bank.across_row(self, row: [F32]) -> ([F32; counts], [F32; counts]) {
  half = @across_cos.size
  var cos = [F32(0); counts], sin = [F32(0); counts]
  for i in 0..half {
    (left, right) = (row[half - 1 - i], row[half + i])
    add_scaled(edit cos, @across_cos[i], right + left)
    add_scaled(edit sin, @across_sin[i], right - left)
  }

  (cos, sin)
}

inline fn add_scaled<n>(edit totals: [F32; n], values: [F32; n], scale: F32) {
  for k in 0..n { totals[k] = values[k].mul_add(scale, totals[k]) }
}

// A wave's amplitude is twice its filter's output. With 16-bit pixels, the clamp is never reached.
inline fn strength(real: F32, imaginary: F32) -> u32 {
  amplitude = (real * real + imaginary * imaginary).sqrt() * F32(2 * gray_level)
  u32(amplitude.to_int_clamped(0, 1 << 30))
}

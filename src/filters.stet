// The bank of stripe-detecting filters, in vector code.
//
// Each filter is a wave under a Hann window. It has a whole number of cycles across the window,
// which is its count, and a whole number down it, which is its slant. So the bank finds stripes
// that are close to vertical. A filter is the product of a wave in x and a wave in y, so one pass
// down a band of rows does the y part for every window in that band.
//
// Both passes fold the window about its middle, and work on the sum and the difference of each
// pair of mirrored pixels. That halves the work. It also makes the strengths exactly symmetric,
// despite rounding, since a flip leaves each sum alone and only changes each difference's sign.
// Adding the pixels in any other order would break the rule about quarter turns.
//
// The vector code takes the floats in a vector as its parameter n, which is 8 or 16.
import math { tau }
import cpu/simd512
import ./grid { Dpi }

pub const min_count = 2
pub const counts = 32
pub const max_slant = 6
pub const slants = 2 * max_slant + 1

// The strength of stripes that go one gray level above and below their mean.
pub const gray_level = 256

// The amplitude that each filter found in one window, at `[slant + max_slant][count - min_count]`.
// A positive slant leans clockwise.
pub type Strengths = [[u32; counts]; slants]

// A run is this many pixels side by side, which fill a cache line.
pub const run_size = 32
pub type Run = [u16; run_size]

// The cosines for the slants from 0 up, and then the sines for the slants from 1 up.
const waves = slants

const max_half_window = 480

// Each list has the filters' weights for the second half of the window, from the middle outward.
pub type Bank { down: List<[F32; waves]>, across: List<Weights> }
  where down.size == across.size and 32 <= down.size <= max_half_window

data Weights { cos: [F32; counts], sin: [F32; counts] }

pub fn Bank.new(dpi: Dpi) -> Bank {
  window = grid.window_size(dpi)
  var downs = List<[F32; waves]>(), across = List<Weights>()
  for i in 0..window / 2 {
    angle = tau * (F64(i) + 0.5) / F64(window)
    hann = (1.0 + angle.cos()) / F64(window)  // These add up to 1 over the whole window.
    var down = [F32(hann); waves], cos = [F32(0); counts], sin = [F32(0); counts]
    for slant in 1..=max_slant {
      down[slant] = F32(hann * (angle * F64(slant)).cos())
      down[max_slant + slant] = F32(hann * (angle * F64(slant)).sin())
    }

    for k in 0..counts {
      cos[k] = F32(hann * (angle * F64(min_count + k)).cos())
      sin[k] = F32(hann * (angle * F64(min_count + k)).sin())
    }

    downs.push(down)
    across.push(Weights { cos, sin })
  }

  Bank { down: downs, across }
}

pub fn Bank.window(self) -> Size { 2 * @down.size }

// A ring is filled a run at a time, and has room for any window that ends in its latest run.
pub fn Bank.ring_size(self) -> Size { (@window() + run_size - 1).round_up(run_size) }

// The y part of the filters, for the latest columns of a band of rows that's one window high.
//
// Each wave has a ring, in which column x is at `x % ring_size`. The ring's start is repeated after
// its end, so that no vector has to wrap around.
pub type Band { rings: List<F32>, ring_size: Size }

const spill = 16

pub fn Band.new(bank: Bank) -> Band {
  Band {
    rings: List.filled(waves * (bank.ring_size() + spill), F32(0)),
    ring_size: bank.ring_size(),
  }
}

// Adds the run of columns that starts at `left`. Their pixels are in a ring of rows, in which the
// band's first row is at `top`. The lanes are the columns.
pub simd fn Band.add<n>(edit self, bank: Bank, left: Size, rows: [Run], top: Size) {
  require top < rows.size, bank.window() <= rows.size

  simd512.enable()
  (stride, place) = (@ring_size + spill, left % @ring_size)
  middle = wrapped(top + bank.down.size, rows.size)
  for x in 0..run_size by n {
    var totals = [[F32(0); n]; waves]
    var up = middle, down = middle
    for weight in bank.down {
      up = if up == 0 { rows.size - 1 } else { up - 1 }
      (above, below) = (rows[up][x..x + n], rows[down][x..x + n])
      down = wrapped(down + 1, rows.size)
      var sum = [F32(0); n], difference = [F32(0); n]
      for k in 0..n { sum[k] = F32(i32(below[k]) + i32(above[k])) }
      for k in 0..n { difference[k] = F32(i32(below[k]) - i32(above[k])) }
      for wave in 0..=max_slant { add_scaled(edit totals[wave], sum, weight[wave]) }
      for wave in max_slant + 1..waves { add_scaled(edit totals[wave], difference, weight[wave]) }
    }

    for wave in 0..waves { store(edit @rings, wave * stride + place + x, totals[wave]) }
    if place + x < spill {
      for wave in 0..waves {
        store(edit @rings, wave * stride + @ring_size + x, totals[wave])
      }
    }
  }
}

// The sums and differences of a window's mirrored columns in one wave, from the middle outward.
data Folded { sums: [F32; max_half_window], differences: [F32; max_half_window] }

// Room to work on one window.
pub type Scratch { folded: [Folded; 2], pub readonly strengths: Strengths }

pub fn Scratch.new() -> Scratch {
  zeros = [F32(0); max_half_window]
  Scratch {
    folded: [Folded { sums: zeros, differences: zeros }; 2],
    strengths: [[u32(0); counts]; slants],
  }
}

// Runs every filter on the window that starts at the column `left`.
pub fn Band.measure<n>(self, bank: Bank, left: Size, edit scratch: Scratch) {
  middle = (left + bank.down.size) % @ring_size
  for slant in 0..=max_slant { @measure_slant<n>(bank, middle, slant, edit scratch) }
}

// One pair of waves gives both a slant and its opposite. The lanes are the counts.
simd fn Band.measure_slant<n>(self, bank: Bank, middle: Size, slant: Size, edit scratch: Scratch) {
  require slant <= max_slant

  simd512.enable()
  @fold<n>(bank, middle, slant, edit scratch.folded[0])
  if slant == 0 {
    scratch.folded[1].sums[..bank.down.size].fill(0.0)
    scratch.folded[1].differences[..bank.down.size].fill(0.0)
  } else {
    @fold<n>(bank, middle, max_slant + slant, edit scratch.folded[1])
  }

  for first in 0..counts by 2 * n {
    var cos = Parts.zero<2 * n>(), sin = Parts.zero<2 * n>()
    for i, weights in bank.across {
      cos.add(weights, first, scratch.folded[0], i)
      sin.add(weights, first, scratch.folded[1], i)
    }

    store(edit scratch.strengths[max_slant + slant], first, clockwise(cos, sin))
    store(edit scratch.strengths[max_slant - slant], first, counterclockwise(cos, sin))
  }
}

inline fn Band.fold<n>(self, bank: Bank, middle: Size, wave: Size, edit folded: Folded) {
  ring = @rings[wave * (@ring_size + spill)..][..@ring_size + spill]
  var before = middle, after = middle
  for i in 0..bank.down.size by n {
    before = if before < n { before + @ring_size - n } else { before - n }
    (left, right) = (ring[before..before + n], ring[after..after + n])
    after = wrapped(after + n, @ring_size)
    var mirrored = [F32(0); n], sums = [F32(0); n], differences = [F32(0); n]
    for k in 0..n { mirrored[k] = left[n - 1 - k] }
    for k in 0..n { sums[k] = right[k] + mirrored[k] }
    for k in 0..n { differences[k] = right[k] - mirrored[k] }
    store(edit folded.sums, i, sums)
    store(edit folded.differences, i, differences)
  }
}

// The cosine part and the sine part of m counts, in one wave.
data Parts<m> { cos: [F32; m], sin: [F32; m] }

inline fn Parts.zero<m>() -> Parts<m> { Parts { cos: [F32(0); m], sin: [F32(0); m] } }

// Adds the i-th pair of columns, for the counts from `min_count + first` on.
inline fn Parts.add<m>(edit self, weights: Weights, first: Size, folded: Folded, i: Size) {
  for k in 0..m {
    @cos[k] = weights.cos[first + k].mul_add(folded.sums[i], @cos[k])
  }

  for k in 0..m {
    @sin[k] = weights.sin[first + k].mul_add(folded.differences[i], @sin[k])
  }
}

inline fn clockwise<m>(cos: Parts<m>, sin: Parts<m>) -> [u32; m] {
  var found = [u32(0); m]
  for k in 0..m {
    found[k] = strength(cos.cos[k] - sin.sin[k], cos.sin[k] + sin.cos[k])
  }

  found
}

inline fn counterclockwise<m>(cos: Parts<m>, sin: Parts<m>) -> [u32; m] {
  var found = [u32(0); m]
  for k in 0..m {
    found[k] = strength(cos.cos[k] + sin.sin[k], cos.sin[k] - sin.cos[k])
  }

  found
}

// A wave's amplitude is twice its filter's output. With 16-bit pixels, the clamp is never reached.
inline fn strength(real: F32, imaginary: F32) -> u32 {
  amplitude = (real * real + imaginary * imaginary).sqrt() * F32(2 * gray_level)
  u32(amplitude.to_int_clamped(0, 1 << 30))
}

inline fn add_scaled<n>(edit totals: [F32; n], values: [F32; n], scale: F32) {
  for k in 0..n { totals[k] = values[k].mul_add(scale, totals[k]) }
}

inline fn store<T: Plain, n>(edit into: [T], at: Size, values: [T; n]) {
  into[at..at + n].copy_from(values)
}

// Returns a place in a ring, given one that may have gone past its end.
inline fn wrapped(place: Size, ring_size: Size) -> Size {
  if place >= ring_size { place - ring_size } else { place }
}

// The bank of stripe-detecting filters, in vector code.
//
// Each filter is a wave under a Hann window. It has a whole number of cycles across the window,
// which is its count, and a whole number down it, which is its slant. So the bank finds stripes
// that are close to vertical. A filter is the product of a wave in x and a wave in y, so one pass
// down a band of rows does the y part for every window in that band.
//
// Both passes fold the window about its middle, and work on the sum and the difference of each
// pair of mirrored pixels. That halves the work. It also makes the strengths exactly symmetric,
// despite rounding, since a flip leaves each sum alone and only changes each difference's sign.
// Adding the pixels in any other order would break the rule about quarter turns.
//
// Most of the bank only has to be known to be weak. So a window starts with just the filters that
// nearly straight threads depend on, and an energy for each other slant, which limits its
// strengths.
//
// The vector code takes the floats in a vector as its parameter n, which is 8 or 16.
import math { tau }
import cpu/simd512
import ./energy { Energy }
import ./grid { Dpi }

pub const min_count = 2
pub const counts = 32
pub const max_slant = 6
pub const slants = 2 * max_slant + 1

// The strength of stripes that go one gray level above and below their mean.
pub const gray_level = 256

// The amplitude that each filter found in one window, at `[slant + max_slant][count - min_count]`.
// A positive slant leans clockwise.
pub type Strengths = [[u32; counts]; slants]

// A run is this many pixels side by side, which fill a cache line.
pub const run_size = 32
pub type Run = [u16; run_size]

// The cosines for the slants from 0 up, and then the sines for the slants from 1 up.
const waves = slants

// Every window starts with all the counts of the slants up to 1, and the lower half of this
// slant's.
pub const flank_slant = 3
pub const first_counts = counts / 2

// The slants from this one up have an energy.
pub const min_energy_slant = 2
const energies = max_slant + 1 - min_energy_slant

const max_half_window = 480

// Each list has the filters' weights for the second half of the window, from the middle outward.
pub type Bank { down: List<[F32; waves]>, across: List<Weights>, pub readonly energy: Energy }
  where down.size == across.size and 32 <= down.size <= max_half_window

data Weights { cos: [F32; counts], sin: [F32; counts] }

pub fn Bank.new(dpi: Dpi) -> Bank {
  window = grid.window_size(dpi)
  var downs = List<[F32; waves]>(), across = List<Weights>()
  for i in 0..window / 2 {
    angle = tau * (F64(i) + 0.5) / F64(window)
    hann = (1.0 + angle.cos()) / F64(window)  // These add up to 1 over the whole window.
    var down = [F32(hann); waves], cos = [F32(0); counts], sin = [F32(0); counts]
    for slant in 1..=max_slant {
      down[slant] = F32(hann * (angle * F64(slant)).cos())
      down[max_slant + slant] = F32(hann * (angle * F64(slant)).sin())
    }

    for k in 0..counts {
      cos[k] = F32(hann * (angle * F64(min_count + k)).cos())
      sin[k] = F32(hann * (angle * F64(min_count + k)).sin())
    }

    downs.push(down)
    across.push(Weights { cos, sin })
  }

  Bank { down: downs, across, energy: Energy.new(window) }
}

pub fn Bank.window(self) -> Size { 2 * @down.size }

// A ring is filled a run at a time, and has room for any window that ends in its latest run.
pub fn Bank.ring_size(self) -> Size { (@window() + run_size - 1).round_up(run_size) }

// The y part of the filters, for the latest columns of a band of rows that's one window high.
//
// Each wave and each energy has a ring, in which column x is at `x % ring_size`. The ring's start
// is repeated after its end, so that no vector has to wrap around.
pub type Band { rings: List<F32>, ring_size: Size }

const spill = 16

pub fn Band.new(bank: Bank) -> Band {
  Band {
    rings: List.filled((waves + energies) * (bank.ring_size() + spill), F32(0)),
    ring_size: bank.ring_size(),
  }
}

// Adds the run of columns that starts at `left`. Their pixels are in a ring of rows, in which the
// band's first row is at `top`. The lanes are the columns.
pub simd fn Band.add<n>(edit self, bank: Bank, left: Size, rows: [Run], top: Size) {
  require top < rows.size, bank.window() <= rows.size

  simd512.enable()
  place = left % @ring_size
  middle = wrapped(top + bank.down.size, rows.size)
  for x in 0..run_size by n {
    var totals = [[F32(0); n]; waves]
    var up = middle, down = middle
    for weight in bank.down {
      up = if up == 0 { rows.size - 1 } else { up - 1 }
      (above, below) = (rows[up][x..x + n], rows[down][x..x + n])
      down = wrapped(down + 1, rows.size)
      var sum = [F32(0); n], difference = [F32(0); n]
      for k in 0..n { sum[k] = F32(i32(below[k]) + i32(above[k])) }
      for k in 0..n { difference[k] = F32(i32(below[k]) - i32(above[k])) }
      for wave in 0..=max_slant { add_scaled(edit totals[wave], sum, weight[wave]) }
      for wave in max_slant + 1..waves { add_scaled(edit totals[wave], difference, weight[wave]) }
    }

    for wave in 0..waves { @put(wave, place + x, totals[wave]) }

    earlier = wrapped(place + x + @ring_size - bank.energy.lag, @ring_size)
    for slant in min_energy_slant..=max_slant {
      (cos, sin) = (totals[slant], totals[max_slant + slant])
      (cos_before, sin_before) = (@get<n>(slant, earlier), @get<n>(max_slant + slant, earlier))
      var parts = [F32(0); n]
      for k in 0..n {
        parts[k] = bank.energy.of_column(cos[k], sin[k], cos_before[k], sin_before[k])
      }

      @put(waves + slant - min_energy_slant, place + x, parts)
    }
  }
}

inline fn Band.put<n>(edit self, ring: Size, place: Size, values: [F32; n]) {
  at = ring * (@ring_size + spill) + place
  store(edit @rings, at, values)
  if place < spill { store(edit @rings, at + @ring_size, values) }
}

inline fn Band.get<n>(self, ring: Size, place: Size) -> [F32; n] {
  var values = [F32(0); n]
  values.copy_from(@rings[ring * (@ring_size + spill) + place..][..n])
  values
}

// The sums and differences of a window's mirrored columns in one wave, from the middle outward.
data Folded { sums: [F32; max_half_window], differences: [F32; max_half_window] }

// What's been measured of one window.
pub type Window {
  middle: Size = 0,  // Its place in its band's rings.
  folded: [Folded; 5],
  pub readonly strengths: Strengths,
  pub readonly energies: [F32; max_slant + 1],
}

pub fn Window.new() -> Window {
  zeros = [F32(0); max_half_window]
  Window {
    folded: [Folded { sums: zeros, differences: zeros }; 5],
    strengths: [[u32(0); counts]; slants],
    energies: [F32(0); max_slant + 1],
  }
}

// Moves to the window that starts at the column `left`, and runs its first filters. The strengths
// of the others are 0. The lanes are the counts.
pub simd fn Window.start<n>(edit self, bank: Bank, band: Band, left: Size) {
  simd512.enable()
  start = left % band.ring_size
  @middle = wrapped(start + bank.down.size, band.ring_size)
  @fold<n, 5>(bank, band, [0, 1, max_slant + 1, flank_slant, max_slant + flank_slant])
  @add_up_energies<n>(bank, band, start)
  for slant in min_energy_slant..=max_slant {
    @strengths[max_slant + slant] = [0; counts]
    @strengths[max_slant - slant] = [0; counts]
  }

  for first in 0..first_counts by n {
    var low = [Parts.zero<n>(); 5], high = [Parts.zero<n>(); 3]
    for i, weights in bank.across {
      for wave in 0..5 { low[wave].add(weights, first, @folded[wave], i) }
      for wave in 0..3 {
        high[wave].add(weights, first_counts + first, @folded[wave], i)
      }
    }

    store(edit @strengths[max_slant], first, upright(low[0]))
    store(edit @strengths[max_slant], first_counts + first, upright(high[0]))
    @set_slant(1, first, low[1], low[2])
    @set_slant(1, first_counts + first, high[1], high[2])
    @set_slant(flank_slant, first, low[3], low[4])
  }
}

// Runs all the filters of a slant and its opposite.
pub simd fn Window.add_slant<n>(edit self, bank: Bank, band: Band, slant: Size) {
  require 1 <= slant <= max_slant

  simd512.enable()
  @fold<n, 2>(bank, band, [slant, max_slant + slant])
  for first in 0..first_counts by n {
    var low = [Parts.zero<n>(); 2], high = [Parts.zero<n>(); 2]
    for i, weights in bank.across {
      for wave in 0..2 { low[wave].add(weights, first, @folded[wave], i) }
      for wave in 0..2 {
        high[wave].add(weights, first_counts + first, @folded[wave], i)
      }
    }

    @set_slant(slant, first, low[0], low[1])
    @set_slant(slant, first_counts + first, high[0], high[1])
  }
}

inline fn Window.fold<n, m>(edit self, bank: Bank, band: Band, wanted: [Int; m]) {
  var before = @middle, after = @middle
  for i in 0..bank.down.size by n {
    before = wrapped(before + band.ring_size - n, band.ring_size)
    for wave in 0..m {
      (left, right) = (band.get<n>(wanted[wave], before), band.get<n>(wanted[wave], after))
      var mirrored = [F32(0); n], sums = [F32(0); n], differences = [F32(0); n]
      for k in 0..n { mirrored[k] = left[n - 1 - k] }
      for k in 0..n { sums[k] = right[k] + mirrored[k] }
      for k in 0..n { differences[k] = right[k] - mirrored[k] }
      store(edit @folded[wave].sums, i, sums)
      store(edit @folded[wave].differences, i, differences)
    }

    after = wrapped(after + n, band.ring_size)
  }
}

inline fn Window.add_up_energies<n>(edit self, bank: Bank, band: Band, start: Size) {
  var totals = [[F32(0); n]; energies], place = start
  for x in 0..bank.window() by n {
    weights = bank.energy.weights[x..x + n]
    for i in 0..energies {
      parts = band.get<n>(waves + i, place)
      for k in 0..n { totals[i][k] = parts[k].mul_add(weights[k], totals[i][k]) }
    }

    place = wrapped(place + n, band.ring_size)
  }

  for i in 0..energies { @energies[min_energy_slant + i] = total(totals[i]) }
}

inline fn total<n>(values: [F32; n]) -> F32 {
  var sums = values
  if n == 16 { sums = plus_rotated<n, 8>(sums) }
  plus_rotated<n, 1>(plus_rotated<n, 2>(plus_rotated<n, 4>(sums)))[0]
}

inline fn plus_rotated<n, step>(values: [F32; n]) -> [F32; n] {
  var sums = [F32(0); n]
  for k in 0..n { sums[k] = values[k] + values[(k + step) % n] }
  sums
}

// One pair of waves gives both a slant and its opposite.
inline fn Window.set_slant<n>(edit self, slant: Size, first: Size, cos: Parts<n>, sin: Parts<n>) {
  var clockwise = [u32(0); n], counterclockwise = [u32(0); n]
  for k in 0..n {
    clockwise[k] = strength(cos.cos[k] - sin.sin[k], cos.sin[k] + sin.cos[k])
    counterclockwise[k] = strength(cos.cos[k] + sin.sin[k], cos.sin[k] - sin.cos[k])
  }

  store(edit @strengths[max_slant + slant], first, clockwise)
  store(edit @strengths[max_slant - slant], first, counterclockwise)
}

// The cosine part and the sine part of m counts, in one wave.
data Parts<m> { cos: [F32; m], sin: [F32; m] }

inline fn Parts.zero<m>() -> Parts<m> { Parts { cos: [F32(0); m], sin: [F32(0); m] } }

// Adds the i-th pair of columns, for the counts from `min_count + first` on.
inline fn Parts.add<m>(edit self, weights: Weights, first: Size, folded: Folded, i: Size) {
  for k in 0..m {
    @cos[k] = weights.cos[first + k].mul_add(folded.sums[i], @cos[k])
  }

  for k in 0..m {
    @sin[k] = weights.sin[first + k].mul_add(folded.differences[i], @sin[k])
  }
}

inline fn upright<m>(parts: Parts<m>) -> [u32; m] {
  var found = [u32(0); m]
  for k in 0..m { found[k] = strength(parts.cos[k], parts.sin[k]) }
  found
}

// A wave's amplitude is twice its filter's output. With 16-bit pixels, the clamp is never reached.
inline fn strength(real: F32, imaginary: F32) -> u32 {
  amplitude = (real * real + imaginary * imaginary).sqrt() * F32(2 * gray_level)
  u32(amplitude.to_int_clamped(0, 1 << 30))
}

inline fn add_scaled<n>(edit totals: [F32; n], values: [F32; n], scale: F32) {
  for k in 0..n { totals[k] = values[k].mul_add(scale, totals[k]) }
}

inline fn store<T: Plain, n>(edit into: [T], at: Size, values: [T; n]) {
  into[at..at + n].copy_from(values)
}

// Returns a place in a ring, given one that may have gone past its end.
inline fn wrapped(place: Size, ring_size: Size) -> Size {
  if place >= ring_size { place - ring_size } else { place }
}

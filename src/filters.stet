// The bank of stripe-detecting filters, in vector code.
//
// Each filter is a wave under a Hann window. It has a whole number of cycles across the window,
// which is its count, and a whole number down it, which is its slant. So the bank finds stripes
// that are close to vertical. A filter is the product of a wave in x and a wave in y, so one pass
// down a band of rows does the y part for every window in that band.
//
// Both passes fold the window about its middle, and work on the sum and the difference of each
// pair of mirrored pixels. That halves the work. It also makes the strengths exactly symmetric,
// despite rounding, since a flip leaves each sum alone and only changes each difference's sign.
// Adding the pixels in any other order would break the rule about quarter turns.
//
// Most of the bank only has to be known to be weak. So a window starts with just the filters that
// nearly straight threads depend on, and an energy for each other slant, which limits its
// strengths.
import math { tau }
import ./energy { Energy }
import ./grid { Dpi }
import ./pixel { Pixel }

pub const min_count = 2
pub const counts = 32
pub const max_slant = 6
pub const slants = 2 * max_slant + 1

// The strength of stripes that go one gray level above and below their mean.
pub const gray_level = 256

// The amplitude that each filter found in one window, at `[slant + max_slant][count - min_count]`.
// A positive slant leans clockwise.
pub type Strengths = [[u32; counts]; slants]

// A run is this many pixels side by side.
pub const run_size = 32
pub type Run<P> = [P; run_size]

// The waves in y are the cosine of slant 0, and then each other slant's cosine and sine.
const waves = slants

inline fn cos_wave(slant: Int) -> Int { max(2 * slant - 1, 0) }
inline fn sin_wave(slant: Int) -> Int { 2 * slant }

// A set of slants, each with its opposite. Bit s stands for the slants s and -s.
pub type Slants = u32
pub const all_slants: Slants = (2 << max_slant) - 1

// It's empty for a slant that's beyond the bank.
pub inline fn only(slant: Int) -> Slants { (u32(1) << slant.abs()) & all_slants }

// Every window starts with all the counts of the slants 0 and 1, and the lower half of the flank
// slant's.
pub const first_slants: Slants = only(0) | only(1)
pub const flank_slant = 3
pub const first_counts = lanes

// The slants from this one up have an energy.
pub const min_energy_slant = 2
const energies = max_slant + 1 - min_energy_slant

// This is one vector with AVX-512, and two with AVX2.
const lanes = 16

const max_half_window = 480

// Each list has the filters' weights for the second half of the window, from the middle outward.
pub type Bank { down: List<[F32; waves]>, across: List<Weights>, pub readonly energy: Energy }
  where down.size == across.size and 32 <= down.size <= max_half_window
  claim 1 <= @energy.lag <= run_size and @energy.weights.size == 2 * @down.size + 2 * energy.padding

data Weights { cos: [F32; counts], sin: [F32; counts] }

pub fn Bank.new(dpi: Dpi) -> Bank {
  claim never panics
  claim result.window() == grid.window_size(dpi)

  window = grid.window_size(dpi)
  var downs = List<[F32; waves]>(), across = List<Weights>()
  for i in 0..window / 2 {
    angle = tau * (F64(i) + 0.5) / F64(window)
    hann = (1.0 + angle.cos()) / F64(window)  // These add up to 1 over the whole window.
    var down = [F32(hann); waves], cos = [F32(0); counts], sin = [F32(0); counts]
    for slant in 1..=max_slant {
      down[cos_wave(slant)] = F32(hann * (angle * F64(slant)).cos())
      down[sin_wave(slant)] = F32(hann * (angle * F64(slant)).sin())
    }

    for k in 0..counts {
      cos[k] = F32(hann * (angle * F64(min_count + k)).cos())
      sin[k] = F32(hann * (angle * F64(min_count + k)).sin())
    }

    downs.push(down)
    across.push(Weights { cos, sin })
  }

  Bank { down: downs, across, energy: Energy.new(window) }
}

pub fn Bank.window(self) -> Size { 2 * @down.size }

// A ring is filled a run at a time, and has room for any window that ends in its latest run.
pub fn Bank.ring_size(self) -> Size { (@window() + run_size - 1).round_up(run_size) }

// The y part of the filters, for the latest columns of a band of rows that's one window high. It's
// a ring of blocks of a vector of columns each.
pub type Band { blocks: List<Block> }

data Block { waves: [[F32; lanes]; waves], energies: [[F32; lanes]; energies] }

pub spec fn Band.fits(self, bank: Bank) -> Bool { @blocks.size * lanes == bank.ring_size() }

pub fn Band.new(bank: Bank) -> Band {
  claim never panics
  claim result.fits(bank)

  blank = Block { waves: [[F32(0); lanes]; waves], energies: [[F32(0); lanes]; energies] }
  Band { blocks: List.filled(bank.ring_size() / lanes, blank) }
}

// Adds the run of columns that starts at `left`. Their pixels are in a ring of rows, in which the
// band's first row is at `top`. `next` is the ring to prefetch, or is empty. The lanes are the
// columns.
pub simd fn Band.add<P: Pixel + Plain>(
  edit self,
  bank: Bank,
  left: Size,
  ring: [Run<P>],
  top: Size,
  next: [Run<P>],
) {
  require ring.size == @blocks.size * lanes, top < ring.size

  proved require @fits(bank), left % run_size == 0
  claim never panics
  claim @fits(bank)

  first = left / lanes % @blocks.size
  @add_waves(bank, first, ring, top, next)
  for at in first..first + run_size / lanes { @add_energies(bank, at) }
}

inline fn Band.add_waves<P: Pixel + Plain>(
  edit self,
  bank: Bank,
  first: Size,
  ring: [Run<P>],
  top: Size,
  next: [Run<P>],
) {
  // The cosines and sines have an array each, since one for both would be zeroed by a call.
  var cos = [[F32(0); run_size]; max_slant + 1], sin = [[F32(0); run_size]; max_slant + 1]
  middle = wrapped(top + bank.down.size, ring.size)
  var up = middle, down = middle
  for weight in bank.down {
    up = if up == 0 { ring.size - 1 } else { up - 1 }
    var sum = [F32(0); run_size], difference = [F32(0); run_size]
    for x in 0..run_size by lanes {
      (above, below) = (ring[up][x..x + lanes], ring[down][x..x + lanes])
      for k in 0..lanes {
        sum[x + k] = F32(i32(below[k].gray()) + i32(above[k].gray()))
      }

      for k in 0..lanes {
        difference[x + k] = F32(i32(below[k].gray()) - i32(above[k].gray()))
      }
    }

    if next.size == ring.size {
      next[up].prefetch(0)
      next[down].prefetch(0)
    }

    down = wrapped(down + 1, ring.size)
    for slant in 0..=max_slant { add_scaled(edit cos[slant], sum, weight[cos_wave(slant)]) }
    for slant in 1..=max_slant {
      add_scaled(edit sin[slant], difference, weight[sin_wave(slant)])
    }
  }

  for x in 0..run_size by lanes {
    edit out = @blocks[first + x / lanes].waves
    for slant in 0..=max_slant { out[cos_wave(slant)].copy_from(cos[slant][x..x + lanes]) }
    for slant in 1..=max_slant { out[sin_wave(slant)].copy_from(sin[slant][x..x + lanes]) }
  }
}

inline fn Band.add_energies(edit self, bank: Bank, at: Size) {
  lagging = (at + @blocks.size) * lanes - bank.energy.lag
  (earlier, later) =
    (wrapped(lagging / lanes, @blocks.size), wrapped(lagging / lanes + 1, @blocks.size))
  places = rising(lagging % lanes)
  var parts = [[F32(0); lanes]; energies]
  for i in 0..energies {
    (cos, sin) = (cos_wave(min_energy_slant + i), sin_wave(min_energy_slant + i))
    cos_before = picked(@blocks[earlier].waves[cos], @blocks[later].waves[cos], places)
    sin_before = picked(@blocks[earlier].waves[sin], @blocks[later].waves[sin], places)
    here = @blocks[at].waves
    for k in 0..lanes {
      parts[i][k] = bank.energy.of_column(here[cos][k], here[sin][k], cos_before[k], sin_before[k])
    }
  }

  @blocks[at].energies = parts
}

// Returns the lanes at these places in two neighboring blocks.
inline fn picked(first: [F32; lanes], second: [F32; lanes], places: [u32; lanes]) -> [F32; lanes] {
  var both = [F32(0); 2 * lanes], found = [F32(0); lanes]
  for k in 0..lanes { both[k] = first[k] }
  for k in 0..lanes { both[lanes + k] = second[k] }
  for k in 0..lanes { found[k] = both[Int(places[k] & u32(2 * lanes - 1))] }
  found
}

inline fn rising(first: Size) -> [u32; lanes] {
  var places = [u32(0); lanes]
  for k in 0..lanes { places[k] = u32.wrap(first) +% u32(k) }
  places
}

inline fn falling(last: Size) -> [u32; lanes] {
  var places = [u32(0); lanes]
  for k in 0..lanes { places[k] = u32.wrap(last) +% u32(lanes - 1 - k) }
  places
}

// The sums and differences of a window's mirrored columns in one wave, from the middle outward.
data Folded { sums: [F32; max_half_window], differences: [F32; max_half_window] }

// What's been measured of one window.
pub type Window {
  middle: Size = 0,  // Its place in its band's rings.
  folded: [Folded; 5],
  pub readonly strengths: Strengths,
  pub readonly energies: [F32; max_slant + 1],
  pub readonly slants_run: ProofOnly<Slants> = proof_only(0),
}

pub spec fn Window.is_in(self, bank: Bank) -> Bool { @middle < bank.ring_size() }

// Its strengths are these wherever a filter has been run, and are 0 elsewhere.
pub spec fn Window.shows(self, all: Strengths) -> Bool { shows(@strengths, @slants_run, all) }

pub spec fn shows(seen: Strengths, slants_run: Slants, all: Strengths) -> Bool {
  every row in 0..slants {
    lean = (row - max_slant).abs()
    every k in 0..counts {
      was_run = has_slant(slants_run, lean) or (lean == flank_slant and k < first_counts)
      seen[row][k] == if was_run { all[row][k] } else { 0 }
    }
  }
}

pub spec fn has_slant(set: Slants, lean: Int) -> Bool {
  0 <= lean <= max_slant and (set >> lean) & 1 == 1
}

pub spec fn has_first_slants(set: Slants) -> Bool { set & first_slants == first_slants }

pub fn Window.new() -> Window {
  zeros = [F32(0); max_half_window]
  Window {
    folded: [Folded { sums: zeros, differences: zeros }; 5],
    strengths: [[u32(0); counts]; slants],
    energies: [F32(0); max_slant + 1],
  }
}

// Moves to the window that starts at the column `left`, and runs its first filters. The strengths
// of the others are 0. The lanes are the counts.
pub simd fn Window.start(edit self, bank: Bank, band: Band, left: Size) {
  proved require band.fits(bank)
  claim never panics
  claim @is_in(bank)
  claim @slants_run == first_slants and @shows(@strengths)

  @slants_run = proof_only(first_slants)
  start = left % (band.blocks.size * lanes)
  @middle = wrapped(start + bank.down.size, band.blocks.size * lanes)
  @fold(bank, band, [
    cos_wave(0),
    cos_wave(1),
    sin_wave(1),
    cos_wave(flank_slant),
    sin_wave(flank_slant),
  ])
  @add_up_energies(bank, band, start)
  for slant in min_energy_slant..=max_slant {
    @strengths[max_slant + slant] = [0; counts]
    @strengths[max_slant - slant] = [0; counts]
  }

  var low = [Parts.zero(); 5], high = [Parts.zero(); 3]
  for i, weights in bank.across {
    for wave in 0..5 { low[wave].add(weights, 0, @folded[wave], i) }
    for wave in 0..3 { high[wave].add(weights, first_counts, @folded[wave], i) }
  }

  store(edit @strengths[max_slant], 0, upright(low[0]))
  store(edit @strengths[max_slant], first_counts, upright(high[0]))
  @set_slant(1, 0, low[1], low[2])
  @set_slant(1, first_counts, high[1], high[2])
  @set_slant(flank_slant, 0, low[3], low[4])
}

// Runs all the filters of a slant and its opposite.
pub simd fn Window.add_slant(edit self, bank: Bank, band: Band, slant: Size) {
  require 1 <= slant <= max_slant

  proved require band.fits(bank), @is_in(bank)
  claim never panics
  claim @is_in(bank)
  claim @slants_run == old @slants_run | (u32(1) << slant)
  claim every row in 0..slants {
    (row - max_slant).abs() == slant or @strengths[row] == (old @strengths)[row]
  }

  @slants_run = proof_only(@slants_run | (u32(1) << slant))
  @fold(bank, band, [cos_wave(slant), sin_wave(slant)])
  var low = [Parts.zero(); 2], high = [Parts.zero(); 2]
  for i, weights in bank.across {
    for wave in 0..2 { low[wave].add(weights, 0, @folded[wave], i) }
    for wave in 0..2 { high[wave].add(weights, first_counts, @folded[wave], i) }
  }

  @set_slant(slant, 0, low[0], low[1])
  @set_slant(slant, first_counts, high[0], high[1])
}

inline fn Window.fold<m>(edit self, bank: Bank, band: Band, wanted: [Int; m]) {
  blocks = band.blocks
  (outward, inward) = (rising(@middle % lanes), falling(@middle % lanes))
  var left = @middle / lanes, right = @middle / lanes
  for i in 0..bank.down.size by lanes {
    (before, after) =
      (wrapped(left + blocks.size - 1, blocks.size), wrapped(right + 1, blocks.size))
    for j in 0..m {
      wave = wanted[j]
      lefts = picked(blocks[before].waves[wave], blocks[left].waves[wave], inward)
      rights = picked(blocks[right].waves[wave], blocks[after].waves[wave], outward)
      var sums = [F32(0); lanes], differences = [F32(0); lanes]
      for k in 0..lanes { sums[k] = rights[k] + lefts[k] }
      for k in 0..lanes { differences[k] = rights[k] - lefts[k] }
      store(edit @folded[j].sums, i, sums)
      store(edit @folded[j].differences, i, differences)
    }

    (left, right) = (before, after)
  }
}

inline fn Window.add_up_energies(edit self, bank: Bank, band: Band, start: Size) {
  var totals = [[F32(0); lanes]; energies], at = start / lanes
  for x in -(start % lanes)..bank.window() by lanes {
    weights = bank.energy.weights[energy.padding + x..][..lanes]
    parts = band.blocks[at].energies
    for i in 0..energies {
      for k in 0..lanes { totals[i][k] = parts[i][k].mul_add(weights[k], totals[i][k]) }
    }

    at = wrapped(at + 1, band.blocks.size)
  }

  for i in 0..energies { @energies[min_energy_slant + i] = total(totals[i]) }
}

inline fn total(values: [F32; lanes]) -> F32 {
  plus_rotated<1>(plus_rotated<2>(plus_rotated<4>(plus_rotated<8>(values))))[0]
}

inline fn plus_rotated<step>(values: [F32; lanes]) -> [F32; lanes] {
  var sums = [F32(0); lanes]
  for k in 0..lanes { sums[k] = values[k] + values[(k + step) % lanes] }
  sums
}

// One pair of waves gives both a slant and its opposite.
inline fn Window.set_slant(edit self, slant: Size, first: Size, cos: Parts, sin: Parts) {
  var clockwise = [u32(0); lanes], counterclockwise = [u32(0); lanes]
  for k in 0..lanes {
    clockwise[k] = strength(cos.cos[k] - sin.sin[k], cos.sin[k] + sin.cos[k])
    counterclockwise[k] = strength(cos.cos[k] + sin.sin[k], cos.sin[k] - sin.cos[k])
  }

  store(edit @strengths[max_slant + slant], first, clockwise)
  store(edit @strengths[max_slant - slant], first, counterclockwise)
}

// The cosine part and the sine part of half the counts, in one wave.
data Parts { cos: [F32; lanes], sin: [F32; lanes] }

inline fn Parts.zero() -> Parts { Parts { cos: [F32(0); lanes], sin: [F32(0); lanes] } }

// Adds the i-th pair of columns, for the counts from `min_count + first` on.
inline fn Parts.add(edit self, weights: Weights, first: Size, folded: Folded, i: Size) {
  for k in 0..lanes {
    @cos[k] = weights.cos[first + k].mul_add(folded.sums[i], @cos[k])
  }

  for k in 0..lanes {
    @sin[k] = weights.sin[first + k].mul_add(folded.differences[i], @sin[k])
  }
}

inline fn upright(parts: Parts) -> [u32; lanes] {
  var found = [u32(0); lanes]
  for k in 0..lanes { found[k] = strength(parts.cos[k], parts.sin[k]) }
  found
}

// A wave's amplitude is twice its filter's output. With 16-bit pixels, the clamp is never reached.
inline fn strength(real: F32, imaginary: F32) -> u32 {
  amplitude = (real * real + imaginary * imaginary).sqrt() * F32(2 * gray_level)
  u32(amplitude.to_int_clamped(0, 1 << 30))
}

inline fn add_scaled(edit totals: [F32; run_size], values: [F32; run_size], scale: F32) {
  for k in 0..run_size { totals[k] = values[k].mul_add(scale, totals[k]) }
}

inline fn store<T: Plain>(edit into: [T], at: Size, values: [T; lanes]) {
  into[at..at + lanes].copy_from(values)
}

// Returns a place in a ring, given one that may have gone past its end.
inline fn wrapped(place: Size, ring_size: Size) -> Size {
  if place >= ring_size { place - ring_size } else { place }
}

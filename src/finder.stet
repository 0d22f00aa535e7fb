// Finds a window's peak, and runs only the filters that could change the answer.
part proofs/finder

import ./filters {
  Band, Bank, Slants, Strengths, Window, all_slants, counts, first_counts, first_slants,
  flank_slant, has_first_slants, has_slant, max_slant, min_count, min_energy_slant, only, shows,
  slants,
}
import ./peak {
  Filter, Peak, at, could_be_threads, flank_distance, max_loud, min_strength, noise_ratio, peak_at,
  stands_out, strongest_peak,
}
import ./peak_rules {
  describes, has_fundamental, is_answer, is_fundamental, is_strongest, is_threadlike, loud_at,
  loud_in, loud_in_bank, peak_height, slant_noise, stands_apart, strength,
}

// What a slant's energy says about its filters, at one resolution.
pub type Finder {
  least_gains: [F32; max_slant + 1],  // Of the counts that could be threads, at each slant.

  // No more than `spare_loud + energy / (usual_gain * s^2)` of them have a strength of s or more.
  spare_loud: F32,
}

const usual_gain = 2.25

pub fn Finder.new(bank: Bank) -> Finder {
  var least_gains = [F32.infinity(); max_slant + 1], spare_loud = 0.0
  for count in min_count..min_count + counts {
    gain = bank.energy.gain(count)
    spare_loud += 2.0 * max(1.0 - gain / usual_gain, 0.0)
    for slant in 0..=max_slant {
      if could_be_threads(count, slant) { least_gains[slant] = min(least_gains[slant], F32(gain)) }
    }
  }

  Finder { least_gains, spare_loud: F32(spare_loud) }
}

type Verdict = clear(Filter) | unclear | needs(Slants)

// Returns the peak in the band's window that starts at `left`, or none if that has no clear weave.
pub simd fn Finder.find(self, bank: Bank, band: Band, left: Size, edit window: Window) -> Peak? {
  proved require band.fits(bank)
  claim never panics
  claim @is_right(result, window)

  window.start(bank, band, left)
  first = strongest_peak<1>(window.strengths)

  // This is the usual case. With the slant and what's known as constants, it takes far less code.
  if first is some(Filter { count, slant: 0 }) {
    upright = Filter { count, slant: 0 }
    if @verdict(window.strengths, window.energies, first_slants, upright) is :clear(_) {
      found = peak_at(window.strengths, upright)
      proof @settles(found, window, upright)
      return found
    }
  }

  @find_with_more_slants(bank, band, first, edit window)
}

// Whatever the filters that weren't run would have found, the answer would be the same, so long as
// they're within their slants' energies.
spec fn Finder.is_right(self, found: Peak?, window: Window) -> Bool {
  every all: Strengths {
    if window.shows(all) and @is_within(all, window.energies) { is_answer(found, all) }
  }
}

// What the finder takes an energy to mean, in double precision. A test checks it on real windows.
spec fn Finder.is_within(self, all: Strengths, energies: [F32; max_slant + 1]) -> Bool {
  0.0 <= @spare_loud <= 64.0
    and (every lean in 2..=6 { 0.0 <= energies[lean] <= 1e30 })
    and every slant in -5..=5 {
      every count in 5..=30 {
        own = strength(all, count, slant)
        if is_threadlike(count, slant) {
          (slant.abs() < 2
              or bounds_strength(energies[slant.abs()], @least_gains[slant.abs()], own))
            and every lean in 2..=6 {
              bounds_loud(energies[lean], @spare_loud, own / 6, loud_at(all, lean, own / 6))
            }
        }
      }
    }
}

spec fn bounds_strength(energy: F32, gain: F32, own: Int) -> Bool {
  require 0 <= own < 1 << 32

  0.01 <= gain <= 4.0 and F64(energy) >= 1.0001 * F64(gain) * F64(own) * F64(own)
}

spec fn bounds_loud(energy: F32, spare: F32, limit: Int, loud: Int) -> Bool {
  require 0 <= limit < 1 << 32, 0 <= loud <= 64

  F64(loud) <= F64(spare) + F64(energy) / (2.25 * F64(limit + 1) * F64(limit + 1))
}

simd fn Finder.find_with_more_slants(
  self,
  bank: Bank,
  band: Band,
  first: Filter?,
  edit window: Window,
) -> Peak? {
  proved require band.fits(bank), window.is_in(bank)
  proved require window.slants_run == first_slants, window.shows(window.strengths)
  proved require is_strongest(first, window.strengths, 1)
  claim never panics
  claim @is_right(result, window)

  var known = first_slants, strongest = first
  loop {
    invariant window.is_in(bank) and window.slants_run == known and window.shows(window.strengths)
    invariant leads(strongest, window.strengths, known)
      and known <= all_slants
      and has_first_slants(known)

    match @verdict(window.strengths, window.energies, known, strongest) {
      :clear(filter) => {
        found = peak_at(window.strengths, filter)
        proof @settles(found, window, strongest)
        return found
      }
      :unclear => {
        proof @settles(none, window, strongest)
        return none
      }
      :needs(missing) => {
        for slant in 1..max_slant + 1 {
          invariant window.is_in(bank) and window.shows(window.strengths)
          invariant window.slants_run == known | (missing & ((u32(1) << slant) - 1))

          if missing & only(slant) != 0 { window.add_slant(bank, band, slant) }
        }

        known |= missing
        strongest = strongest_peak<max_slant - 1>(window.strengths)
      }
    }
  }
}

// A filter that hasn't been run has a strength of 0 so far. That can only make a false peak in the
// slant beside it, or make a peak look clearer than it is.
inline fn Finder.verdict(
  self,
  strengths: Strengths,
  energies: [F32; max_slant + 1],
  known: Slants,
  strongest: Filter?,
) -> Verdict {
  proved require shows(strengths, known, strengths), has_first_slants(known)
  claim never panics
  claim match result {
    :clear(peak) => strongest == peak and @is_settled(true, strengths, energies, known, strongest)
    :unclear => @is_settled(false, strengths, energies, known, strongest)
    :needs(missing) => missing <= all_slants and missing & known == 0
  }

  top = if strongest is some(peak) { at(strengths, peak) } else { 0 }
  var wanted = @rivals(energies, max(top, min_strength))
  if top < min_strength {
    return if wanted & ~known == 0 { :unclear } else { :needs(wanted & ~known) }
  }

  peak = strongest else panic("a strength came from a peak")
  wanted |= surroundings(peak)
  if wanted & ~known != 0 { return :needs(wanted & ~known) }
  if not stands_out(strengths, peak) { return :unclear }

  // Noise excites the whole bank.
  limit = u32(top / noise_ratio)
  loud = count_loud(strengths, known, limit)
  if loud > max_loud { return :unclear }
  if @is_surely_quiet(loud, energies, known, limit) {
    :clear(peak)
  } else {
    :needs(all_slants & ~known)
  }
}

// Returns the slants that could hold a peak that's this strong.
inline fn Finder.rivals(self, energies: [F32; max_slant + 1], top: Int) -> Slants {
  claim result <= all_slants
  claim every lean in 2..6 { has_slant(result, lean) == @could_hold(energies, lean, top) }

  rival = F32(top)
  var found: Slants = 0
  for slant in min_energy_slant..max_slant {
    found |= u32(energies[slant] >= @least_gains[slant] * rival * rival) << slant
  }

  found
}

// Returns the slants that say whether it's a peak, whether it stands out, and which harmonic it is.
inline fn surroundings(peak: Filter) -> Slants {
  claim result <= all_slants and has_surroundings(result, peak)

  lean = peak.slant.abs()
  nearest = 2 * only(lean + 1) - 1  // That one, and all that lean less.
  if lean == 0 and peak.count + 1 < min_count + first_counts { return nearest }
  nearest | only(lean + flank_distance) | only(lean - flank_distance)
}

inline fn count_loud(strengths: Strengths, known: Slants, limit: u32) -> u32 {
  proved require shows(strengths, known, strengths)
  claim result == loud_in_bank(strengths, limit)

  var loud: u32 = 0
  for row in 0..slants {
    invariant loud == loud_before(strengths, row, limit) and loud <= counts * row

    prove if (known | only(flank_slant)) & only(row - max_slant) == 0 {
      loud_in(strengths[row], limit) == 0
    }

    if (known | only(flank_slant)) & only(row - max_slant) == 0 { continue }
    for k in 0..counts {
      invariant loud == loud_before(strengths, row, limit) + loud_in(strengths[row][..k], limit)

      loud +%= u32(strengths[row][k] > limit)
    }
  }

  prove loud == loud_in_bank(strengths, limit) by { unfold loud_before(strengths, 13, limit) 14 }
  loud
}

// Whether at most half of the bank is loud, however the other slants spend their energies.
inline fn Finder.is_surely_quiet(
  self,
  loud: u32,
  energies: [F32; max_slant + 1],
  known: Slants,
  limit: u32,
) -> Bool {
  proved require loud <= max_loud, limit < 1 << 30
  claim never panics
  claim result == (@most_loud(loud, energies, known, limit, 7) <= 208.0)

  var most_loud = F32(loud)
  per_energy = 1.0 / (F32(usual_gain) * F32(limit + 1) * F32(limit + 1))
  for slant in min_energy_slant..max_slant + 1 {
    unseen = min(@spare_loud + energies[slant] * per_energy, F32(2 * counts))
    most_loud += if known & only(slant) == 0 { unseen } else { 0.0 }
  }

  most_loud <= F32(max_loud)
}

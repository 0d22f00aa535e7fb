// Decides whether a window shows a clear weave. If so, it finds the filter that it excites most,
// and how many of that filter's stripes each thread makes.
part proofs/peak

import ./filters {
  Band, Bank, Slants, Strengths, Window, all_slants, counts, first_counts, first_slants,
  flank_slant, gray_level, has_first_slants, has_slant, max_slant, min_count, min_energy_slant,
  only, shows, slants,
}
import ./harmonic { Harmonic }
import ./peak_rules {
  count_noise, describes, has_fundamental, is_answer, is_clear_peak, is_fundamental, is_strongest,
  is_threadlike, loud_at, loud_in, loud_in_bank, peak_height, rank, ridge, slant_noise,
  stands_apart, strength,
}

// One of the filters that could be threads.
pub data Filter { count: Int, slant: Int }
  where min_threads <= count <= max_threads and -max_slant < slant < max_slant

// The threads in a window. The bank goes further each way, so that a peak's flanks can be seen.
pub const min_threads = 5
pub const max_threads = 30
const flank_distance = flank_slant
const flank_width = 3

// How many times as strong a clear peak is as its flanks, and as half of the bank.
const count_ratio = 2
const slant_ratio = 4
const noise_ratio = 6
const max_loud = slants * counts / 2

// How many times as strong a distinct peak is as the counts on its flanks.
const distinct_ratio = 10

// Rounding a smooth gradient to whole gray levels makes stripes of about a third of a level.
const min_strength = gray_level / 2

// A clear peak, and the strengths around it that its reading depends on.
pub data Peak {
  filter: Filter,
  top: u32,
  sides: [u32; 4],  // The counts below and above it, and then the slants.
  noise: u32,
  is_distinct: Bool,  // It stands out from the nearby counts more than streaks do by chance.
  harmonic: Harmonic,
} where top > 0 and noise <= top and max(max(sides[0], sides[1]), max(sides[2], sides[3])) <= top

// What a slant's energy says about its filters, at one resolution.
pub type Judge {
  least_gains: [F32; max_slant + 1],  // Of the counts that could be threads, at each slant.

  // No more than `spare_loud + energy / (usual_gain * s^2)` of them have a strength of s or more.
  spare_loud: F32,
}

const usual_gain = 2.25

pub fn Judge.new(bank: Bank) -> Judge {
  var least_gains = [F32.infinity(); max_slant + 1], spare_loud = 0.0
  for count in min_count..min_count + counts {
    gain = bank.energy.gain(count)
    spare_loud += 2.0 * max(1.0 - gain / usual_gain, 0.0)
    for slant in 0..=max_slant {
      if could_be_threads(count, slant) { least_gains[slant] = min(least_gains[slant], F32(gain)) }
    }
  }

  Judge { least_gains, spare_loud: F32(spare_loud) }
}

type Verdict = clear(Filter) | unclear | needs(Slants)

// Returns the peak in the band's window that starts at `left`, or none if that has no clear weave.
// It only runs the filters that could change the answer.
pub simd fn Judge.find(self, bank: Bank, band: Band, left: Size, edit window: Window) -> Peak? {
  proved require band.fits(bank)
  claim never panics
  claim @is_right(result, window)

  window.start(bank, band, left)
  first = strongest_peak<1>(window.strengths)

  // This is the usual case. With the slant and what's known as constants, it takes far less code.
  if first is some(Filter { count, slant: 0 }) {
    upright = Filter { count, slant: 0 }
    if @verdict(window.strengths, window.energies, first_slants, upright) is :clear(_) {
      found = peak_at(window.strengths, upright)
      proof @settles(found, window, upright)
      return found
    }
  }

  @find_with_more_slants(bank, band, first, edit window)
}

// Whatever the filters that weren't run would have found, the answer would be the same, so long as
// they're within their slants' energies.
spec fn Judge.is_right(self, found: Peak?, window: Window) -> Bool {
  every all: Strengths {
    if window.shows(all) and @is_within(all, window.energies) { is_answer(found, all) }
  }
}

// What the judge takes an energy to mean, in double precision. A test checks it on real windows.
spec fn Judge.is_within(self, all: Strengths, energies: [F32; max_slant + 1]) -> Bool {
  0.0 <= @spare_loud <= 64.0
    and (every lean in 2..=6 { 0.0 <= energies[lean] <= 1e30 })
    and every slant in -5..=5 {
      every count in 5..=30 {
        own = strength(all, count, slant)
        if is_threadlike(count, slant) {
          (slant.abs() < 2
              or bounds_strength(energies[slant.abs()], @least_gains[slant.abs()], own))
            and every lean in 2..=6 {
              bounds_loud(energies[lean], @spare_loud, own / 6, loud_at(all, lean, own / 6))
            }
        }
      }
    }
}

spec fn bounds_strength(energy: F32, gain: F32, own: Int) -> Bool {
  require 0 <= own < 1 << 32

  0.01 <= gain <= 4.0 and F64(energy) >= 1.0001 * F64(gain) * F64(own) * F64(own)
}

spec fn bounds_loud(energy: F32, spare: F32, limit: Int, loud: Int) -> Bool {
  require 0 <= limit < 1 << 32, 0 <= loud <= 64

  F64(loud) <= F64(spare) + F64(energy) / (2.25 * F64(limit + 1) * F64(limit + 1))
}

simd fn Judge.find_with_more_slants(
  self,
  bank: Bank,
  band: Band,
  first: Filter?,
  edit window: Window,
) -> Peak? {
  proved require band.fits(bank), window.is_in(bank)
  proved require window.slants_run == first_slants, window.shows(window.strengths)
  proved require is_strongest(first, window.strengths, 1)
  claim never panics
  claim @is_right(result, window)

  var known = first_slants, strongest = first
  loop {
    invariant window.is_in(bank) and window.slants_run == known and window.shows(window.strengths)
    invariant leads(strongest, window.strengths, known)
      and known <= all_slants
      and has_first_slants(known)

    match @verdict(window.strengths, window.energies, known, strongest) {
      :clear(filter) => {
        found = peak_at(window.strengths, filter)
        proof @settles(found, window, strongest)
        return found
      }
      :unclear => {
        proof @settles(none, window, strongest)
        return none
      }
      :needs(missing) => {
        for slant in 1..max_slant + 1 {
          invariant window.is_in(bank) and window.shows(window.strengths)
          invariant window.slants_run == known | (missing & ((u32(1) << slant) - 1))

          if missing & only(slant) != 0 { window.add_slant(bank, band, slant) }
        }

        known |= missing
        strongest = strongest_peak<max_slant - 1>(window.strengths)
      }
    }
  }
}

// A filter that hasn't been run has a strength of 0 so far. That can only make a false peak in the
// slant beside it, or make a peak look clearer than it is.
inline fn Judge.verdict(
  self,
  strengths: Strengths,
  energies: [F32; max_slant + 1],
  known: Slants,
  strongest: Filter?,
) -> Verdict {
  proved require shows(strengths, known, strengths), has_first_slants(known)
  claim never panics
  claim match result {
    :clear(peak) => strongest == peak and @is_settled(true, strengths, energies, known, strongest)
    :unclear => @is_settled(false, strengths, energies, known, strongest)
    :needs(missing) => missing <= all_slants and missing & known == 0
  }

  top = if strongest is some(peak) { at(strengths, peak) } else { 0 }
  var wanted = @rivals(energies, max(top, min_strength))
  if top < min_strength {
    return if wanted & ~known == 0 { :unclear } else { :needs(wanted & ~known) }
  }

  peak = strongest else panic("a strength came from a peak")
  wanted |= surroundings(peak)
  if wanted & ~known != 0 { return :needs(wanted & ~known) }
  if not stands_out(strengths, peak) { return :unclear }

  // Noise excites the whole bank.
  limit = u32(top / noise_ratio)
  loud = count_loud(strengths, known, limit)
  if loud > max_loud { return :unclear }
  if @is_surely_quiet(loud, energies, known, limit) {
    :clear(peak)
  } else {
    :needs(all_slants & ~known)
  }
}

// Returns the slants that could hold a peak that's this strong.
inline fn Judge.rivals(self, energies: [F32; max_slant + 1], top: Int) -> Slants {
  claim result <= all_slants
  claim every lean in 2..6 { has_slant(result, lean) == @could_hold(energies, lean, top) }

  rival = F32(top)
  var found: Slants = 0
  for slant in min_energy_slant..max_slant {
    found |= u32(energies[slant] >= @least_gains[slant] * rival * rival) << slant
  }

  found
}

// Returns the slants that say whether it's a peak, whether it stands out, and which harmonic it is.
inline fn surroundings(peak: Filter) -> Slants {
  claim result <= all_slants and has_surroundings(result, peak)

  lean = peak.slant.abs()
  nearest = 2 * only(lean + 1) - 1  // That one, and all that lean less.
  if lean == 0 and peak.count + 1 < min_count + first_counts { return nearest }
  nearest | only(lean + flank_distance) | only(lean - flank_distance)
}

inline fn count_loud(strengths: Strengths, known: Slants, limit: u32) -> u32 {
  proved require shows(strengths, known, strengths)
  claim result == loud_in_bank(strengths, limit)

  var loud: u32 = 0
  for row in 0..slants {
    invariant loud == loud_before(strengths, row, limit) and loud <= counts * row

    prove if (known | only(flank_slant)) & only(row - max_slant) == 0 {
      loud_in(strengths[row], limit) == 0
    }

    if (known | only(flank_slant)) & only(row - max_slant) == 0 { continue }
    for k in 0..counts {
      invariant loud == loud_before(strengths, row, limit) + loud_in(strengths[row][..k], limit)

      loud +%= u32(strengths[row][k] > limit)
    }
  }

  prove loud == loud_in_bank(strengths, limit) by { unfold loud_before(strengths, 13, limit) 14 }
  loud
}

// Whether at most half of the bank is loud, however the other slants spend their energies.
inline fn Judge.is_surely_quiet(
  self,
  loud: u32,
  energies: [F32; max_slant + 1],
  known: Slants,
  limit: u32,
) -> Bool {
  proved require loud <= max_loud, limit < 1 << 30
  claim never panics
  claim result == (@most_loud(loud, energies, known, limit, 7) <= 208.0)

  var most_loud = F32(loud)
  per_energy = 1.0 / (F32(usual_gain) * F32(limit + 1) * F32(limit + 1))
  for slant in min_energy_slant..max_slant + 1 {
    unseen = min(@spare_loud + energies[slant] * per_energy, F32(2 * counts))
    most_loud += if known & only(slant) == 0 { unseen } else { 0.0 }
  }

  most_loud <= F32(max_loud)
}

// If this is inlined, `find_with_more_slants` loses its version for AVX-512.
simd fn peak_at(strengths: Strengths, filter: Filter) -> Peak {
  claim result.filter == filter and describes(result, strengths)

  Peak {
    filter,
    top: u32(at(strengths, filter)),
    sides: [
      u32(near(strengths, filter, -1, 0)),
      u32(near(strengths, filter, 1, 0)),
      u32(near(strengths, filter, 0, -1)),
      u32(near(strengths, filter, 0, 1)),
    ],
    noise: u32(slant_flank(strengths, filter)),
    is_distinct: at(strengths, filter) >= distinct_ratio * count_flank(strengths, filter),
    harmonic: harmonic.of(strengths, filter),
  }
}

pub fn at(strengths: Strengths, filter: Filter) -> Int { near(strengths, filter, 0, 0) }

pub fn near(strengths: Strengths, filter: Filter, more_count: Int, more_slant: Int) -> Int {
  strengths[filter.slant + more_slant + max_slant][filter.count + more_count - min_count]
}

// Returns the strongest filter that no neighbor beats. Paint is strongest at the lowest counts, so
// the strongest of all is often just the top of that slope.
inline fn strongest_peak<reach>(strengths: Strengths) -> Filter? {
  proved require reach > 1 or is_blank(strengths, 2)
  claim never panics
  claim is_strongest(result, strengths, reach)

  peaks = peak_heights<reach>(strengths)
  top = highest<reach>(peaks)
  if top == 0 { return none }

  first = first_rank<reach>(peaks, top)
  proof ranks_are_right()
  prove every slant in -reach..=reach {
    every count in 2..34 {
      peak_height(strengths, count, slant) == peaks[slant + reach][count - 2]
        and (peak_height(strengths, count, slant) == 0
          or ranks[slant + 6][count - 2] == rank(count, slant))
    }
  }

  prove any slant in -reach..=reach {
    any count in 5..31 {
      peak_height(strengths, count, slant) == top and first == rank(count, slant)
    }
  }

  lean = Int(first % 16 / 2)
  Filter { count: Int(first / 16), slant: if first % 2 == 0 { lean } else { -lean } }
}

// There's a row for each slant within reach, with 0 for each filter that isn't a peak.
inline fn peak_heights<reach>(strengths: Strengths) -> [[u32; counts]; 2 * reach + 1] {
  proved require reach > 1 or is_blank(strengths, 2)
  claim never panics
  claim every i in 0..2 * reach + 1 {
    every k in 0..counts {
      result[i][k] == peak_height(strengths, k + min_count, i - reach)
    }
  }

  // Each is the strongest of a filter and the two beside it in its slant. There's a row for each
  // slant within reach, and for one more each way.
  var ridges = [[u32(0); counts]; 2 * reach + 3]
  for i in 0..2 * reach + 3 {
    if reach == 1 and (i == 0 or i == 4) { continue }  // At first, those haven't been run.
    own = strengths[max_slant - reach - 1 + i]
    var below = [u32(0); counts], above = [u32(0); counts]
    for k in 0..counts { below[k] = own[(k + counts - 1) % counts] }
    for k in 0..counts { above[k] = own[(k + 1) % counts] }
    for k in 0..counts { ridges[i][k] = max(own[k], max(below[k], above[k])) }
  }

  prove every i in 0..2 * reach + 3 {
    every k in 1..counts - 1 {
      ridges[i][k] == ridge(strengths, max_slant - reach - 1 + i, k)
    }
  }

  proof ranks_are_right()
  var peaks = [[u32(0); counts]; 2 * reach + 1]
  for i in 0..2 * reach + 1 {
    row = max_slant - reach + i
    for k in 0..counts {
      around = max(ridges[i + 1][k], max(ridges[i][k], ridges[i + 2][k]))
      eligible = if ranks[row][k] == unranked { 0 } else { strengths[row][k] }
      peaks[i][k] = if eligible == around { around } else { 0 }
    }
  }

  peaks
}

inline fn highest<reach>(peaks: [[u32; counts]; 2 * reach + 1]) -> u32 {
  claim every i in 0..2 * reach + 1 {
    every k in 0..counts { peaks[i][k] <= result }
  }

  claim result == 0 or any i in 0..2 * reach + 1 {
    any k in 0..counts { peaks[i][k] == result }
  }

  var tops = [u32(0); counts], top: u32 = 0
  for i in 0..2 * reach + 1 {
    invariant every k in 0..counts {
      every j in 0..i { peaks[j][k] <= tops[k] }
    }

    invariant every k in 0..counts {
      tops[k] == 0 or any j in 0..i { peaks[j][k] == tops[k] }
    }

    for k in 0..counts { tops[k] = max(tops[k], peaks[i][k]) }
  }

  for k in 0..counts { top = max(top, tops[k]) }

  top
}

// Returns the lowest rank of the peaks that are this high.
inline fn first_rank<reach>(peaks: [[u32; counts]; 2 * reach + 1], top: u32) -> u32 {
  spec base = max_slant - reach
  claim every i in 0..2 * reach + 1 {
    every k in 0..counts { peaks[i][k] != top or result <= ranks[base + i][k] }
  }

  claim result == unranked or any i in 0..2 * reach + 1 {
    any k in 0..counts { peaks[i][k] == top and result == ranks[base + i][k] }
  }

  var firsts = [unranked; counts], first = unranked
  for i in 0..2 * reach + 1 {
    invariant every k in 0..counts {
      every j in 0..i { peaks[j][k] != top or firsts[k] <= ranks[base + j][k] }
    }

    invariant every k in 0..counts {
      firsts[k] == unranked
        or any j in 0..i { peaks[j][k] == top and firsts[k] == ranks[base + j][k] }
    }

    row = max_slant - reach + i
    for k in 0..counts {
      firsts[k] = min(firsts[k], if peaks[i][k] == top { ranks[row][k] } else { unranked })
    }
  }

  for k in 0..counts {
    invariant every m in 0..k { first <= firsts[m] }

    first = min(first, firsts[k])
  }

  first
}

// This allows about 10 degrees, and leaves out the diagonals that a plain weave also shows.
pub fn could_be_threads(count: Int, slant: Int) -> Bool {
  min_threads <= count <= max_threads and slant.abs() <= min((count + 2) / 5, max_slant - 1)
}

// A tie goes to the lower count, and then to the smaller slant, whichever way it leans.
const unranked: u32 = 0xffff
const ranks = make_ranks()

fn make_ranks() -> [[u32; counts]; slants] {
  var table = [[unranked; counts]; slants]
  for slant in -max_slant..=max_slant {
    for count in min_count..min_count + counts {
      if not could_be_threads(count, slant) { continue }
      table[max_slant + slant][count - min_count] =
        u32(16 * count + 2 * slant.abs() + Int(slant < 0))
    }
  }

  table
}

// Returns the greatest strength at another count, within one slant of the filter's.
pub inline fn strongest_beside(strengths: Strengths, filter: Filter, more_count: Int) -> Int {
  max(
    near(strengths, filter, more_count, 0),
    max(near(strengths, filter, more_count, -1), near(strengths, filter, more_count, 1)),
  )
}

inline fn stands_out(strengths: Strengths, peak: Filter) -> Bool {
  claim result == stands_apart(strengths, peak)

  top = at(strengths, peak)

  // If it leans equally both ways, either choice would be wrong for the mirror image.
  if peak.slant != 0 and at(strengths, Filter { ..peak, slant: -peak.slant }) == top {
    return false
  }

  top >= slant_ratio * slant_flank(strengths, peak)
    and top >= count_ratio * count_flank(strengths, peak)
}

// An edge or a bar excites a whole run of counts. Irregular threads excite some of them too, so
// this is the mean of a few, on whichever side of the peak is stronger.
inline fn count_flank(strengths: Strengths, peak: Filter) -> Int {
  claim result == max(count_noise(strengths, peak, -1), count_noise(strengths, peak, 1))

  var flank = 0
  for side in [-1, 1] {
    var total = 0, filters = 0
    for distance in flank_distance..flank_distance + flank_width {
      if not (min_count <= peak.count + side * distance < min_count + counts) { break }
      total += strongest_beside(strengths, peak, side * distance)
      filters += 1
    }

    flank = max(flank, if filters == flank_width { total / flank_width } else { total / filters })
  }

  flank
}

// A mottled patch of paint, or a row of dots such as a jagged edge, excites a whole run of slants.
// Threads don't, since they go right through the window.
inline fn slant_flank(strengths: Strengths, peak: Filter) -> Int {
  claim result == slant_noise(strengths, peak)

  var flank = 0
  for step in [-flank_distance, flank_distance] {
    if (peak.slant + step).abs() > max_slant { continue }
    for more_count in -1..=1 { flank = max(flank, near(strengths, peak, more_count, step)) }
  }

  flank
}

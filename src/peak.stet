// Picks the filter that a window excites most, and judges whether it stands out as threads do.
part proofs/peak

import ./filters { Strengths, counts, flank_slant, gray_level, max_slant, min_count, slants }
import ./harmonic { Harmonic }
import ./peak_rules {
  count_noise, describes, is_strongest, is_threadlike, peak_height, rank, ridge, slant_noise,
  stands_apart,
}

// One of the filters that could be threads.
pub data Filter { count: Int, slant: Int }
  where min_threads <= count <= max_threads and -max_slant < slant < max_slant

// The threads in a window. The bank goes further each way, so that a peak's flanks can be seen.
pub const min_threads = 5
pub const max_threads = 30
pub const flank_distance = flank_slant
const flank_width = 3

// How many times as strong a clear peak is as its flanks, and as half of the bank.
const count_ratio = 2
const slant_ratio = 4
pub const noise_ratio = 6
pub const max_loud = slants * counts / 2

// How many times as strong a distinct peak is as the counts on its flanks.
const distinct_ratio = 10

// Rounding a smooth gradient to whole gray levels makes stripes of about a third of a level.
pub const min_strength = gray_level / 2

// A clear peak, and the strengths around it that its reading depends on.
pub data Peak {
  filter: Filter,
  top: u32,
  sides: [u32; 4],  // The counts below and above it, and then the slants.
  noise: u32,
  is_distinct: Bool,  // It stands out from the nearby counts more than streaks do by chance.
  harmonic: Harmonic,
} where top > 0 and noise <= top and max(max(sides[0], sides[1]), max(sides[2], sides[3])) <= top

// If this is inlined, `find_with_more_slants` loses its version for AVX-512.
pub simd fn peak_at(strengths: Strengths, filter: Filter) -> Peak {
  claim result.filter == filter and describes(result, strengths)

  Peak {
    filter,
    top: u32(at(strengths, filter)),
    sides: [
      u32(near(strengths, filter, -1, 0)),
      u32(near(strengths, filter, 1, 0)),
      u32(near(strengths, filter, 0, -1)),
      u32(near(strengths, filter, 0, 1)),
    ],
    noise: u32(slant_flank(strengths, filter)),
    is_distinct: at(strengths, filter) >= distinct_ratio * count_flank(strengths, filter),
    harmonic: harmonic.of(strengths, filter),
  }
}

pub fn at(strengths: Strengths, filter: Filter) -> Int { near(strengths, filter, 0, 0) }

pub fn near(strengths: Strengths, filter: Filter, more_count: Int, more_slant: Int) -> Int {
  strengths[filter.slant + more_slant + max_slant][filter.count + more_count - min_count]
}

// Returns the strongest filter that no neighbor beats. Paint is strongest at the lowest counts, so
// the strongest of all is often just the top of that slope.
pub inline fn strongest_peak<reach>(strengths: Strengths) -> Filter? {
  proved require reach > 1 or is_blank(strengths, 2)
  claim never panics
  claim is_strongest(result, strengths, reach)

  peaks = peak_heights<reach>(strengths)
  top = highest<reach>(peaks)
  if top == 0 { return none }

  first = first_rank<reach>(peaks, top)
  proof ranks_are_right()
  prove every slant in -reach..=reach {
    every count in 2..34 {
      peak_height(strengths, count, slant) == peaks[slant + reach][count - 2]
        and (peak_height(strengths, count, slant) == 0
          or ranks[slant + 6][count - 2] == rank(count, slant))
    }
  }

  prove any slant in -reach..=reach {
    any count in 5..31 {
      peak_height(strengths, count, slant) == top and first == rank(count, slant)
    }
  }

  lean = Int(first % 16 / 2)
  Filter { count: Int(first / 16), slant: if first % 2 == 0 { lean } else { -lean } }
}

// There's a row for each slant within reach, with 0 for each filter that isn't a peak.
inline fn peak_heights<reach>(strengths: Strengths) -> [[u32; counts]; 2 * reach + 1] {
  proved require reach > 1 or is_blank(strengths, 2)
  claim never panics
  claim every i in 0..2 * reach + 1 {
    every k in 0..counts {
      result[i][k] == peak_height(strengths, k + min_count, i - reach)
    }
  }

  // Each is the strongest of a filter and the two beside it in its slant. There's a row for each
  // slant within reach, and for one more each way.
  var ridges = [[u32(0); counts]; 2 * reach + 3]
  for i in 0..2 * reach + 3 {
    if reach == 1 and (i == 0 or i == 4) { continue }  // At first, those haven't been run.
    own = strengths[max_slant - reach - 1 + i]
    var below = [u32(0); counts], above = [u32(0); counts]
    for k in 0..counts { below[k] = own[(k + counts - 1) % counts] }
    for k in 0..counts { above[k] = own[(k + 1) % counts] }
    for k in 0..counts { ridges[i][k] = max(own[k], max(below[k], above[k])) }
  }

  prove every i in 0..2 * reach + 3 {
    every k in 1..counts - 1 {
      ridges[i][k] == ridge(strengths, max_slant - reach - 1 + i, k)
    }
  }

  proof ranks_are_right()
  var peaks = [[u32(0); counts]; 2 * reach + 1]
  for i in 0..2 * reach + 1 {
    row = max_slant - reach + i
    for k in 0..counts {
      around = max(ridges[i + 1][k], max(ridges[i][k], ridges[i + 2][k]))
      eligible = if ranks[row][k] == unranked { 0 } else { strengths[row][k] }
      peaks[i][k] = if eligible == around { around } else { 0 }
    }
  }

  peaks
}

inline fn highest<reach>(peaks: [[u32; counts]; 2 * reach + 1]) -> u32 {
  claim every i in 0..2 * reach + 1 {
    every k in 0..counts { peaks[i][k] <= result }
  }

  claim result == 0 or any i in 0..2 * reach + 1 {
    any k in 0..counts { peaks[i][k] == result }
  }

  var tops = [u32(0); counts], top: u32 = 0
  for i in 0..2 * reach + 1 {
    invariant every k in 0..counts {
      every j in 0..i { peaks[j][k] <= tops[k] }
    }

    invariant every k in 0..counts {
      tops[k] == 0 or any j in 0..i { peaks[j][k] == tops[k] }
    }

    for k in 0..counts { tops[k] = max(tops[k], peaks[i][k]) }
  }

  for k in 0..counts { top = max(top, tops[k]) }

  top
}

// Returns the lowest rank of the peaks that are this high.
inline fn first_rank<reach>(peaks: [[u32; counts]; 2 * reach + 1], top: u32) -> u32 {
  spec base = max_slant - reach
  claim every i in 0..2 * reach + 1 {
    every k in 0..counts { peaks[i][k] != top or result <= ranks[base + i][k] }
  }

  claim result == unranked or any i in 0..2 * reach + 1 {
    any k in 0..counts { peaks[i][k] == top and result == ranks[base + i][k] }
  }

  var firsts = [unranked; counts], first = unranked
  for i in 0..2 * reach + 1 {
    invariant every k in 0..counts {
      every j in 0..i { peaks[j][k] != top or firsts[k] <= ranks[base + j][k] }
    }

    invariant every k in 0..counts {
      firsts[k] == unranked
        or any j in 0..i { peaks[j][k] == top and firsts[k] == ranks[base + j][k] }
    }

    row = max_slant - reach + i
    for k in 0..counts {
      firsts[k] = min(firsts[k], if peaks[i][k] == top { ranks[row][k] } else { unranked })
    }
  }

  for k in 0..counts {
    invariant every m in 0..k { first <= firsts[m] }

    first = min(first, firsts[k])
  }

  first
}

// This allows about 10 degrees, and leaves out the diagonals that a plain weave also shows.
pub fn could_be_threads(count: Int, slant: Int) -> Bool {
  min_threads <= count <= max_threads and slant.abs() <= min((count + 2) / 5, max_slant - 1)
}

// A tie goes to the lower count, and then to the smaller slant, whichever way it leans.
const unranked: u32 = 0xffff
const ranks = make_ranks()

fn make_ranks() -> [[u32; counts]; slants] {
  var table = [[unranked; counts]; slants]
  for slant in -max_slant..=max_slant {
    for count in min_count..min_count + counts {
      if not could_be_threads(count, slant) { continue }
      table[max_slant + slant][count - min_count] =
        u32(16 * count + 2 * slant.abs() + Int(slant < 0))
    }
  }

  table
}

// Returns the greatest strength at another count, within one slant of the filter's.
pub inline fn strongest_beside(strengths: Strengths, filter: Filter, more_count: Int) -> Int {
  max(
    near(strengths, filter, more_count, 0),
    max(near(strengths, filter, more_count, -1), near(strengths, filter, more_count, 1)),
  )
}

pub inline fn stands_out(strengths: Strengths, peak: Filter) -> Bool {
  claim result == stands_apart(strengths, peak)

  top = at(strengths, peak)

  // If it leans equally both ways, either choice would be wrong for the mirror image.
  if peak.slant != 0 and at(strengths, Filter { ..peak, slant: -peak.slant }) == top {
    return false
  }

  top >= slant_ratio * slant_flank(strengths, peak)
    and top >= count_ratio * count_flank(strengths, peak)
}

// An edge or a bar excites a whole run of counts. Irregular threads excite some of them too, so
// this is the mean of a few, on whichever side of the peak is stronger.
inline fn count_flank(strengths: Strengths, peak: Filter) -> Int {
  claim result == max(count_noise(strengths, peak, -1), count_noise(strengths, peak, 1))

  var flank = 0
  for side in [-1, 1] {
    var total = 0, filters = 0
    for distance in flank_distance..flank_distance + flank_width {
      if not (min_count <= peak.count + side * distance < min_count + counts) { break }
      total += strongest_beside(strengths, peak, side * distance)
      filters += 1
    }

    flank = max(flank, if filters == flank_width { total / flank_width } else { total / filters })
  }

  flank
}

// A mottled patch of paint, or a row of dots such as a jagged edge, excites a whole run of slants.
// Threads don't, since they go right through the window.
inline fn slant_flank(strengths: Strengths, peak: Filter) -> Int {
  claim result == slant_noise(strengths, peak)

  var flank = 0
  for step in [-flank_distance, flank_distance] {
    if (peak.slant + step).abs() > max_slant { continue }
    for more_count in -1..=1 { flank = max(flank, near(strengths, peak, more_count, step)) }
  }

  flank
}

// Finds how many of a peak's stripes each thread makes.
//
// Threads with narrow gaps also make stripes at each multiple of their count. Those are nearly as
// deep as their own, and can be the strongest, if they happen to lie nearer to a filter.
import ./filters { Strengths, counts, first_counts, max_slant, min_count }
import ./peak { Filter, at, could_be_threads, max_threads, min_threads, near, strongest_beside }
import ./peak_rules { has_fundamental, is_fundamental, is_harmonic, strength }

// How many of a peak's stripes there are to each thread.
pub type Harmonic = Int where 1 <= it <= max_harmonic
const max_harmonic = max_threads / min_threads

// Only regular threads have deep harmonics, so their own peak has to be narrow. It's this many
// times as strong as the filters that are this many counts away.
const narrow_ratio = 3
const narrow_distance = 2

// How far the threads' count may be from an exact fraction of the peak's, in hundredths.
const max_count_error = 15

// Returns the harmonic of the coarsest threads that could make the peak, which may be its own.
pub inline fn of(strengths: Strengths, peak: Filter) -> Harmonic {
  claim never panics
  claim is_harmonic(strengths, peak, result)

  if has_coarser_rival(strengths, peak) { coarsest(strengths, peak) } else { 1 }
}

// No harmonic is deeper than its threads, which keep over two thirds of their strength if they fall
// between the filters.
inline fn is_strong_enough(threads: Int, peak: Int) -> Bool { 3 * threads >= 2 * peak }

// This is a quick way to see that most peaks aren't harmonics.
inline fn has_coarser_rival(strengths: Strengths, peak: Filter) -> Bool {
  claim never panics
  claim result or is_harmonic(strengths, peak, 1)

  (first, last) = (u32(min_threads - min_count), u32((peak.count + 1) / 2 - min_count))
  var strongest: u32 = 0
  for slant in min(peak.slant, 0)..max(peak.slant, 0) + 1 {
    invariant every done in min(peak.slant, 0)..slant {
      every count in 5..(peak.count + 1) / 2 + 1 { strength(strengths, count, done) <= strongest }
    }

    strongest = max(strongest, strongest_between(strengths[max_slant + slant], first, last))
  }

  is_strong_enough(Int(strongest), at(strengths, peak))
}

inline fn strongest_between(row: [u32; counts], first: u32, last: u32) -> u32 {
  claim every k in 0..first_counts { k < first or k > last or row[k] <= result }

  var wanted = [u32(0); first_counts], strongest: u32 = 0
  for k in 0..first_counts {
    wanted[k] = if first <= u32(k) and u32(k) <= last { row[k] } else { 0 }
  }

  for k in 0..first_counts { strongest = max(strongest, wanted[k]) }
  strongest
}

fn coarsest(strengths: Strengths, peak: Filter) -> Harmonic {
  claim never panics
  claim is_harmonic(strengths, peak, result)

  var found: Harmonic = 1
  for times in 2..max_harmonic + 1 {
    if could_be_harmonic(strengths, peak, times) { found = times }
  }

  found
}

fn could_be_harmonic(strengths: Strengths, peak: Filter, times: Harmonic) -> Bool {
  claim never panics
  claim result == has_fundamental(strengths, peak, times)

  for count in max(peak.count / times, min_threads)..peak.count.ceil_div(times) + 1 {
    for slant in peak.slant.floor_div(times)..peak.slant.ceil_div(times) + 1 {
      if could_make(strengths, Filter { count, slant }, peak, times) { return true }
    }
  }

  false
}

// Whether these threads could make the peak, with this many stripes each.
fn could_make(strengths: Strengths, threads: Filter, peak: Filter, times: Harmonic) -> Bool {
  proved require (times * threads.count - peak.count).abs() < times
  proved require (times * threads.slant - peak.slant).abs() < times
  claim never panics
  claim result == is_fundamental(strengths, threads.count, threads.slant, peak, times)

  (own, top) = (at(strengths, threads), at(strengths, peak))
  top > 0
    and is_strong_enough(own, top)
    and could_be_threads(threads.count, threads.slant)
    and is_narrow_peak(strengths, threads)
    and (times * fine_count(strengths, threads) - fine_count(strengths, peak)).abs()
      <= max_count_error * times
}

// Whether no neighbor beats the filter, and the counts beyond them are much weaker.
inline fn is_narrow_peak(strengths: Strengths, filter: Filter) -> Bool {
  own = at(strengths, filter)
  [-1, 0, 1].all(more_count => strongest_beside(strengths, filter, more_count) <= own)
    and [-narrow_distance, narrow_distance].all(more_count => {
      narrow_ratio * strongest_beside(strengths, filter, more_count) <= own
    })
}

// Returns about how many stripes a peak has, in hundredths.
//
// Under a Hann window, even stripes that lie d counts above a filter excite it and its neighbors in
// the proportions (1 - d)(2 - d), 4 - d² and (1 + d)(2 + d). So the neighbors differ by 6d, and
// with twice the filter they add up to 12, which makes d twice the one over the other.
fn fine_count(strengths: Strengths, peak: Filter) -> Int {
  (before, after) = (near(strengths, peak, -1, 0), near(strengths, peak, 1, 0))
  total = before + 2 * at(strengths, peak) + after
  100 * peak.count + 100 * 2 * (after - before) / total
}

// What a window's answer is, given all 416 of its strengths. Claims use these rules, which share no
// code or constants with the search that they judge.
import ./filters { Strengths }
import ./peak { Filter, Peak }

// It's the strongest peak, if that's clear, and otherwise none.
pub spec fn is_answer(found: Peak?, all: Strengths) -> Bool {
  match found {
    some(peak) => is_clear_peak(peak.filter, all) and describes(peak, all)
    none => every filter: Filter { not is_clear_peak(filter, all) }
  }
}

pub spec fn is_clear_peak(peak: Filter, all: Strengths) -> Bool {
  top = strength(all, peak.count, peak.slant)
  is_strongest(peak, all, 5)
    and top >= 128
    and stands_apart(all, peak)
    and 2 * loud_in_bank(all, top / 6) <= 416
}

pub spec fn describes(peak: Peak, all: Strengths) -> Bool {
  (count, slant) = (peak.filter.count, peak.filter.slant)
  peak.top == strength(all, count, slant)
    and peak.sides[0] == strength(all, count - 1, slant)
    and peak.sides[1] == strength(all, count + 1, slant)
    and peak.sides[2] == strength(all, count, slant - 1)
    and peak.sides[3] == strength(all, count, slant + 1)
    and peak.noise == slant_noise(all, peak.filter)
    and peak.is_distinct
      == (peak.top >= 10 * max(count_noise(all, peak.filter, -1), count_noise(all, peak.filter, 1)))
    and is_harmonic(all, peak.filter, peak.harmonic)
}

// The threads are the coarsest stripes that the peak could be a harmonic of, or else its own.
pub spec fn is_harmonic(all: Strengths, peak: Filter, times: Int) -> Bool {
  (times == 1 or has_fundamental(all, peak, times))
    and every higher in 2..7 { higher <= times or not has_fundamental(all, peak, higher) }
}

pub spec fn has_fundamental(all: Strengths, peak: Filter, times: Int) -> Bool {
  opaque

  any count in 5..31 {
    any slant in -5..6 { is_fundamental(all, count, slant, peak, times) }
  }
}

// It's a narrow peak that's two thirds as strong as the other, and lies that many times nearer to
// 0. That's to within a filter each way, and 0.15 of a thread.
pub spec fn is_fundamental(
  all: Strengths,
  count: Int,
  slant: Int,
  peak: Filter,
  times: Int,
) -> Bool {
  (times * count - peak.count).abs() < times
    and (times * slant - peak.slant).abs() < times
    and 3 * peak_height(all, count, slant) >= 2 * strength(all, peak.count, peak.slant) > 0
    and is_narrow(all, count, slant)
    and (times * hundredths(all, count, slant) - hundredths(all, peak.count, peak.slant)).abs()
      <= 15 * times
}

// Two counts away, nothing is over a third as strong.
pub spec fn is_narrow(all: Strengths, count: Int, slant: Int) -> Bool {
  every step in -1..2 {
    3 * max(strength(all, count - 2, slant + step), strength(all, count + 2, slant + step))
      <= strength(all, count, slant)
  }
}

// The count of even stripes that would give a filter and its neighbors their strengths.
pub spec fn hundredths(all: Strengths, count: Int, slant: Int) -> Int {
  (before, after) = (strength(all, count - 1, slant), strength(all, count + 1, slant))
  total = before + 2 * strength(all, count, slant) + after
  100 * count + if total == 0 { 0 } else { 200 * (after - before) / total }
}

pub spec fn stands_apart(all: Strengths, peak: Filter) -> Bool {
  opaque

  top = strength(all, peak.count, peak.slant)
  (peak.slant == 0 or strength(all, peak.count, -peak.slant) != top)
    and top >= 4 * slant_noise(all, peak)
    and top >= 2 * max(count_noise(all, peak, -1), count_noise(all, peak, 1))
}

pub spec fn slant_noise(all: Strengths, peak: Filter) -> Int {
  max(ridge(all, peak.slant + 3, peak.count - 2), ridge(all, peak.slant + 9, peak.count - 2))
}

// The mean over the counts that are 3, 4 and 5 away on one side, as far as the bank goes.
pub spec fn count_noise(all: Strengths, peak: Filter, side: Int) -> Int {
  room = if side < 0 { peak.count - 4 } else { 31 - peak.count }
  (beside(all, peak, 3 * side) + beside(all, peak, 4 * side) + beside(all, peak, 5 * side))
    / room.clamp(1, 3)
}

pub spec fn beside(all: Strengths, peak: Filter, more_count: Int) -> Int {
  count = peak.count + more_count
  max(
    strength(all, count, peak.slant),
    max(strength(all, count, peak.slant - 1), strength(all, count, peak.slant + 1)),
  )
}

pub spec fn loud_in_bank(all: Strengths, limit: Int) -> Int {
  loud_in(all[6], limit)
    + loud_at(all, 1, limit)
    + loud_at(all, 2, limit)
    + loud_at(all, 3, limit)
    + loud_at(all, 4, limit)
    + loud_at(all, 5, limit)
    + loud_at(all, 6, limit)
}

// In a slant and its opposite.
pub spec fn loud_at(all: Strengths, lean: Int, limit: Int) -> Int {
  require 1 <= lean <= 6

  loud_in(all[6 + lean], limit) + loud_in(all[6 - lean], limit)
}

pub spec fn loud_in(row: [u32], limit: Int) -> Int {
  claim 0 <= result <= row.size

  row.count(own => own > limit)
}

pub spec fn strength(strengths: Strengths, count: Int, slant: Int) -> Int {
  if 2 <= count < 34 and -6 <= slant <= 6 { strengths[slant + 6][count - 2] } else { 0 }
}

pub spec fn is_threadlike(count: Int, slant: Int) -> Bool {
  5 <= count <= 30 and -5 <= slant <= 5 and 5 * slant.abs() <= count + 2
}

// It's 0 unless the filter could be threads, and no neighbor beats it.
pub spec fn peak_height(strengths: Strengths, count: Int, slant: Int) -> Int {
  opaque

  claim result == 0 or (is_threadlike(count, slant) and result == strength(strengths, count, slant))

  own = strength(strengths, count, slant)
  is_peak = is_threadlike(count, slant)
    and ridge(strengths, slant + 5, count - 2) <= own
    and ridge(strengths, slant + 6, count - 2) <= own
    and ridge(strengths, slant + 7, count - 2) <= own
  if is_peak { own } else { 0 }
}

// The strongest of a filter and the two beside it in its slant.
pub spec fn ridge(strengths: Strengths, row: Int, k: Int) -> Int {
  max(
    strength(strengths, k + 2, row - 6),
    max(strength(strengths, k + 1, row - 6), strength(strengths, k + 3, row - 6)),
  )
}

// A tie goes to the lower rank.
pub spec fn rank(count: Int, slant: Int) -> Int {
  16 * count + 2 * slant.abs() + if slant < 0 { 1 } else { 0 }
}

// It's the highest peak in the slants that are within reach, or none if they have no peak.
pub spec fn is_strongest(found: Filter?, strengths: Strengths, reach: Int) -> Bool {
  top = if found is some(peak) { peak_height(strengths, peak.count, peak.slant) } else { 0 }
  (found is none or top > 0) and every slant in -reach..=reach {
    every count in 2..34 {
      other = peak_height(strengths, count, slant)
      other <= top
        and if found is some(peak) and other == top {
          rank(peak.count, peak.slant) <= rank(count, slant)
        }
    }
  }
}

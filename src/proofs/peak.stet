part of peak

spec fn strength(strengths: Strengths, count: Int, slant: Int) -> Int {
  if 2 <= count < 34 and -6 <= slant <= 6 { strengths[slant + 6][count - 2] } else { 0 }
}

spec fn is_threadlike(count: Int, slant: Int) -> Bool {
  5 <= count <= 30 and -5 <= slant <= 5 and 5 * slant.abs() <= count + 2
}

// It's 0 unless the filter could be threads, and no neighbor beats it.
spec fn peak_height(strengths: Strengths, count: Int, slant: Int) -> Int {
  opaque

  claim result == 0 or (is_threadlike(count, slant) and result == strength(strengths, count, slant))

  own = strength(strengths, count, slant)
  is_peak = is_threadlike(count, slant)
    and ridge(strengths, slant + 5, count - 2) <= own
    and ridge(strengths, slant + 6, count - 2) <= own
    and ridge(strengths, slant + 7, count - 2) <= own
  if is_peak { own } else { 0 }
}

spec fn ridge(strengths: Strengths, row: Int, k: Int) -> Int {
  max(
    strength(strengths, k + 2, row - 6),
    max(strength(strengths, k + 1, row - 6), strength(strengths, k + 3, row - 6)),
  )
}

spec fn rank(count: Int, slant: Int) -> Int {
  16 * count + 2 * slant.abs() + if slant < 0 { 1 } else { 0 }
}

spec fn is_strongest(found: Filter?, strengths: Strengths, reach: Int) -> Bool {
  top = if found is some(peak) { peak_height(strengths, peak.count, peak.slant) } else { 0 }
  (found is none or top > 0) and every slant in -reach..=reach {
    every count in 2..34 {
      other = peak_height(strengths, count, slant)
      other <= top
        and if found is some(peak) and other == top {
          rank(peak.count, peak.slant) <= rank(count, slant)
        }
    }
  }
}

proof fn ranks_are_right() {
  claim every row in 0..slants {
    every k in 0..counts {
      ranks[row][k] == if is_threadlike(k + 2, row - 6) { rank(k + 2, row - 6) } else { unranked }
    }
  }
}

spec fn is_blank(strengths: Strengths, slant: Int) -> Bool {
  require 0 <= slant <= max_slant

  every k in 0..counts {
    strengths[max_slant + slant][k] == 0 and strengths[max_slant - slant][k] == 0
  }
}

spec fn is_peak_or_none(found: Filter?, strengths: Strengths) -> Bool {
  if found is some(peak) { peak_height(strengths, peak.count, peak.slant) > 0 }
}

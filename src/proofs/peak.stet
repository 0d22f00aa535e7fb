part of peak

proof fn ranks_are_right() {
  claim every row in 0..slants {
    every k in 0..counts {
      ranks[row][k] == if is_threadlike(k + 2, row - 6) { rank(k + 2, row - 6) } else { unranked }
    }
  }
}

spec fn is_blank(strengths: Strengths, slant: Int) -> Bool {
  require 0 <= slant <= max_slant

  every k in 0..counts {
    strengths[max_slant + slant][k] == 0 and strengths[max_slant - slant][k] == 0
  }
}

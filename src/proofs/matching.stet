part of matching

spec fn has_pairs_before(pairs: [(Size, Size)], count: Size, first: Int, second: Int) -> Bool {
  every j in 0..count {
    every i in 0..j {
      if i < first or (i == first and j < second) { pairs.has((i, j)) }
    }
  }
}

spec fn keeps(some_matches: [Match], all: [Match]) -> Bool {
  every found in some_matches {
    any other in all { identical(other, found) }
  }
}

proof fn longer_list_will_do(
  few: [Match],
  all: [Match],
  canvases: [Canvas],
  first: Int,
  second: Int,
  demands: Demands,
) {
  require 0 <= first < second < canvases.size, keeps(few, all)
  require lists_best_matches(few, canvases, first, second, demands)

  claim lists_best_matches(all, canvases, first, second, demands)
}

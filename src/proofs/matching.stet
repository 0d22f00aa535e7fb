part of matching

spec fn has_pairs_before(pairs: [(Size, Size)], count: Size, first: Int, second: Int) -> Bool {
  every j in 0..count {
    every i in 0..j {
      if i < first or (i == first and j < second) { pairs.has((i, j)) }
    }
  }
}

spec fn keeps(some_matches: [Match], all: [Match]) -> Bool {
  every found in some_matches {
    any other in all { identical(other, found) }
  }
}

proof fn longer_list_will_do(
  few: [Match],
  all: [Match],
  canvases: [Canvas],
  first: Int,
  second: Int,
  demands: Demands,
) {
  require 0 <= first < second < canvases.size, keeps(few, all)
  require lists_best_matches(few, canvases, first, second, demands)

  claim lists_best_matches(all, canvases, first, second, demands)
}

// An overlap only has some of a profile's clear points, so it has no more loose or tight ones.
proof fn needs_points_and_bands(own: [Point?], min_overlap: Int) {
  spec points = clear_points(own)
  spec is_enough = points.size >= min_overlap and has_bands_for(points, min_overlap)
  claim is_enough or matches_nothing(own, min_overlap)

  prove every other: Profile {
    every offset: Int {
      if are_alike(clear_in_both(own, other, offset), min_overlap)
          or are_alike(clear_in_both(other, own, offset), min_overlap)
          or are_alike(clear_in_both(other, own.reversed(), offset), min_overlap) {
        is_enough
      }
    }
  } by {
    overlaps_are_parts(own, other, offset)

    // The canvas may be the first of a pair, or the second.
    part_is_no_better(firsts(clear_in_both(own, other, offset)), points, min_overlap)
    part_is_no_better(seconds(clear_in_both(other, own, offset)), points, min_overlap)

    // As the second, it may also be reversed.
    part_is_no_better(seconds(clear_in_both(other, own.reversed(), offset)), points, min_overlap)
  }
}

spec fn clear_points(profile: [Point?]) -> [Point] { profile.filter_map(point => point) }

spec fn is_part(few: [Point], all: [Point]) -> Bool {
  few.size <= all.size and every one in few {
    all.has(one)
      and few.count(point => least(point) >= least(one))
        <= all.count(point => least(point) >= least(one))
      and few.count(point => most(point) <= most(one))
        <= all.count(point => most(point) <= most(one))
  }
}

proof fn part_is_no_better(few: [Point], all: [Point], min_overlap: Int) {
  require is_part(few, all)

  claim if few.size >= min_overlap and has_bands_for(few, few.size) {
    has_bands_for(all, min_overlap)
  }
}

proof fn overlaps_are_parts(own: [Point?], other: [Point?], offset: Int) {
  claim is_part(firsts(clear_in_both(own, other, offset)), clear_points(own))
  claim is_part(seconds(clear_in_both(other, own, offset)), clear_points(own))
  claim is_part(seconds(clear_in_both(other, own.reversed(), offset)), clear_points(own))

  overlaps_count_less(own, other, offset, _ => true)
  prove every one: Point {
    counts_less(own, other, offset, point => least(point) >= least(one))
      and counts_less(own, other, offset, point => most(point) <= most(one))
  } by {
    overlaps_count_less(own, other, offset, point => least(point) >= least(one))
    overlaps_count_less(own, other, offset, point => most(point) <= most(one))
  }
}

spec fn counts_less(own: [Point?], other: [Point?], offset: Int, f: fn(Point) -> Bool) -> Bool {
  whole = clear_points(own).count(f)
  firsts(clear_in_both(own, other, offset)).count(f) <= whole
    and seconds(clear_in_both(other, own, offset)).count(f) <= whole
    and seconds(clear_in_both(other, own.reversed(), offset)).count(f) <= whole
}

proof fn overlaps_count_less(own: [Point?], other: [Point?], offset: Int, f: fn(Point) -> Bool) {
  claim counts_less(own, other, offset, f)

  sides_count_less(own, other, offset, f)
  sides_count_less(other, own, offset, f)
  sides_count_less(other, own.reversed(), offset, f)
  reversing_keeps_count(own, f)
}

proof fn reversing_keeps_count(own: [Point?], f: fn(Point) -> Bool) {
  claim clear_points(own.reversed()).count(f) == clear_points(own).count(f)
}

proof fn sides_count_less(first: [Point?], second: [Point?], offset: Int, f: fn(Point) -> Bool) {
  spec pairs = clear_in_both(first, second, offset)
  spec end = (first.size - offset).clamp(0, second.size)
  claim firsts(pairs).count(f) <= clear_points(first).count(f)
  claim seconds(pairs).count(f) <= clear_points(second[..end]).count(f)
  claim clear_points(second[..end]).count(f) <= clear_points(second).count(f)

  if not first.is_empty() { sides_count_less(first[..first.size - 1], second, offset, f) }
}

part of alignment

// Of all the points that could show bands, the best two are a fifth of the overlap from each end.
proof fn fifths_decide_bands(points: [Point], size: Int, by_least: [Point], by_most: [Point]) {
  require 0 < size <= points.size, is_permutation(by_least, points), is_permutation(by_most, points)
  require rises(by_least, least), rises(by_most, most)

  spec fifth = size / 5
  spec loose = by_least[points.size - 1 - fifth]
  spec tight = by_most[fifth]
  claim has_bands_for(points, size) == (100 * least(loose) >= 101 * most(tight))

  prove points.has(loose) and points.has(tight)
  count_from(by_least, points.size - 1 - fifth, least(loose))
  count_up_to(by_most, fifth, most(tight))
  prove points.count(point => least(point) >= least(loose)) > fifth
  prove points.count(point => most(point) <= most(tight)) > fifth
  prove every other in points {
    if points.count(point => least(point) >= least(other)) > fifth { least(other) <= least(loose) }
  } by {
    count_from(by_least, points.size - 1 - fifth, least(other))
  }

  prove every other in points {
    if points.count(point => most(point) <= most(other)) > fifth { most(other) >= most(tight) }
  } by {
    count_up_to(by_most, fifth, most(other))
  }
}

spec fn rises(points: [Point], key: fn(Point) -> Int) -> Bool {
  every j in 0..points.size {
    every i in 0..j { key(points[i]) <= key(points[j]) }
  }
}

proof fn count_from(sorted: [Point], at: Int, limit: Int) {
  require 0 <= at < sorted.size, rises(sorted, least)

  claim (sorted.count(point => least(point) >= limit) >= sorted.size - at)
    == (least(sorted[at]) >= limit)
}

proof fn count_up_to(sorted: [Point], at: Int, limit: Int) {
  require 0 <= at < sorted.size, rises(sorted, most)

  claim (sorted.count(point => most(point) <= limit) > at) == (most(sorted[at]) <= limit)
}

proof fn even_cloth_is_unlike(first: [Point?], second: [Point?], offset: Int) {
  spec pairs = clear_in_both(first, second, offset)
  claim if is_even(first) { not has_real_bands(firsts(pairs)) }
  claim if is_even(second) { not has_real_bands(seconds(pairs)) }

  prove every point in firsts(pairs) { first.has(point) }
  prove every point in seconds(pairs) { second.has(point) }
}

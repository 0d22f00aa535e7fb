// Rules out nearly all the offsets of two profiles at once, so that few need a closer look.
part proofs/shortlist

import ./alignment { max_stretch_percent, min_correlation }
import ./match_rules { Totals, are_alike, clear_in_both, float, has_one_count, pearson, totals }
import ./profile { Point, Profile }
import ./similarity

const lanes = 16

// Nothing below wraps, for an overlap of up to this many points. That's 250 m.
const max_overlap = 100_000

// Returns, in order, each offset that could be a match by its overlap, counts and correlation.
pub simd fn offsets(first: Profile, second: Profile, min_overlap: Size) -> List<Int> {
  require min_overlap > 0

  // No offset that matches is left out.
  claim every offset: Int {
    if are_alike(clear_in_both(first, second, offset), min_overlap) { result.has(offset) }
  }

  is_too_long = min(first.size, second.size) > max_overlap
  laid = laid_out(second)
  var found = List<Int>(), offset = min_overlap - second.size
  proof overlaps_are_limited(first, second)
  while offset <= first.size - min_overlap {
    hopes = if is_too_long {
      [true; lanes]
    } else {
      hopes_from(offset, first, second, laid, min_overlap)
    }

    for k in 0..lanes {
      invariant has_matches_below(found, offset + k, first, second, min_overlap)

      if hopes[k] { found.push(offset + k) }
    }

    offset += lanes
  }

  found
}

// The second profile is reversed, so that the next offset is in the next lane. It has 0 wherever it
// isn't clear, and beyond both its ends.
fn laid_out(second: Profile) -> List<u32> {
  claim result.size == second.size + 2 * lanes
  claim is_laid_out(second, result)

  List.filled_by(second.size + 2 * lanes, at => {
    some(some(point)) = second.get(lanes + second.size - 1 - at) else return 0
    u32(point.spacing)
  })
}

// Returns whether this offset could match, and then each of the next.
inline fn hopes_from(
  offset: Int,
  first: Profile,
  second: Profile,
  laid: [u32],
  min_overlap: Size,
) -> [Bool; lanes] {
  proved require is_laid_out(second, laid), min(first.size, second.size) <= max_overlap
  claim every k in 0..lanes {
    if are_alike(clear_in_both(first, second, offset + k), min_overlap) { result[k] }
  }

  sums = add_up(offset, first, second, laid)
  prove every k in 0..lanes { is_small(sums.lane(k)) } by {
    totals_are_small(first, second, offset + k)
  }

  sums.could_match(min_overlap)
}

inline fn add_up(offset: Int, first: Profile, second: Profile, laid: [u32]) -> Sums {
  proved require is_laid_out(second, laid), min(first.size, second.size) <= max_overlap
  claim every k in 0..lanes {
    result.lane(k) == totals(clear_in_both(first, second, offset + k))
  }

  var sums = Sums {}
  end = offset + lanes + second.size

  for i in max(offset, 0)..min(end, first.size) {
    invariant every k in 0..lanes {
      sums.lane(k) == totals(clear_in_both(first[..min(i, first.size)], second, offset + k))
    }

    prove every k in 0..lanes { is_small(sums.lane(k)) } by {
      totals_are_small(first[..i], second, offset + k)
    }

    prove every k in 0..lanes {
      totals(clear_in_both(first[..i + 1], second, offset + k))
        == plus(sums.lane(k), spacing_at(first, i), laid[end - 1 - i + k])
    } by {
      one_more_point(first, second, offset + k, i)
    }

    point = first[i] else continue
    var beside = [u32(0); lanes]
    beside.copy_from(laid[end - 1 - i..][..lanes])
    sums.add(u32(point.spacing), beside)
  }

  prove every k in 0..lanes {
    clear_in_both(first[..min(max(end, 0), first.size)], second, offset + k)
      == clear_in_both(first, second, offset + k)
  } by {
    nothing_lies_beyond(first, second, offset + k, min(max(end, 0), first.size))
  }

  sums
}

// Over the places where both are clear, with a from the first profile and b from the second.
data Sums {
  n: [u32; lanes] = [0; lanes],
  a: [u32; lanes] = [0; lanes],
  b: [u32; lanes] = [0; lanes],
  aa: [u64; lanes] = [0; lanes],
  ab: [u64; lanes] = [0; lanes],
  bb: [u64; lanes] = [0; lanes],
}

inline fn Sums.add(edit self, a: u32, bs: [u32; lanes]) {
  proved require 1 <= a <= 10_000, every k in 0..lanes { bs[k] <= 10_000 and is_small(@lane(k)) }
  claim every k in 0..lanes { @lane(k) == plus((old self).lane(k), a, bs[k]) }

  for k in 0..lanes {
    @n[k] +%= min(bs[k], 1)
    @a[k] +%= if bs[k] == 0 { 0 } else { a }
    @b[k] +%= bs[k]
  }

  for k in 0..lanes {
    b = u64(bs[k])
    @aa[k] +%= if b == 0 { 0 } else { u64(a) * u64(a) }
    @ab[k] +%= u64(a) * b
    @bb[k] +%= b * b
  }
}

inline fn Sums.could_match(self, min_overlap: Size) -> [Bool; lanes] {
  proved require every k in 0..lanes { is_small(@lane(k)) }
  claim every k in 0..lanes {
    result[k] == (@n[k] >= min_overlap and has_one_count(@lane(k)) and pearson(@lane(k)) >= 0.7)
  }

  var ab = [0.0; lanes], aa = [0.0; lanes], bb = [0.0; lanes]
  for k in 0..lanes {
    ab[k] = covariance(@n[k], @ab[k], @a[k], @b[k])
    aa[k] = covariance(@n[k], @aa[k], @a[k], @a[k])
    bb[k] = covariance(@n[k], @bb[k], @b[k], @b[k])
  }

  var correlations = [0.0; lanes], hopes = [false; lanes]
  for k in 0..lanes {
    correlations[k] = similarity.correlation_from(ab[k], aa[k], bb[k])
  }

  prove every k in 0..lanes { identical(correlations[k], pearson(@lane(k))) }
  for k in 0..lanes {
    (a, b) = (Int(@a[k]), Int(@b[k]))
    hopes[k] = correlations[k] >= min_correlation
      and @n[k] >= min_overlap
      and 100 * max(a, b) <= max_stretch_percent * min(a, b)
  }

  hopes
}

inline fn covariance(n: u32, products: u64, a: u32, b: u32) -> F64 {
  proved require n <= max_overlap,
    products <= max_overlap * 100_000_000,
    max(a, b) <= max_overlap * 10_000
  claim identical(result, float(n * products - a * b))

  F64(Int(n) *% Int.wrap(products) -% Int(a) *% Int(b))
}

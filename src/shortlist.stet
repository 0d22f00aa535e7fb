// Rules out nearly all the offsets of two profiles at once, so that few need a closer look.
import ./alignment { max_stretch_percent, min_correlation }
import ./profile { Profile }

const lanes = 16

// The sums below are whole numbers, and exact. This is far more than the last steps can round by.
const sure_correlation = min_correlation - 0.001

// Returns, in order, each offset that could be a match by its overlap, counts and correlation.
pub simd fn offsets(first: Profile, second: Profile, min_overlap: Size) -> List<Int> {
  // The second profile is reversed, so that the next offset is in the next lane. It has 0 wherever
  // it isn't clear, and beyond both its ends.
  var spacings = List.filled(second.size + 2 * lanes, 0.0), marks = copy spacings
  for i, point in second {
    at = lanes + second.size - 1 - i
    if point is some(clear) { (spacings[at], marks[at]) = (F64(clear.spacing), 1.0) }
  }

  var found = List<Int>()
  last = first.size - min_overlap
  for offset in min_overlap - second.size..=last by lanes {
    var sums = Sums {}
    for i in max(offset, 0)..min(offset + lanes + second.size, first.size) {
      point = first[i] else continue
      at = lanes + second.size - 1 - i + offset
      sums.add(F64(point.spacing), spacings[at..at + lanes], marks[at..at + lanes])
    }

    var hopeful: u32 = 0
    for k in 0..lanes {
      hopeful |= if sums.could_match(k, F64(min_overlap)) { u32(1) << k } else { 0 }
    }

    if hopeful == 0 { continue }
    for k in 0..min(lanes, last - offset + 1) {
      if (hopeful >> k) & 1 == 1 { found.push(offset + k) }
    }
  }

  found
}

// Over the places where both are clear, with a from the first profile and b from the second.
data Sums {
  n: [F64; lanes] = [0.0; lanes],
  a: [F64; lanes] = [0.0; lanes],
  b: [F64; lanes] = [0.0; lanes],
  aa: [F64; lanes] = [0.0; lanes],
  ab: [F64; lanes] = [0.0; lanes],
  bb: [F64; lanes] = [0.0; lanes],
}

inline fn Sums.add(edit self, a: F64, bs: [F64], marks: [F64]) {
  for k in 0..lanes {
    @n[k] += marks[k]
    @a[k] = marks[k].mul_add(a, @a[k])
    @b[k] += bs[k]
    @aa[k] = marks[k].mul_add(a * a, @aa[k])
    @ab[k] = bs[k].mul_add(a, @ab[k])
    @bb[k] = bs[k].mul_add(bs[k], @bb[k])
  }
}

inline fn Sums.could_match(self, k: Size, min_overlap: F64) -> Bool {
  (n, a, b) = (@n[k], @a[k], @b[k])
  spread = ((n * @aa[k] - a * a) * (n * @bb[k] - b * b)).sqrt()
  (n >= min_overlap)
    & (100.0 * max(a, b) <= F64(max_stretch_percent) * min(a, b))
    & (spread > 0.0)
    & (n * @ab[k] - a * b >= sure_correlation * spread)
}

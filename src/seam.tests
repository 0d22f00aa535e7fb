import math
import random
import ./helpers { overlap_of, point_with }

fn survives(first: [Int], second: [Int]) -> Bool {
  correlates_around_any(overlap_of(first, second))
}

fn zigzag(size: Size) -> List<Int> { List.filled_by(size, i => 700 + 20 * (i % 2)) }

// With 14, the seam can leave one point on each side.
test "it takes 15 points to leave something that varies beside every seam" {
  size = each(0..20)
  expect survives(zigzag(size), zigzag(size)) == (size >= 15)
}

test "what varies has to be wider than the seam, wherever it lies" {
  (start, width) = (each(0, 1, 14, 27, 28), each(12, 13))
  spacings = List.filled(start, 690) + zigzag(width) + List.filled(28 - start, 690)
  expect survives(spacings, spacings) == (width == 13 and 0 < start < 28)
}

test "one side that's level is enough to refuse the pairs" {
  level = List.filled(40, 700)
  expect not survives(level, zigzag(40)) and not survives(zigzag(40), level)
}

fn centered(part: [Int]) -> List<F64> {
  part.map(spacing => F64(spacing) - F64(part.sum()) / F64(part.size))
}

// Cuts out each seam in turn, and centers what's left.
fn plain_survives(first: [Int], second: [Int]) -> Bool {
  for seam in 0..=first.size - 12 {
    a = centered(first[..seam]) + centered(first[seam + 12..])
    b = centered(second[..seam]) + centered(second[seam + 12..])
    spread = (math.dot(a, a) * math.dot(b, b)).sqrt()
    if spread == 0.0 or math.dot(a, b) / spread < 0.5 { return false }
  }

  first.size >= 12
}

// The noise is about as deep as the bands, so many of these are near the limit.
test "the running sums agree with cutting out each seam" (seed: Int) {
  var rng = random.new(seed)
  first = List.filled_by(rng.below(80), _ => rng.between(680, 720))
  noise = rng.below(45)
  second = first.map(spacing => spacing + rng.between(-noise, noise))
  expect survives(first, second) == plain_survives(first, second)
  expect survives(second.reversed(), first.reversed()) == survives(first, second)
}

test "what's left beside a seam has to vary by 1% beyond its margins" {
  (loose, margin, is_even) = each((707, 0, false), (706, 0, true), (712, 2, false), (711, 2, true))
  points = List.filled_by(40, i => point_with(if i % 2 == 0 { 700 } else { loose }, margin))
  expect varies_around_any(points) != is_even
}

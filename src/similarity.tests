import random

test "correlations worked by hand" {
  expect correlation([1, 2, 3], [20, 40, 60]) == 1.0
  expect correlation([1, 2, 3], [9, 8, 7]) == -1.0
  expect correlation([1, 2, 3], [1, 3, 2]) == 0.5
  expect correlation([5, 5, 5], [1, 2, 3]) is none
  expect correlation([1, 2, 3], [5, 5, 5]) is none
}

test "a correlation is the cosine between the runs, once they're centered" (
  pairs: List<(Spacing, Spacing)>,
) {
  (first, second) = (pairs.map(pair => pair.0), pairs.map(pair => pair.1))
  (a, b) = (centered(first), centered(second))
  spread = (math.dot(a, a) * math.dot(b, b)).sqrt()
  match correlation(first, second) {
    some(found) => expect found.is_near(math.dot(a, b) / spread, 1e-12)
    none => expect spread == 0.0
  }
}

// Each value lasts for `band` points.
fn banded(size: Size, band: Int) -> List<Spacing> {
  List.filled_by(size, i => {
    var rng = random.stream(1, i / band)
    rng.between(680, 720)
  })
}

fn score_at_90(spacings: [Spacing]) -> F64 { score(spacings, spacings, 0.9) }

test "independent points get nearly Fisher's score" {
  expect 0.75 < score_at_90(banded(403, 1)) / (0.9.atanh() * 20.0) <= 1.0
}

test "a longer overlap scores more, and wider bands score less" {
  expect score_at_90(banded(200, 4)) > 1.5 * score_at_90(banded(50, 4))
  expect score_at_90(banded(200, 16)) < 0.6 * score_at_90(banded(200, 4))
}

test "a steady slope or a regular ripple is little evidence, however long it is" {
  slope = List.filled_by<Spacing>(400, i => 500 + i)
  ripple = List.filled_by<Spacing>(400, i => if i % 8 < 4 { 690 } else { 710 })
  expect score(slope, slope, 1.0) < 5.0
  expect score_at_90(ripple) < 5.0
}

// It has bands of any width, and may have a drift, a curve, a wave, a seam or a step.
fn drawn_shape(edit rng: random.Rng, size: Size) -> List<F64> {
  depths = List.filled_by(6, _ => F64(rng.below(2) * rng.below(60)))
  (width, period, seam) = (rng.between(1, 40), 0.3 + 40.0 * rng.float().powi(2), rng.below(size))
  bands = List.filled_by(size, _ => (1.0 + depths[0]) * rng.float())
  List.filled_by(size, i => {
    x = F64(i) / F64(size)
    sewn = if i < seam { 0.0 } else if i < seam + 8 { depths[4] } else { depths[5] }
    bands[i / width]
      + depths[1] * x
      + depths[2] * x * x
      + depths[3] * (F64(i) / period).sin()
      + sewn
  })
}

test "the ceiling never lowers the score of runs that could match" (seed: Int) {
  var rng = random.new(seed)
  for _ in 0..10 {
    (size, share) = (rng.between(200, 1 << rng.between(9, 10)), rng.float())
    (own, other) = (drawn_shape(edit rng, size), drawn_shape(edit rng, size))
    first = List.filled_by<Spacing>(size, i => 700 + own[i].to_int_clamped())
    second = List.filled_by<Spacing>(
      size,
      i => 700 + (own[i] + share * (other[i] - own[i])).to_int_clamped(),
    )
    found = correlation(first, second) else continue
    if found < 0.7 { continue }
    full = fisher(found, independent_points(centered(first), centered(second)))
    expect score(first, second, found) == full
  }
}

test "the ceiling rules out a drift, even with no bands" {
  size = each(400, 800)
  slope = List.filled_by<Spacing>(size, i => 800 + i / 25)
  expect max_score(slope, slope) < 5.0
}

import random
import ./helpers { overlap_of }
import ./reading { Spacing }

test "correlations worked by hand" {
  expect correlation(overlap_of([1, 2, 3], [20, 40, 60])) == 1.0
  expect correlation(overlap_of([1, 2, 3], [9, 8, 7])) == -1.0
  expect correlation(overlap_of([1, 2, 3], [1, 3, 2])) == 0.5
  expect correlation(overlap_of([5, 5, 5], [1, 2, 3])) is none
  expect correlation(overlap_of([1, 2, 3], [5, 5, 5])) is none
}

test "a correlation is the cosine between the runs, once they're centered" (
  pairs: List<(Spacing, Spacing)>,
) {
  shared = overlap_of(pairs.map(pair => Int(pair.0)), pairs.map(pair => Int(pair.1)))
  (a, b) = (centered(shared.first), centered(shared.second))
  spread = (math.dot(a, a) * math.dot(b, b)).sqrt()
  match correlation(shared) {
    some(found) => expect found.is_near(math.dot(a, b) / spread, 1e-12)
    none => expect spread == 0.0
  }
}

// Each value lasts for `band` points.
fn banded(size: Size, band: Int) -> List<Int> {
  List.filled_by(size, i => {
    var rng = random.stream(1, i / band)
    rng.between(680, 720)
  })
}

fn score_at_90(spacings: [Int]) -> F64 {
  shared = overlap_of(spacings, spacings)
  min(full_score(shared, 0.9), max_score(shared))
}

test "independent points get nearly Fisher's score" {
  expect 0.75 < score_at_90(banded(403, 1)) / (0.9.atanh() * 20.0) <= 1.0
}

test "a longer overlap scores more, and wider bands score less" {
  expect score_at_90(banded(200, 4)) > 1.5 * score_at_90(banded(50, 4))
  expect score_at_90(banded(200, 16)) < 0.6 * score_at_90(banded(200, 4))
}

test "a steady slope or a regular ripple is little evidence, however long it is" {
  slope = List.filled_by(400, i => 500 + i)
  ripple = List.filled_by(400, i => if i % 8 < 4 { 690 } else { 710 })
  expect full_score(overlap_of(slope, slope), 1.0) < 5.0
  expect score_at_90(ripple) < 5.0
}

// It has bands of any width, and may have a drift, a curve, a wave, a seam or a step.
fn drawn_shape(edit rng: random.Rng, size: Size) -> List<F64> {
  depths = List.filled_by(6, _ => F64(rng.below(2) * rng.below(60)))
  (width, period, seam) = (rng.between(1, 40), 0.3 + 40.0 * rng.float().powi(2), rng.below(size))
  bands = List.filled_by(size, _ => (1.0 + depths[0]) * rng.float())
  List.filled_by(size, i => {
    x = F64(i) / F64(size)
    sewn = if i < seam { 0.0 } else if i < seam + 8 { depths[4] } else { depths[5] }
    bands[i / width]
      + depths[1] * x
      + depths[2] * x * x
      + depths[3] * (F64(i) / period).sin()
      + sewn
  })
}

test "the ceiling never lowers the score of runs that could match" (seed: Int) {
  var rng = random.new(seed)
  for _ in 0..10 {
    (size, share) = (rng.between(200, 1 << rng.between(9, 10)), rng.float())
    (own, other) = (drawn_shape(edit rng, size), drawn_shape(edit rng, size))
    shared = overlap_of(
      List.filled_by(size, i => 700 + own[i].to_int_clamped()),
      List.filled_by(size, i => 700 + (own[i] + share * (other[i] - own[i])).to_int_clamped()),
    )

    found = correlation(shared) else continue
    if found < 0.7 { continue }
    expect rating(shared, 0.7, 0.0)?.score == full_score(shared, found)
  }
}

test "the ceiling rules out a drift, even with no bands" {
  size = each(400, 800)
  slope = List.filled_by(size, i => 800 + i / 25)
  expect max_score(overlap_of(slope, slope)) < 5.0
}

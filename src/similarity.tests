import random

test "correlations worked by hand" {
  expect correlation([1, 2, 3], [20, 40, 60]) == 1.0
  expect correlation([1, 2, 3], [9, 8, 7]) == -1.0
  expect correlation([1, 2, 3], [1, 3, 2]) == 0.5
  expect correlation([5, 5, 5], [1, 2, 3]) is none
  expect correlation([1, 2, 3], [5, 5, 5]) is none
}

test "a correlation is the cosine between the runs, once they're centered" (
  pairs: List<(Spacing, Spacing)>,
) {
  (first, second) = (pairs.map(pair => pair.0), pairs.map(pair => pair.1))
  (a, b) = (centered(first), centered(second))
  spread = (math.dot(a, a) * math.dot(b, b)).sqrt()
  match correlation(first, second) {
    some(found) => expect found.is_near(math.dot(a, b) / spread, 1e-12)
    none => expect spread == 0.0
  }
}

// Each value lasts for `band` points.
fn banded(size: Size, band: Int) -> List<Spacing> {
  List.filled_by(size, i => {
    var rng = random.stream(1, i / band)
    rng.between(680, 720)
  })
}

fn score_at_90(spacings: [Spacing]) -> F64 { score(spacings, spacings, 0.9) }

test "independent points get nearly Fisher's score" {
  expect 0.75 < score_at_90(banded(403, 1)) / (0.9.atanh() * 20.0) <= 1.0
}

test "a longer overlap scores more, and wider bands score less" {
  expect score_at_90(banded(200, 4)) > 1.5 * score_at_90(banded(50, 4))
  expect score_at_90(banded(200, 16)) < 0.6 * score_at_90(banded(200, 4))
}

test "a steady slope or a regular ripple is little evidence, however long it is" {
  slope = List.filled_by<Spacing>(400, i => 500 + i)
  ripple = List.filled_by<Spacing>(400, i => if i % 8 < 4 { 690 } else { 710 })
  expect score(slope, slope, 1.0) < 5.0
  expect score_at_90(ripple) < 5.0
}

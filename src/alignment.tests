import random
import ./helpers { point_with, roll_profile }

const usual = Demands { min_overlap: 40, min_score: 5.0 }
const any_score = Demands { ..usual, min_score: 0.0 }

fn scaled(profile: Profile, percent: Int) -> Profile {
  profile.map(point => point.map(clear => point_with(clear.spacing * percent / 100)))
}

// The same bands, a tenth as deep.
fn faded(profile: Profile) -> Profile {
  profile.map(point => point.map(clear => Point { spacing: 630 + clear.spacing / 10 }))
}

type Shift = Int where -40 <= it <= 60

test "two pieces of one roll match where they were cut" (seed: Int, shift: Shift) {
  found = best(roll_profile(seed, 100, 220), roll_profile(seed, 100 + shift, 200 + shift), usual)
  expect found?.offset == shift
  expect found?.overlap == min(120, shift + 100) - max(shift, 0)
}

test "pieces of different rolls don't match" {
  seed = each(0..40)
  expect best(roll_profile(seed, 0, 160), roll_profile(seed + 100, 0, 160), usual) is none
}

test "the minimum overlap is enough at either end, and one point less isn't" {
  expect best(roll_profile(1, 0, 80), roll_profile(1, 40, 120), usual)?.offset == 40
  expect best(roll_profile(1, 40, 120), roll_profile(1, 0, 80), usual)?.offset == -40
  expect best(roll_profile(1, 0, 80), roll_profile(1, 41, 120), usual) is none
  expect best(roll_profile(1, 41, 120), roll_profile(1, 0, 80), usual) is none
  expect best([], roll_profile(1, 0, 80), usual) is none
}

test "unclear points don't count toward the overlap" {
  var first = roll_profile(1, 0, 60), second = roll_profile(1, 0, 60)
  first[10..20].fill(none)
  second[15..30].fill(none)
  expect best(first, second, usual)?.overlap == 40
  second[59] = none
  expect best(first, second, usual) is none
}

test "what lies beside an unclear point makes no difference" (other: Point?) {
  var first = roll_profile(1, 0, 90), second = roll_profile(1, 0, 90)
  first[20..40].fill(none)
  expected = match_at(first, second, 0, usual)
  second[20..40].fill(other)
  expect expected is not none and match_at(first, second, 0, usual) == expected
}

test "the same bands don't match if the thread counts differ by more than 5%" {
  first = roll_profile(1, 0, 80)
  expect best(first, scaled(first, each(96, 104)), usual)?.offset == 0
  expect best(first, scaled(first, each(94, 106)), usual) is none
}

test "even cloth doesn't match itself, even with a faint ripple or a seam" {
  var profile = List.filled<Point?>(80, Point { spacing: 700 })
  match each(0..3) {
    0 => {}
    1 => profile = faded(roll_profile(1, 0, 80))
    else => profile[37..43].fill(Point { spacing: 760 })
  }

  expect best(profile, profile, any_score) is none
}

// Half a meter of cloth whose points each vary by themselves, up to `depth` either way. It has a
// seam near its middle, and is looser by `step` beyond that.
fn seamed(edit rng: random.Rng, depth: Int, seam: [Int], step: Int) -> Profile {
  start = rng.between(85, 105)
  (List.filled(start, 0) + seam + List.filled(200 - start - seam.size, step)).map(extra => {
    some(point_with(700 + extra + rng.between(-depth, depth)))
  })
}

test "no seam of up to 3 cm makes unrelated cloths match, even if it joins two cloths" (seed: Int) {
  var rng = random.new(seed)
  seam = List.filled_by(rng.between(0, 12), _ => rng.between(-130, 130))
  (depth, step) = (rng.below(16), rng.below(2) * rng.between(-60, 60))
  first = seamed(edit rng, depth, seam, step)
  expect best(first, seamed(edit rng, depth, seam, step), any_score) is none
}

// In a short overlap, a seam can be over a fifth of the points.
test "cloth that's even on each side of a seam doesn't match itself, however short" (seed: Int) {
  var rng = random.new(seed)
  before = List.filled_by(rng.below(40), _ => rng.between(700, 706))
  seam = List.filled_by(rng.between(0, 12), _ => rng.between(720, 800))
  step = rng.below(2) * rng.below(60)
  after = List.filled_by(rng.below(40), _ => step + rng.between(700, 706))
  profile = (before + seam + after).map(spacing => some(point_with(spacing)))
  expect best(profile, profile, Demands { min_overlap: 1, min_score: 0.0 }) is none
}

test "bands outside the overlap don't help" {
  faint = faded(roll_profile(1, 0, 60))
  expect match_at(roll_profile(2, 0, 60) + faint, faint + roll_profile(3, 0, 60), 60, any_score)
    is none
}

fn are_bands(spacings: [Int], margin: Int) -> Bool {
  has_bands(spacings.map(spacing => point_with(spacing, margin)))
}

test are_bands {
  [700, 700, 700, 707, 707], 0 => true
  [700, 700, 700, 706, 706], 0 => false
  [600, 700, 700, 700, 800], 0 => false
  [695, 695, 695, 712, 712], 5 => true
  [695, 695, 695, 712, 712], 6 => false
}

// Tries every offset.
fn plain_best(first: Profile, second: Profile, demands: Demands) -> Alignment? {
  var found: Alignment? = none
  for offset in -second.size..=first.size {
    candidate = match_at(first, second, offset, demands) else continue
    if found is some(leader) and leader.score >= candidate.score { continue }
    found = candidate
  }

  found
}

type Length = Int where 0 <= it <= 70

// With short overlaps and any score, many offsets only just match.
test "the shortlist has every offset that matches" (seed: Int, sizes: [Length; 2]) {
  var rng = random.new(seed)
  var first = roll_profile(seed, 0, sizes[0])
  var second = scaled(roll_profile(rng.below(99), 0, sizes[1]), rng.between(94, 106))
  for _ in 0..rng.below(20) {
    (i, j) = (rng.below(80), rng.below(80))
    if i < first.size { first[i] = none }
    if j < second.size { second[j] = none }
  }

  demands = Demands { min_overlap: rng.between(1, 20), min_score: 0.0 }
  listed = shortlist.offsets(first, second, demands.min_overlap)
  for offset in -second.size..=first.size {
    if match_at(first, second, offset, demands) is not none { expect listed.has(offset) }
  }

  expect best(first, second, demands) == plain_best(first, second, demands)
}

type PaintingLength = Int where 200 <= it <= 800

// The second piece is partly the first's roll and partly noise, so its correlation is near the
// limit.
test "the best match of whole paintings is the one that trying every offset finds" (
  seed: Int,
  sizes: [PaintingLength; 2],
) {
  var rng = random.new(seed), first = roll_profile(seed, 800, 800 + sizes[0])
  (start, noise) = (800 + rng.between(60 - sizes[1], sizes[0] - 60), rng.below(45))
  var second = roll_profile(seed, start, start + sizes[1]).map(point => {
    point.map(clear => point_with(clear.spacing + rng.between(-noise, noise)))
  })

  first[rng.below(sizes[0] - 15)..][..15].fill(none)
  second[rng.below(sizes[1] - 15)..][..15].fill(none)
  expect best(first, second, any_score) == plain_best(first, second, any_score)
}

test "the longest profiles of the widest spacings are still matched" {
  size = each(100_000, 100_001)  // The second is too long for the shortlist's sums.
  long = List.filled_by<Point?>(size, i => Point { spacing: if i % 7 < 3 { 9800 } else { 10_000 } })
  listed = shortlist.offsets(long, long, size - 7)
  expect listed.has(-7) and listed.has(0) and listed.has(7)
  expect listed.has(1) == (size > 100_000)
}

import math { tau }
import random
import ./cloth { Disc, Painting, Yarn }
import ./helpers { draft_of, drawn, in_gaps, irregular_threads, measure, plain_cloth, turned }
import ./image { Image }
import ./pgm
import ./plain

fn expect_everywhere(map: ThreadMap, spacing: Int, tilt: Int) {
  for cell in map.cells {
    expect cell is some(reading)
      and (reading.spacing - spacing).abs() <= 1 + spacing / 1000
      and (reading.tilt - tilt).abs() <= 5
  }
}

type AnySpacing = Int where 335 <= it <= 1970
type AnyTilt = Int where -900 <= it <= 900
type LowDpi = Int where 200 <= it <= 320

test "even cloth is measured to 0.1% and a twentieth of a degree" (
  across: AnySpacing,
  down: AnySpacing,
  tilt: AnyTilt,
  dpi: LowDpi,
) {
  image = drawn(dpi / 2, dpi / 2, (x, y) => plain_cloth(x, y, dpi, across, down, F64(tilt) / 100.0))
  weave = measure(image, dpi)
  expect_everywhere(weave.vertical, across, tilt)
  expect_everywhere(weave.horizontal, down, tilt)
}

test "the finest resolutions give the same answers" {
  dpi = each(600, 2400)
  weave = measure(drawn(dpi / 2, dpi / 2, (x, y) => plain_cloth(x, y, dpi, 800, 555, 3.0)), dpi)
  expect_everywhere(weave.vertical, 800, 300)
  expect_everywhere(weave.horizontal, 555, 300)
}

// The narrower the gaps or the threads, the more of their harmonics are nearly as strong as they
// are.
test "flat threads get their own count, whatever their gaps and tilt" (seed: Int, dpi: LowDpi) {
  var rng = random.new(seed)
  (gap, step) = ([0.05, 0.1, 0.15, 0.3, 0.9][rng.below(5)], 2.54 / F64(dpi))
  (warp, weft) = (5.0 * 6.0.pow(rng.float()), 5.0 * 6.0.pow(rng.float()))
  angle = (F64(rng.between(-1, 1)) * 10.0 * rng.float()).to_radians()
  image = drawn(dpi, dpi / 2, (x, y) => {
    across = (F64(x) * angle.cos() + F64(y) * angle.sin()) * step
    down = (F64(y) * angle.cos() - F64(x) * angle.sin()) * step
    100.0 * (in_gaps(warp * across, warp * step, gap) + in_gaps(weft * down, weft * step, gap))
  })

  weave = measure(image, dpi)
  for (map, count) in [(weave.vertical, warp), (weave.horizontal, weft)] {
    // A harmonic crowds the coarsest threads, and its moiré crowds fine ones that are nearly a
    // whole number of pixels apart.
    moire = (1.0 / step - count * (1.0 / step / count).round()).abs()
    could_be_unclear = count < 5.5 or (count > 15.0 and moire < 3.0)
    for cell in map.cells {
      if cell is none and could_be_unclear { continue }
      expect cell is some(found) and (F64(found.spacing) * count).is_near(10_000.0, 300.0)
    }
  }
}

test "threads that are thick and thin by turns aren't counted in pairs" (seed: Int, dpi: LowDpi) {
  var rng = random.new(seed)
  (count, unevenness) = (12.0 + 18.0 * rng.float(), 0.5 * rng.float())
  image = drawn(dpi, dpi / 2, (x, _) => {
    angle = tau * count * F64(x) * 2.54 / F64(dpi)
    120.0 + 40.0 * (angle.cos() + unevenness * (angle / 2.0).cos())
  })

  for cell in measure(image, dpi).vertical.cells {
    expect cell is some(found) and (F64(found.spacing) * count).is_near(10_000.0, 50.0)
  }
}

test "a map lies the same way as its image" {
  // Only the top right of the image has any cloth.
  image = drawn(400, 300, (x, y) => {
    if x >= 200 and y < 150 { plain_cloth(x, y, 254, 800, 600, 0.0) } else { 120.0 }
  })

  map = measure(image, 254).map(each(Direction.all))
  expect (map.columns, map.rows) == (12, 8)
  expect map.at(11, 0) is not none
  expect map.at(0, 0) is none and map.at(0, 7) is none and map.at(11, 7) is none
}

test "blanks, gradients, edges, bars and noise have no weave" {
  var rng = random.new(1)
  kind = each(0..7)
  image = drawn(300, 300, (x, y) => match kind {
    0 => 0.0
    1 => 65_535.0
    2 => F64(x) / 9.0
    3 => if x > 140 { 250.0 } else { 10.0 }
    4 => if 140 < x + y / 20 < 160 { 250.0 } else { 10.0 }
    5 => if x == 150 or y == 130 { 250.0 } else { 10.0 }
    else => 255.0 * rng.float()
  })

  expect measure(image, 254).map(each(Direction.all)).cells.all(cell => cell is none)
}

// A strip 12 cm wide, of threads that are 25 deep, and this share of that behind a bar in its
// middle. Each column and row of pixels is off by about `streaks`.
fn barred_strip(seed: Int, dpi: Dpi, bar: F64, share: F64, streaks: F64) -> Image {
  var rng = random.new(seed)
  (count, gain) = (5.0 + 25.0 * rng.float(), [1.0, 200.0][rng.below(2)])
  errors = List.filled_by(dpi * 1200 / 254, _ => streaks * rng.normal())
  row = List.filled_by(errors.size, x => {
    across = F64(x) * 2.54 / F64(dpi)
    depth = if (across - 6.0).abs() < bar / 2.0 { 25.0 * share } else { 25.0 }
    120.0 + depth * (tau * count * across).cos()
  })

  drawn(row.size, dpi / 2, (x, y) => gain * (row[x] + errors[x] + errors[y]))
}

// Returns how far a cell's middle is from its map's, in centimeters across.
fn from_middle(map: ThreadMap, cell: Size) -> F64 {
  F64(2 * (cell % map.columns) + 1 - map.columns).abs() / 8.0
}

test "faint streaks aren't weave, however much cloth a bar hides" (seed: Int, dpi: LowDpi) {
  var rng = random.stream(seed, 1)
  bar = 2.0 + 7.0 * rng.float()
  image = barred_strip(seed, dpi, bar, share: 0.0, streaks: 0.5 + 2.0 * rng.float())
  maps = draft_of(image, dpi)
  map = maps.finish().vertical
  for i, cell in map.cells {
    if from_middle(map, i) < bar / 2.0 - 0.5 { expect cell is none }
    if from_middle(map, i) > bar / 2.0 + 0.5 { expect cell is not none }
  }

  expect_quarter_turn(maps, draft_of(turned(image), dpi, tiles: 3))
}

test "cloth that shows through a bar is clear, even if it's faint" (seed: Int, dpi: LowDpi) {
  var rng = random.stream(seed, 1)
  share = 0.05 + 0.5 * rng.float()
  map = measure(barred_strip(seed, dpi, 4.0, share, streaks: 2.0 * share), dpi).vertical
  for i, cell in map.cells {
    if from_middle(map, i) < 1.5 { expect cell is not none }
  }
}

test "most of an irregular weave is clear" {
  (warp, weft) = (irregular_threads(1, 4000), irregular_threads(2, 100))
  map = measure(drawn(4000, 100, (x, y) => warp[x] + weft[y]), 200).vertical
  expect 4 * map.cells.count(cell => cell is not none) > 3 * map.cells.size
}

test "an image needs room for two windows each way" {
  expect measure(drawn(123, 124, (_, _) => 0.0), 254) fails TooSmall {}
  expect measure(drawn(124, 123, (_, _) => 0.0), 254) fails TooSmall {}
  expect measure(drawn(124, 124, (_, _) => 0.0), 254).vertical.cells.size == 4
}

fn turned_cells<T: Copy>(cells: [T], rows: Size) -> List<T> {
  List.filled_by(cells.size, i => cells[(rows - 1 - i % rows) * (cells.size / rows) + i / rows])
}

// This looks at the maps both with their streaks and without.
fn expect_quarter_turn(before: Draft, after: Draft) {
  for (own, other) in [(before.horizontal, after.vertical), (before.vertical, after.horizontal)] {
    cells = turned_cells(own.cells, own.rows)
    expect other == StripeMap { columns: own.rows, rows: own.columns, cells }
  }

  (first, second) = (before.finish(), after.finish())
  for (own, other) in [(first.horizontal, second.vertical), (first.vertical, second.horizontal)] {
    cells = turned_cells(own.cells, own.rows)
    expect other == ThreadMap { columns: own.rows, rows: own.columns, cells }
  }
}

type Extra = Int where 0 <= it <= 70

// The noise grows toward the right, so that some cells are only just clear, or only just unclear.
test "a quarter turn exactly swaps the two maps" (
  seed: Int,
  dpi: LowDpi,
  wider: Extra,
  taller: Extra,
  is_16_bit: Bool,
) {
  var rng = random.new(seed)
  (across, down, degrees) = (rng.between(400, 1500), rng.between(400, 1500), 8.0 * rng.float())
  gain = if is_16_bit { 150.0 } else { 1.0 }
  image = drawn(dpi + wider, dpi / 2 + taller, (x, y) => {
    noise = F64(max(x - dpi / 2, 0)) * 4.0 * rng.normal()
    gain * (plain_cloth(x, y, dpi, across, down, degrees) + noise)
  })

  before = draft_of(image, dpi)
  expect before.finish().vertical.at(0, 0) is not none
  expect_quarter_turn(before, draft_of(turned(image), dpi))
}

test "a quarter turn swaps the maps at any resolution, however each image is cut into tiles" (
  seed: Int,
  dpi: Dpi,
  wider: Extra,
  cores: [CoreCount; 2],
) {
  set_time_limit(120s)
  image = tricky_image(seed, dpi, 7 * dpi / 10 + wider, dpi / 2)
  expect_quarter_turn(draft_of(image, dpi, cores[0]), draft_of(turned(image), dpi, cores[1]))
}

type CoreCount = Int where 1 <= it <= 4

// Up to four sets of stripes with any count and slant in the bank, under noise, a bar and a slope.
// Their depths are close, and vary over the image, so that each rule is often only just met.
fn tricky_image(seed: Int, dpi: Dpi, width: Size, height: Size) -> Image {
  var rng = random.new(seed)
  white = if rng.below(2) == 0 { 255.0 } else { 65_535.0 }
  depth = white / 10.0.pow(0.7 + 2.0 * rng.float())
  stripes = List.filled_by(1 + rng.below(4), i => {
    count = if rng.below(2) == 0 { 10.0 + 8.0 * rng.float() } else { 2.0 + 32.0 * rng.float() }
    slant = (2.0 * rng.float() - 1.0) * if i == 0 and rng.below(3) > 0 { 0.7 } else { 6.5 }
    (count, slant, rng.below(3) == 0, 0.5 + 0.5 * rng.float(), rng.float())
  })

  (noise, bar, slope) = (8.0 * rng.float().powi(3), 9.0 * rng.float().powi(6), rng.float().powi(4))
  (bar_x, bar_y) = (rng.below(width), rng.below(height))
  drawn(width, height, (x, y) => {
    (across, down) = (F64(x) * 2.54 / F64(dpi), F64(y) * 2.54 / F64(dpi))
    var shadow = noise * across * (rng.float() - 0.5) + 4.0 * slope * (across - down)
    if x > bar_x or y > bar_y { shadow += bar }
    for (count, slant, is_turned, share, phase) in stripes {
      (u, v) = if is_turned { (down, across) } else { (across, down) }
      shadow += share * (1.0 + 0.2 * (9.0 * phase + u).sin())
        * (tau * (count * u + slant * v)).cos()
    }

    (white / 2.0 + depth * shadow).clamp(0.0, white)
  })
}

fn expect_plain_answers(image: Image, dpi: Dpi) {
  expected = plain.draft_of(image, dpi)
  expect draft_of(image, dpi) == expected
  expect draft_of(image, dpi, tiles: 3) == expected
  expect expected.finish() == plain.finished(expected)
}

test "every cell is the plain version's" (seed: Int, dpi: LowDpi, wider: Extra, taller: Extra) {
  expect_plain_answers(tricky_image(seed, dpi, dpi / 2 + wider, dpi / 2 + taller), dpi)
}

type HighDpi = Int where 320 < it <= 2400

// The image is the smallest that has a map, since the plain version is slow.
test "every cell is the plain version's at high resolutions too" (seed: Int, dpi: HighDpi) {
  set_time_limit(120s)
  expect_plain_answers(tricky_image(seed, dpi, dpi / 2, dpi / 2 + 3), dpi)
}

test "every cell is the plain version's on a painting, at any resolution" {
  (dpi, width, height) = each((200, 5.0, 4.0), (300, 3.0, 4.0), (600, 3.0, 2.0), (2400, 1.3, 1.3))
  painting = Painting {
    warp: Yarn { per_cm: 14.0, seed: 1 },
    weft: Yarn { per_cm: 12.0, seed: 2 },
    width,
    height,
    skew_degrees: 2.0,
    thick_paint: [Disc { x: 2.5, y: 2.0, radius: 0.9 }],
  }

  expect_plain_answers(painting.x_ray(dpi), dpi)
}

test "an image that's too wide for one tile has no seams" {
  painting = Painting {
    warp: Yarn { per_cm: 14.0, seed: 1 },
    weft: Yarn { per_cm: 12.0, seed: 2 },
    width: 80.0,
    height: 1.3,
  }

  image = painting.x_ray(200)
  file = pgm.encode(image)
  expect Survey.new(pgm.header_of(file, file.size), 200).tiles(1).size == 2
  expect_plain_answers(image, 200)
}

// These tests go all the way from simulated X-rays.
import math { tau }
import random
import ./cloth { Disc, Painting, Yarn }
import ./helpers { canvas_of, canvas_with, drawn, in_gaps, irregular_threads, mirrored, turned }
import ./piece { Piece }
import ./reading { Reading }
import ./straightening { straightened }
import ./weave { ThreadMap }

const usual = Demands { min_overlap: 40, min_score: 5.0 }

// Each piece of the roll has its own weft.
fn painting_on_roll(left: F64, width: F64, weft_seed: Int) -> Painting {
  Painting {
    warp: Yarn { per_cm: 14.0, seed: 1 },
    weft: Yarn { per_cm: 12.0, seed: weft_seed },
    width,
    height: 2.5,
    left,
  }
}

fn scanned(painting: Painting, dpi: Int = 200) -> Canvas { canvas_of(painting.x_ray(dpi), dpi) }

fn placings(matches: [Match]) -> List<(Pose, Int)> {
  matches.map(found => (found.pose, found.alignment.offset))
}

const side_by_side = Pose { first: :vertical, second: :vertical, is_reversed: false }

test "a piece is found at its offset, however it's turned or flipped" {
  first = scanned(painting_on_roll(0.0, 16.0, 2))
  var image = painting_on_roll(3.0, 16.0, 3).x_ray(200)
  for is_mirrored in [false, true] {
    for turns in 0..4 {
      pose = Pose {
        first: :vertical,
        second: if turns % 2 == 0 { :vertical } else { :horizontal },
        is_reversed: (turns >= 2) != is_mirrored,
      }

      expect placings(find([first, canvas_of(image, 200)], usual)) == [(pose, 12)]
      image = turned(image)
    }

    image = mirrored(image)
  }
}

test "pieces match though their resolutions differ, and one is askew" {
  second = scanned(Painting { ..painting_on_roll(3.0, 16.0, 3), skew_degrees: 3.0 }, 330)
  expect placings(find([scanned(painting_on_roll(0.0, 16.0, 2)), second], usual))
    == [(side_by_side, 12)]
}

test "two pieces that are 2 m wide match, though one is tilted by 8°" {
  set_time_limit(120s)
  var rng = random.new(1), grays = List<F64>(), passed = 0.0
  for _ in 0..210 {
    spacing = (0.96 + 0.08 * rng.float()) / 12.0
    for _ in 0..1000 {
      passed += 0.001 / spacing
      grays.push(120.0 + 25.0 * (tau * passed).cos())
    }
  }

  pieces = [(1.0, 0.0), (6.0, 8.0.to_radians())].map(((left, angle)) => {
    image = drawn(15_748, 160, (x, y) => {
      across = left + (F64(x) * angle.cos() + F64(y - 80) * angle.sin()) * 2.54 / 200.0
      grays[(1000.0 * across).to_int_clamped()]
    })

    canvas_of(image, 200)
  })

  expect placings(find(pieces, usual)) == [(side_by_side, 16)]
}

// A piece that's up to 6 m wide, and tilted by up to 10°. This starts from its map, to save time.
// The knots are the roll's spacings, 5 mm apart, and the piece's middle is this many points from
// the roll's edge.
fn tilted_piece(edit rng: random.Rng, knots: [F64], middle: Int) -> Canvas {
  (columns, rows) = (2 * rng.between(100, 1200), 2 * rng.between(2, 12))
  tilt = [-1000, 0, 1000, rng.between(-1000, 1000)][rng.below(4)]
  angle = (F64(tilt) / 100.0).to_radians()
  cells = List.filled_by<Reading?>(columns * rows, i => {
    (x, y) = (F64(2 * (i % columns) + 1 - columns) / 2.0, F64(2 * (i / columns) + 1 - rows) / 2.0)
    across = (F64(middle) + x * angle.cos() + y * angle.sin()) / 2.0
    (knot, part) = (across.to_int_clamped(), across - across.floor())
    spacing = knots[knot] + part * (knots[knot + 1] - knots[knot])
    Reading { spacing: i16(spacing.to_int_clamped()), tilt: i16(tilt) }
  })

  map = ThreadMap { columns, rows, cells }
  canvas_with(profile.of(straightened(map, :vertical, map.typical()), 200))
}

test "tilted pieces of any width match where they were cut, and don't clash" (seed: Int) {
  set_time_limit(120s)
  var rng = random.new(seed)
  knots = List.filled_by(1400, _ => 670.0 + 60.0 * rng.float())
  middles = [1400, 1400 + rng.between(-100, 100)]
  canvases = middles.map(middle => tilted_piece(edit rng, knots, middle))
  laid = List.filled_by(2, image => {
    half = canvases[image].vertical.profile.size / 2
    (start, end) = (middles[image] - half, middles[image] + half)
    Piece { image, threads: :vertical, group: 0, start, end, is_reversed: false }
  })

  best = find(canvases, usual).first()
  expect best?.pose == side_by_side and best?.alignment.offset == laid[0].offset_to(laid[1])
  expect not laid[0].clashes_with(laid[1], canvases, usual.min_overlap)
}

test "pieces with faint bands match, even at the lowest resolution" {
  warp = Yarn { per_cm: 14.0, seed: each(1..=4), band_depth: 0.03 }
  pieces = [painting_on_roll(0.0, 25.0, 2), painting_on_roll(3.0, 25.0, 3)].map(cut => {
    scanned(Painting { ..cut, warp, height: 10.0 })
  })

  expect placings(find(pieces, usual)) == [(side_by_side, 12)]
}

test "only the pieces that overlap on one roll match, and the best match is first" {
  stranger = Painting { ..painting_on_roll(0.0, 20.0, 5), warp: Yarn { per_cm: 14.0, seed: 9 } }
  paintings = [
    painting_on_roll(0.0, 14.0, 2),
    stranger,
    painting_on_roll(0.0, 32.0, 3),
    painting_on_roll(12.0, 20.0, 4),
  ]
  matches = find(paintings.map(painting => scanned(painting)), usual)
  expect matches.map(found => (found.first, found.second)) == [(2, 3), (0, 2)]
}

test "thick paint doesn't spoil a match, but what it hides isn't overlap" {
  first = scanned(painting_on_roll(0.0, 18.0, 2))
  thick_paint = [Disc { x: 8.0, y: 1.25, radius: 2.0 }]
  second = scanned(Painting { ..painting_on_roll(0.0, 18.0, 3), thick_paint })
  expect placings(find([first, second], usual)) == [(side_by_side, 0)]
  expect find([first, second], Demands { ..usual, min_overlap: 15 * 4 }).is_empty()
}

// A strip 24 cm wide, and `left` pixels from the edge of its roll.
fn irregular_piece(seed: Int, left: Size) -> Canvas {
  (warp, weft) = (irregular_threads(seed, left + 1890), irregular_threads(1000 + seed + left, 160))
  canvas_of(drawn(1890, 160, (x, y) => warp[left + x] + weft[y]), 200)
}

test "irregular cloth matches its own roll and no other" {
  var pieces = List<Canvas>()
  for seed in 0..8 {
    pieces.extend([irregular_piece(seed, 0), irregular_piece(seed, 315)])
  }

  matches = find(pieces, usual)
  expect matches.map(found => (found.first, found.second)).sorted()
    == List.filled_by<(Size, Size)>(8, seed => (2 * seed, 2 * seed + 1))
  expect placings(matches).all(placing => placing == (side_by_side, 16))
}

type ThreadCount = Int where 50 <= it <= 300  // In 10 cm.

// With itself, an image shares even its noise, and the ripple from how its threads meet the pixels.
fn expect_no_match_with_itself(count: ThreadCount, seed: u16, noise: u8) {
  warp = Yarn { per_cm: F64(count) / 10.0, seed: 1, band_depth: 0.0 }
  clean = Painting { ..painting_on_roll(0.0, 12.0, seed), warp }.x_ray(200)
  var rng = random.new(seed)
  image = drawn(clean.width, clean.height, (x, y) => {
    F64(clean.pixels[y * clean.width + x]) + 40.0 * F64(noise) * rng.normal()
  })

  even = canvas_of(image, 200)
  expect find([even, even], Demands { min_overlap: 40, min_score: 0.0 }).is_empty()
}

test "an X-ray of even cloth doesn't even match itself" (count: ThreadCount, seed: u16, noise: u8) {
  expect_no_match_with_itself(count, seed, noise)
}

test "noise in an X-ray of even cloth isn't taken for bands" {
  expect_no_match_with_itself(81, 40, 47)
}

// A strip 20 cm wide. `gray` gets a distance from its left edge, in centimeters.
fn strip_of(dpi: Int, gray: fn(F64) -> F64) -> Canvas {
  row = List.filled_by(dpi * 2000 / 254, x => gray(F64(x) * 2.54 / F64(dpi)))
  canvas_of(drawn(row.size, 3 * dpi / 4, (x, _) => row[x]), dpi)
}

// Each thread is round, and fills this share of its spacing.
fn round_threads(threads_passed: F64, share: F64) -> F64 {
  from_middle = (threads_passed - threads_passed.round()) * 2.0 / share
  60.0 + 100.0 * max(1.0 - from_middle * from_middle, 0.0).sqrt()
}

test "even threads that are about three pixels apart don't match" {
  first = strip_of(200, x => round_threads(26.05 * x, 0.7))
  second = strip_of(200, x => round_threads(26.05 * x + 0.4, 0.7))
  expect placings(find([first, second], usual)) == []
}

// A point counts for the 2.5 mm around its middle, so some of that has to be cloth.
test "a profile only has points where there's cloth, wherever the blanks begin" (seed: Int) {
  var rng = random.new(seed)
  (count, start, end) =
    (5.0 + 25.0 * rng.float(), 2.0 + 3.0 * rng.float(), 12.0 + 6.0 * rng.float())
  points = strip_of(200 + rng.below(100), x => {
    if start <= x < end { 100.0 + 25.0 * (tau * count * x).cos() } else { 100.0 }
  }).vertical.profile

  for i, point in points {
    middle = 10.0 + (F64(i) - F64(points.size - 1) / 2.0) / 4.0
    inside = min(middle - start, end - middle)
    if inside < -0.125 { expect point is none }
    if inside > 0.5 { expect point is not none }
  }
}

fn is_behind_bar(x: F64, bar: F64, pitch: F64) -> Bool { x - pitch * (x / pitch).floor() < bar }

// A bar that's 8 mm wide hides the cloth every 2 cm.
fn behind_bars(x: F64, gray: F64) -> F64 {
  if is_behind_bar(x, 0.8, 2.0) { 200.0 } else { gray }
}

test "even canvases behind the same bars don't match" {
  first = strip_of(200, x => behind_bars(x, round_threads(12.7 * x, 1.0)))
  second = strip_of(200, x => behind_bars(x + 0.5, round_threads(12.7 * x + 0.5, 1.0)))
  expect placings(find([first, second], usual)) == []
}

fn expect_no_bands(even: Canvas) {
  expect placings(find([even, even], Demands { ..usual, min_score: 0.0 })) == []
}

// Coarse pixels make the deepest ripple, when the threads are nearly a whole number of them apart.
test "even threads of any shape have no bands, however they meet the pixels" (seed: Int) {
  set_time_limit(120s)
  var rng = random.new(seed)
  for shape in 0..9 {
    dpi = 200 + rng.below(1 << rng.between(5, 9))
    pixels_per_cm = F64(dpi) / 2.54
    pixels_apart = (pixels_per_cm / (5.0 + 25.0 * rng.float())).round()
    count = (pixels_per_cm + 4.0 * rng.float() - 2.0) / pixels_apart
    (share, phase) = (0.3 + 0.6 * rng.float(), rng.float())
    expect_no_bands(strip_of(dpi, x => {
      passed = count * x + phase
      match shape % 3 {
        0 => round_threads(passed, share)
        1 => if passed - passed.floor() < share { 160.0 } else { 60.0 }
        else => 60.0 + 100.0 * (passed - passed.floor())
      }
    }))
  }
}

test "even threads have no bands, though their gaps keep falling between the pixels" {
  phase = each(0.1, 0.11, 0.15)
  expect_no_bands(strip_of(214, x => {
    passed = 16.618_167_321_517_2 * x + phase
    if passed - passed.floor() < 0.879_692_54 { 160.0 } else { 60.0 }
  }))
}

test "even threads with one seam have no bands, however they meet the pixels" (seed: Int) {
  set_time_limit(120s)
  var rng = random.new(seed)
  dpi = 200 + rng.below(1 << rng.between(0, 7))
  pixels_per_cm = F64(dpi) / 2.54
  pixels_apart = (pixels_per_cm / 28.0).ceil() + F64(rng.below(1 << rng.below(4)))
  count = (pixels_per_cm + 4.0 * rng.float() - 2.0) / pixels_apart
  (start, width, slack) = (18.0 * rng.float(), 2.0 * rng.float(), 0.16 * rng.float() - 0.04)
  (shape, gap) = (rng.below(3), 0.1 + 0.4 * rng.float())
  even = strip_of(dpi, x => {
    passed = count * (x - slack * (x - start).clamp(0.0, width))
    match shape {
      0 => round_threads(passed, 1.0 - gap)
      1 => 60.0 + 100.0 * in_gaps(passed, count / pixels_per_cm, gap)
      else => 120.0 + 25.0 * (tau * passed).cos() + 8.0 * (2.0 * tau * passed).cos()
    }
  })

  expect placings(find([even, even], Demands { min_overlap: 20, min_score: 0.0 })) == []
}

test "a ripple that keeps step with the points isn't bands, even across a meter" {
  (gap, seam) = (each(0.1, 0.2), each(0.0, 3.0))
  row = List.filled_by(7874, x => {
    across = F64(x) * 2.54 / 200.0
    passed = 25.8 * (across - 0.08 * (across - 30.0).clamp(0.0, seam))
    60.0 + 100.0 * in_gaps(passed, 25.8 * 2.54 / 200.0, gap)
  })

  expect_no_bands(canvas_of(drawn(row.size, 140, (x, _) => row[x]), 200))
}

// README.md rules out bars every 1.5 cm or less, and bars under 7 mm wide.
test "even threads have no bands, wherever wide bars hide or brighten them" (seed: Int) {
  set_time_limit(120s)
  var rng = random.new(seed)
  for _ in 0..9 {
    (count, bar, start) = (5.0 + 25.0 * rng.float(), 1.0 + rng.float(), 5.0 * rng.float())
    (pitch, glare, is_opaque) = (bar + 1.25 + rng.float(), 800.0 * rng.float(), rng.below(2) == 0)
    expect_no_bands(strip_of(200, x => {
      gray = round_threads(count * x, 1.0)
      if not is_behind_bar(x + start, bar, pitch) { return gray }
      if is_opaque { 200.0 } else { gray + glare }
    }))
  }
}

test "even threads have no bands behind bars that come just over 1.5 cm apart" (seed: Int) {
  var rng = random.new(seed)
  (count, start) = (5.0 + 25.0 * rng.float(), 5.0 * rng.float())
  (bar, pitch) = (0.7 + 0.5 * rng.float(), 1.51 + 0.75 * rng.float())
  expect_no_bands(strip_of(200, x => {
    if is_behind_bar(x + start, bar, pitch) { 200.0 } else { round_threads(count * x, 1.0) }
  }))
}

test "a canvas with bands in only one part isn't called too even to match anything" {
  banded = painting_on_roll(0.0, 14.0, 2)
  even = Painting { ..banded, warp: Yarn { ..banded.warp, band_depth: 0.0 }, width: 70.0 }
  (part, rest) = (banded.x_ray(200), even.x_ray(200))
  image = drawn(rest.width, rest.height, (x, y) => {
    F64(
      if x < part.width { part.pixels[y * part.width + x] } else { rest.pixels[y * rest.width + x] }
    )
  })

  whole = canvas_of(image, 200)
  expect placings(find([whole, scanned(painting_on_roll(0.0, 14.0, 3))], usual))
    == [(side_by_side, 0)]
  expect obstacle(whole, usual) == :unlike
}

// These tests go all the way from simulated X-rays. Those of even cloth are in even_cloth.tests.
import math { tau }
import random
import ./cloth { Disc, Painting, Yarn }
import ./helpers { canvas_of, canvas_with, drawn, irregular_threads, mirrored, turned }
import ./piece { Piece }
import ./reading { Reading }
import ./straightening { straightened }
import ./weave { ThreadMap }

pub const usual = Demands { min_overlap: 40, min_score: 5.0 }

// Each piece of the roll has its own weft.
pub fn painting_on_roll(left: F64, width: F64, weft_seed: Int) -> Painting {
  Painting {
    warp: Yarn { per_cm: 14.0, seed: 1 },
    weft: Yarn { per_cm: 12.0, seed: weft_seed },
    width,
    height: 2.5,
    left,
  }
}

fn scanned(painting: Painting, dpi: Int = 200) -> Canvas { canvas_of(painting.x_ray(dpi), dpi) }

pub fn placings(matches: [Match]) -> List<(Pose, Int)> {
  matches.map(found => (found.pose, found.alignment.offset))
}

const side_by_side = Pose { first: :vertical, second: :vertical, is_reversed: false }

test "a piece is found at its offset, however it's turned or flipped" {
  first = scanned(painting_on_roll(0.0, 16.0, 2))
  var image = painting_on_roll(3.0, 16.0, 3).x_ray(200)
  for is_mirrored in [false, true] {
    for turns in 0..4 {
      pose = Pose {
        first: :vertical,
        second: if turns % 2 == 0 { :vertical } else { :horizontal },
        is_reversed: (turns >= 2) != is_mirrored,
      }

      expect placings(find([first, canvas_of(image, 200)], usual)) == [(pose, 12)]
      image = turned(image)
    }

    image = mirrored(image)
  }
}

test "pieces match though their resolutions differ, and one is askew" {
  second = scanned(Painting { ..painting_on_roll(3.0, 16.0, 3), skew_degrees: 3.0 }, 330)
  expect placings(find([scanned(painting_on_roll(0.0, 16.0, 2)), second], usual))
    == [(side_by_side, 12)]
}

test "two pieces that are 2 m wide match, though one is tilted by 8°" {
  set_time_limit(120s)
  var rng = random.new(1), grays = List<F64>(), passed = 0.0
  for _ in 0..210 {
    spacing = (0.96 + 0.08 * rng.float()) / 12.0
    for _ in 0..1000 {
      passed += 0.001 / spacing
      grays.push(120.0 + 25.0 * (tau * passed).cos())
    }
  }

  pieces = [(1.0, 0.0), (6.0, 8.0.to_radians())].map(((left, angle)) => {
    image = drawn(15_748, 160, (x, y) => {
      across = left + (F64(x) * angle.cos() + F64(y - 80) * angle.sin()) * 2.54 / 200.0
      grays[(1000.0 * across).to_int_clamped()]
    })

    canvas_of(image, 200)
  })

  expect placings(find(pieces, usual)) == [(side_by_side, 16)]
}

// A piece that's up to 6 m wide, and tilted by up to 10°. This starts from its map, to save time.
// The knots are the roll's spacings, 5 mm apart, and the piece's middle is this many points from
// the roll's edge.
fn tilted_piece(edit rng: random.Rng, knots: [F64], middle: Int) -> Canvas {
  (columns, rows) = (2 * rng.between(100, 1200), 2 * rng.between(2, 12))
  tilt = [-1000, 0, 1000, rng.between(-1000, 1000)][rng.below(4)]
  angle = (F64(tilt) / 100.0).to_radians()
  cells = List.filled_by<Reading?>(columns * rows, i => {
    (x, y) = (F64(2 * (i % columns) + 1 - columns) / 2.0, F64(2 * (i / columns) + 1 - rows) / 2.0)
    across = (F64(middle) + x * angle.cos() + y * angle.sin()) / 2.0
    (knot, part) = (across.to_int_clamped(), across - across.floor())
    spacing = knots[knot] + part * (knots[knot + 1] - knots[knot])
    Reading { spacing: i16(spacing.to_int_clamped()), tilt: i16(tilt) }
  })

  map = ThreadMap { columns, rows, cells }
  canvas_with(profile.of(straightened(map, :vertical, map.typical()), 200))
}

test "tilted pieces of any width match where they were cut, and don't clash" (seed: Int) {
  set_time_limit(120s)
  var rng = random.new(seed)
  knots = List.filled_by(1400, _ => 670.0 + 60.0 * rng.float())
  middles = [1400, 1400 + rng.between(-100, 100)]
  canvases = middles.map(middle => tilted_piece(edit rng, knots, middle))
  laid = List.filled_by(2, image => {
    half = canvases[image].vertical.profile.size / 2
    (start, end) = (middles[image] - half, middles[image] + half)
    Piece { image, threads: :vertical, group: 0, start, end, is_reversed: false }
  })

  best = find(canvases, usual).first()
  expect best?.pose == side_by_side and best?.alignment.offset == laid[0].offset_to(laid[1])
  expect not laid[0].clashes_with(laid[1], canvases, usual.min_overlap)
}

test "pieces with faint bands match, even at the lowest resolution" {
  warp = Yarn { per_cm: 14.0, seed: each(1..=4), band_depth: 0.03 }
  pieces = [painting_on_roll(0.0, 25.0, 2), painting_on_roll(3.0, 25.0, 3)].map(cut => {
    scanned(Painting { ..cut, warp, height: 10.0 })
  })

  expect placings(find(pieces, usual)) == [(side_by_side, 12)]
}

test "only the pieces that overlap on one roll match, and the best match is first" {
  stranger = Painting { ..painting_on_roll(0.0, 20.0, 5), warp: Yarn { per_cm: 14.0, seed: 9 } }
  paintings = [
    painting_on_roll(0.0, 14.0, 2),
    stranger,
    painting_on_roll(0.0, 32.0, 3),
    painting_on_roll(12.0, 20.0, 4),
  ]
  matches = find(paintings.map(painting => scanned(painting)), usual)
  expect matches.map(found => (found.first, found.second)) == [(2, 3), (0, 2)]
}

test "thick paint doesn't spoil a match, but what it hides isn't overlap" {
  first = scanned(painting_on_roll(0.0, 18.0, 2))
  thick_paint = [Disc { x: 8.0, y: 1.25, radius: 2.0 }]
  second = scanned(Painting { ..painting_on_roll(0.0, 18.0, 3), thick_paint })
  expect placings(find([first, second], usual)) == [(side_by_side, 0)]
  expect find([first, second], Demands { ..usual, min_overlap: 15 * 4 }).is_empty()
}

// A strip 24 cm wide, and `left` pixels from the edge of its roll.
fn irregular_piece(seed: Int, left: Size) -> Canvas {
  (warp, weft) = (irregular_threads(seed, left + 1890), irregular_threads(1000 + seed + left, 160))
  canvas_of(drawn(1890, 160, (x, y) => warp[left + x] + weft[y]), 200)
}

test "irregular cloth matches its own roll and no other" {
  var pieces = List<Canvas>()
  for seed in 0..8 {
    pieces.extend([irregular_piece(seed, 0), irregular_piece(seed, 315)])
  }

  matches = find(pieces, usual)
  expect matches.map(found => (found.first, found.second)).sorted()
    == List.filled_by<(Size, Size)>(8, seed => (2 * seed, 2 * seed + 1))
  expect placings(matches).all(placing => placing == (side_by_side, 16))
}

test "a canvas with bands in only one part isn't called too even to match anything" {
  banded = painting_on_roll(0.0, 14.0, 2)
  even = Painting { ..banded, warp: Yarn { ..banded.warp, band_depth: 0.0 }, width: 70.0 }
  (part, rest) = (banded.x_ray(200), even.x_ray(200))
  image = drawn(rest.width, rest.height, (x, y) => {
    F64(
      if x < part.width { part.pixels[y * part.width + x] } else { rest.pixels[y * rest.width + x] }
    )
  })

  whole = canvas_of(image, 200)
  expect placings(find([whole, scanned(painting_on_roll(0.0, 14.0, 3))], usual))
    == [(side_by_side, 0)]
  expect obstacle(whole, usual) == :unlike
}

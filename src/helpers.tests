// Images for the tests, which are made and turned with none of the program's own code, and short
// ways to measure them.
import math { tau }
import random
import ./canvas { Canvas, Threads }
import ./draft { Draft }
import ./filters { Band, Bank, Window, max_slant, run_size }
import ./grid { Dpi }
import ./image { Image }
import ./overlap { Overlap }
import ./pgm
import ./profile { Point, Profile }
import ./reading { Spacing }
import ./weave { Survey, Weave }

// The file has 8 bits a pixel, if that's enough.
pub fn file_of(image: Image) -> List<u8> {
  if image.pixels.any(pixel => pixel > 255) { return pgm.encode(image) }
  concat(["P5 {image.width} {image.height} 255\n", image.pixels.map(pixel => u8(pixel))])
}

pub fn measure(image: Image, dpi: Dpi) -> Weave { draft_of(image, dpi).finish() }

pub fn draft_of(image: Image, dpi: Dpi, tiles: Size = 1) -> Draft {
  file = file_of(image)
  Survey.new(pgm.header_of(file, file.size), dpi).measure_all(file, tiles)
}

pub fn canvas_of(image: Image, dpi: Dpi) -> Canvas {
  file = file_of(image)
  survey = Survey.new(pgm.header_of(file, file.size), dpi)
  canvas.of("", survey, survey.measure_all(file, 1).finish(), with_pictures: false)
}

// A strip of vertical threads. `gray` gets a distance from its left edge, in centimeters.
pub fn strip_of(dpi: Dpi, gray: fn(F64) -> F64, width_cm: Int = 20) -> Canvas {
  row = List.filled_by(dpi * width_cm * 100 / 254, x => gray(F64(x) * 2.54 / F64(dpi)))
  canvas_of(drawn(row.size, 3 * dpi / 4, (x, _) => row[x]), dpi)
}

pub fn point_with(spacing: Int, margin: Int = 0) -> Point {
  Point { spacing: i32(spacing), margin: i32(margin) }
}

pub fn overlap_of(first: [Int], second: [Int]) -> Overlap {
  Overlap { first: first.map(one => point_with(one)), second: second.map(one => point_with(one)) }
}

pub fn points(spacings: [Spacing?]) -> Profile {
  spacings.map(point => point.map(spacing => Point { spacing }))
}

// A stretch of a roll's profile, whose bands glide to a new spacing at each centimeter.
pub fn roll_profile(seed: Int, from: Size, to: Size) -> Profile {
  List.filled_by(to - from, i => {
    (knot, part) = ((from + i) / 4, (from + i) % 4)
    var left = random.stream(seed, knot), right = random.stream(seed, knot + 1)
    spacing = ((4 - part) * left.between(670, 730) + part * right.between(670, 730)) / 4
    some(point_with(spacing))
  })
}

// A canvas with nothing but its profiles.
pub fn canvas_with(vertical: Profile, horizontal: Profile = []) -> Canvas {
  blank = Threads { typical: none, clear_percent: 0, profile: [], picture: none }
  Canvas {
    name: "",
    width_cm: 0.0,
    height_cm: 0.0,
    vertical: Threads { ..blank, profile: vertical },
    horizontal: Threads { ..blank, profile: horizontal },
  }
}

// Canvases from three rolls, some of whose matches can't all be true.
pub fn drawn_collection(seed: Int) -> List<Canvas> {
  var rng = random.new(seed)
  List.filled_by(
    2 + rng.below(9),
    _ => canvas_with(drawn_profile(edit rng), drawn_profile(edit rng)),
  )
}

// It may be reversed, have a blank that's longer or shorter than the cloth it hides, or be sewn to
// another roll's cloth.
fn drawn_profile(edit rng: random.Rng) -> Profile {
  (seed, start) = (rng.below(3), rng.below(100))
  end = start + 20 + rng.below(60)
  var points = roll_profile(seed, start, end)
  match rng.below(4) {
    0 => points += List.filled<Point?>(rng.below(24), none) + roll_profile(seed, end + 12, end + 42)
    1 => points += roll_profile(rng.below(3), end, end + 40)
    else => {}
  }

  if rng.below(2) == 0 { points.reversed() } else { points }
}

pub fn drawn(width: Size, height: Size, gray: fn(Int, Int) -> F64) -> Image {
  pixels = List.filled_by(
    width * height,
    i => u16(gray(i % width, i / width).round().to_int_clamped(0, 65_535)),
  )

  Image { width, height, pixels }
}

// Threads that are `across` and `down` micrometers apart, turned clockwise by some degrees.
pub fn plain_cloth(x: Int, y: Int, dpi: Int, across: Int, down: Int, degrees: F64) -> F64 {
  (sin, cos) = (degrees.to_radians().sin(), degrees.to_radians().cos())
  scale = tau * 25_400.0 / F64(dpi)
  u = (F64(x) * cos + F64(y) * sin) * scale / F64(across)
  v = (F64(y) * cos - F64(x) * sin) * scale / F64(down)
  120.0 + 30.0 * u.cos() + 20.0 * v.cos()
}

// Returns how much of a pixel lies in the gaps between flat threads. It starts once `passed`
// threads have gone by, and is `step` of them wide. Each gap is a share of the spacing.
pub fn in_gaps(passed: F64, step: F64, gap: F64) -> F64 {
  (gaps_up_to(passed + step, gap) - gaps_up_to(passed, gap)) / step
}

fn gaps_up_to(passed: F64, gap: F64) -> F64 {
  passed.floor() * gap + min(passed - passed.floor(), gap)
}

// Turns the image a quarter turn clockwise.
pub fn turned(image: Image) -> Image {
  drawn(image.height, image.width, (x, y) => {
    F64(image.pixels[(image.height - 1 - x) * image.width + y])
  })
}

// Flips the image from left to right.
pub fn mirrored(image: Image) -> Image {
  drawn(image.width, image.height, (x, y) => F64(image.pixels[(y + 1) * image.width - 1 - x]))
}

// Returns the gray that each pixel gets from a set of threads, about 6 pixels apart. Unlike the
// samples', each thread has its own thickness, and each gap is about 10% off its band's spacing.
pub fn irregular_threads(seed: Int, pixels: Size) -> List<F64> {
  var rng = random.new(seed), grays = List.filled(pixels, 0.0), middle = 0.0, band = 0.0
  while middle < F64(pixels) {
    thickness = 20.0 + 40.0 * rng.float()
    pixel = middle.to_int_clamped()
    for x in max(pixel - 6, 0)..min(pixel + 7, pixels) {
      grays[x] += thickness * (-(F64(x) - middle).powi(2) / 5.6).exp()
    }

    band = 0.93 * band + 0.012 * rng.normal()
    middle += 6.0 * (1.0 + band + 0.1 * rng.normal())
  }

  grays
}

// Runs every filter on one window.
pub fn window_at(dpi: Dpi, band: [u16], width: Size, start: Size) -> Window {
  bank = Bank.new(dpi)
  var waves = Band.new(bank), window = Window.new()
  for left in 0..start + bank.window() by run_size {
    var rows = List.filled(bank.ring_size(), [u16(0); run_size])
    for y in 0..bank.window() {
      for x in left..min(left + run_size, width) { rows[y][x - left] = band[y * width + x] }
    }

    waves.add(bank, left, rows, 0, [])
  }

  window.start(bank, waves, start)
  for slant in 2..=max_slant { window.add_slant(bank, waves, slant) }
  window
}

// Returns a window's height of rows that strain the limit on strengths. Stripes have all of their
// energy in the bank, so they come closest to it. A lone pixel tries one column's weight, and white
// or faint stripes on white try the rounding.
pub fn straining_band(seed: Int, window: Size, width: Size) -> List<u16> {
  var rng = random.new(seed)
  (count, slant) = (34.0 * rng.float(), 14.0 * rng.float() - 7.0)
  (kind, spot) = (rng.below(5), rng.below(window * width))
  List.filled_by(window * width, i => match kind {
    0 => u16(rng.below(65_536))
    1 => if i == spot { u16(65_535) } else { u16(0) }
    2 => u16(65_535 - Int(i == spot))
    else => {
      cycles = (count * F64(i % width) + slant * F64(i / width)) / F64(window)
      depth = if kind == 3 { 32_767.0 } else { 1.0 }
      u16((65_534.0 - depth * (1.0 - (tau * cycles).cos())).to_int_clamped(0, 65_535))
    }
  })
}

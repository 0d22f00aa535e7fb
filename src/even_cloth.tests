// Even cloth matches nothing, however its X-ray is marked by noise, pixels, bars or a seam.
import math { tau }
import random
import ./alignment { Demands }
import ./canvas { Canvas }
import ./cloth { Painting, Yarn }
import ./grid { Dpi }
import ./helpers { canvas_of, drawn, in_gaps, strip_of }
import ./matching { find, painting_on_roll, placings, usual }

// A strip of even threads. Its lengths are in centimeters.
data Strip {
  per_cm: F64,
  shape: Shape = :round(1.0),
  phase: F64 = 0.0,  // How much of a thread has gone by at its left edge.
  seam: Seam = Seam { start: 0.0, width: 0.0, slack: 0.0 },
  bars: Bars? = none,
  dpi: Dpi = 200,
  width: Int = 20,
}

// Each number is a share of the spacing. Only the flat threads are averaged over each pixel.
type Shape = round(share: F64) | sharp(share: F64) | flat(gap: F64) | sawtooth | wavy

// It has fewer threads than the rest, by this share.
data Seam { start: F64, width: F64, slack: F64 }

// A bar brightens the cloth by its glare, or else hides it.
data Bars { width: F64, pitch: F64, shift: F64 = 0.0, glare: F64? = none }

fn Strip.scanned(self) -> Canvas { strip_of(@dpi, x => @gray_at(x), @width) }

fn Strip.gray_at(self, x: F64) -> F64 {
  cloth = @cloth_at(x)
  bars = @bars else return cloth
  across = x + bars.shift
  if across - bars.pitch * (across / bars.pitch).floor() >= bars.width { return cloth }
  if bars.glare is some(glare) { cloth + glare } else { 200.0 }
}

fn Strip.cloth_at(self, x: F64) -> F64 {
  passed = @per_cm * (x - @seam.slack * (x - @seam.start).clamp(0.0, @seam.width)) + @phase
  match @shape {
    :round(share) => {
      from_middle = (passed - passed.round()) * 2.0 / share
      60.0 + 100.0 * max(1.0 - from_middle * from_middle, 0.0).sqrt()
    }
    :sharp(share) => if passed - passed.floor() < share { 160.0 } else { 60.0 }
    :flat(gap) => 60.0 + 100.0 * in_gaps(passed, @per_cm * 2.54 / F64(@dpi), gap)
    :sawtooth => 60.0 + 100.0 * (passed - passed.floor())
    :wavy => 120.0 + 25.0 * (tau * passed).cos() + 8.0 * (2.0 * tau * passed).cos()
  }
}

fn expect_no_match(first: Strip, second: Strip) {
  expect placings(find([first.scanned(), second.scanned()], usual)) == []
}

// With itself, an image shares even its noise, and the ripple from how its threads meet the pixels.
fn expect_no_bands(even: Canvas, min_overlap: Size = 40) {
  expect placings(find([even, even], Demands { min_overlap, min_score: 0.0 })) == []
}

type ThreadCount = Int where 50 <= it <= 300  // In 10 cm.

fn noisy_painting(count: ThreadCount, seed: u16, noise: u8) -> Canvas {
  warp = Yarn { per_cm: F64(count) / 10.0, seed: 1, band_depth: 0.0 }
  clean = Painting { ..painting_on_roll(0.0, 12.0, seed), warp }.x_ray(200)
  var rng = random.new(seed)
  image = drawn(clean.width, clean.height, (x, y) => {
    F64(clean.pixels[y * clean.width + x]) + 40.0 * F64(noise) * rng.normal()
  })

  canvas_of(image, 200)
}

test "an X-ray of even cloth doesn't even match itself" (count: ThreadCount, seed: u16, noise: u8) {
  expect_no_bands(noisy_painting(count, seed, noise))
}

test "noise in an X-ray of even cloth isn't taken for bands" {
  expect_no_bands(noisy_painting(81, 40, 47))
}

test "even threads that are about three pixels apart don't match" {
  first = Strip { per_cm: 26.05, shape: :round(0.7) }
  expect_no_match(first, Strip { ..first, phase: 0.4 })
}

// Coarse pixels make the deepest ripple, when the threads are nearly a whole number of them apart.
fn rippling_count(edit rng: random.Rng, pixels_per_cm: F64, pixels_apart: F64) -> F64 {
  (pixels_per_cm + 4.0 * rng.float() - 2.0) / pixels_apart
}

test "even threads of any shape have no bands, however they meet the pixels" (seed: Int) {
  set_time_limit(120s)
  var rng = random.new(seed)
  for i in 0..9 {
    dpi = 200 + rng.below(1 << rng.between(5, 9))
    pixels_per_cm = F64(dpi) / 2.54
    pixels_apart = (pixels_per_cm / (5.0 + 25.0 * rng.float())).round()
    per_cm = rippling_count(edit rng, pixels_per_cm, pixels_apart)
    (share, phase) = (0.3 + 0.6 * rng.float(), rng.float())
    shape = [Shape.round(share), :sharp(share), :sawtooth][i % 3]

    // README.md gives it as a limit that gaps which can fall between the pixels may pass for bands.
    if shape is :sharp(_) and (1.0 - share) * pixels_per_cm / per_cm < 1.0 { continue }
    expect_no_bands(Strip { per_cm, shape, phase, dpi }.scanned())
  }
}

test "even threads have no bands, though their gaps keep falling between the pixels" {
  (per_cm, phase) = (16.618_167_321_517_2, each(0.1, 0.11, 0.15))
  expect_no_bands(Strip { per_cm, shape: :sharp(0.879_692_54), phase, dpi: 214 }.scanned())
}

test "even threads with one seam have no bands, however they meet the pixels" (seed: Int) {
  set_time_limit(120s)
  var rng = random.new(seed)
  dpi = 200 + rng.below(1 << rng.between(0, 7))
  pixels_per_cm = F64(dpi) / 2.54
  pixels_apart = (pixels_per_cm / 28.0).ceil() + F64(rng.below(1 << rng.below(4)))
  per_cm = rippling_count(edit rng, pixels_per_cm, pixels_apart)
  seam = Seam {
    start: 18.0 * rng.float(),
    width: 2.0 * rng.float(),
    slack: 0.16 * rng.float() - 0.04,
  }

  (kind, gap) = (rng.below(3), 0.1 + 0.4 * rng.float())
  shape = [Shape.round(1.0 - gap), :flat(gap), :wavy][kind]
  expect_no_bands(Strip { per_cm, shape, seam, dpi }.scanned(), min_overlap: 20)
}

test "a ripple that keeps step with the points isn't bands, even across a meter" {
  seam = Seam { start: 30.0, width: each(0.0, 3.0), slack: 0.08 }
  expect_no_bands(Strip { per_cm: 25.8, shape: :flat(each(0.1, 0.2)), seam, width: 100 }.scanned())
}

test "even canvases behind the same bars don't match" {
  bars = Bars { width: 0.8, pitch: 2.0 }
  first = Strip { per_cm: 12.7, bars }
  expect_no_match(first, Strip { ..first, phase: 0.5, bars: Bars { ..bars, shift: 0.5 } })
}

// README.md rules out bars every 1.5 cm or less, and bars under 7 mm wide.
test "even threads have no bands, wherever wide bars hide or brighten them" (seed: Int) {
  set_time_limit(120s)
  var rng = random.new(seed)
  for _ in 0..9 {
    (per_cm, width, shift) = (5.0 + 25.0 * rng.float(), 1.0 + rng.float(), 5.0 * rng.float())
    (pitch, glare, is_opaque) = (width + 1.25 + rng.float(), 800.0 * rng.float(), rng.below(2) == 0)
    bars = Bars { width, pitch, shift, glare: if is_opaque { none } else { glare } }
    expect_no_bands(Strip { per_cm, bars }.scanned())
  }
}

test "even threads have no bands behind bars that come just over 1.5 cm apart" (seed: Int) {
  var rng = random.new(seed)
  (per_cm, shift) = (5.0 + 25.0 * rng.float(), 5.0 * rng.float())
  bars = Bars { width: 0.7 + 0.5 * rng.float(), pitch: 1.51 + 0.75 * rng.float(), shift }
  expect_no_bands(Strip { per_cm, bars }.scanned())
}

// Simulates X-rays of paintings on handwoven cloth, for the samples and the tests. Lengths are in
// centimeters.
import math { tau }
import random
import ./grid { Dpi }
import ./image { Image }

// The threads that run one way in a simulated cloth.
pub data Yarn {
  per_cm: F64,
  seed: Int,               // Yarns with the same seed have the same bands.
  band_depth: F64 = 0.06,  // The most that a band's spacing differs from the mean, as a share.
}

// A painting on a piece of a roll. Its warp is vertical, and runs along the roll.
pub data Painting {
  warp: Yarn,
  weft: Yarn,
  width: F64,
  height: F64,
  left: F64 = 0.0,          // How far it was cut from the roll's left edge.
  skew_degrees: F64 = 0.0,  // How far clockwise the cloth was turned, about the middle.
  thick_paint: List<Disc> = [],
}

// A patch of lead white, which hides the cloth.
pub data Disc { x: F64, y: F64, radius: F64 }

const band_width = 1.1
const samples_per_cm = 2000.0

pub fn Painting.x_ray(self, dpi: Dpi) -> Image {
  pixel_size = 2.54 / F64(dpi)
  (width, height) = (whole(@width / pixel_size), whole(@height / pixel_size))
  (sin, cos) = (@skew_degrees.to_radians().sin(), @skew_degrees.to_radians().cos())
  reach = @width.hypot(@height) / 2.0 + 1.0
  warp = @warp.shadows(@left + @width / 2.0 - reach, 2.0 * reach)
  weft = @weft.shadows(@height / 2.0 - reach, 2.0 * reach)

  var pixels = List.filled(width * height, u16(0))
  pixels.parallel_chunks(width, (first, edit row) => {
    var grain = random.stream(@weft.seed, first)
    y = (F64(first / width) + 0.5) * pixel_size
    for column, edit pixel in row {
      x = (F64(column) + 0.5) * pixel_size
      (right, down) = (x - @width / 2.0, y - @height / 2.0)
      across = warp[whole((reach + right * cos + down * sin) * samples_per_cm)]
      along = weft[whole((reach + down * cos - right * sin) * samples_per_cm)]
      paint = smooth_noise(@weft.seed + 1, x * 1.3 + y) * smooth_noise(@weft.seed + 2, y * 1.7 - x)
      is_hidden = @thick_paint.any(disc => (x - disc.x).hypot(y - disc.y) < disc.radius)
      shadow = if is_hidden { 20.0 } else { across + 0.8 * along + 0.3 * across * along }
      pixel = u16(whole(1000.0 * (28.0 + shadow + 10.0 * paint + 4.0 * grain.float())))
    }
  })

  Image { width, height, pixels }
}

// Returns how much the threads block X-rays, from -1 to 1, at each sample of a stretch of cloth.
fn Yarn.shadows(self, start: F64, length: F64) -> List<F64> {
  var shadows = List<F64>(), threads_passed = 0.0
  for i in 0..whole(length * samples_per_cm) {
    band = smooth_noise(@seed, (start + F64(i) / samples_per_cm) / band_width)
    threads_passed += @per_cm / (1.0 + @band_depth * band) / samples_per_cm
    shadows.push(0.8 * (tau * threads_passed).cos() - 0.2 * (2.0 * tau * threads_passed).cos())
  }

  shadows
}

// Glides from one random value between -1 and 1 to another at each whole number.
fn smooth_noise(seed: Int, at: F64) -> F64 {
  knot = whole(at.floor())
  t = at - at.floor()
  (from, to) = (knot_value(seed, knot), knot_value(seed, knot + 1))
  from + (to - from) * t * t * (3.0 - 2.0 * t)
}

fn knot_value(seed: Int, knot: Int) -> F64 {
  var rng = random.stream(seed, knot)
  2.0 * rng.float() - 1.0
}

fn whole(x: F64) -> Int {
  x.round().to_int() else panic("a painting's measurements are finite")
}

// The harbor and the portrait were cut from one roll, 6 cm apart, and the portrait is upside down
// on it. The tulips have the same thread count but another roll's bands, and the copy has no bands.
pub fn samples() -> List<(Text, Painting)> {
  warp = Yarn { per_cm: 14.0, seed: 10 }
  harbor = Painting {
    warp,
    weft: Yarn { per_cm: 12.0, seed: 20 },
    width: 30.0,
    height: 20.0,
    thick_paint: [Disc { x: 22.0, y: 5.0, radius: 3.0 }],
  }

  portrait = Painting {
    warp,
    weft: Yarn { per_cm: 12.0, seed: 30 },
    width: 22.0,
    height: 28.0,
    left: 10.0,
    skew_degrees: 181.0,
    thick_paint: [Disc { x: 11.0, y: 9.0, radius: 4.5 }, Disc { x: 8.0, y: 22.0, radius: 2.0 }],
  }

  tulips = Painting {
    warp: Yarn { per_cm: 14.0, seed: 40 },
    weft: Yarn { per_cm: 12.0, seed: 50 },
    width: 20.0,
    height: 24.0,
  }

  machine_made = Painting {
    warp: Yarn { per_cm: 14.0, seed: 60, band_depth: 0.0 },
    weft: Yarn { per_cm: 12.0, seed: 70, band_depth: 0.0 },
    width: 24.0,
    height: 16.0,
  }

  [("harbor", harbor), ("portrait", portrait), ("tulips", tulips), ("copy", machine_made)]
}

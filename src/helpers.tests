// Images for the tests, which are made and turned with none of the program's own code.
import random
import ./image { Image }

pub fn drawn(width: Size, height: Size, gray: fn(Int, Int) -> F64) -> Image {
  pixels = List.filled_by(
    width * height,
    i => u16(gray(i % width, i / width).round().to_int_clamped(0, 65_535)),
  )

  Image { width, height, pixels }
}

// Turns the image a quarter turn clockwise.
pub fn turned(image: Image) -> Image {
  drawn(image.height, image.width, (x, y) => {
    F64(image.pixels[(image.height - 1 - x) * image.width + y])
  })
}

// Flips the image from left to right.
pub fn mirrored(image: Image) -> Image {
  drawn(image.width, image.height, (x, y) => F64(image.pixels[(y + 1) * image.width - 1 - x]))
}

// Returns the gray that each pixel gets from a set of threads, about 6 pixels apart. Unlike the
// samples', each thread has its own thickness, and each gap is about 10% off its band's spacing.
pub fn irregular_threads(seed: Int, pixels: Size) -> List<F64> {
  var rng = random.new(seed), grays = List.filled(pixels, 0.0), middle = 0.0, band = 0.0
  while middle < F64(pixels) {
    thickness = 20.0 + 40.0 * rng.float()
    pixel = middle.to_int_clamped()
    for x in max(pixel - 6, 0)..min(pixel + 7, pixels) {
      grays[x] += thickness * (-(F64(x) - middle).powi(2) / 5.6).exp()
    }

    band = 0.93 * band + 0.012 * rng.normal()
    middle += 6.0 * (1.0 + band + 0.1 * rng.normal())
  }

  grays
}

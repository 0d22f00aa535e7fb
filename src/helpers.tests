// Images for the tests, which are made and turned with none of the program's own code.
import ./image { Image }

pub fn drawn(width: Size, height: Size, gray: fn(Int, Int) -> F64) -> Image {
  pixels = List.filled_by(
    width * height,
    i => u16(gray(i % width, i / width).round().to_int_clamped(0, 65_535)),
  )

  Image { width, height, pixels }
}

// Turns the image a quarter turn clockwise.
pub fn turned(image: Image) -> Image {
  drawn(image.height, image.width, (x, y) => {
    F64(image.pixels[(image.height - 1 - x) * image.width + y])
  })
}

// Flips the image from left to right.
pub fn mirrored(image: Image) -> Image {
  drawn(image.width, image.height, (x, y) => F64(image.pixels[(y + 1) * image.width - 1 - x]))
}

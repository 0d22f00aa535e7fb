// A gray image in memory.

// The pixels go row by row from the top left. Their scale doesn't matter, and nor does whether
// threads are lighter or darker than the gaps between them.
pub data Image { width: Size, height: Size, pixels: List<u16> } where pixels.size == width * height

// This many pixels fill a cache line, so a block of columns uses all of each line that it reads.
const block_width = 32

// Returns the image with its rows and columns exchanged.
pub fn Image.transposed(self) -> Image {
  var pixels = List.filled(@pixels.size, u16(0))
  if @height > 0 {
    pixels.parallel_chunks(block_width * @height, (first, edit block) => {
      (left, columns) = (first / @height, block.size / @height)
      for y in 0..@height {
        at = y * @width + left
        @pixels.prefetch(at + 8 * @width)
        for x, pixel in @pixels[at..at + columns] { block[x * @height + y] = pixel }
      }
    })
  }

  Image { width: @height, height: @width, pixels }
}

test "transposing moves each pixel from (x, y) to (y, x)" {
  (width, height) = (each(0, 1, 32, 71), each(0, 1, 40))
  image = Image { width, height, pixels: List.filled_by(width * height, i => u16(i)) }
  pixels = List.filled_by(width * height, i => u16(i % height * width + i / height))
  expect image.transposed() == Image { width: height, height: width, pixels }
}

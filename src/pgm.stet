// Reads and writes binary PGM images, of 8 or 16 bits a pixel.
//
// A file has "P5", the width, the height and the value of white, with blanks or comments between
// them. After one more blank come the pixels. If white is above 255, each is two bytes, high first.
must not panic

import ./image { Image }

pub table Damaged | message: Str {
  not_pgm         | "it isn't a binary PGM (P5) image"
  bad_header      | "its PGM header is damaged"
  truncated       | "it ends before its last pixel"
  trailing_bytes  | "it has more data after its last pixel"
}

const blank = ascii_set(" \t\r\n")
const digit = ascii_set("0123456789")
const line_end = ascii_set("\r\n")

// The pixels go row by row from the top left, and begin `start` bytes into the file.
pub data Header { width: Size, height: Size, pixel_bytes: PixelBytes, start: Size }

// Where the last pixel ends.
pub spec fn Header.end(self) -> Int { @start + @width * @height * @pixel_bytes }

pub type PixelBytes = Int where 1 <= it <= 2

// The format has no limit, but without one, a comment that never ends would fill the memory.
pub const max_header_bytes = 1 << 20

// Reads the header, from a whole file or from at least its first `max_header_bytes`.
pub fn header_of(first_bytes: [u8], file_size: Size) -> Header fails Damaged {
  // The pixels fill the rest of the file exactly.
  claim if succeeds {
    result.start + result.width * result.height * result.pixel_bytes == file_size
  }

  claim never panics

  head = first_bytes.first_items(max_header_bytes)
  after_magic = head.strip_prefix("P5") else fail :not_pgm
  (width, after_width) = read_number(after_magic)
  (height, after_height) = read_number(after_width)
  (white, after_white) = read_number(after_height)
  if after_white.is_empty() and head.size == max_header_bytes { fail :bad_header }
  separator = after_white.first() else fail :truncated
  if white > 65_535 or not blank.has(separator) { fail :bad_header }

  // The size is checked against the file before any memory is set aside for it.
  start = head.size - after_white.size + 1
  body_size = file_size - start
  pixel_bytes = if white > 255 { 2 } else { 1 }
  count = width.checked_mul(height) else fail :truncated
  if count > body_size / pixel_bytes { fail :truncated }
  if count * pixel_bytes < body_size { fail :trailing_bytes }

  Header { width, height, pixel_bytes, start }
}

// Returns the header's next number, which is never 0, and the bytes after it.
fn read_number(header: [u8]) -> (Size, [u8]) fails Damaged {
  var rest = header[header.skip(0, blank)..]
  while rest.starts_with("#") {
    end = rest.find_in(line_end) else fail :bad_header
    rest = rest[rest.skip(end, blank)..]
  }

  end = rest.skip(0, digit)
  number = rest[..end].parse_digits(10) else fail :bad_header
  size = Size.of(number) else fail :bad_header
  if size == 0 or rest.size == header.size { fail :bad_header }
  (size, rest[end..])
}

// If this is false, every file that starts with these bytes is damaged, and in the same way.
pub fn could_start_image(first_bytes: [u8]) -> Bool {
  if first_bytes.size < max_header_bytes { return true }
  _ = header_of(first_bytes, first_bytes.size) catch damage { return damage is :truncated }
  true
}

// Always writes 16 bits a pixel.
pub fn encode(image: Image) -> List<u8> {
  var file = "P5\n{image.width} {image.height}\n65535\n".into_bytes()
  for pixel in image.pixels { file.put_be16(pixel) }
  file
}

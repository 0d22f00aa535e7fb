// Reads and writes binary PGM images, of 8 or 16 bits a pixel.
//
// A file has "P5", the width, the height and the value of white, with blanks or comments between
// them. After one more blank come the pixels. If white is above 255, each is two bytes, high first.
must not panic

import ./image { Image }

pub table Damaged | message: Str {
  not_pgm         | "it isn't a binary PGM (P5) image"
  bad_header      | "its PGM header is damaged"
  truncated       | "it ends before its last pixel"
  trailing_bytes  | "it has more data after its last pixel"
}

const blank = ascii_set(" \t\r\n")
const digit = ascii_set("0123456789")
const line_end = ascii_set("\r\n")

// The pixels go row by row from the top left, and begin `start` bytes into the file.
pub data Layout { width: Size, height: Size, pixel_bytes: PixelBytes, start: Size }

// Where the last pixel ends.
pub spec fn Layout.end(self) -> Int { @start + @width * @height * @pixel_bytes }

pub type PixelBytes = Int where 1 <= it <= 2

// Reads the header, from the first bytes of a file or from all of it.
pub fn layout(header: [u8], file_size: Size) -> Layout fails Damaged {
  // The pixels fill the rest of the file exactly.
  claim if succeeds {
    result.start + result.width * result.height * result.pixel_bytes == file_size
  }

  claim never panics

  after_magic = header.strip_prefix("P5") else fail :not_pgm
  (width, after_width) = read_number(after_magic)
  (height, after_height) = read_number(after_width)
  (white, after_white) = read_number(after_height)
  separator = after_white.first() else fail :truncated
  if white > 65_535 or not blank.has(separator) { fail :bad_header }

  // The size is checked against the file before any memory is set aside for it.
  start = header.size - after_white.size + 1
  body_size = file_size - start
  pixel_bytes = if white > 255 { 2 } else { 1 }
  count = width.checked_mul(height) else fail :truncated
  if count > body_size / pixel_bytes { fail :truncated }
  if count * pixel_bytes < body_size { fail :trailing_bytes }

  Layout { width, height, pixel_bytes, start }
}

// Returns the header's next number, which is never 0, and the bytes after it.
fn read_number(header: [u8]) -> (Size, [u8]) fails Damaged {
  var rest = header[header.skip(0, blank)..]
  while rest.starts_with("#") {
    end = rest.find_in(line_end) else fail :bad_header
    rest = rest[rest.skip(end, blank)..]
  }

  end = rest.skip(0, digit)
  number = rest[..end].parse_digits(10) else fail :bad_header
  size = Size.of(number) else fail :bad_header
  if size == 0 or rest.size == header.size { fail :bad_header }
  (size, rest[end..])
}

// Whether a file's header could go on past these first bytes. If not, they decide its layout.
pub fn may_be_all_header(start: [u8]) -> Bool {
  fields = start.strip_prefix("P5") else return start.size < 2
  var is_comment = false
  for byte in fields {
    is_comment = byte == '#' or (is_comment and not line_end.has(byte))
    if not (is_comment or blank.has(byte) or digit.has(byte)) { return false }
  }

  true
}

// Always writes 16 bits a pixel.
pub fn encode(image: Image) -> List<u8> {
  var file = "P5\n{image.width} {image.height}\n65535\n".into_bytes()
  for pixel in image.pixels { file.put_be16(pixel) }
  file
}

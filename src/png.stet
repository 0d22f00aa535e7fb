// Writes PNG images that have a palette, a piece at a time. They aren't compressed.
import crc

pub type Color = [u8; 3]

// Each pixel is a position in the palette.
pub data Picture { width: Size, height: Size, pixels: List<u8> }
  where width > 0 and height > 0 and pixels.size == width * height

// Each of a picture's pixels is written as a square with this side.
const enlargement = 4

const signature: [u8] = [0x89, 'P', 'N', 'G', '\r', '\n', 0x1a, '\n']
const zlib_header: [u8] = [0x78, 0x01]
const max_block_size = 65_535

pub fn write<E>(picture: Picture, palette: [Color], add: fn([u8]) fails E) {
  (width, height) = (picture.width * enlargement, picture.height * enlargement)
  var header = List<u8>(), colors = List<u8>()
  header.put_be32(u32(width))
  header.put_be32(u32(height))
  header.extend([8, 3, 0, 0, 0])  // A byte for each pixel, a palette, and no interlacing.
  for color in palette { colors.extend(color) }
  add(concat([signature, chunk("IHDR", header), chunk("PLTE", colors)]))

  var line = List.filled(1 + width, u8(0))  // Its first byte says that it isn't filtered.
  var data = ImageData { unwritten: zlib_header, bytes_left: line.size * height }
  for row in picture.pixels.chunks(picture.width) {
    enlarge(row, edit line[1..])
    sums = Adler.of(line)
    for _ in 0..enlargement {
      data.adler = data.adler.followed_by(sums)
      data.extend(line, add)
    }
  }

  add(concat([data.finish(), chunk("IEND", [])]))
}

simd fn enlarge(row: [u8], edit line: [u8]) {
  require line.size == enlargement * row.size

  for x, pixel in row { line.store_le32(enlargement * x, u32(pixel) * 0x0101_0101) }
}

fn chunk(kind: [u8], contents: [u8]) -> List<u8> {
  checksum = crc.crc32(crc.crc32(0, kind), contents)
  concat([u32(contents.size).be_bytes(), kind, contents, checksum.be_bytes()])
}

// A zlib stream of stored blocks. Each has its own IDAT chunk, since one can only hold 2 GB.
type ImageData {
  unwritten: List<u8>,
  adler: Adler = Adler {},
  bytes_left: Size,
  left_in_block: Size = 0,
}

fn ImageData.extend<E>(edit self, bytes: [u8], add: fn([u8]) fails E) {
  var rest = bytes
  while not rest.is_empty() {
    if @left_in_block == 0 { @start_block(add) }
    size = min(rest.size, @left_in_block)
    @unwritten.extend(rest[..size])
    (@left_in_block, rest) = (@left_in_block - size, rest[size..])
  }
}

fn ImageData.start_block<E>(edit self, add: fn([u8]) fails E) {
  add(chunk("IDAT", @unwritten))
  @unwritten.clear()

  @left_in_block = min(@bytes_left, max_block_size)
  @bytes_left -= @left_in_block
  @unwritten.push(if @bytes_left == 0 { 1 } else { 0 })
  @unwritten.put_le16(u16(@left_in_block))
  @unwritten.put_le16(~u16(@left_in_block))
}

// Returns the last chunk.
fn ImageData.finish(take self) -> List<u8> {
  var rest = take @unwritten
  rest.put_be32(@adler.checksum())
  chunk("IDAT", rest)
}

// The sums behind Adler-32, in a form that lets a repeated line be added up just once. `weighted`
// counts the last byte once, the one before it twice, and so on.
data Adler { size: Int = 0, total: Int = 0, weighted: Int = 0 }

const adler_modulus = 65_521

simd fn Adler.of(bytes: [u8]) -> Adler {
  var sums = Adler {}
  for piece in bytes.chunks(4096) {
    var total: u32 = 0, weighted: u32 = 0  // A piece is too short to overflow them.
    for i, byte in piece {
      total +%= u32(byte)
      weighted +%= u32(byte) *% u32.wrap(piece.size - i)
    }

    sums = sums.followed_by(Adler { size: piece.size, total, weighted })
  }

  sums
}

fn Adler.followed_by(self, next: Adler) -> Adler {
  Adler {
    size: (@size + next.size) % adler_modulus,
    total: (@total + next.total) % adler_modulus,
    weighted: (@weighted + @total * next.size + next.weighted) % adler_modulus,
  }
}

fn Adler.checksum(self) -> u32 {
  u32((@weighted + @size) % adler_modulus * 65_536 + (@total + 1) % adler_modulus)
}

// test/exports.py reads whole pictures back, with another program's zlib.
expect Adler.of("Wikipedia").checksum() == 0x11e6_0398
expect chunk("IEND", []) == [0, 0, 0, 0, 'I', 'E', 'N', 'D', 0xae, 0x42, 0x60, 0x82]

// Writes PNG images that have a palette. They're small, so they aren't compressed.
import crc

pub type Color = [u8; 3]

// Each pixel is a position in the palette.
pub data Picture { width: Size, height: Size, pixels: List<u8> }
  where width > 0 and height > 0 and pixels.size == width * height

const signature: [u8] = [0x89, 'P', 'N', 'G', '\r', '\n', 0x1a, '\n']
const max_block_size = 65_535

pub fn encode(picture: Picture, palette: [Color]) -> List<u8> {
  var header = List<u8>(), colors = List<u8>(), rows = List<u8>()
  header.put_be32(u32(picture.width))
  header.put_be32(u32(picture.height))
  header.extend([8, 3, 0, 0, 0])  // A byte for each pixel, a palette, and no interlacing.
  for color in palette { colors.extend(color) }
  for row in picture.pixels.chunks(picture.width) {
    rows.push(0)  // The row isn't filtered.
    rows.extend(row)
  }

  concat([
    signature,
    chunk("IHDR", header),
    chunk("PLTE", colors),
    chunk("IDAT", zlib_stored(rows)),
    chunk("IEND", []),
  ])
}

fn chunk(kind: [u8], contents: [u8]) -> List<u8> {
  checksum = crc.crc32(crc.crc32(0, kind), contents)
  concat([u32(contents.size).be_bytes(), kind, contents, checksum.be_bytes()])
}

fn zlib_stored(contents: [u8]) -> List<u8> {
  var stream: List<u8> = [0x78, 0x01]
  for start in 0..contents.size by max_block_size {
    end = min(start + max_block_size, contents.size)
    stream.push(if end == contents.size { 1 } else { 0 })
    stream.put_le16(u16(end - start))
    stream.put_le16(~u16(end - start))
    stream.extend(contents[start..end])
  }

  stream.put_be32(adler32(contents))
  stream
}

fn adler32(contents: [u8]) -> u32 {
  var low = 1, high = 0
  for byte in contents {
    low = (low + byte) % 65_521
    high = (high + low) % 65_521
  }

  u32(high * 65_536 + low)
}

// test/exports.py reads whole pictures back, with another program's zlib.
expect adler32("Wikipedia") == 0x11e6_0398
expect chunk("IEND", []) == [0, 0, 0, 0, 'I', 'E', 'N', 'D', 0xae, 0x42, 0x60, 0x82]

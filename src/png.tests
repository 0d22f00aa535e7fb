import random

// Builds the whole file in memory, a byte at a time.
fn plain_file(picture: Picture, palette: [Color]) -> List<u8> {
  (width, height) = (4 * picture.width, 4 * picture.height)
  var rows = List<u8>()
  for y in 0..height {
    rows.push(0)
    for x in 0..width { rows.push(picture.pixels[y / 4 * picture.width + x / 4]) }
  }

  var pieces: List<List<u8>> = [[0x78, 0x01]]
  for start in 0..rows.size by 65_535 {
    end = min(start + 65_535, rows.size)
    var block = List<u8>()
    block.push(if end == rows.size { 1 } else { 0 })
    block.put_le16(u16(end - start))
    block.put_le16(~u16(end - start))
    block.extend(rows[start..end])
    pieces.push(block)
  }

  var low = 1, high = 0
  for byte in rows {
    low = (low + byte) % 65_521
    high = (high + low) % 65_521
  }

  pieces[pieces.size - 1].put_be32(u32(high * 65_536 + low))
  concat([
    signature,
    chunk("IHDR", concat([u32(width).be_bytes(), u32(height).be_bytes(), [8, 3, 0, 0, 0]])),
    chunk("PLTE", palette.flat_map(color => copy color[..])),
    pieces.flat_map(piece => chunk("IDAT", piece)),
    chunk("IEND", []),
  ])
}

// The third fills exactly four blocks, and the last has lines that are longer than a block.
test "a file is the plain version's" {
  (width, height) = each((1, 1), (70, 65), (64, 255), (17_000, 2))
  var rng = random.new(1), file = List<u8>()
  is_white = each(false, true)
  pixels = List.filled_by(width * height, _ => if is_white { u8(255) } else { u8(rng.below(256)) })
  palette: List<Color> = [[1, 2, 3], [4, 5, 6]]
  write(Picture { width, height, pixels }, palette, bytes => file.extend(bytes))
  expect file == plain_file(Picture { width, height, pixels }, palette)
}

data SeenEnough {}

// Returns the first megabyte or so of a blank picture's file, or all of a shorter one.
fn start_of_file(width: Size, height: Size) -> List<u8> {
  var file = List<u8>()
  picture = Picture { width, height, pixels: List.filled(width * height, u8(0)) }
  write(picture, [[1, 2, 3]], bytes => {
    file.extend(bytes)
    if file.size > 1 << 20 { fail SeenEnough {} }
  }) catch SeenEnough(_) {}

  file
}

test "a picture of over 4 GB can be written" { expect start_of_file(16_400, 16_400).size > 1 << 20 }

type Side = Int where 1 <= it <= 2000

test "no chunk grows with the picture, so none can be too long for the format" (
  width: Side,
  height: Side,
) {
  file = start_of_file(10 * width, height)
  var at = signature.size
  while file.be32(at) is some(size) {
    expect size < 66_000
    at += 12 + Int(size)
  }
}

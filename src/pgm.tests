fn file(header: Str, body: [u8]) -> List<u8> { concat([header, body]) }

// Finds the pixels where the header says that they are.
fn decode(file: [u8]) -> Image fails Damaged {
  found = header_of(file, file.size)
  body = file[found.start..]
  pixels = List.filled_by(found.width * found.height, i => {
    if found.pixel_bytes == 1 { u16(body[i]) } else { body.load_be16(2 * i) }
  })

  Image { width: found.width, height: found.height, pixels }
}

test "8-bit and 16-bit pixels" {
  expect decode(file("P5 3 2 255\n", [0, 1, 2, 3, 4, 255]))
    == Image { width: 3, height: 2, pixels: [0, 1, 2, 3, 4, 255] }
  expect decode(file("P5 1 2 256\n", [1, 0, 0, 7]))
    == Image { width: 1, height: 2, pixels: [256, 7] }
  expect decode(file("P5 1 1 65535\n", [255, 254])).pixels == [65_534]
}

test "comments are skipped, but pixels that look like blanks or comments aren't" {
  expect decode(file("P5\r\n# scanned\r\n#twice\n3# wide\n\t1\n255\n", "\n# ")).pixels
    == [10, 35, 32]
}

test "other formats are refused" {
  expect decode(each("", "P2 1 1 255\n0", "P6 1 1 255\nabc", "II*")) fails :not_pgm
}

test "a damaged header is refused" {
  header = each(
    "P5",
    "P51 1 255\n",
    "P5 0 1 255\n",
    "P5 1 -1 255\n",
    "P5 1 1 0\n",
    "P5 1 1 65536\n",
    "P5 1 1 255x",
    "P5 1 1 # no end",
    "P5 99999999999999999999 1 255\n",
  )

  expect decode(file(header, "a")) fails :bad_header
}

test "the pixels have to fill the rest of the file exactly" {
  expect decode("P5 2 2 255") fails :truncated
  expect decode("P5 2 2 255\nabc") fails :truncated
  expect decode("P5 2 1 256\nabc") fails :truncated
  expect decode("P5 4294967296 4294967296 255\n") fails :truncated
  expect decode("P5 2 2 255\nabcde") fails :trailing_bytes
  expect decode("P5 2 1 256\nabcde") fails :trailing_bytes
}

test "decoding undoes encoding" (first: u16, second: u16) {
  image = Image { width: 1, height: 2, pixels: [first, second] }
  expect decode(encode(image)) == image
}

fn outcome(header: [u8], file_size: Size) -> Text {
  "{header_of(header, file_size) catch damage { return damage.name }}"
}

// A comment puts the limit on a header at each place in the file.
test "once bytes can't start an image, the rest of the file doesn't change what's made of it" {
  rest = each("2 2 255\nabcd", "#a\r02 1 #\n256\n12xy", "2 1 00255\n#\nxy", "1 x", "2 2 255\nab")
  for room in 0..=rest.size {
    whole = concat(["P5 #", "-".repeat(max_header_bytes - 5 - room), "\n", rest])
    for end in max_header_bytes - 1..=whole.size {
      if not could_start_image(whole[..end]) {
        expect header_of(whole, whole.size) fails _
        expect outcome(whole[..end], end) == outcome(whole, whole.size)
      }
    }

    expect outcome(whole[..max_header_bytes], whole.size) == outcome(whole, whole.size)
    expect not could_start_image(concat([whole, "more"]))
  }
}

test "a header can be a megabyte long, and no longer" {
  comment = "-".repeat(1_048_576 - "P5 #\n1 1 255\n".size)
  expect decode("P5 #{comment}\n1 1 255\na").pixels == [97]
  expect decode("P5 #{comment}-\n1 1 255\na") fails :bad_header
}

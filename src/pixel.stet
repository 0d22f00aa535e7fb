// Pixels are kept as narrow as their file has them, so that more of them fit in the caches.

pub trait Pixel {
  size() -> Size  // In bytes.
  black() -> Self

  // Returns the pixel at a position in a file's bytes.
  at(bytes: [u8], position: Size) -> Self
  gray(self) -> u16
}

pub u8 is Pixel {
  inline fn size() -> Size { 1 }
  inline fn black() -> u8 { 0 }
  inline fn at(bytes: [u8], position: Size) -> u8 { bytes[position] }
  inline fn gray(self) -> u16 { self }
}

pub u16 is Pixel {
  inline fn size() -> Size { 2 }
  inline fn black() -> u16 { 0 }
  inline fn at(bytes: [u8], position: Size) -> u16 { bytes.load_be16(2 * position) }
  inline fn gray(self) -> u16 { self }
}

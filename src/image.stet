// A gray image in memory.

// The pixels go row by row from the top left. It doesn't matter whether threads are lighter or
// darker than the gaps between them.
pub data Image { width: Size, height: Size, pixels: List<u16> } where pixels.size == width * height

// A gray image in memory.

// The pixels go row by row from the top left. Their scale doesn't matter, and nor does whether
// threads are lighter or darker than the gaps between them.
pub data Image { width: Size, height: Size, pixels: List<u16> } where pixels.size == width * height

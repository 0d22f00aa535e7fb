part of scan

spec fn are_windows(starts: [Size]) -> Bool {
  starts.size > 0 and starts[starts.size - 1] <= 1 << 56 and grid.are_spread(starts)
}

// Each of its rows has this many bytes.
spec fn Block.has_columns(self, size: Int) -> Bool {
  (run_size - 1) * @stride + size <= @bytes.size
}

spec fn Found.fits(self, cell_count: Int) -> Bool {
  @cells.size == @peaks.size and every cell in @cells { cell < cell_count }
}

spec fn Scanner.is_sound<P: Pixel + Plain>(self) -> Bool {
  cell_count = @lefts.size * @tops.size
  are_windows(@lefts)
    and are_windows(@tops)
    and cell_count <= 1 << 56
    and @turned.size == @bank.ring_size()
    and (every strip in @strips { strip.size == @turned.size })
    and @row_bands.size == 2
    and (every band in @row_bands { band.fits(@bank) })
    and @column_bands.size == @lefts.size
    and (every band in @column_bands { band.fits(@bank) })
    and @vertical.fits(cell_count)
    and @horizontal.fits(cell_count)
    and @cells.has_size(cell_count)
    and @rows_done <= @tops.size
}

// It has measured every window that ends above this row.
spec fn Scanner.is_ready<P: Pixel + Plain>(self, row: Int) -> Bool {
  @is_sound() and (@rows_done == @tops.size or @tops[@rows_done] + @bank.window() > row)
}

spec fn Scanner.is_for<P: Pixel + Plain>(self, lefts: [Size], tops: [Size], dpi: Dpi) -> Bool {
  lefts.size > 0
    and @lefts.size == lefts.size
    and @tops.size == tops.size
    and @bank.window() == grid.window_size(dpi)
    and @strips.size * run_size < lefts[lefts.size - 1] - lefts[0] + @bank.window() + run_size
}

proof fn rows_are_in_file(header: Header, left: Int, top: Int, width: Int, rows: Int) {
  require left + width <= header.width, top + rows <= header.height

  spec size = header.pixel_bytes
  claim header.start + (top + rows - 1) * (header.width * size) + (left + width) * size
    <= header.end()
}

// Maps the spacing and tilt of an image's threads.
import parallel
import ./draft { Draft, StripeMap }
import ./grid { Dpi }
import ./median { is_median }
import ./reading { Reading, clear, clear_values }
import ./pgm { Header }
import ./scan { Cells, Stripes }

// The way that a set of threads runs.
pub type Direction = vertical | horizontal

// A cell for each window, row by row. A cell is none where there's no clear weave.
pub data ThreadMap { columns: Size, rows: Size, cells: List<Reading?> }
  where cells.size == columns * rows

// An image's finished maps, which come from `Draft.finish`. Both lie the same way as the image.
pub data Weave { vertical: ThreadMap, horizontal: ThreadMap }

// The image is narrower or shorter than two windows that overlap.
pub data TooSmall {}

// An image's file, and where its windows lie.
pub type Survey {
  pub readonly header: Header,
  pub readonly dpi: Dpi,
  lefts: List<Size>,
  tops: List<Size>,
}
  claim scan.can_measure(@header, @dpi, @lefts, @tops)

pub fn Survey.new(header: Header, dpi: Dpi) -> Survey {
  proved require header.end() <= 1 << 56
  claim never panics
  claim if succeeds { result.header == header }

  if min(header.width, header.height) < grid.window_size(dpi) { fail TooSmall {} }
  (lefts, tops) = (grid.window_starts(header.width, dpi), grid.window_starts(header.height, dpi))
  if lefts.is_empty() or tops.is_empty() { fail TooSmall {} }
  Survey { header, dpi, lefts, tops }
}

pub fn Survey.cell_count(self) -> Size { @lefts.size * @tops.size }

// A rectangle of cells, which one core measures.
pub data Tile { left: Size, top: Size, columns: Size, rows: Size }

pub spec fn Survey.has(self, tile: Tile) -> Bool {
  tile.columns > 0
    and tile.left + tile.columns <= @lefts.size
    and tile.rows > 0
    and tile.top + tile.rows <= @tops.size
}

// Both maps have a cell for each window.
pub spec fn Survey.fits(self, maps: Draft) -> Bool {
  maps.vertical.columns == maps.horizontal.columns == @lefts.size
    and maps.vertical.rows == maps.horizontal.rows == @tops.size
}

// A wider tile needs more memory, and a narrower one needs more reads and overlaps its neighbors
// more.
fn max_tile_width(header: Header) -> Size {
  if header.pixel_bytes == 1 { 8000 } else { 6000 }
}

// Cuts the map into tiles that this many cores can share equally, if it has the cells for that.
pub fn Survey.tiles(self, cores: Size) -> List<Tile> {
  require 1 <= cores <= 256

  claim every tile in result { @has(tile) }
  claim never panics

  (columns, rows) = (@lefts.size, @tops.size)
  across = min(@header.width.ceil_div(max_tile_width(@header)), columns)
  down = min(cores / cores.gcd(across), rows)
  List.filled_by(across * down, i => {
    (x, y) = (i % across, i / across)
    (left, top) = (cut(columns, across, x), cut(rows, down, y))
    Tile {
      left,
      top,
      columns: cut(columns, across, x + 1) - left,
      rows: cut(rows, down, y + 1) - top,
    }
  })
}

// Returns where a part starts, if a length is cut into nearly equal parts.
fn cut(length: Size, parts: Size, part: Size) -> Size {
  proved require 0 < parts <= length, part <= parts
  claim never panics
  claim result <= length and result == part * length / parts

  Size(i128(part) * length / parts)
}

// `read` fills its bytes from a place in the file.
pub fn Survey.measure<E>(self, tile: Tile, read: fn(Size, edit [u8]) fails E) -> Cells {
  proved require @has(tile)
  claim if succeeds { result.has_size(tile.columns * tile.rows) }

  prove tile.columns * tile.rows <= @lefts.size * @tops.size
  (lefts, tops) = (@lefts[tile.left..][..tile.columns], @tops[tile.top..][..tile.rows])
  scan.measure(@header, @dpi, lefts, tops, read)
}

// Measures a file that's in memory.
pub fn Survey.measure_all(self, file: [u8], cores: Size) -> Draft {
  require file.size == @header.start + @header.width * @header.height * @header.pixel_bytes
  require 1 <= cores <= 256

  proved require file.size == @header.end(), 1 <= cores <= 256

  tiles = @tiles(cores)
  @joined(tiles, parallel.map(tiles, tile => @measure_in_memory(file, tile)))
}

fn Survey.measure_in_memory(self, file: [u8], tile: Tile) -> Cells {
  proved require file.size == @header.end(), @has(tile)
  claim result.has_size(tile.columns * tile.rows)

  // Whatever the file holds, no read goes past its end, and measuring it doesn't crash.
  claim never panics except [reading.out_of_range]

  @measure(tile, (at, edit bytes) => bytes.copy_from(file[at..at + bytes.size]))
}

fn Survey.joined(self, tiles: [Tile], measured: [Cells]) -> Draft {
  proved require measured.size == tiles.size
  proved require every i, tile in tiles {
    @has(tile) and measured[i].has_size(tile.columns * tile.rows)
  }

  claim never panics

  var maps = @blank_draft()
  for i, tile in tiles { maps.paste(tile, measured[i]) }
  maps
}

pub fn Survey.blank_draft(self) -> Draft {
  claim never panics
  claim @fits(result)

  cells = List.filled<Stripes?>(@cell_count(), none)
  map = StripeMap { columns: @lefts.size, rows: @tops.size, cells }
  Draft { vertical: map, horizontal: map }
}

pub fn Weave.map(self, direction: Direction) -> read ThreadMap {
  match direction {
    :vertical => @vertical
    :horizontal => @horizontal
  }
}

pub fn ThreadMap.at(self, column: Size, row: Size) -> Reading? {
  require column < @columns, row < @rows

  @cells[row * @columns + column]
}

// The median spacing and the median tilt of a map's clear cells.
pub data Typical { spacing: i16, tilt: i16 }

// Returns none if no cell is clear.
pub fn ThreadMap.typical(self) -> Typical? {
  claim is_typical(result, self)

  spacing = try @median_of(reading => reading.spacing)
  Typical { spacing, tilt: try @median_of(reading => reading.tilt) }
}

pub fn ThreadMap.median_of(self, value: fn(Reading) -> i16) -> i16? {
  values = clear_values(@cells, value)
  if values.is_empty() { none } else { i16(median.of(values)) }
}

pub spec fn is_typical(typical: Typical?, map: ThreadMap) -> Bool {
  readings = clear(map.cells)
  found = typical else return readings.is_empty()
  is_median(readings.map(reading => reading.spacing), found.spacing)
    and is_median(readings.map(reading => reading.tilt), found.tilt)
}

// There's no clear weave beyond the edges.
pub spec fn ThreadMap.cell(self, column: Int, row: Int) -> Reading? {
  if 0 <= column < @columns and 0 <= row < @rows {
    @cells.get(row * @columns + column) else none
  } else {
    none
  }
}

// No clear cell's spacing is as much as 1% above another's.
pub spec fn ThreadMap.is_even(self) -> Bool {
  every a in @cells {
    every b in @cells {
      if a is some(loose) and b is some(tight) { 100 * loose.spacing < 101 * tight.spacing }
    }
  }
}

// Maps the spacing and tilt of an image's threads.
import parallel
import sorted
import ./grid { Dpi }
import ./reading { Reading }
import ./pgm { Header }
import ./scan { Cells }

// The way that a set of threads runs.
pub type Direction = vertical | horizontal

// A cell for each window, row by row. A cell is none where there's no clear weave.
pub data ThreadMap { columns: Size, rows: Size, cells: List<Reading?> }
  where cells.size == columns * rows

// Both maps lie the same way as the image.
pub data Weave { vertical: ThreadMap, horizontal: ThreadMap }

// The image is narrower or shorter than two windows that overlap.
pub data TooSmall {}

// An image's file, and where its windows lie.
pub type Survey {
  pub readonly header: Header,
  pub readonly dpi: Dpi,
  lefts: List<Size>,
  tops: List<Size>,
}
  claim scan.can_measure(@header, @dpi, @lefts, @tops)

pub fn Survey.new(header: Header, dpi: Dpi) -> Survey {
  proved require header.end() <= 1 << 56
  claim never panics
  claim if succeeds { result.header == header }

  if min(header.width, header.height) < grid.window_size(dpi) { fail TooSmall {} }
  (lefts, tops) = (grid.window_starts(header.width, dpi), grid.window_starts(header.height, dpi))
  if lefts.is_empty() or tops.is_empty() { fail TooSmall {} }
  Survey { header, dpi, lefts, tops }
}

pub fn Survey.cell_count(self) -> Size { @lefts.size * @tops.size }

// A rectangle of cells, which one core measures.
pub data Tile { left: Size, top: Size, columns: Size, rows: Size }

pub spec fn Survey.has(self, tile: Tile) -> Bool {
  tile.columns > 0
    and tile.left + tile.columns <= @lefts.size
    and tile.rows > 0
    and tile.top + tile.rows <= @tops.size
}

// Both maps have a cell for each window.
pub spec fn Survey.fits(self, weave: Weave) -> Bool {
  weave.vertical.columns == weave.horizontal.columns == @lefts.size
    and weave.vertical.rows == weave.horizontal.rows == @tops.size
}

// A wider tile needs more memory, and a narrower one needs more reads and overlaps its neighbors
// more.
fn max_tile_width(header: Header) -> Size {
  if header.pixel_bytes == 1 { 8000 } else { 6000 }
}

// Cuts the map into tiles that this many cores can share equally, if it has the cells for that.
pub fn Survey.tiles(self, cores: Size) -> List<Tile> {
  require 1 <= cores <= 256

  claim every tile in result { @has(tile) }
  claim never panics

  (columns, rows) = (@lefts.size, @tops.size)
  across = min(@header.width.ceil_div(max_tile_width(@header)), columns)
  down = min(cores / cores.gcd(across), rows)
  List.filled_by(across * down, i => {
    (x, y) = (i % across, i / across)
    (left, top) = (cut(columns, across, x), cut(rows, down, y))
    Tile {
      left,
      top,
      columns: cut(columns, across, x + 1) - left,
      rows: cut(rows, down, y + 1) - top,
    }
  })
}

// Returns where a part starts, if a length is cut into nearly equal parts.
fn cut(length: Size, parts: Size, part: Size) -> Size {
  proved require 0 < parts <= length, part <= parts
  claim never panics
  claim result <= length and result == part * length / parts

  Size(i128(part) * length / parts)
}

// `read` fills its bytes from a place in the file.
pub fn Survey.measure<E>(self, tile: Tile, read: fn(Size, edit [u8]) fails E) -> Cells {
  proved require @has(tile)
  claim if succeeds { result.has_size(tile.columns * tile.rows) }

  prove tile.columns * tile.rows <= @lefts.size * @tops.size
  (lefts, tops) = (@lefts[tile.left..][..tile.columns], @tops[tile.top..][..tile.rows])
  scan.measure(@header, @dpi, lefts, tops, read)
}

// Measures a file that's in memory.
pub fn Survey.measure_all(self, file: [u8], cores: Size) -> Weave {
  require file.size == @header.start + @header.width * @header.height * @header.pixel_bytes
  require 1 <= cores <= 256

  proved require file.size == @header.end(), 1 <= cores <= 256

  tiles = @tiles(cores)
  @joined(tiles, parallel.map(tiles, tile => @measure_in_memory(file, tile)))
}

fn Survey.measure_in_memory(self, file: [u8], tile: Tile) -> Cells {
  proved require file.size == @header.end(), @has(tile)
  claim result.has_size(tile.columns * tile.rows)

  // Whatever the file holds, no read goes past its end, and measuring it doesn't crash.
  claim never panics except [reading.out_of_range]

  @measure(tile, (at, edit bytes) => bytes.copy_from(file[at..at + bytes.size]))
}

fn Survey.joined(self, tiles: [Tile], measured: [Cells]) -> Weave {
  proved require measured.size == tiles.size
  proved require every i, tile in tiles {
    @has(tile) and measured[i].has_size(tile.columns * tile.rows)
  }

  claim never panics

  var weave = @blank_weave()
  for i, tile in tiles { weave.paste(tile, measured[i]) }
  weave.drop_streaks()
  weave
}

pub fn Survey.blank_weave(self) -> Weave {
  claim never panics
  claim @fits(result)

  cells = List.filled<Reading?>(@cell_count(), none)
  map = ThreadMap { columns: @lefts.size, rows: @tops.size, cells }
  Weave { vertical: map, horizontal: map }
}

pub fn Weave.paste(edit self, tile: Tile, cells: Cells) {
  @vertical.paste(tile, cells.vertical)
  @horizontal.paste(tile, cells.horizontal)
}

fn ThreadMap.paste(edit self, tile: Tile, cells: [Reading?]) {
  require tile.left + tile.columns <= @columns, tile.top + tile.rows <= @rows
  require cells.size == tile.columns * tile.rows

  claim never panics
  claim @columns == old @columns and @rows == old @rows

  for row in 0..tile.rows {
    at = (tile.top + row) * @columns + tile.left
    @cells[at..at + tile.columns].copy_from(cells[row * tile.columns..][..tile.columns])
  }
}

// A scanner's streaks run straight through a window, and can look just like irregular threads. But
// they're much fainter than the cloth, which can only be seen once every tile has been pasted.
pub fn Weave.drop_streaks(edit self) {
  @vertical.drop_streaks()
  @horizontal.drop_streaks()
}

// The cloth is over this many times as strong as streaks.
const streak_ratio = 6

fn ThreadMap.drop_streaks(edit self) {
  claim never panics

  var strengths = @cells.filter_map(cell => cell?.strength)
  if strengths.is_empty() { return }

  // Most of the cells could be streaks, so the cloth is taken to be the strongest quarter.
  quartile = 3 * strengths.size / 4
  sorted.select_nth(edit strengths, quartile, (a, b) => a < b)
  least = Int(strengths[quartile]).ceil_div(streak_ratio)
  for i in 0..@cells.size {
    if @cells[i] is some(found) and not found.is_distinct and not @is_strong_near(i, least) {
      @cells[i] = none
    }
  }
}

// A window at the edge of a blank is faint too, so a strong cell beside it will do.
fn ThreadMap.is_strong_near(self, i: Size, least: Int) -> Bool {
  proved require i < @cells.size
  claim never panics

  left = if i % @columns == 0 { i } else { i - 1 }
  right = if (i + 1) % @columns == 0 { i } else { i + 1 }
  [i, left, right, i - @columns, i + @columns].any(at => {
    @cells.get(at) is some(some(found)) and found.strength >= least
  })
}

pub fn Weave.map(self, direction: Direction) -> read ThreadMap {
  match direction {
    :vertical => @vertical
    :horizontal => @horizontal
  }
}

pub fn ThreadMap.at(self, column: Size, row: Size) -> Reading? {
  require column < @columns, row < @rows

  @cells[row * @columns + column]
}

// There's no clear weave beyond the edges.
pub spec fn ThreadMap.cell(self, column: Int, row: Int) -> Reading? {
  if 0 <= column < @columns and 0 <= row < @rows {
    @cells.get(row * @columns + column) else none
  } else {
    none
  }
}

// No clear cell's spacing is as much as 1% above another's.
pub spec fn ThreadMap.is_even(self) -> Bool {
  every a in @cells {
    every b in @cells {
      if a is some(loose) and b is some(tight) { 100 * loose.spacing < 101 * tight.spacing }
    }
  }
}

// Maps the spacing and tilt of an image's threads.
import parallel
import ./filters { Bank }
import ./grid { Dpi }
import ./image { Image }
import ./peak { Reading }

// The way that a set of threads runs.
pub type Direction = vertical | horizontal

// A cell for each window, row by row. A cell is none where there's no clear weave.
pub data ThreadMap { columns: Size, rows: Size, cells: List<Reading?> }
  where cells.size == columns * rows

// Both maps lie the same way as the image.
pub data Weave { vertical: ThreadMap, horizontal: ThreadMap }

// The image is narrower or shorter than two windows that overlap.
pub data TooSmall {}

pub fn measure(image: Image, dpi: Dpi) -> Weave {
  // Running the same code on both directions is what makes a quarter turn swap them exactly.
  Weave {
    vertical: map_vertical_threads(image, dpi),
    horizontal: map_vertical_threads(image.transposed(), dpi).transposed(),
  }
}

fn map_vertical_threads(image: Image, dpi: Dpi) -> ThreadMap {
  lefts = grid.window_starts(image.width, dpi)
  tops = grid.window_starts(image.height, dpi)
  if lefts.is_empty() or tops.is_empty() { fail TooSmall {} }

  bank = Bank.new(dpi)
  rows = parallel.map(tops, top => {
    band = image.pixels[top * image.width..(top + bank.window()) * image.width]
    var row = List<Reading?>()
    bank.slide(band, image.width, lefts, strengths => row.push(peak.reading(strengths, dpi)))
    row
  })

  ThreadMap { columns: lefts.size, rows: tops.size, cells: rows.flat_map(row => row) }
}

pub fn Weave.map(self, direction: Direction) -> read ThreadMap {
  match direction {
    :vertical => @vertical
    :horizontal => @horizontal
  }
}

pub fn ThreadMap.at(self, column: Size, row: Size) -> Reading? {
  require column < @columns, row < @rows

  @cells[row * @columns + column]
}

// Exchanges the rows and columns. That's a reflection, so it also reverses each tilt.
pub fn ThreadMap.transposed(self) -> ThreadMap {
  cells = List.filled_by(@cells.size, i => {
    @at(i / @rows, i % @rows).map(reading => Reading { ..reading, tilt: -reading.tilt })
  })

  ThreadMap { columns: @rows, rows: @columns, cells }
}

// Returns a direction's map, transposed if need be so that its threads are vertical.
pub fn Weave.upright(self, direction: Direction) -> ThreadMap {
  match direction {
    :vertical => @vertical
    :horizontal => @horizontal.transposed()
  }
}

// Slides the filters over a part of an image, in both directions, as its rows are read.
//
// Only the latest rows are kept, so they stay in the processor's caches. Each square of pixels is
// also turned on its side, and goes through the same code to find the horizontal threads. That's
// what makes a quarter turn swap the two maps exactly.
import chip { VectorWidth }
import cpu/simd512
import ./filters { Band, Bank, Run, Window, run_size }
import ./grid { Dpi }
import ./peak { Judge, Peak }
import ./reading { Reading }
import ./pgm { Layout }

// A reading for each window, row by row.
pub data Cells { vertical: List<Reading?>, horizontal: List<Reading?> }

// Measures the windows at each of `lefts` and `tops`. `read` fills its bytes from a place in the
// file.
pub fn measure<E>(
  layout: Layout,
  dpi: Dpi,
  lefts: [Size],
  tops: [Size],
  vectors: VectorWidth,
  read: fn(Size, edit [u8]) fails E,
) -> Cells {
  require not lefts.is_empty(), not tops.is_empty()

  var scanner = Scanner.new(dpi, lefts, tops)
  (width, height) = (scanner.extent(lefts), scanner.extent(tops))
  (row_bytes, wanted_bytes) = (layout.width * layout.pixel_bytes, width * layout.pixel_bytes)

  // It's quicker to read a short gap between two rows than to make another call.
  is_one_read = row_bytes - wanted_bytes <= max_gap_bytes
  stride = if is_one_read { row_bytes } else { wanted_bytes }
  var bytes = List.filled(run_size * stride + run_size * layout.pixel_bytes, u8(0))
  for y in 0..height by run_size {
    rows = min(run_size, height - y)
    at = layout.start + (tops[0] + y) * row_bytes + lefts[0] * layout.pixel_bytes
    if is_one_read {
      read(at, edit bytes[..(rows - 1) * stride + wanted_bytes])
    } else {
      for row in 0..rows {
        read(at + row * row_bytes, edit bytes[row * stride..][..stride])
      }
    }

    block = Block { bytes, stride, pixel_bytes: layout.pixel_bytes, top: y }
    if vectors is :bytes64 { scanner.add<16>(block) } else { scanner.add<8>(block) }
  }

  take scanner.cells
}

const max_gap_bytes = 1024

// A run's worth of rows, as they are in the file. What's beyond the last window doesn't matter.
data Block { bytes: [u8], stride: Size, pixel_bytes: Size, top: Size }

// Peaks that are waiting to be turned into readings, since that's quicker for many at once.
type Found { cells: List<Size> = [], peaks: List<Peak> = [] }

fn Found.add(edit self, cell: Size, found: Peak?) {
  @peaks.push(found else return)
  @cells.push(cell)
}

fn Found.drain(edit self, dpi: Dpi, visit: fn(Size, Reading)) {
  reading.each_of(@peaks, dpi, (i, found) => visit(@cells[i], found))
  @peaks.clear()
  @cells.clear()
}

// Places are counted from the first window's top left corner.
type Scanner {
  dpi: Dpi,
  bank: Bank,
  judge: Judge,
  lefts: List<Size>,
  tops: List<Size>,
  strips: List<Run>,  // For each run of columns, a ring of the latest rows.
  turned: List<Run>,  // For the latest run of rows, a ring of the latest columns.
  row_band: Band,
  column_bands: List<Band>,  // One for each column of windows, to find horizontal threads.
  window: Window,
  found: Found = Found {},
  rows_done: Size = 0,
  cells: Cells,
}

fn Scanner.new(dpi: Dpi, lefts: [Size], tops: [Size]) -> Scanner {
  bank = Bank.new(dpi)
  strip_count = (lefts[lefts.size - 1] - lefts[0] + bank.window()).ceil_div(run_size)
  unclear = List.filled<Reading?>(lefts.size * tops.size, none)
  Scanner {
    dpi,
    lefts: lefts.map(left => left - lefts[0]),
    tops: tops.map(top => top - tops[0]),
    strips: List.filled(strip_count * bank.ring_size(), [u16(0); run_size]),
    turned: List.filled(bank.ring_size(), [u16(0); run_size]),
    row_band: Band.new(bank),
    column_bands: List.filled(lefts.size, Band.new(bank)),
    window: Window.new(),
    judge: Judge.new(bank),
    cells: Cells { vertical: unclear, horizontal: unclear },
    bank,
  }
}

// Returns how many pixels the windows cover.
fn Scanner.extent(self, starts: [Size]) -> Size {
  starts[starts.size - 1] - starts[0] + @bank.window()
}

// Returns how many of the windows are complete, once a run has been added at `at`.
fn Scanner.complete(self, starts: [Size], known: Size, at: Size) -> Size {
  var count = known
  while count < starts.size and starts[count] + @bank.window() <= at + run_size { count += 1 }
  count
}

fn Scanner.add<n>(edit self, block: Block) {
  rows_done = @complete(@tops, @rows_done, block.top)
  @add_horizontal<n>(block, rows_done)
  @found.drain(@dpi, (cell, found) => { @cells.horizontal[cell] = found.reflected() })
  for row in @rows_done..rows_done { @measure_vertical<n>(row) }
  @found.drain(@dpi, (cell, found) => { @cells.vertical[cell] = found })
  @rows_done = rows_done
}

// Stores the block's pixels, and measures the horizontal threads in the windows that it completes.
fn Scanner.add_horizontal<n>(edit self, block: Block, rows_done: Size) {
  ring_size = @turned.size
  var columns_done: Size = 0
  for strip in 0..@strips.size / ring_size {
    x = strip * run_size
    edit square = @strips[strip * ring_size + block.top % ring_size..][..run_size]
    unpack(block, x, edit square, edit @turned[x % ring_size..][..run_size])

    first_column = columns_done
    columns_done = @complete(@lefts, columns_done, x)
    for column in first_column..columns_done {
      edit band = @column_bands[column]
      band.add<n>(@bank, block.top, @turned, @lefts[column] % ring_size)
      for row in @rows_done..rows_done {
        found = @judge.find<n>(@bank, band, @tops[row], edit @window)
        @found.add(row * @lefts.size + column, found)
      }
    }
  }
}

fn Scanner.measure_vertical<n>(edit self, row: Size) {
  ring_size = @turned.size
  var columns_done: Size = 0
  for strip in 0..@strips.size / ring_size {
    x = strip * run_size
    @row_band.add<n>(@bank, x, @strips[strip * ring_size..][..ring_size], @tops[row] % ring_size)

    first_column = columns_done
    columns_done = @complete(@lefts, columns_done, x)
    for column in first_column..columns_done {
      found = @judge.find<n>(@bank, @row_band, @lefts[column], edit @window)
      @found.add(row * @lefts.size + column, found)
    }
  }
}

// Copies the square of pixels that starts at the column x, both as it is and turned on its side.
simd fn unpack(block: Block, x: Size, edit rows: [Run], edit columns: [Run]) {
  require rows.size == run_size, columns.size == run_size

  simd512.enable()
  for y in 0..run_size {
    bytes = block.bytes[y * block.stride + x * block.pixel_bytes..]
    var run = [u16(0); run_size]
    if block.pixel_bytes == 1 {
      narrow = bytes[..run_size]
      for k in 0..run_size { run[k] = u16(narrow[k]) }
    } else {
      wide = bytes[..2 * run_size]
      for k in 0..run_size { run[k] = wide.load_be16(2 * k) }
    }

    rows[y] = run
  }

  var square = [[u16(0); run_size]; run_size], turned = [[u16(0); run_size]; run_size]
  for y in 0..run_size { square[y] = rows[y] }
  for y in 0..run_size {
    for k in 0..run_size { turned[y][k] = square[k][y] }
  }

  for y in 0..run_size { columns[y] = turned[y] }
}

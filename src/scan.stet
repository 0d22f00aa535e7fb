// Slides the filters over a part of an image, in both directions, as its rows are read.
//
// Only the latest rows are kept, so they stay in the processor's caches. Each square of pixels is
// also turned on its side, and goes through the same code to find the horizontal threads. That's
// what makes a quarter turn swap the two maps exactly.
part proofs/scan

import ./filters { Band, Bank, Run, Window, run_size }
import ./finder { Finder }
import ./grid { Dpi }
import ./peak { Peak }
import ./reading { Reading }
import ./pgm { Header }
import ./pixel { Pixel }

// What one clear window shows. It takes the whole map to say whether they're threads or streaks.
pub data Stripes { reading: Reading, strength: u32, is_distinct: Bool }

pub fn Stripes.new(peak: Peak, found: Reading) -> Stripes {
  Stripes { reading: found, strength: peak.top, is_distinct: peak.is_distinct }
}

fn Stripes.reflected(self) -> Stripes { Stripes { ..self, reading: @reading.reflected() } }

// The stripes in each window, row by row.
pub data Cells { vertical: List<Stripes?>, horizontal: List<Stripes?> }

pub spec fn Cells.has_size(self, size: Int) -> Bool {
  @vertical.size == size and @horizontal.size == size
}

// Each window is inside the image.
pub spec fn can_measure(header: Header, dpi: Dpi, lefts: [Size], tops: [Size]) -> Bool {
  are_windows(lefts)
    and are_windows(tops)
    and lefts[lefts.size - 1] + grid.window_size(dpi) <= header.width
    and tops[tops.size - 1] + grid.window_size(dpi) <= header.height
    and lefts.size * tops.size <= 1 << 56
    and header.end() <= 1 << 56
}

// Measures the windows at each of `lefts` and `tops`. `read` fills its bytes from a place in the
// file.
pub fn measure<E>(
  header: Header,
  dpi: Dpi,
  lefts: [Size],
  tops: [Size],
  read: fn(Size, edit [u8]) fails E,
) -> Cells {
  require not lefts.is_empty(), not tops.is_empty()

  proved require can_measure(header, dpi, lefts, tops)
  claim if succeeds { result.has_size(lefts.size * tops.size) }

  if header.pixel_bytes == 1 {
    measure_with<u8, E>(header, dpi, lefts, tops, read)
  } else {
    measure_with<u16, E>(header, dpi, lefts, tops, read)
  }
}

fn measure_with<P: Pixel + Plain, E>(
  header: Header,
  dpi: Dpi,
  lefts: [Size],
  tops: [Size],
  read: fn(Size, edit [u8]) fails E,
) -> Cells {
  proved require can_measure(header, dpi, lefts, tops), header.pixel_bytes == P.size()
  claim if succeeds { result.has_size(lefts.size * tops.size) }

  var scanner = Scanner<P>.new(dpi, lefts, tops)
  (width, height) = (scanner.extent(lefts), scanner.extent(tops))
  (row_bytes, wanted_bytes) = (header.width * P.size(), width * P.size())

  // It's quicker to read a short gap between two rows than to make another call.
  is_one_read = row_bytes - wanted_bytes <= max_gap_bytes
  stride = if is_one_read { row_bytes } else { wanted_bytes.round_up(64) }
  var bytes = List.filled(run_size * stride + run_size * P.size(), u8(0))
  for y in 0..height by run_size {
    invariant scanner.is_ready(y) and scanner.is_for(lefts, tops, dpi)
    invariant bytes.size == run_size * stride + run_size * P.size()

    rows = min(run_size, height - y)
    at = header.start + (tops[0] + y) * row_bytes + lefts[0] * P.size()
    proof rows_are_in_file(header, lefts[0], tops[0] + y, width, rows)
    if is_one_read {
      prove at + (rows - 1) * stride + wanted_bytes <= header.end()
      read(at, edit bytes[..(rows - 1) * stride + wanted_bytes])
    } else {
      for row in 0..rows {
        proof rows_are_in_file(header, lefts[0], tops[0] + y, width, row + 1)
        prove at + row * row_bytes + wanted_bytes <= header.end()
        read(at + row * row_bytes, edit bytes[row * stride..][..wanted_bytes])
      }
    }

    block = Block { bytes, stride, top: y }
    scanner.add(block)
  }

  take scanner.cells
}

const max_gap_bytes = 1024

// A run's worth of rows, as they are in the file. What's beyond the last window doesn't matter.
data Block { bytes: [u8], stride: Size, top: Size }

// Peaks that are waiting to be turned into readings, since that's quicker for many at once.
type Found { cells: List<Size> = [], peaks: List<Peak> = [] }

fn Found.add(edit self, cell: Size, found: Peak?) {
  @peaks.push(found else return)
  @cells.push(cell)
}

fn Found.drain(edit self, dpi: Dpi, visit: fn(Size, Stripes)) {
  reading.each_of(@peaks, dpi, (i, found) => visit(@cells[i], Stripes.new(@peaks[i], found)))
  @peaks.clear()
  @cells.clear()
}

// Places are counted from the first window's top left corner.
type Scanner<P> {
  dpi: Dpi,
  bank: Bank,
  finder: Finder,
  lefts: List<Size>,
  tops: List<Size>,

  // For each run of columns, a ring of the latest rows. As separate lists, they're the same size in
  // every tile, so their memory is used again.
  strips: List<List<Run<P>>>,

  turned: List<Run<u16>>,    // For the latest run of rows, a ring of the latest columns.
  row_bands: List<Band>,     // A run of rows can complete two rows of windows.
  column_bands: List<Band>,  // One for each column of windows, to find horizontal threads.
  window: Window,
  vertical: Found = Found {},
  horizontal: Found = Found {},
  rows_done: Size = 0,
  cells: Cells,
}

fn Scanner.new<P: Pixel + Plain>(dpi: Dpi, lefts: [Size], tops: [Size]) -> Scanner<P> {
  proved require are_windows(lefts), are_windows(tops), lefts.size * tops.size <= 1 << 56
  claim never panics
  claim result.is_ready(0) and result.is_for(lefts, tops, dpi)

  bank = Bank.new(dpi)
  strip_count = (lefts[lefts.size - 1] - lefts[0] + bank.window()).ceil_div(run_size)
  unclear = List.filled<Stripes?>(lefts.size * tops.size, none)
  Scanner {
    dpi,
    lefts: lefts.map(left => left - lefts[0]),
    tops: tops.map(top => top - tops[0]),
    strips: List.filled(strip_count, List.filled(bank.ring_size(), [P.black(); run_size])),
    turned: List.filled(bank.ring_size(), [u16(0); run_size]),
    row_bands: List.filled(2, Band.new(bank)),
    column_bands: List.filled(lefts.size, Band.new(bank)),
    window: Window.new(),
    finder: Finder.new(bank),
    cells: Cells { vertical: unclear, horizontal: unclear },
    bank,
  }
}

// Returns how many pixels the windows cover.
fn Scanner.extent<P>(self, starts: [Size]) -> Size {
  starts[starts.size - 1] - starts[0] + @bank.window()
}

// Returns how many of the windows are complete, once a run has been added at `at`.
fn Scanner.complete<P>(self, starts: [Size], known: Size, at: Size) -> Size {
  proved require known <= starts.size
  claim known <= result <= starts.size
  claim every i in known..result { starts[i] + @bank.window() <= at + run_size }
  claim result == starts.size or starts[result] + @bank.window() > at + run_size

  var count = known
  while count < starts.size and starts[count] + @bank.window() <= at + run_size { count += 1 }
  count
}

// Stores the block's pixels, and measures the windows that it completes.
simd fn Scanner.add<P: Pixel + Plain>(edit self, block: Block) {
  proved require @is_ready(block.top), block.top % run_size == 0, block.top <= 1 << 56
  proved require block.has_columns(@strips.size * run_size * P.size())
  claim never panics except [reading.out_of_range]
  claim @is_ready(block.top + run_size)
  claim @lefts == old @lefts
    and @tops == old @tops
    and @strips.size == old @strips.size
    and @bank.window() == (old @bank).window()

  (first_row, ring_size) = (@rows_done, @turned.size)
  @rows_done = @complete(@tops, first_row, block.top)
  var columns_done: Size = 0
  for strip in 0..@strips.size {
    invariant @is_sound() and columns_done <= @lefts.size and @strips.size == old @strips.size

    (x, first_column) = (strip * run_size, columns_done)
    columns_done = @complete(@lefts, first_column, x)
    edit square = @strips[strip][block.top % ring_size..][..run_size]
    unpack(block, x, edit square, edit @turned[x % ring_size..][..run_size])

    (ring, next) = (@strips[strip][..], @strips[min(strip + 1, @strips.size - 1)][..])
    for row in first_row..@rows_done {
      invariant @is_sound()

      edit band = @row_bands[row - first_row]
      band.add(@bank, x, ring, @tops[row] % ring_size, next)
      for column in first_column..columns_done {
        found = @finder.find(@bank, band, @lefts[column], edit @window)
        @vertical.add(row * @lefts.size + column, found)
      }
    }

    for column in first_column..columns_done {
      edit band = @column_bands[column]
      band.add(@bank, block.top, @turned, @lefts[column] % ring_size, [])
      for row in first_row..@rows_done {
        found = @finder.find(@bank, band, @tops[row], edit @window)
        @horizontal.add(row * @lefts.size + column, found)
      }
    }
  }

  @vertical.drain(@dpi, (cell, found) => { @cells.vertical[cell] = found })
  @horizontal.drain(@dpi, (cell, found) => { @cells.horizontal[cell] = found.reflected() })
}

// Copies the square of pixels that starts at the column x, both as it is and turned on its side.
simd fn unpack<P: Pixel + Plain>(
  block: Block,
  x: Size,
  edit rows: [Run<P>],
  edit columns: [Run<u16>],
) {
  require rows.size == run_size, columns.size == run_size

  proved require block.has_columns((x + run_size) * P.size())
  claim never panics

  var at = x * P.size()
  for y, edit run in rows {
    invariant at == x * P.size() + y * block.stride

    bytes = block.bytes[at..at + run_size * P.size()]
    for k in 0..run_size { run[k] = P.at(bytes, k) }
    at += block.stride
  }

  var square = [[u16(0); run_size]; run_size], turned = [[u16(0); run_size]; run_size]
  for y in 0..run_size {
    for k in 0..run_size { square[y][k] = rows[y][k].gray() }
  }

  for y in 0..run_size {
    for k in 0..run_size { turned[y][k] = square[k][y] }
  }

  for y in 0..run_size { columns[y] = turned[y] }
}

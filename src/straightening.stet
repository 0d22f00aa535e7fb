// Makes a map's columns follow its threads.
//
// A canvas is seldom quite square to the scanner, and that would smear its bands. So each row
// slides sideways. A row also crosses tilted threads aslant, which would make the cloth seem 1%
// wider at 8°, so it skips a cell now and then. The middle of the map stays put.
//
// A map that's upside down has to move in just the opposite way, or turning an image would change
// its profile. Floats would round differently from each end of a row, so distances are whole
// millionths of a cell.
import ./reading { Reading }
import ./weave { Direction, ThreadMap, Typical }

const millionths_per_cell = 1_000_000

// Horizontal threads are first made vertical, by exchanging the rows and columns. That's a
// reflection, so it also reverses each tilt.
pub fn straightened(map: ThreadMap, threads: Direction, typical: Typical?) -> ThreadMap {
  claim is_straightened(result, map, threads)

  tilt = Int(typical?.tilt else 0)
  angle = (F64(if threads is :horizontal { -tilt } else { tilt }) / 100.0).to_radians()
  with_rows_slid(map, threads, angle.tan(), half_step: millionths((1.0 / angle.cos() - 1.0) / 2.0))
}

// Each cell comes from a step farther to the right than the one before it. A row's middle lies
// between two cells, so the step is given by its half, which keeps the two ends exactly opposite.
fn with_rows_slid(map: ThreadMap, threads: Direction, slope: F64, half_step: Size) -> ThreadMap {
  claim is_straightened(result, map, threads)

  is_turned = threads is :horizontal
  (columns, rows) = if is_turned { (map.rows, map.columns) } else { (map.columns, map.rows) }
  step = 2 * half_step
  var cells = List.filled<Reading?>(map.cells.size, none)
  spec var drifts: [Int] = []
  for row in 0..rows {
    invariant cells.size == columns * rows and drifts.size == row
    invariant every drift in drifts { Int.min_value() <= drift <= Int.max_value() }
    invariant every y in 0..row {
      every x in 0..columns {
        cells[y * columns + x] == upright_cell(map, threads, source(x, drifts[y], step), y)
      }
    }

    rows_above_middle = F64(rows - 1 - 2 * row) / 2.0
    drift = millionths(slope * rows_above_middle) - (columns - 1) * half_step
    slide(map, threads, row, drift, step, edit cells[row * columns..][..columns])
    spec drifts = drifts + [drift]
  }

  straight = ThreadMap { columns, rows, cells }
  prove every row in 0..rows { is_slid(straight, map, threads, row, drifts[row], step) }
  prove are_slid(straight, map, threads, step)
  straight
}

fn millionths(cells: F64) -> Int {
  (cells * F64(millionths_per_cell)).round().to_int() else panic("no tilt is a right angle")
}

// The first cell comes from `drift` to its right, and each of the others from `step` farther than
// the last did. Both are in millionths of a cell.
fn slide(
  map: ThreadMap,
  threads: Direction,
  row: Size,
  drift: Int,
  step: Int,
  edit line: [Reading?],
) {
  proved require line.size == (if threads is :horizontal { map.rows } else { map.columns })
  claim every x in 0..line.size {
    line[x] == upright_cell(map, threads, source(x, drift, step), row)
  }

  for x in 0..line.size {
    // A half is rounded away from 0, so that opposite shifts stay opposite.
    shift = drift + x * step
    column = x + (shift + shift.sign() * (millionths_per_cell / 2)) / millionths_per_cell
    line[x] = if not (0 <= column < line.size) {
      none
    } else if threads is :horizontal {
      map.at(row, column).map(Reading.reflected)
    } else {
      map.at(column, row)
    }
  }
}

// Each row is the map's, slid sideways, and all are evenly narrowed by the same amount. So no cell
// becomes clear, changes its spacing or is counted twice.
pub spec fn is_straightened(straight: ThreadMap, map: ThreadMap, threads: Direction) -> Bool {
  (straight.columns, straight.rows)
      == (if threads is :horizontal { (map.rows, map.columns) } else { (map.columns, map.rows) })
    and any step: Int { step >= 0 and are_slid(straight, map, threads, step) }
}

spec fn are_slid(straight: ThreadMap, map: ThreadMap, threads: Direction, step: Int) -> Bool {
  opaque

  every row in 0..straight.rows {
    any drift: Int { is_slid(straight, map, threads, row, drift, step) }
  }
}

spec fn is_slid(
  straight: ThreadMap,
  map: ThreadMap,
  threads: Direction,
  row: Int,
  drift: Int,
  step: Int,
) -> Bool {
  opaque

  every column in 0..straight.columns {
    straight.cell(column, row) == upright_cell(map, threads, source(column, drift, step), row)
  }
}

// The map's nearest column, with the drift and the step in millionths of a cell.
spec fn source(column: Int, drift: Int, step: Int) -> Int {
  opaque

  shift = drift + column * step
  column + if shift < 0 { -((500_000 - shift) / 1_000_000) } else { (500_000 + shift) / 1_000_000 }
}

spec fn upright_cell(map: ThreadMap, threads: Direction, column: Int, row: Int) -> Reading? {
  if threads is :vertical { return map.cell(column, row) }
  found = try map.cell(row, column)
  Reading { ..found, tilt: -found.tilt }
}

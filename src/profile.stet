// Reduces a map to a profile, which has one spacing for each 2.5 mm across the threads.
import ./grid { cells_per_cm }
import ./peak { Margin, Reading, Spacing, Tilt }
import ./weave { Direction, ThreadMap, Weave }

// It goes from left to right for vertical threads, and from top to bottom for horizontal ones. A
// point is none where the threads have too little clear weave along their length.
pub type Profile = List<Point?>

pub data Point { spacing: Spacing, margin: Margin = 0 }

const min_clear_cells = cells_per_cm

pub fn of(weave: Weave, direction: Direction) -> Profile {
  across_vertical_threads(weave.upright(direction))
}

pub fn spacings(profile: Profile) -> List<Spacing?> { profile.map(point => point?.spacing) }

fn across_vertical_threads(map: ThreadMap) -> Profile {
  tilt = typical(map)?.tilt else 0
  drifts = List.filled_by(map.rows, row => drift(tilt, row, map.rows))
  List.filled_by(map.columns, column => {
    var cells = List<Reading?>()
    for row, cells_right in drifts {
      if 0 <= column + cells_right < map.columns { cells.push(map.at(column + cells_right, row)) }
    }

    point_for(cells)
  })
}

// Returns how many cells to the right a thread lies in this row, compared with the map's middle. A
// canvas is seldom quite square to the scanner, and a straight column would smear its bands.
pub fn drift(tilt: Tilt, row: Size, rows: Size) -> Int {
  rows_above_middle = F64(rows - 1 - 2 * row) / 2.0
  cells = (F64(tilt) / 100.0).to_radians().tan() * rows_above_middle
  cells.round().to_int() else panic("threads are never tilted by a right angle")
}

fn point_for(cells: [Reading?]) -> Point? {
  readings = cells.filter_map(cell => cell)
  if readings.size < min_clear_cells { return none }

  // Windows overlap, so noise only averages out from one centimeter to the next.
  margin = median(readings.map(reading => reading.margin))
  Point {
    spacing: median(readings.map(reading => reading.spacing)),
    margin: margin.ceil_div((readings.size / cells_per_cm).isqrt()),
  }
}

// Returns the median spacing and tilt of the clear cells, or none if there aren't any.
pub fn typical(map: ThreadMap) -> Reading? {
  readings = map.cells.filter_map(cell => cell)
  if readings.is_empty() { return none }
  Reading {
    spacing: median(readings.map(reading => reading.spacing)),
    tilt: median(readings.map(reading => reading.tilt)),
  }
}

// Unlike a mean, this isn't moved by a few cells that were misread.
fn median(values: [Int]) -> Int {
  require not values.is_empty()

  sorted = values.sorted()
  (sorted[(sorted.size - 1) / 2] + sorted[sorted.size / 2]) / 2
}

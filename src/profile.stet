// Reduces a map to a profile, which has one spacing for each 2.5 mm across the threads.
import ./grid { cells_per_cm }
import ./reading { Margin, Reading, Spacing }
import ./weave { Direction, ThreadMap, Weave }

// It goes from left to right for vertical threads, and from top to bottom for horizontal ones. A
// point is none where the threads have too little clear weave along their length.
pub type Profile = List<Point?>

pub data Point { spacing: Spacing, margin: Margin = 0 }

const nearby_points = 3 * cells_per_cm

pub fn of(weave: Weave, direction: Direction) -> Profile {
  across_vertical_threads(weave.upright(direction))
}

pub fn spacings(profile: Profile) -> List<Spacing?> { profile.map(point => point?.spacing) }

fn across_vertical_threads(map: ThreadMap) -> Profile {
  straight = straightened(map)
  without_misreadings(List.filled_by(map.columns, column => {
    point_for(List.filled_by(map.rows, row => straight.at(column, row)))
  }))
}

// A few odd threads can be misread along their whole length, as twice or half as many. One such
// point would outweigh all the real bands, so one that's 20% off its surroundings is left out.
fn without_misreadings(profile: Profile) -> Profile {
  List.filled_by(profile.size, i => {
    point = try profile[i]
    nearby = profile[max(i - nearby_points, 0)..min(i + nearby_points + 1, profile.size)]
    usual = median(nearby.filter_map(other => other?.spacing))
    if 5 * (point.spacing - usual).abs() > usual { none } else { some(point) }
  })
}

// Slides each row sideways, so that a column follows the map's vertical threads. A canvas is seldom
// quite square to the scanner, and that would smear its bands. The middle of the map stays put.
pub fn straightened(map: ThreadMap) -> ThreadMap {
  slope = (F64(typical(map)?.tilt else 0) / 100.0).to_radians().tan()
  var cells = List<Reading?>()
  for row in 0..map.rows {
    rows_above_middle = F64(map.rows - 1 - 2 * row) / 2.0
    drift = (slope * rows_above_middle).round().to_int() else panic("no tilt is a right angle")
    for column in drift..drift + map.columns {
      cells.push(if 0 <= column < map.columns { map.at(column, row) } else { none })
    }
  }

  ThreadMap { ..map, cells }
}

fn point_for(cells: [Reading?]) -> Point? {
  if not has_clear_run(cells) { return none }
  readings = cells.filter_map(cell => cell)

  // Windows overlap, so noise only averages out from one centimeter to the next.
  margin = median(readings.map(reading => reading.margin))
  Point {
    spacing: median(readings.map(reading => reading.spacing)),
    margin: margin.ceil_div((readings.size / cells_per_cm).isqrt()),
  }
}

// Paint or wood grain can look like threads in a cell or two, but seldom for a whole centimeter.
fn has_clear_run(cells: [Reading?]) -> Bool {
  var run = 0
  for cell in cells {
    run = if cell is none { 0 } else { run + 1 }
    if run == cells_per_cm { return true }
  }

  false
}

// Returns the median spacing and tilt of the clear cells, or none if there aren't any.
pub fn typical(map: ThreadMap) -> Reading? {
  readings = map.cells.filter_map(cell => cell)
  if readings.is_empty() { return none }
  Reading {
    spacing: median(readings.map(reading => reading.spacing)),
    tilt: median(readings.map(reading => reading.tilt)),
  }
}

// Unlike a mean, this isn't moved by a few cells that were misread.
fn median(values: [Int]) -> Int {
  require not values.is_empty()

  sorted = values.sorted()
  (sorted[(sorted.size - 1) / 2] + sorted[sorted.size / 2]) / 2
}

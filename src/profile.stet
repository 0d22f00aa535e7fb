// Reduces a map to a profile, which has one spacing for each 2.5 mm across the threads.
import ./grid { cells_per_cm }
import ./median
import ./reading { Margin, Reading, Spacing }
import ./weave { Direction, ThreadMap }

// It goes from left to right for vertical threads, and from top to bottom for horizontal ones. A
// point is none where the threads have too little clear weave along their length.
pub type Profile = List<Point?>

pub data Point { spacing: Spacing, margin: Margin = 0 }

const nearby_points = 3 * cells_per_cm

// Takes a map that's been straightened.
pub fn of(straight: ThreadMap) -> Profile {
  var thread = List.filled<Reading?>(straight.rows, none)
  without_misreadings(List.filled_by(straight.columns, column => {
    for row, edit cell in thread { cell = straight.at(column, row) }
    point_for(thread)
  }))
}

pub fn spacings(profile: Profile) -> List<Spacing?> { profile.map(point => point?.spacing) }

// A few odd threads can be misread along their whole length, as twice or half as many. One such
// point would outweigh all the real bands, so one that's 20% off its surroundings is left out.
fn without_misreadings(profile: Profile) -> Profile {
  List.filled_by(profile.size, i => {
    point = try profile[i]
    nearby = profile[max(i - nearby_points, 0)..min(i + nearby_points + 1, profile.size)]
    usual = median.of(nearby.filter_map(other => other.map(clear => i16(clear.spacing))))
    if 5 * (point.spacing - usual).abs() > usual { none } else { some(point) }
  })
}

// Returns a map whose columns follow its threads, given their typical reading. Horizontal threads
// are first made vertical, by exchanging the rows and columns. That's a reflection, so it also
// reverses each tilt.
//
// A canvas is seldom quite square to the scanner, and that would smear its bands. So each row
// slides sideways, and the middle of the map stays put.
pub fn straightened(map: ThreadMap, threads: Direction, typical: Reading?) -> ThreadMap {
  is_turned = threads is :horizontal
  (columns, rows) = if is_turned { (map.rows, map.columns) } else { (map.columns, map.rows) }
  tilt = Int(typical?.tilt else 0)
  slope = (F64(if is_turned { -tilt } else { tilt }) / 100.0).to_radians().tan()
  var cells = List.filled<Reading?>(map.cells.size, none)
  for row in 0..rows {
    rows_above_middle = F64(rows - 1 - 2 * row) / 2.0
    drift = (slope * rows_above_middle).round().to_int() else panic("no tilt is a right angle")
    edit line = cells[row * columns..][..columns]
    for column in max(drift, 0)..min(drift + columns, columns) {
      line[column - drift] = if is_turned {
        map.at(row, column).map(Reading.reflected)
      } else {
        map.at(column, row)
      }
    }
  }

  ThreadMap { columns, rows, cells }
}

fn point_for(cells: [Reading?]) -> Point? {
  if not has_clear_run(cells) { return none }
  spacings = clear_values(cells, reading => reading.spacing)

  // Windows overlap, so noise only averages out from one centimeter to the next.
  margin = median.of(clear_values(cells, reading => reading.margin))
  Point {
    spacing: median.of(spacings),
    margin: margin.ceil_div((spacings.size / cells_per_cm).isqrt()),
  }
}

// Paint or wood grain can look like threads in a cell or two, but seldom for a whole centimeter.
fn has_clear_run(cells: [Reading?]) -> Bool {
  var run = 0
  for cell in cells {
    run = if cell is none { 0 } else { run + 1 }
    if run == cells_per_cm { return true }
  }

  false
}

// Returns the median spacing and tilt of the clear cells, or none if there aren't any.
pub fn typical(map: ThreadMap) -> Reading? {
  spacing = try typical_value(map, reading => reading.spacing)
  Reading { spacing, tilt: try typical_value(map, reading => reading.tilt) }
}

pub fn typical_value(map: ThreadMap, value: fn(Reading) -> i16) -> i16? {
  values = clear_values(map.cells, value)
  if values.is_empty() { none } else { i16(median.of(values)) }
}

fn clear_values(cells: [Reading?], value: fn(Reading) -> i16) -> List<i16> {
  var values = List.filled(cells.size, i16(0)), count: Size = 0
  for cell in cells {
    values[count] = value(cell else continue)
    count += 1
  }

  values.truncate(count)
  values
}

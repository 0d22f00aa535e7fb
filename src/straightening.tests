import random
import ./plain

// Finds each cell of a map of vertical threads by itself, to a millionth of a cell.
fn plain_straightened(map: ThreadMap) -> ThreadMap {
  angle = (F64(map.typical()?.tilt else 0) / 100.0).to_radians()
  widening = ((1.0 / angle.cos() - 1.0) * 5e5).round()
  cells = List.filled_by(map.cells.size, i => {
    (x, row) = (i % map.columns, i / map.columns)
    slid = (angle.tan() * F64(map.rows - 1 - 2 * row) * 5e5).round()
    column = x + ((slid + widening * F64(2 * x + 1 - map.columns)) / 1e6).round().to_int_clamped()
    if 0 <= column < map.columns { map.at(column, row) } else { none }
  })

  ThreadMap { ..map, cells }
}

test "straightening agrees with its plain version, even on a narrow map" (seed: Int) {
  var rng = random.new(seed)
  (columns, rows, tilt) = (rng.between(1, 40), rng.between(1, 40), rng.between(-1800, 1800))
  readings = List.filled_by<Reading?>(columns * rows, i => {
    if rng.below(5) == 0 { return none }
    Reading { spacing: i16(1 + i), tilt: i16(tilt + rng.below(99)) }
  })

  map = ThreadMap { columns, rows, cells: readings }
  expect straightened(map, :vertical, map.typical()) == plain_straightened(map)
  upside_down = ThreadMap { ..map, cells: readings.reversed() }
  expect straightened(upside_down, :vertical, map.typical()).cells
    == plain_straightened(map).cells.reversed()
  expect straightened(map, :horizontal, map.typical())
    == plain_straightened(plain.transposed_map(map))
}

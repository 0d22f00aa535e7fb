part of profile

pub proof fn stays_even(
  profile: [Point?],
  straight: ThreadMap,
  map: ThreadMap,
  threads: Direction,
) {
  require is_profile_of(profile, straight), is_straightened(straight, map, threads), map.is_even()

  claim is_even(profile)

  prove every i in 0..profile.size {
    if profile[i] is some(point) { is_between_cells(map, point.spacing) }
  } by {
    if profile[i] is some(point) { point_is_between_cells(point, i, straight, map, threads) }
  }
}

spec fn is_between_cells(map: ThreadMap, spacing: Int) -> Bool {
  (any cell in map.cells { cell is some(tight) and tight.spacing <= spacing })
    and any cell in map.cells { cell is some(loose) and loose.spacing >= spacing }
}

proof fn point_is_between_cells(
  point: Point,
  column: Int,
  straight: ThreadMap,
  map: ThreadMap,
  threads: Direction,
) {
  require 0 <= column < straight.columns, is_straightened(straight, map, threads)
  require any own: Point {
    own.spacing == point.spacing and is_point_for(own, column_of(straight, column))
  }

  claim is_between_cells(map, point.spacing)

  spec cells = column_of(straight, column)
  spec spacings = clear(cells).map(reading => reading.spacing)
  median.lies_between(spacings, point.spacing)
  prove every row in 0..straight.rows {
    if straight.cell(column, row) is some(found) {
      any cell in map.cells { cell is some(own) and own.spacing == found.spacing }
    }
  }
}

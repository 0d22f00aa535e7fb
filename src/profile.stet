// Reduces a map to a profile, which has one spacing for each 2.5 mm across the threads.
part proofs/profile

import ./grid { Dpi, cells_per_cm }
import ./margins { is_kept }
import ./match_rules { is_even }
import ./median { is_median }
import ./reading { Margin, Reading, Spacing, clear, clear_values }
import ./straightening { is_straightened }
import ./weave { Direction, ThreadMap }

// It goes from left to right for vertical threads, and from top to bottom for horizontal ones. A
// point is none where the threads have too little clear weave along their length.
pub type Profile = List<Point?>

// It fits in one word, since a search copies two of these for each place of each overlap.
pub data Point { spacing: Spacing, margin: Margin = 0 }

const nearby_points = 3 * cells_per_cm

// Takes a map that's been straightened.
pub fn of(straight: ThreadMap, dpi: Dpi) -> Profile {
  claim is_profile_of(result, straight)

  var thread = List.filled<Reading?>(straight.rows, none), points = List<Point?>()
  for column in 0..straight.columns {
    invariant thread.size == straight.rows and points.size == column
    invariant every i in 0..column { is_point_for(points[i], column_of(straight, i)) }

    for row, edit cell in thread { cell = straight.at(column, row) }
    prove thread == column_of(straight, column)
    points.push(point_for(thread))
  }

  without_partly_hidden(margins.widened(without_misreadings(points), dpi))
}

pub fn spacings(profile: Profile) -> List<Spacing?> { profile.map(point => point?.spacing) }

// A few odd threads can be misread along their whole length, as twice or half as many. One such
// point would outweigh all the real bands, so one that's 20% off its surroundings is left out.
fn without_misreadings(profile: Profile) -> Profile {
  claim only_lacks_misreadings(result, profile)

  List.filled_by(profile.size, i => {
    point = try profile[i]
    nearby = profile[max(i - nearby_points, 0)..min(i + nearby_points + 1, profile.size)]
    others = nearby.filter_map(other => other.map(found => i16(found.spacing)))
    usual = median.of(others)
    proof median.lies_between(others, usual)
    prove every spacing in others {
      any j in max(i - 12, 0)..min(i + 13, profile.size) {
        profile[j] is some(other) and other.spacing == spacing
      }
    }

    if 5 * (point.spacing - usual).abs() > usual { none } else { some(point) }
  })
}

// A window that's mostly hidden can still be clear, which would make the cloth seem longer than it
// is. So a point is left out if it's next to two unclear ones in a row. This comes last, so that it
// doesn't change any other point's margin.
fn without_partly_hidden(profile: Profile) -> Profile {
  claim lacks_just_the_partly_hidden(result, profile)

  List.filled_by(profile.size, i => {
    follows_run = profile.get(i - 1) is some(none) and profile.get(i - 2) is some(none)
    precedes_run = profile.get(i + 1) is some(none) and profile.get(i + 2) is some(none)
    if follows_run or precedes_run { none } else { profile[i] }
  })
}

fn point_for(cells: [Reading?]) -> Point? {
  claim is_point_for(result, cells)

  if not has_clear_run(cells) { return none }
  spacings = clear_values(cells, reading => reading.spacing)

  // Windows overlap, so noise only averages out from one centimeter to the next.
  margin = median.of(clear_values(cells, reading => reading.margin))
  Point {
    spacing: i32(median.of(spacings)),
    margin: i32(margin.ceil_div((spacings.size / cells_per_cm).isqrt())),
  }
}

// Paint or wood grain can look like threads in a cell or two, but seldom for a whole centimeter.
fn has_clear_run(cells: [Reading?]) -> Bool {
  claim result == has_four_in_a_row(cells)

  var run = 0
  for done, cell in cells {
    invariant 0 <= run < 4 and run <= done and every i in done - run..done { cells[i] is not none }
    invariant run == done or cells[done - run - 1] is none

    run = if cell is none { 0 } else { run + 1 }
    prove if run == 4 { is_run(cells, done - 3) }
    if run == cells_per_cm { return true }
  }

  false
}

// Each point comes from the clear cells in its column, and is only left out if it's misread or
// partly hidden.
pub spec fn is_profile_of(profile: [Point?], straight: ThreadMap) -> Bool {
  any points: Profile {
    points.size == straight.columns
      and (every i in 0..points.size { is_point_for(points[i], column_of(straight, i)) })
      and any whole: Profile {
        only_lacks_misreadings(whole, points) and lacks_just_the_partly_hidden(profile, whole)
      }
  }
}

pub spec fn column_of(map: ThreadMap, column: Int) -> [Reading?] {
  require 0 <= column < map.columns

  range_list(0, map.rows).map(row => map.cell(column, row))
}

// There's a point if four cells in a row are clear. Then it depends on nothing but the clear cells.
pub spec fn is_point_for(point: Point?, cells: [Reading?]) -> Bool {
  found = point else return not has_four_in_a_row(cells)
  readings = clear(cells)
  has_four_in_a_row(cells)
    and is_median(readings.map(reading => reading.spacing), found.spacing)
    and any margin: Int {
      is_median(readings.map(reading => reading.margin), margin)
        and readings.size >= 4
        and found.margin == margin.ceil_div((readings.size / 4).isqrt())
    }
}

spec fn has_four_in_a_row(cells: [Reading?]) -> Bool {
  any start in 0..cells.size - 3 { is_run(cells, start) }
}

spec fn is_run(cells: [Reading?], start: Int) -> Bool {
  every i in start..start + 4 { cells.get(i) is some(some(_)) }
}

// A point that's next to two unclear ones in a row is gone, and every other is just as it was.
spec fn lacks_just_the_partly_hidden(kept: [Point?], whole: [Point?]) -> Bool {
  kept.size == whole.size and every i in 0..whole.size {
    is_hidden = starts_unclear_run(whole, i - 2) or starts_unclear_run(whole, i + 1)
    if is_hidden { kept[i] is none } else { kept[i] == whole[i] }
  }
}

spec fn starts_unclear_run(points: [Point?], start: Int) -> Bool {
  0 <= start < points.size - 1 and points[start] is none and points[start + 1] is none
}

// A point is only dropped if it's over 20% from another that's within 3 cm.
spec fn only_lacks_misreadings(kept: [Point?], points: [Point?]) -> Bool {
  kept.size == points.size and every i in 0..points.size {
    is_kept(kept[i], points[i]) or (kept[i] is none and is_far_from_a_neighbor(points, i))
  }
}

spec fn is_far_from_a_neighbor(points: [Point?], i: Int) -> Bool {
  any j in max(i - 12, 0)..min(i + 13, points.size) {
    points.get(i) is some(some(point))
      and points[j] is some(other)
      and 5 * (point.spacing - other.spacing).abs() > other.spacing
  }
}

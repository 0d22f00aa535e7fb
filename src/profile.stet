// Reduces a map to a profile, which has one spacing for each 2.5 mm across the threads.
part proofs/profile

import ./grid { Dpi, cells_per_cm }
import ./match_rules { is_even }
import ./median { is_median }
import ./reading { Margin, Reading, Spacing, clear, clear_values }
import ./straightening { is_straightened }
import ./weave { Direction, ThreadMap }

// It goes from left to right for vertical threads, and from top to bottom for horizontal ones. A
// point is none where the threads have too little clear weave along their length.
pub type Profile = List<Point?>

pub data Point { spacing: Spacing, margin: Margin = 0 }

const nearby_points = 3 * cells_per_cm

// Takes a map that's been straightened.
pub fn of(straight: ThreadMap, dpi: Dpi) -> Profile {
  claim is_profile_of(result, straight)

  var thread = List.filled<Reading?>(straight.rows, none), points = List<Point?>()
  for column in 0..straight.columns {
    invariant thread.size == straight.rows and points.size == column
    invariant every i in 0..column { is_point_for(points[i], column_of(straight, i)) }

    for row, edit cell in thread { cell = straight.at(column, row) }
    prove thread == column_of(straight, column)
    points.push(point_for(thread))
  }

  without_partly_hidden(allowing_for_bias(without_misreadings(points), dpi))
}

pub fn spacings(profile: Profile) -> List<Spacing?> { profile.map(point => point?.spacing) }

// A few odd threads can be misread along their whole length, as twice or half as many. One such
// point would outweigh all the real bands, so one that's 20% off its surroundings is left out.
fn without_misreadings(profile: Profile) -> Profile {
  claim only_lacks_misreadings(result, profile)

  List.filled_by(profile.size, i => {
    point = try profile[i]
    nearby = profile[max(i - nearby_points, 0)..min(i + nearby_points + 1, profile.size)]
    others = nearby.filter_map(other => other.map(found => i16(found.spacing)))
    usual = median.of(others)
    proof median.lies_between(others, usual)
    prove every spacing in others {
      any j in max(i - 12, 0)..min(i + 13, profile.size) {
        profile[j] is some(other) and other.spacing == spacing
      }
    }

    if 5 * (point.spacing - usual).abs() > usual { none } else { some(point) }
  })
}

// A window that's mostly hidden can still be clear, which would make the cloth seem longer than it
// is. So a point is left out if it's next to two unclear ones in a row. This comes last, so that it
// doesn't change any other point's margin.
fn without_partly_hidden(profile: Profile) -> Profile {
  claim lacks_just_the_partly_hidden(result, profile)

  List.filled_by(profile.size, i => {
    follows_run = profile.get(i - 1) is some(none) and profile.get(i - 2) is some(none)
    precedes_run = profile.get(i + 1) is some(none) and profile.get(i + 2) is some(none)
    if follows_run or precedes_run { none } else { profile[i] }
  })
}

// Two errors can make even cloth seem to have bands. Unlike noise, they're the same all along the
// threads, and can be the same in two images, so this widens the margins to cover them.
//
// A window beside an unclear place may be half hidden, and so miscounted. And sharp threads seem to
// snap to the nearest pixel, which makes a ripple. That hardly moves them, while real bands do, so
// it's only allowed for in a stretch whose threads stray very little, or if only a seam makes them
// stray anywhere.
fn allowing_for_bias(profile: Profile, dpi: Dpi) -> Profile {
  claim result.size == profile.size
  claim every i in 0..profile.size { is_kept(result[i], profile[i]) }

  var is_steady = List<Bool>(), could_be_even = true
  for stretch in profile.chunks_by(point => point is none) {
    found = stretch.filter_map(point => point?.spacing)
    strays = stray(found) >= max_ripple_micrometers
      and stray(without_spikes(found)) >= max_ripple_micrometers / 2
    is_steady.grow_by(stretch.size, not strays)
    if strays and not is_ripple_and_seam(found, dpi) { could_be_even = false }
  }

  List.filled_by(profile.size, i => {
    point = try profile[i]

    // Both are in micrometers to the centimeter.
    hidden = if is_near_unclear(profile, i, 1) {
      point.spacing / 2
    } else if is_near_unclear(profile, i, 2) {
      point.spacing / 4
    } else {
      0
    }

    ripple = if could_be_even or is_steady[i] { 25_400 / dpi } else { 0 }
    bias = (point.spacing * max(hidden, ripple)).ceil_div(10_000)
    some(Point { ..point, margin: max(point.margin, bias) })
  })
}

fn is_near_unclear(profile: Profile, i: Size, reach: Size) -> Bool {
  profile[max(i - reach, 0)..min(i + reach + 1, profile.size)].has(none)
}

const max_ripple_micrometers = 250  // Two of the coarsest pixels.

// A window can slip by a thread where the gaps fall between the pixels. No band is that narrow.
fn without_spikes(stretch: [Spacing]) -> List<Spacing> {
  List.filled_by(stretch.size, i => {
    (before, after) = (stretch[max(i - 1, 0)], stretch[min(i + 1, stretch.size - 1)])
    stretch[i].clamp(min(before, after), max(before, after))
  })
}

const max_seam_points = 4 * cells_per_cm  // The windows that touch a seam of 3 cm.

// A ripple that keeps step with the points seems to stray more and more, so it's judged in pieces.
const ripple_points = 15 * cells_per_cm

// A seam shifts all the threads beyond it, so each side of it is judged by itself.
fn is_ripple_and_seam(stretch: [Spacing], dpi: Dpi) -> Bool {
  seam = min(stretch.size / 4, max_seam_points)
  for start in 0..=stretch.size - seam {
    (before, after) = (stretch[..start], stretch[start + seam..])
    if stray(before.last_items(ripple_points)) >= max_ripple_micrometers { break }
    if is_ripple(before, dpi) and is_ripple(after, dpi) { return true }
  }

  false
}

// Gentle bands don't stray far in a short part either, so this only allows what pixels can do. They
// move threads by up to a pixel if those are nearly a whole number of pixels apart, by half as much
// if every second one is, and otherwise by less.
fn is_ripple(part: [Spacing], dpi: Dpi) -> Bool {
  if part.is_empty() { return true }
  if part.size >= 2 * ripple_points and stray(part) < max_ripple_micrometers { return true }

  spacing = F64(part.sum(one => Int(one))) / F64(part.size)
  pixel = 25_400.0 / F64(dpi)
  snap = [pixel, pixel / 2.0].first_where(step => beats_slowly(spacing, step)) else pixel / 4.0
  part.chunks(ripple_points).all(piece => F64(stray(piece)) < snap)
}

// Whether the threads slip against these steps so slowly that a window can't average it out.
fn beats_slowly(spacing: F64, step: F64) -> Bool {
  steps = spacing / step
  beats_per_cm = (steps - steps.round()).abs() * 10_000.0 / spacing
  beats_per_cm < 2.5
}

// Returns how far the threads stray from evenly spaced ones, in micrometers, from the farthest on
// one side to the farthest on the other.
fn stray(found: [Spacing]) -> Int {
  if found.is_empty() { return 0 }
  total = found.sum(spacing => Int(spacing))
  var ahead = 0, least = 0, most = 0
  for spacing in found {
    ahead += spacing * found.size - total
    (least, most) = (min(least, ahead), max(most, ahead))
  }

  (most - least) * (10_000 / cells_per_cm) / total
}

fn point_for(cells: [Reading?]) -> Point? {
  claim is_point_for(result, cells)

  if not has_clear_run(cells) { return none }
  spacings = clear_values(cells, reading => reading.spacing)

  // Windows overlap, so noise only averages out from one centimeter to the next.
  margin = median.of(clear_values(cells, reading => reading.margin))
  Point {
    spacing: median.of(spacings),
    margin: margin.ceil_div((spacings.size / cells_per_cm).isqrt()),
  }
}

// Paint or wood grain can look like threads in a cell or two, but seldom for a whole centimeter.
fn has_clear_run(cells: [Reading?]) -> Bool {
  claim result == has_four_in_a_row(cells)

  var run = 0
  for done, cell in cells {
    invariant 0 <= run < 4 and run <= done and every i in done - run..done { cells[i] is not none }
    invariant run == done or cells[done - run - 1] is none

    run = if cell is none { 0 } else { run + 1 }
    prove if run == 4 { is_run(cells, done - 3) }
    if run == cells_per_cm { return true }
  }

  false
}

// Each point comes from the clear cells in its column, and is only left out if it's misread or
// partly hidden.
pub spec fn is_profile_of(profile: [Point?], straight: ThreadMap) -> Bool {
  any points: Profile {
    points.size == straight.columns
      and (every i in 0..points.size { is_point_for(points[i], column_of(straight, i)) })
      and any whole: Profile {
        only_lacks_misreadings(whole, points) and lacks_just_the_partly_hidden(profile, whole)
      }
  }
}

pub spec fn column_of(map: ThreadMap, column: Int) -> [Reading?] {
  require 0 <= column < map.columns

  range_list(0, map.rows).map(row => map.cell(column, row))
}

// There's a point if four cells in a row are clear. Then it depends on nothing but the clear cells.
pub spec fn is_point_for(point: Point?, cells: [Reading?]) -> Bool {
  found = point else return not has_four_in_a_row(cells)
  readings = clear(cells)
  has_four_in_a_row(cells)
    and is_median(readings.map(reading => reading.spacing), found.spacing)
    and any margin: Int {
      is_median(readings.map(reading => reading.margin), margin)
        and readings.size >= 4
        and found.margin == margin.ceil_div((readings.size / 4).isqrt())
    }
}

spec fn has_four_in_a_row(cells: [Reading?]) -> Bool {
  any start in 0..cells.size - 3 { is_run(cells, start) }
}

spec fn is_run(cells: [Reading?], start: Int) -> Bool {
  every i in start..start + 4 { cells.get(i) is some(some(_)) }
}

// A point that's next to two unclear ones in a row is gone, and every other is just as it was.
spec fn lacks_just_the_partly_hidden(kept: [Point?], whole: [Point?]) -> Bool {
  kept.size == whole.size and every i in 0..whole.size {
    is_hidden = starts_unclear_run(whole, i - 2) or starts_unclear_run(whole, i + 1)
    if is_hidden { kept[i] is none } else { kept[i] == whole[i] }
  }
}

spec fn starts_unclear_run(points: [Point?], start: Int) -> Bool {
  0 <= start < points.size - 1 and points[start] is none and points[start + 1] is none
}

// A point is only dropped if it's over 20% from another that's within 3 cm.
spec fn only_lacks_misreadings(kept: [Point?], points: [Point?]) -> Bool {
  kept.size == points.size and every i in 0..points.size {
    is_kept(kept[i], points[i]) or (kept[i] is none and is_far_from_a_neighbor(points, i))
  }
}

// It's the same point, except that its margin may be widened to half a thread in each centimeter,
// or to one of the coarsest pixels.
spec fn is_kept(kept: Point?, point: Point?) -> Bool {
  own = point else return kept is none
  widest = (own.spacing * max(own.spacing / 2, 127)).ceil_div(10_000)
  kept is some(found)
    and found.spacing == own.spacing
    and own.margin <= found.margin <= max(own.margin, widest)
}

spec fn is_far_from_a_neighbor(points: [Point?], i: Int) -> Bool {
  any j in max(i - 12, 0)..min(i + 13, points.size) {
    points.get(i) is some(some(point))
      and points[j] is some(other)
      and 5 * (point.spacing - other.spacing).abs() > other.spacing
  }
}

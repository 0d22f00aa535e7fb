// Widens a profile's margins of error, to cover two errors that can make even cloth seem to have
// bands. Unlike noise, they're the same all along the threads, and can be the same in two images.
//
// A window beside an unclear place may be half hidden, and so miscounted. And sharp threads seem to
// snap to the nearest pixel, which makes a ripple. That hardly moves the threads, while real bands
// do, so it's only allowed for in cloth that could be even.
import ./grid { Dpi, cells_per_cm }
import ./profile { Point, Profile }
import ./reading { Spacing }

// What a stretch of clear points could be, going by how far its threads stray.
type Cloth = even | even_with_seam | banded

const max_ripple_micrometers = 250        // About two of the coarsest pixels.
const max_seam_points = 4 * cells_per_cm  // The windows that touch a seam of 3 cm.

// A ripple that keeps step with the points seems to stray more and more, so it's judged in pieces.
const ripple_points = 15 * cells_per_cm

pub fn widened(profile: Profile, dpi: Dpi) -> Profile {
  claim result.size == profile.size
  claim every i in 0..profile.size { is_kept(result[i], profile[i]) }

  may_ripple = could_be_even(profile, dpi)
  List.filled_by(profile.size, i => {
    point = try profile[i]

    // Both are in micrometers to the centimeter.
    miscount = max_miscount(profile, i, point.spacing)
    ripple = if may_ripple[i] { 25_400 / dpi } else { 0 }
    bias = (point.spacing * max(miscount, ripple)).ceil_div(10_000)
    some(Point { ..point, margin: i32(max(point.margin, bias)) })
  })
}

// A window can be off by half a thread beside an unclear point, and by a quarter at the next one.
fn max_miscount(profile: Profile, i: Size, spacing: Spacing) -> Int {
  if is_near_unclear(profile, i, 1) { return spacing / 2 }
  if is_near_unclear(profile, i, 2) { spacing / 4 } else { 0 }
}

fn is_near_unclear(profile: Profile, i: Size, reach: Size) -> Bool {
  profile[max(i - reach, 0)..min(i + reach + 1, profile.size)].has(none)
}

// Returns whether each point could be in even cloth. A stretch with a seam only counts as even if
// no other stretch shows that the cloth has bands.
fn could_be_even(profile: Profile, dpi: Dpi) -> List<Bool> {
  var cloths = List<Cloth>()
  for stretch in profile.chunks_by(point => point is none) {
    cloths.grow_by(stretch.size, cloth_of(stretch.filter_map(point => point?.spacing), dpi))
  }

  has_bands = cloths.has(:banded)
  cloths.map(cloth => match cloth {
    :even => true
    :even_with_seam => not has_bands
    :banded => false
  })
}

fn cloth_of(stretch: [Spacing], dpi: Dpi) -> Cloth {
  if is_even(stretch) { return :even }
  if is_even_around_a_seam(stretch, dpi) { :even_with_seam } else { :banded }
}

// Leveling the spikes also shaves the crests off real bands. So that a gentle band doesn't then
// slip under the limit, what's left only gets half of it, which is about one pixel.
fn is_even(stretch: [Spacing]) -> Bool {
  stray(stretch) < max_ripple_micrometers
    or stray(without_spikes(stretch)) < max_ripple_micrometers / 2
}

// A window can slip by a thread where the gaps fall between the pixels. No band is that narrow.
fn without_spikes(stretch: [Spacing]) -> List<Spacing> {
  List.filled_by(stretch.size, i => {
    (before, after) = (stretch[max(i - 1, 0)], stretch[min(i + 1, stretch.size - 1)])
    stretch[i].clamp(min(before, after), max(before, after))
  })
}

// A seam shifts all the threads beyond it, so each side of it is judged by itself.
fn is_even_around_a_seam(stretch: [Spacing], dpi: Dpi) -> Bool {
  seam = min(stretch.size / 4, max_seam_points)
  for start in 0..=stretch.size - seam {
    (before, after) = (stretch[..start], stretch[start + seam..])

    // These points would also lie before any later seam, so if they stray, none is worth trying.
    if stray(before.last_items(ripple_points)) >= max_ripple_micrometers { return false }
    if is_ripple(before, dpi) and is_ripple(after, dpi) { return true }
  }

  false
}

// Gentle bands don't stray far in a short part either, so this only allows what pixels can do. They
// move threads by up to a pixel if those are nearly a whole number of pixels apart, by half as much
// if every second one is, and otherwise by less.
fn is_ripple(part: [Spacing], dpi: Dpi) -> Bool {
  if part.is_empty() { return true }
  if part.size >= 2 * ripple_points and stray(part) < max_ripple_micrometers { return true }

  spacing = F64(part.sum(one => Int(one))) / F64(part.size)
  pixel = 25_400.0 / F64(dpi)
  snap = [pixel, pixel / 2.0].first_where(step => beats_slowly(spacing, step)) else pixel / 4.0
  part.chunks(ripple_points).all(piece => F64(stray(piece)) < snap)
}

// Whether the threads slip against these steps so slowly that a window can't average it out.
fn beats_slowly(spacing: F64, step: F64) -> Bool {
  steps = spacing / step
  beats_per_cm = (steps - steps.round()).abs() * 10_000.0 / spacing
  beats_per_cm < 2.5
}

// Returns how far the threads stray from evenly spaced ones, in micrometers, from the farthest on
// one side to the farthest on the other.
fn stray(found: [Spacing]) -> Int {
  if found.is_empty() { return 0 }
  total = found.sum(spacing => Int(spacing))
  var ahead = 0, least = 0, most = 0
  for spacing in found {
    ahead += spacing * found.size - total
    (least, most) = (min(least, ahead), max(most, ahead))
  }

  (most - least) * (10_000 / cells_per_cm) / total
}

// It's the same point, except that its margin may be widened to half a thread in each centimeter,
// or to one of the coarsest pixels.
pub spec fn is_kept(kept: Point?, point: Point?) -> Bool {
  own = point else return kept is none
  widest = (own.spacing * max(own.spacing / 2, 127)).ceil_div(10_000)
  kept is some(found)
    and found.spacing == own.spacing
    and own.margin <= found.margin <= max(own.margin, widest)
}

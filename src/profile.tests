import math { tau }
import random
import ./cloth { Painting, Yarn }
import ./helpers { measure, points, strip_of, turned }
import ./margins { margins_of, wavering }
import ./straightening { straightened }
import ./weave { Weave }

fn cells(spacings: [Spacing?]) -> List<Reading?> {
  spacings.map(cell => cell.map(spacing => Reading { spacing: i16(spacing), tilt: 0 }))
}

test "a point is the median of the clear cells, if there are four in a row" {
  expect point_for(cells([700, 350, 704, 702, 701]))?.spacing == 701
  expect point_for(cells([700, none, 710, 720, 730, 740, none, 750]))?.spacing == 725
  expect point_for(cells([700, none, 710, 720, 730, none, 740])) is none
  expect point_for([]) is none
}

test "a longer stretch of thread has a smaller margin" {
  cell: Reading? = Reading { spacing: 700, tilt: 0, margin: 12 }
  expect point_for(List.filled(4, cell))?.margin == 12
  expect point_for(List.filled(36, cell))?.margin == 4
}

test "unclear cells never move a point" (spacings: List<Spacing?>) {
  run = cells([700, 701, 702, 703])
  expect point_for(run + cells(spacings))
    == point_for(run + cells(spacings.filter(cell => cell is not none)))
}

test "a point that's far from its surroundings is left out" {
  expect without_misreadings(points([700, 350, 700, none, 840, 841, 700, 1400, 700]))
    == points([700, none, 700, none, 840, none, 700, none, 700])
}

test "both parts of a canvas that's sewn from two cloths are kept" {
  sewn = points(List.filled<Spacing?>(60, 700) + List.filled<Spacing?>(20, 1100))
  expect without_misreadings(sewn) == sewn
}

fn trimmed(before: [Spacing?]) -> List<Spacing?> { spacings(without_partly_hidden(points(before))) }

test trimmed {
  [1, 2, none, none, 3, 4]          => [1, none, none, none, none, 4]
  [none, 1, none, 2, 3]             => [none, 1, none, 2, 3]
  [none, none, 1, none, 2, 3, none] => [none, none, none, none, 2, 3, none]
  []                                => []
}

test "leaving out a partly hidden point doesn't widen the other margins" {
  row = cells(spacings(wavering(10) + [none, none] + wavering(10)))
  map = ThreadMap { columns: row.size, rows: 4, cells: row + row + row + row }
  expect margins_of(of(map, 200)) == List.filled(38, 0) + [25, 26] + List.filled(38, 0)
}

test "a map with no clear weave has a profile with no points" {
  map = ThreadMap { columns: 2, rows: 4, cells: List.filled(8, none) }
  expect map.typical() is none
  expect of(straightened(map, :vertical, none), 200) == [none, none]
}

// A point counts for the 2.5 mm around its middle, so some of that has to be cloth.
test "a profile only has points where there's cloth, wherever the blanks begin" (seed: Int) {
  var rng = random.new(seed)
  (count, start, end) =
    (5.0 + 25.0 * rng.float(), 2.0 + 3.0 * rng.float(), 12.0 + 6.0 * rng.float())
  found = strip_of(200 + rng.below(100), x => {
    if start <= x < end { 100.0 + 25.0 * (tau * count * x).cos() } else { 100.0 }
  }).vertical.profile

  for i, point in found {
    middle = 10.0 + (F64(i) - F64(found.size - 1) / 2.0) / 4.0
    inside = min(middle - start, end - middle)
    if inside < -0.125 { expect point is none }
    if inside > 0.5 { expect point is not none }
  }
}

const square = Painting {
  warp: Yarn { per_cm: 14.0, seed: 1 },
  weft: Yarn { per_cm: 11.0, seed: 2 },
  width: 5.0,
  height: 12.0,
}

fn profile_of(weave: Weave, threads: Direction) -> Profile {
  map = weave.map(threads)
  of(straightened(map, threads, map.typical()), 200)
}

test "a profile follows threads that are askew" {
  straight = profile_of(measure(square.x_ray(200), 200), :vertical)
  image = Painting { ..square, skew_degrees: each(-8.0, 8.0) }.x_ray(200)
  askew = profile_of(measure(image, 200), :vertical)
  for i, point in straight {
    expect point is some(expected)
      and askew[i] is some(found)
      and (found.spacing - expected.spacing).abs() <= 6
  }
}

test "a quarter turn exactly swaps the profiles, and reverses one" {
  image = Painting { ..square, skew_degrees: 4.0 }.x_ray(200)
  (before, after) = (measure(image, 200), measure(turned(image), 200))
  expect profile_of(after, :horizontal) == profile_of(before, :vertical)
  expect profile_of(after, :vertical) == profile_of(before, :horizontal).reversed()
}

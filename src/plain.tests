// The plain version of the measuring, which the fast one has to match in every cell. It runs all
// 416 filters on every window, one number at a time, and shares no arithmetic with the program.
import math { tau }
import ./draft { Draft, StripeMap }
import ./grid { Dpi }
import ./image { Image }
import ./reading { Reading }
import ./scan { Stripes }
import ./weave { ThreadMap, Weave }

const min_count = 2
const counts = 32
const max_slant = 6
const slants = 13
const gray_level = 256

pub type Strengths = [[u32; counts]; slants]

pub fn draft_of(image: Image, dpi: Dpi) -> Draft {
  turned = map_vertical_stripes(transposed(image), dpi)
  cells = transposed_cells(turned.cells, turned.rows).map(cell => {
    cell.map(found => Stripes { ..found, reading: leaning_back(found.reading) })
  })

  Draft {
    vertical: map_vertical_stripes(image, dpi),
    horizontal: StripeMap { columns: turned.rows, rows: turned.columns, cells },
  }
}

pub fn finished(maps: Draft) -> Weave {
  Weave { vertical: without_streaks(maps.vertical), horizontal: without_streaks(maps.horizontal) }
}

fn transposed(image: Image) -> Image {
  pixels = transposed_cells(image.pixels, image.height)
  Image { width: image.height, height: image.width, pixels }
}

pub fn transposed_map(map: ThreadMap) -> ThreadMap {
  cells = transposed_cells(map.cells, map.rows).map(cell => cell.map(leaning_back))
  ThreadMap { columns: map.rows, rows: map.columns, cells }
}

// Exchanges the rows and columns.
fn transposed_cells<T: Copy>(cells: [T], rows: Size) -> List<T> {
  List.filled_by(cells.size, i => cells[i % rows * (cells.size / rows) + i / rows])
}

// Transposing is a reflection, so it reverses each tilt.
fn leaning_back(found: Reading) -> Reading { Reading { ..found, tilt: -found.tilt } }

fn map_vertical_stripes(image: Image, dpi: Dpi) -> StripeMap {
  (lefts, tops) = (grid.window_starts(image.width, dpi), grid.window_starts(image.height, dpi))
  cells = tops.flat_map(top => band(image, dpi, top, lefts).map(found => stripes(found, dpi)))
  StripeMap { columns: lefts.size, rows: tops.size, cells }
}

// A cell is faint if a quarter of the clear ones are over six times as strong. Stripes have to be
// distinct, unless they're in or beside a cell that isn't faint.
fn without_streaks(map: StripeMap) -> ThreadMap {
  clear = map.cells.filter_map(cell => cell)
  var strong = List<(Int, Int)>()
  for i, cell in map.cells {
    own = cell else continue
    stronger = clear.count(other => other.strength > 6 * Int(own.strength))
    if 4 * stronger < clear.size { strong.push((i % map.columns, i / map.columns)) }
  }

  cells = List.filled_by(map.cells.size, i => {
    own = try map.cells[i]
    is_near = strong.any(((x, y)) => (x - i % map.columns).abs() + (y - i / map.columns).abs() <= 1)
    if own.is_distinct or is_near { some(own.reading) } else { none }
  })

  ThreadMap { columns: map.columns, rows: map.rows, cells }
}

// The weights for the second half of a window, from the middle outward.
data Wave { cos: List<F32>, sin: List<F32> }

fn wave(cycles: Int, window: Size) -> Wave {
  var wave = Wave { cos: [], sin: [] }
  for i in 0..window / 2 {
    angle = tau * (F64(i) + 0.5) / F64(window)
    hann = (1.0 + angle.cos()) / F64(window)
    wave.cos.push(F32(hann * (angle * F64(cycles)).cos()))
    wave.sin.push(F32(hann * (angle * F64(cycles)).sin()))
  }

  wave
}

// Returns the cosine part and the sine part of a window's values.
fn Wave.parts(self, value: fn(Int) -> F32) -> (F32, F32) {
  half = @cos.size
  var cos = F32(0), sin = F32(0)
  for i in 0..half {
    (before, after) = (value(half - 1 - i), value(half + i))
    cos = @cos[i].mul_add(after + before, cos)
    sin = @sin[i].mul_add(after - before, sin)
  }

  (cos, sin)
}

// Returns the strengths in each window of the band of rows that starts at `top`.
pub fn band(image: Image, dpi: Dpi, top: Size, lefts: [Size]) -> List<Strengths> {
  waves = List.filled_by(min_count + counts, cycles => wave(cycles, grid.window_size(dpi)))
  var found = List.filled(lefts.size, [[u32(0); counts]; slants])
  for slant in 0..=max_slant {
    down = List.filled_by(image.width, x => {
      waves[slant].parts(y => F32(image.pixels[(top + y) * image.width + x]))
    })

    for column, left in lefts {
      for k in 0..counts {
        (cos_cos, cos_sin) = waves[min_count + k].parts(x => down[left + x].0)
        (sin_cos, sin_sin) = waves[min_count + k].parts(x => down[left + x].1)
        found[column][max_slant + slant][k] = strength(cos_cos - sin_sin, cos_sin + sin_cos)
        found[column][max_slant - slant][k] = strength(cos_cos + sin_sin, cos_sin - sin_cos)
      }
    }
  }

  found
}

fn strength(real: F32, imaginary: F32) -> u32 {
  amplitude = (real * real + imaginary * imaginary).sqrt() * F32(2 * gray_level)
  u32(amplitude.to_int_clamped(0, 1 << 30))
}

// One filter of the bank.
data Filter { count: Int, slant: Int }

// The threads in a window. The bank goes further each way, so that a peak's flanks can be seen.
const min_threads = 5
const max_threads = 30
const flank_distance = 3
const flank_width = 3

// How many times as strong a clear peak is as its flanks, and as half of the bank.
const count_ratio = 2
const slant_ratio = 4
const noise_ratio = 6

// Returns none if the window has no clear weave.
pub fn stripes(strengths: Strengths, dpi: Dpi) -> Stripes? {
  peak = try strongest_peak(strengths)
  if not is_clear(strengths, peak) { return none }

  top = at(strengths, peak)
  count = F64(peak.count) + refine(near(strengths, peak, -1, 0), top, near(strengths, peak, 1, 0))
  slant = F64(peak.slant) + refine(near(strengths, peak, 0, -1), top, near(strengths, peak, 0, 1))

  // A flip only changes the slant's sign, so leaving that out keeps the rounding the same.
  window_micrometers = F64(grid.window_size(dpi)) * 25_400.0 / F64(dpi)
  spacing = nearest(
    window_micrometers * F64(stripes_per_thread(strengths, peak)) / count.hypot(slant.abs())
  )
  tilt = nearest(slant.abs().atan2(count).to_degrees() * 100.0)

  // Noise moves the count by about its ratio to the peak. The nearby slants hold nothing but noise,
  // while the nearby counts also hold the cloth's own irregularity.
  margin = (spacing * slant_flank(strengths, peak)).ceil_div(top * peak.count)
  Stripes {
    reading: Reading {
      spacing: i16(spacing),
      tilt: i16(if slant < 0.0 { -tilt } else { tilt }),
      margin: i16(margin),
    },
    is_distinct: top >= 10 * count_flank(strengths, peak),
    strength: u32(top),
  }
}

fn at(strengths: Strengths, filter: Filter) -> Int { near(strengths, filter, 0, 0) }

fn near(strengths: Strengths, filter: Filter, more_count: Int, more_slant: Int) -> Int {
  strengths[filter.slant + more_slant + max_slant][filter.count + more_count - min_count]
}

// Returns the strongest filter that no neighbor beats. Paint is strongest at the lowest counts, so
// the strongest of all is often just the top of that slope.
fn strongest_peak(strengths: Strengths) -> Filter? {
  var best: Filter? = none, best_strength = 0
  for count in min_threads..=max_threads {
    // This allows about 10 degrees, and leaves out the diagonals that a plain weave also shows.
    reach = min((count + 2) / 5, max_slant - 1)

    // A tie goes to the smaller slant, whichever way it leans.
    for lean in 0..=reach {
      for slant in [lean, -lean] {
        filter = Filter { count, slant }
        if at(strengths, filter) > best_strength and is_peak(strengths, filter) {
          (best, best_strength) = (filter, at(strengths, filter))
        }
      }
    }
  }

  best
}

// The threads are the coarsest narrow peak that's two thirds as strong as the strongest, and whose
// count and slant go a whole number of times into that one's.
fn stripes_per_thread(strengths: Strengths, peak: Filter) -> Int {
  var most = 1
  for count in min_threads..peak.count {
    reach = min((count + 2) / 5, max_slant - 1)
    for slant in -reach..=reach {
      threads = Filter { count, slant }
      own = at(strengths, threads)
      if 3 * own < 2 * at(strengths, peak) or not is_peak(strengths, threads) { continue }
      if [-2, 2].any(step => 3 * strongest_beside(strengths, threads, step) > own) { continue }
      for times in 2..=6 {
        filters_off = max((times * count - peak.count).abs(), (times * slant - peak.slant).abs())
        hundredths_off =
          (times * hundredths(strengths, threads) - hundredths(strengths, peak)).abs()
        if filters_off < times and hundredths_off <= 15 * times { most = max(most, times) }
      }
    }
  }

  most
}

fn hundredths(strengths: Strengths, peak: Filter) -> Int {
  (before, after) = (near(strengths, peak, -1, 0), near(strengths, peak, 1, 0))
  100 * peak.count + 200 * (after - before) / (before + 2 * at(strengths, peak) + after)
}

fn is_peak(strengths: Strengths, filter: Filter) -> Bool {
  [-1, 0, 1].all(step => strongest_beside(strengths, filter, step) <= at(strengths, filter))
}

// Returns the greatest strength at another count, within one slant of the filter's.
fn strongest_beside(strengths: Strengths, filter: Filter, more_count: Int) -> Int {
  max(
    near(strengths, filter, more_count, 0),
    max(near(strengths, filter, more_count, -1), near(strengths, filter, more_count, 1)),
  )
}

fn is_clear(strengths: Strengths, peak: Filter) -> Bool {
  top = at(strengths, peak)

  // Rounding a smooth gradient to whole gray levels makes stripes of about a third of a level.
  if top < gray_level / 2 { return false }

  // If it leans equally both ways, either choice would be wrong for the mirror image.
  if peak.slant != 0 and at(strengths, Filter { ..peak, slant: -peak.slant }) == top {
    return false
  }

  // Noise excites the whole bank.
  quiet = strengths.sum(row => row.count(strength => strength <= top / noise_ratio))
  2 * quiet >= slants * counts
    and top >= count_ratio * count_flank(strengths, peak)
    and top >= slant_ratio * slant_flank(strengths, peak)
}

// An edge or a bar excites a whole run of counts. Irregular threads excite some of them too, so
// this is the mean of a few, on whichever side of the peak is stronger.
fn count_flank(strengths: Strengths, peak: Filter) -> Int {
  var flank = 0
  for side in [-1, 1] {
    var total = 0, filters = 0
    for distance in flank_distance..flank_distance + flank_width {
      if not (min_count <= peak.count + side * distance < min_count + counts) { break }
      total += strongest_beside(strengths, peak, side * distance)
      filters += 1
    }

    flank = max(flank, total / filters)
  }

  flank
}

// A mottled patch of paint, or a row of dots such as a jagged edge, excites a whole run of slants.
// Threads don't, since they go right through the window.
fn slant_flank(strengths: Strengths, peak: Filter) -> Int {
  var flank = 0
  for step in [-flank_distance, flank_distance] {
    if (peak.slant + step).abs() > max_slant { continue }
    for more_count in -1..=1 { flank = max(flank, near(strengths, peak, more_count, step)) }
  }

  flank
}

// Returns how far the stripes lie from the peak's filter toward the one after it, by fitting a
// parabola. Raised to this power, a Hann window's peak is a parabola to a thousandth of a filter.
// The fit also holds for the wider peaks of irregular or half-hidden threads.
fn refine(before: Int, top: Int, after: Int) -> F64 {
  (left, middle, right) = (F64(before).pow(0.23), F64(top).pow(0.23), F64(after).pow(0.23))
  if left == right { return 0.0 }
  (right - left) / (2.0 * (2.0 * middle - (left + right)))
}

fn nearest(x: F64) -> Int { x.round().to_int() else panic("a peak's count is above 4") }

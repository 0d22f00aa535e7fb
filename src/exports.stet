// The tables and pictures that the commands save.
import ./alignment { indents }
import ./canvas { Canvas }
import ./matching { Match }
import ./reading { Reading }
import ./png { Color, Picture }
import ./roll { Roll }
import ./weave { Direction, ThreadMap, Weave }

// In a picture, the deepest colors are this far from the image's median.
const full_spacing_percent = 6
const full_tilt = 300

const cells_between_maps = 2

// The palette starts with the shades from deepest blue to deepest red.
const shades_each_way = 50
const unclear: u8 = 2 * shades_each_way + 1
const background: u8 = unclear + 1
const palette = make_palette()

pub type Quantity = spacing | tilt
pub type Format = csv | png

// One of the files that `map` saves.
pub data MapFile { direction: Direction, quantity: Quantity, format: Format }

pub fn map_files() -> List<MapFile> {
  Direction.all.flat_map(direction => Format.all.flat_map(format => {
    Quantity.all.map(quantity => MapFile { direction, quantity, format })
  }))
}

pub fn MapFile.name(self) -> Text { "{@direction.name}-{@quantity.name}.{@format.name}" }

pub fn MapFile.write<E>(self, weave: Weave, add: fn([u8]) fails E) {
  map = weave.map(@direction)
  match (@format, @quantity) {
    (:csv, :spacing) => add(csv(map, cell => cell.spacing))
    (:csv, :tilt) => add(csv(map, cell => cell.tilt))
    (:png, :spacing) => png.write(spacing_picture(map), palette, add)
    (:png, :tilt) => png.write(tilt_picture(map), palette, add)
  }
}

pub fn write_match<E>(canvases: [Canvas], found: Match, add: fn([u8]) fails E) {
  upper = kept_picture(canvases[found.first], found.pose.first, is_reversed: false)
  lower = kept_picture(canvases[found.second], found.pose.second, found.pose.is_reversed)
  png.write(stacked(upper, lower, found.alignment.offset), palette, add)
}

pub fn write_roll<E>(canvases: [Canvas], shown: Roll, add: fn([u8]) fails E) {
  maps = shown.pieces.map(one => Indented {
    picture: kept_picture(canvases[one.image], one.threads, one.is_reversed),
    left: shown.from_left(one.start),
  })

  png.write(one_above_another(maps), palette, add)
}

fn kept_picture(canvas: Canvas, threads: Direction, is_reversed: Bool) -> Picture {
  var picture =
    canvas.threads(threads).picture else panic("pictures are kept whenever they're to be saved")
  if is_reversed { picture.pixels.reverse() }  // A half turn.
  picture
}

// Puts one picture under the other, and `offset` cells to its right.
fn stacked(take upper: Picture, take lower: Picture, offset: Int) -> Picture {
  (upper_indent, lower_indent) = indents(offset)
  one_above_another([
    Indented { picture: upper, left: upper_indent },
    Indented { picture: lower, left: lower_indent },
  ])
}

data Indented { picture: Picture, left: Size }

fn one_above_another(maps: [Indented]) -> Picture {
  width = maps.map(map => map.left + map.picture.width).max() else panic("there are maps to show")
  height = maps.sum(map => map.picture.height + cells_between_maps) - cells_between_maps
  var whole = Picture { width, height, pixels: List.filled(width * height, background) }, top = 0
  for map in maps {
    paste(edit whole, map.picture, map.left, top)
    top += map.picture.height + cells_between_maps
  }

  whole
}

fn paste(edit onto: Picture, part: Picture, left: Size, top: Size) {
  for y in 0..part.height {
    at = (top + y) * onto.width + left
    onto.pixels[at..at + part.width].copy_from(part.pixels[y * part.width..(y + 1) * part.width])
  }
}

// A cell with no clear weave is left empty.
fn csv(map: ThreadMap, value: fn(Reading) -> Int) -> List<u8> {
  var text = ""
  for row in map.cells.chunks(map.columns) {
    for column, cell in row {
      if column > 0 { text.push(',') }
      if cell is some(reading) { text.add_int(value(reading)) }
    }

    text.push('\n')
  }

  text.into_bytes()
}

pub fn spacing_picture(map: ThreadMap) -> Picture {
  colored(
    map,
    cell => cell.spacing,
    (spacing, typical) => {
      shades_each_way * 100 * (spacing - typical) / (full_spacing_percent * typical)
    },
  )
}

fn tilt_picture(map: ThreadMap) -> Picture {
  colored(map, cell => cell.tilt, (tilt, typical) => shades_each_way * (tilt - typical) / full_tilt)
}

// Returns a picture with a pixel for each cell. `shade` gets a cell's value and the median.
fn colored(map: ThreadMap, value: fn(Reading) -> i16, shade: fn(Int, Int) -> Int) -> Picture {
  var pixels = List.filled(map.cells.size, unclear)
  if map.median_of(value) is some(typical) {
    for i, cell in map.cells {
      depth = shade(value(cell else continue), typical)
      pixels[i] = u8((shades_each_way + depth).clamp(0, 2 * shades_each_way))
    }
  }

  Picture { width: map.columns, height: map.rows, pixels }
}

fn make_palette() -> List<Color> {
  (blue, cream, red) = ([33, 102, 172], [247, 243, 232], [178, 24, 43])
  var colors = List<Color>()
  for shade in -shades_each_way..=shades_each_way {
    deepest = if shade < 0 { blue } else { red }
    var color: Color = [0, 0, 0]
    for i in 0..3 {
      color[i] = u8(cream[i] + (deepest[i] - cream[i]) * shade.abs() / shades_each_way)
    }

    colors.push(color)
  }

  colors.push([70, 70, 70])
  colors.push([255, 255, 255])
  colors
}

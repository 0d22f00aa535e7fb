// The tables and pictures that the commands save.
import ./canvas { Canvas }
import ./matching { Match }
import ./reading { Reading }
import ./png { Color, Picture }
import ./profile
import ./weave { Direction, ThreadMap, Weave }

pub data File { name: Text, contents: List<u8> }

// In a picture, the deepest colors are this far from the image's median.
const full_spacing_percent = 6
const full_tilt = 300

const pixels_per_cell = 4
const cells_between_maps = 2

// The palette starts with the shades from deepest blue to deepest red.
const shades_each_way = 50
const unclear: u8 = 2 * shades_each_way + 1
const background: u8 = unclear + 1
const palette = make_palette()

pub fn maps(weave: Weave) -> List<File> {
  var files = List<File>()
  for direction in Direction.all {
    map = weave.map(direction)
    files.extend([
      File { name: "{direction.name}-spacing.csv", contents: csv(map, cell => cell.spacing) },
      File { name: "{direction.name}-tilt.csv", contents: csv(map, cell => cell.tilt) },
      File {
        name: "{direction.name}-spacing.png",
        contents: enlarged(colored(map, spacing_shade)),
      },
      File { name: "{direction.name}-tilt.png", contents: enlarged(colored(map, tilt_shade)) },
    ])
  }

  files
}

// Returns a picture for each match, numbered as in the report.
pub fn match_pictures(canvases: [Canvas], matches: [Match]) -> List<File> {
  var files = List<File>()
  for i, found in matches {
    upper = spacing_picture(canvases[found.first], found.pose.first)
    var lower = spacing_picture(canvases[found.second], found.pose.second)
    if found.pose.is_reversed { lower.pixels.reverse() }  // A half turn.
    contents = enlarged(stacked(upper, lower, found.alignment.offset))
    files.push(File { name: "match-{i + 1}.png", contents })
  }

  files
}

// The threads run straight down the picture.
fn spacing_picture(canvas: Canvas, threads: Direction) -> Picture {
  colored(profile.straightened(canvas.weave.upright(threads)), spacing_shade)
}

// Puts one picture under the other, and `offset` cells to its right.
fn stacked(upper: Picture, lower: Picture, offset: Int) -> Picture {
  (upper_left, lower_left) = (max(-offset, 0), max(offset, 0))
  lower_top = upper.height + cells_between_maps
  width = max(upper_left + upper.width, lower_left + lower.width)
  height = lower_top + lower.height
  var both = Picture { width, height, pixels: List.filled(width * height, background) }
  paste(edit both, upper, upper_left, 0)
  paste(edit both, lower, lower_left, lower_top)
  both
}

fn paste(edit onto: Picture, part: Picture, left: Size, top: Size) {
  for y in 0..part.height {
    at = (top + y) * onto.width + left
    onto.pixels[at..at + part.width].copy_from(part.pixels[y * part.width..(y + 1) * part.width])
  }
}

// A cell with no clear weave is left empty.
fn csv(map: ThreadMap, value: fn(Reading) -> Int) -> List<u8> {
  var text = ""
  for row in map.cells.chunks(map.columns) {
    for column, cell in row {
      if column > 0 { text.push(',') }
      if cell is some(reading) { text.add_int(value(reading)) }
    }

    text.push('\n')
  }

  text.into_bytes()
}

fn spacing_shade(cell: Reading, typical: Reading) -> Int {
  shades_each_way * 100 * (cell.spacing - typical.spacing)
    / (full_spacing_percent * typical.spacing)
}

fn tilt_shade(cell: Reading, typical: Reading) -> Int {
  shades_each_way * (cell.tilt - typical.tilt) / full_tilt
}

// Returns a picture with a pixel for each cell.
fn colored(map: ThreadMap, shade: fn(Reading, Reading) -> Int) -> Picture {
  median = profile.typical(map)
  var pixels = List.filled(map.cells.size, unclear)
  for i, cell in map.cells {
    if cell is some(reading) and median is some(typical) {
      pixels[i] = u8((shades_each_way + shade(reading, typical)).clamp(0, 2 * shades_each_way))
    }
  }

  Picture { width: map.columns, height: map.rows, pixels }
}

fn enlarged(cells: Picture) -> List<u8> {
  (width, height) = (cells.width * pixels_per_cell, cells.height * pixels_per_cell)
  pixels = List.filled_by(width * height, i => {
    cells.pixels[i / width / pixels_per_cell * cells.width + i % width / pixels_per_cell]
  })

  png.encode(Picture { width, height, pixels }, palette)
}

fn make_palette() -> List<Color> {
  (blue, cream, red) = ([33, 102, 172], [247, 243, 232], [178, 24, 43])
  var colors = List<Color>()
  for shade in -shades_each_way..=shades_each_way {
    deepest = if shade < 0 { blue } else { red }
    var color: Color = [0, 0, 0]
    for i in 0..3 {
      color[i] = u8(cream[i] + (deepest[i] - cream[i]) * shade.abs() / shades_each_way)
    }

    colors.push(color)
  }

  colors.push([70, 70, 70])
  colors.push([255, 255, 255])
  colors
}

// The tables and pictures that the commands save.
import ./peak { Reading }
import ./png { Color, Picture }
import ./profile
import ./weave { Direction, ThreadMap, Weave }

pub data File { name: Text, contents: List<u8> }

// In a picture, the deepest colors are this far from the image's median.
const full_spacing_percent = 6
const full_tilt = 300

const pixels_per_cell = 4

// The palette starts with the shades from deepest blue to deepest red.
const shades_each_way = 50
const unclear: u8 = 2 * shades_each_way + 1
const palette = make_palette()

pub fn maps(weave: Weave) -> List<File> {
  var files = List<File>()
  for direction in Direction.all {
    map = weave.map(direction)
    files.extend([
      File { name: "{direction.name}-spacing.csv", contents: csv(map, cell => cell.spacing) },
      File { name: "{direction.name}-tilt.csv", contents: csv(map, cell => cell.tilt) },
      File {
        name: "{direction.name}-spacing.png",
        contents: enlarged(colored(map, spacing_shade)),
      },
      File { name: "{direction.name}-tilt.png", contents: enlarged(colored(map, tilt_shade)) },
    ])
  }

  files
}

// A cell with no clear weave is left empty.
fn csv(map: ThreadMap, value: fn(Reading) -> Int) -> List<u8> {
  var text = ""
  for row in map.cells.chunks(map.columns) {
    for column, cell in row {
      if column > 0 { text.push(',') }
      if cell is some(reading) { text.add_int(value(reading)) }
    }

    text.push('\n')
  }

  text.into_bytes()
}

fn spacing_shade(cell: Reading, typical: Reading) -> Int {
  shades_each_way * 100 * (cell.spacing - typical.spacing)
    / (full_spacing_percent * typical.spacing)
}

fn tilt_shade(cell: Reading, typical: Reading) -> Int {
  shades_each_way * (cell.tilt - typical.tilt) / full_tilt
}

// Returns a picture with a pixel for each cell.
fn colored(map: ThreadMap, shade: fn(Reading, Reading) -> Int) -> Picture {
  median = profile.typical(map)
  var pixels = List.filled(map.cells.size, unclear)
  for i, cell in map.cells {
    if cell is some(reading) and median is some(typical) {
      pixels[i] = u8((shades_each_way + shade(reading, typical)).clamp(0, 2 * shades_each_way))
    }
  }

  Picture { width: map.columns, height: map.rows, pixels }
}

fn enlarged(cells: Picture) -> List<u8> {
  (width, height) = (cells.width * pixels_per_cell, cells.height * pixels_per_cell)
  pixels = List.filled_by(width * height, i => {
    cells.pixels[i / width / pixels_per_cell * cells.width + i % width / pixels_per_cell]
  })

  png.encode(Picture { width, height, pixels }, palette)
}

fn make_palette() -> List<Color> {
  (blue, cream, red) = ([33, 102, 172], [247, 243, 232], [178, 24, 43])
  var colors = List<Color>()
  for shade in -shades_each_way..=shades_each_way {
    deepest = if shade < 0 { blue } else { red }
    var color: Color = [0, 0, 0]
    for i in 0..3 {
      color[i] = u8(cream[i] + (deepest[i] - cream[i]) * shade.abs() / shades_each_way)
    }

    colors.push(color)
  }

  colors.push([70, 70, 70])
  colors
}

import random
import ./helpers { draft_of, drawn, file_of }
import ./pgm { Header }

type Side = Int where 98 <= it <= 9000
type CoreCount = Int where 1 <= it <= 64

test "each cell is in exactly one job" (sides: [Side; 4], cores: CoreCount) {
  surveys = List.filled_by(3, i => {
    Survey.new(
      Header { width: sides[i], height: 98 + sides[i + 1] / 9, pixel_bytes: 2, start: 0 },
      200,
    )
  })

  var times = surveys.map(survey => List.filled(survey.cell_count(), 0))
  widths = surveys.map(survey => survey.blank_draft().vertical.columns)
  for job in jobs(surveys, cores) {
    tile = job.tile
    expect tile.columns > 0 and tile.rows > 0 and tile.left + tile.columns <= widths[job.image]
    for row in tile.top..tile.top + tile.rows {
      for column in tile.left..tile.left + tile.columns {
        times[job.image][row * widths[job.image] + column] += 1
      }
    }
  }

  expect times.all(image => image.all(count => count == 1))
}

test "the jobs can finish in any order" (seed: Int) {
  images = [5.0, 7.0].map(step => {
    drawn(120, 170, (x, y) => 99.0 + 40.0 * (F64(x) * (1.0 + F64(y) / 900.0) * 6.0 / step).cos())
  })

  files = images.map(image => file_of(image))
  surveys = files.map(file => Survey.new(pgm.header_of(file, file.size), 200))
  var order = jobs(surveys, 3), rng = random.new(seed), batch = Batch.new(), finished = 0
  rng.shuffle(edit order)
  for job in order {
    cells = surveys[job.image].measure(job.tile, (at, edit bytes) => {
      bytes.copy_from(files[job.image][at..at + bytes.size])
    })

    if batch.add(surveys[job.image], job, cells) is some(whole) {
      expect whole == draft_of(images[job.image], 200)
      finished += 1
    }
  }

  expect finished == 2 and batch.unfinished.is_empty()
}

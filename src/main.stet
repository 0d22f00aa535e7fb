// The command line of threadcount. Only this module reads and writes files.
import cli
import io
import system
import ./canvas { Canvas }
import ./cloth
import ./grid { Dpi }
import ./image { Image }
import ./pgm
import ./report
import ./weave

// Maps the threads in X-rays of paintings, and suggests which canvases came from one roll.
type Command =
  | map(image: cli.File, MapOptions)  // measure the threads in one image
  | samples(SampleOptions)  // save four simulated X-rays, at 300 dpi, to try the program on

data MapOptions {
  dpi: Dpi,  // the image's pixels per inch of canvas
}

data SampleOptions {
  out: cli.File,  // the folder to save them in
}

Command is cli.Cli
MapOptions is cli.Cli
SampleOptions is cli.Cli { out as "--out FOLDER" }

const sample_dpi: Dpi = 300

// Each case holds the message for the user.
type Failure = bad_input(Text) | write_failed(Text)

fn read_image(file: cli.File) -> Image {
  contents = io.read(file.path()) catch e { fail Failure.bad_input("{e}") }
  pgm.decode(contents) catch e { fail Failure.bad_input("{file.text()}: {e.message}") }
}

fn read_canvas(file: cli.File, dpi: Dpi) -> Canvas {
  image = read_image(file)
  canvas.measure(file.text(), image, dpi) catch weave.TooSmall(_) {
    fail Failure.bad_input("{file.text()}: at {dpi} dpi, it's under 1.25 cm wide or high")
  }
}

fn print(text: Str) {
  io.with_stdout(add => add(text)) catch e {
    fail Failure.write_failed("the output is incomplete: {e}")
  }
}

// It won't replace a file, since one with the same name may be a real X-ray.
fn save_samples(folder: Path) {
  io.make_folders(folder)
  for (name, painting) in cloth.samples() {
    io.save_new("{folder}/{name}.pgm", pgm.encode(painting.x_ray(sample_dpi)))
  }
}

fn run(command: Command) {
  match command {
    :map(file, options) => print(report.map(read_canvas(file, options.dpi)))
    :samples(options) => save_samples(options.out.path()) catch e {
      fail Failure.write_failed("{e}")
    }
  }
}

fn report_error(exit_code: u8, message: Str) -> u8 {
  io.report(exit_code, "threadcount: {system.unquoted_line(message)}")
}

fn main() -> u8 {
  command = cli.read<Command>("threadcount") catch e { return cli.report(e) }
  run(command) catch failure {
    return match failure {
      :bad_input(message) => report_error(2, message)
      :write_failed(message) => report_error(3, message)
    }
  }

  0
}

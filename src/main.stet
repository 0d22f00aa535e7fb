// The command line of threadcount. Only this module reads and writes files.
import cli
import io
import system
import ./image { Image }
import ./pgm

// Maps the threads in X-rays of paintings, and suggests which canvases came from one roll.
type Command =
  | map(image: cli.File)  // measure the threads in one image

Command is cli.Cli

// Each case holds the message for the user.
type Failure = bad_input(Text) | write_failed(Text)

fn read_image(file: cli.File) -> Image {
  contents = io.read(file.path()) catch e { fail Failure.bad_input("{e}") }
  pgm.decode(contents) catch e { fail Failure.bad_input("{file.text()}: {e.message}") }
}

fn print(text: Str) {
  io.with_stdout(add => add(text)) catch e {
    fail Failure.write_failed("the output is incomplete: {e}")
  }
}

fn run(command: Command) {
  match command {
    :map(file) => {
      image = read_image(file)
      print("{image.width} x {image.height} pixels\n")
    }
  }
}

fn report_error(exit_code: u8, message: Str) -> u8 {
  io.report(exit_code, "threadcount: {system.unquoted_line(message)}")
}

fn main() -> u8 {
  command = cli.read<Command>("threadcount") catch e { return cli.report(e) }
  run(command) catch failure {
    return match failure {
      :bad_input(message) => report_error(2, message)
      :write_failed(message) => report_error(3, message)
    }
  }

  0
}

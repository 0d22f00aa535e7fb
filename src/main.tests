// These tests run the real main on a simulated machine.
import math { tau }
import server/scenarios { CommandResult, run_command, write_file }
import ./helpers { drawn }

fn with_tool(scene: fn()) { scenarios.run(main, autostart: false, scene) }

fn refusal(message: Str) -> CommandResult {
  CommandResult { exit_code: 2, stderr: "threadcount: {message}\n" }
}

// At 254 dpi, this has vertical threads 0.8 mm apart in its left half, and no others.
fn half_striped() -> List<u8> {
  pgm.encode(drawn(300, 200, (x, _) => {
    if x < 150 { 100.0 + 50.0 * (tau * F64(x) / 8.0).cos() } else { 100.0 }
  }))
}

test "map prints the counts and the profiles" with scenarios {
  with_tool(() => {
    write_file("a.pgm", half_striped())
    expect run_command("map a.pgm --dpi 254") == CommandResult {
      stdout: """
        a.pgm, 3.0 x 2.0 cm

        threads     per cm  spacing   tilt  clear
        vertical      12.5   800 µm  0.00°    50%
        horizontal       -        -      -     0%

        vertical    ▄▄▄▄····
        horizontal  ····

        Taller bars are looser threads, and dots have no clear weave.

        """,
    }
  })
}

test "the resolution has to be given, and has to suit the image" with scenarios {
  with_tool(() => {
    write_file("a.pgm", half_striped())
    expect run_command("map a.pgm {each("", "--dpi 199", "--dpi 2401")}").exit_code == 2
    expect run_command("map a.pgm --dpi 600")
      == refusal("a.pgm: at 600 dpi, it's under 1.25 cm wide or high")
  })
}

test "an image that can't be read is named, with the reason" with scenarios {
  with_tool(() => {
    write_file("short.pgm", "P5 2 2 255\nab")
    expect run_command("map short.pgm --dpi 300")
      == refusal("short.pgm: it ends before its last pixel")
    expect run_command("map x --dpi 300") == refusal("\"x\": no such file or folder")
  })
}

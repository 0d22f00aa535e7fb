// How the commands read their images and options, and what they refuse.
import sim
import server/scenarios { run_command, write_file }
import /src/helpers { drawn }
import /src/main { half_striped, refusal, strip, with_tool }
import /src/pgm

test "the resolution has to be given, and has to suit the image" with scenarios {
  with_tool(() => {
    write_file("a.pgm", half_striped())
    expect run_command("map a.pgm {each("", "--dpi 199", "--dpi 2401")}").exit_code == 2
    expect run_command("map a.pgm --dpi 600")
      == refusal("a.pgm: at 600 dpi, it's under 1.25 cm wide or high")
  })
}

test "compare refuses a command line that makes no sense" with scenarios {
  with_tool(() => {
    expect run_command("compare a b c {each("", "--dpi 200 --dpi 300")}")
      == refusal("give --dpi once, or once for each of the 3 images")
    expect run_command("compare a --dpi 200")
      == refusal("IMAGES: compare needs at least two images (see --help)")
    expect run_command("compare a b --dpi 200 --min-overlap 0")
      == refusal("--min-overlap must be at least 1 (see --help)")
  })
}

test "rolls refuses what compare does" with scenarios {
  with_tool(() => {
    write_file("a", half_striped())
    rest = each(
      "a",
      "a --dpi 600",
      "missing --dpi 254",
      "a --dpi 254 --min-overlap 0",
      "a --dpi 254 --min-score=-1",
    )
    refused = run_command("compare a {rest}")
    expect refused.exit_code == 2 and run_command("rolls a {rest}") == refused
    expect run_command("rolls a --dpi 254")
      == refusal("IMAGES: rolls needs at least two images (see --help)")
  })
}

test "an image that can't be read is named, with the reason" with scenarios {
  with_tool(() => {
    write_file("short.pgm", "P5 2 2 255\nab")
    expect run_command("map short.pgm --dpi 300")
      == refusal("short.pgm: it ends before its last pixel")
    expect run_command("map x --dpi 300") == refusal("\"x\": no such file or folder")
  })
}

test "the first bad image is the one that's named" with scenarios {
  with_tool(() => {
    write_file("a", half_striped())
    write_file("long", concat([half_striped(), "x"]))
    expect run_command("compare a long missing --dpi 254")
      == refusal("long: it has more data after its last pixel")
  })
}

test "a header can have a long comment" with scenarios {
  with_tool(() => {
    write_file("a.pgm", half_striped())
    expected = run_command("map a.pgm --dpi 254")
    write_file("a.pgm", concat(["P5 #", "-".repeat(each(4075..4079)), half_striped()[2..]]))
    expect run_command("map a.pgm --dpi 254") == expected
  })
}

test "an image that's replaced while it's read isn't mixed with the new one" with scenarios {
  with_tool(() => {
    command = "map a --dpi 200"
    other = each(pgm.encode(strip(0.0, 1.4, 200)), half_striped()[..5000])
    write_file("a", other)
    after = run_command(command)
    write_file("a", pgm.encode(drawn(100, 100, (x, _) => 100.0 + 50.0 * F64(x).cos())))
    before = run_command(command)

    operation = each(1..=20)
    (during, replacement) = sim.pause_at_file_operation(
      operation,
      1m,
      () => run_command(command),
      _ => write_file("a", other),
    )

    if operation == 20 { expect replacement is none }  // So no operation was left out.
    expect during == before or during == after
  })
}

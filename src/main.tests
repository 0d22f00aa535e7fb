// These tests run the real main on a simulated machine.
import file_details
import math { tau }
import random
import sim
import server/scenarios { CommandResult, read_file, read_file_bytes, run_command, write_file }
import ./cases { write_images }
import ./cloth { Painting, Yarn }
import ./helpers { drawn, file_of, plain_cloth, turned }
import ./image { Image }

fn with_tool(scene: fn()) { scenarios.run(main, autostart: false, scene) }

fn with_images(group: cases.Group, scene: fn()) {
  with_tool(() => {
    write_images(group)
    scene()
  })
}

// The command succeeds, and prints the counts of the images that it names, and then just this.
fn expect_report(command: Str, after_counts: Str) {
  counts = cases.count_table(command.words().filter(word => word.ends_with(".pgm")))
  expect run_command(command) == CommandResult { stdout: "{counts}\n{after_counts}" }
}

fn refusal(message: Str) -> CommandResult {
  CommandResult { exit_code: 2, stderr: "threadcount: {message}\n" }
}

// At 254 dpi, this has vertical threads 0.8 mm apart in its left half, and no others.
fn half_striped() -> List<u8> {
  pgm.encode(drawn(300, 200, (x, _) => {
    if x < 150 { 100.0 + 50.0 * (tau * F64(x) / 8.0).cos() } else { 100.0 }
  }))
}

test "map prints the counts and the profiles" with scenarios {
  with_tool(() => {
    write_file("a.pgm", half_striped())
    expect run_command("map a.pgm --dpi 254") == CommandResult {
      stdout: """
        a.pgm, 3.0 x 2.0 cm

        threads     per cm  spacing   tilt  clear
        vertical      12.5   800 µm  0.00°    62%
        horizontal       -        -      -     0%

        vertical    ▄▄▄▄····
        horizontal  ····

        Taller bars are looser threads, and dots have no clear weave.

        """,
    }
  })
}

test "map saves its maps, or says why it couldn't" with scenarios {
  with_tool(() => {
    write_file("a.pgm", half_striped())
    expect run_command("map a.pgm --dpi 254 --out maps").exit_code == 0
    expect read_file("maps/vertical-tilt.csv") == "0,0,0,0,0,,,\n".repeat(4)
    expect read_file("maps/horizontal-spacing.csv") == ",,,,,,,\n".repeat(4)
    expect run_command("map a.pgm --dpi 254 --out a.pgm").exit_code == 3
  })
}

test "the resolution has to be given, and has to suit the image" with scenarios {
  with_tool(() => {
    write_file("a.pgm", half_striped())
    expect run_command("map a.pgm {each("", "--dpi 199", "--dpi 2401")}").exit_code == 2
    expect run_command("map a.pgm --dpi 600")
      == refusal("a.pgm: at 600 dpi, it's under 1.25 cm wide or high")
  })
}

test "an image that can't be read is named, with the reason" with scenarios {
  with_tool(() => {
    write_file("short.pgm", "P5 2 2 255\nab")
    expect run_command("map short.pgm --dpi 300")
      == refusal("short.pgm: it ends before its last pixel")
    expect run_command("map x --dpi 300") == refusal("\"x\": no such file or folder")
  })
}

fn saved_table(path: Str) -> List<List<Text>> {
  text = read_file(path) else panic("{path} wasn't saved")
  text.lines().map(line => line.split(',').map(cell => "{cell}"))
}

fn turned_table(rows: [List<Text>]) -> List<List<Text>> {
  List.filled_by(rows[0].size, column => rows.reversed().map(row => row[column]))
}

// The wide images take two tiles, which are read a row at a time. Once they're turned, many rows
// are read at once. The noise comes and goes, so that some cells are only just clear.
test "a quarter turn of a file exactly swaps its saved maps" with scenarios {
  set_time_limit(120s)
  (dpi, width, height, gain) =
    each((200, 8011, 101, 1.0), (231, 6003, 114, 150.0), (600, 701, 420, 150.0))
  var rng = random.new(1)
  image = drawn(width, height, (x, y) => {
    noise = F64(dpi) * (F64(x) / 150.0).sin().powi(4) * rng.normal()
    gain * (plain_cloth(x, y, dpi, 700, 900, 2.0) + noise).clamp(0.0, 255.0)
  })

  with_tool(() => {
    write_file("a", file_of(image))
    write_file("b", file_of(turned(image)))
    for name in ["a", "b"] {
      expect run_command("map {name} --dpi {dpi} --out {name}-maps").exit_code == 0
    }

    for (threads, other) in [("vertical", "horizontal"), ("horizontal", "vertical")] {
      for quantity in ["spacing", "tilt"] {
        before = saved_table("a-maps/{threads}-{quantity}.csv")
        expect before.any(row => row.any(cell => not cell.is_empty()))
        expect saved_table("b-maps/{other}-{quantity}.csv") == turned_table(before)
      }
    }
  })
}

fn strip(left: F64, width: F64, dpi: Dpi, band_depth: F64 = 0.06) -> Image {
  warp = Yarn { per_cm: 14.0, seed: 1, band_depth }
  weft = Yarn { per_cm: 12.0, seed: dpi, band_depth: 0.0 }
  Painting { warp, weft, width, height: 2.0, left }.x_ray(dpi)
}

// The middle of b is 1.5 cm to the right of the middle of a, and c is b turned on its side.
fn write_strips() {
  write_file("a", pgm.encode(strip(0.0, 15.0, 200)))
  write_file("b", pgm.encode(strip(2.0, 14.0, 210)))
  write_file("c", pgm.encode(turned(strip(2.0, 14.0, 210))))
}

test "compare shows a match, and says why the other images have none" with scenarios {
  with_tool(() => {
    write_strips()
    write_file("even", pgm.encode(strip(0.0, 12.0, 200, band_depth: 0.0)))
    write_file("blank", pgm.encode(drawn(100, 100, (_, _) => 9.0)))
    expect run_command("compare a b even blank --dpi 200 --dpi 210 --dpi 200 --dpi 200")
      == CommandResult {
        stdout: """
          image  threads     per cm  spacing    tilt  clear
          a      vertical      14.2   704 µm  -0.02°   100%
                 horizontal    12.0   833 µm   0.00°   100%
          b      vertical      14.1   709 µm  -0.03°   100%
                 horizontal    12.0   834 µm  -0.02°   100%
          even   vertical      14.0   714 µm   0.00°   100%
                 horizontal    12.0   834 µm   0.00°   100%
          blank  vertical         -        -       -     0%
                 horizontal       -        -       -     0%

          Match 1: a and b may be from one roll.
          Score 8.5, from a correlation of 1.00 over 12 cm of clear weave.
          The middle of b lies 1.5 cm to the right of the middle of a.
          a  vertical  ▄▃▃▃▃▄▄▃▃▃▃▃▃▃▃▄▄▆▇██████▇▅▂▁▁▂▃▄▅▆▆▇▇▇▅▃▁▂▂▃▄▅▄▃▂▁▁▂▃▃▄
          b  vertical          ▃▂▂▂▂▃▃▄▄▅▇██████▇▄▂▁▁▂▃▄▅▆▆▇▇▆▅▃▁▁▂▃▄▅▄▃▂▁▁▂▂▃▃▄▄▅▅

          Taller bars are looser threads, and dots have no clear weave.

          No match for even: too even to match anything.
          No match for blank: too little clear weave.

          """,
      }
  })
}

test "the offset is given from the first image's side" with scenarios {
  with_tool(() => {
    write_strips()
    expect run_command("compare b a --dpi 210 --dpi 200").stdout
      .contains("The middle of a lies 1.5 cm to the left of the middle of b.")
    expect run_command("compare c a --dpi 210 --dpi 200").stdout
      .contains("The middle of a lies 1.5 cm above the middle of c.")
    expect run_command("compare c b --dpi 210").stdout
      .contains("The middle of b lies in line with the middle of c.")
  })
}

test "the minimum overlap and score can be raised" with scenarios {
  with_tool(() => {
    write_strips()
    command = "compare a b --dpi 200 --dpi 210"
    expect run_command("{command} --min-overlap 12").stdout.contains("Match 1")
    expect not run_command("{command} --min-overlap 13").stdout.contains("Match 1")
    expect run_command("{command} --min-score 20").stdout
      .ends_with("No match for b: no other image shares enough of its bands.\n")
  })
}

test "compare refuses a command line that makes no sense" with scenarios {
  with_tool(() => {
    expect run_command("compare a b c {each("", "--dpi 200 --dpi 300")}")
      == refusal("give --dpi once, or once for each of the 3 images")
    expect run_command("compare a --dpi 200")
      == refusal("IMAGES: compare needs at least two images (see --help)")
    expect run_command("compare a b --dpi 200 --min-overlap 0")
      == refusal("--min-overlap must be at least 1 (see --help)")
  })
}

test "a header can have a long comment" with scenarios {
  with_tool(() => {
    write_file("a.pgm", half_striped())
    expected = run_command("map a.pgm --dpi 254")
    write_file("a.pgm", concat(["P5 #", "-".repeat(each(4075..4079)), half_striped()[2..]]))
    expect run_command("map a.pgm --dpi 254") == expected
  })
}

test "the first bad image is the one that's named" with scenarios {
  with_tool(() => {
    write_file("a", half_striped())
    write_file("long", concat([half_striped(), "x"]))
    expect run_command("compare a long missing --dpi 254")
      == refusal("long: it has more data after its last pixel")
  })
}

test "an image that's replaced while it's read isn't mixed with the new one" with scenarios {
  with_tool(() => {
    command = "map a --dpi 200"
    other = each(pgm.encode(strip(0.0, 1.4, 200)), half_striped()[..5000])
    write_file("a", other)
    after = run_command(command)
    write_file("a", pgm.encode(drawn(100, 100, (x, _) => 100.0 + 50.0 * F64(x).cos())))
    before = run_command(command)

    operation = each(1..=20)
    (during, replacement) = sim.pause_at_file_operation(
      operation,
      1m,
      () => run_command(command),
      _ => write_file("a", other),
    )

    if operation == 20 { expect replacement is none }  // So no operation was left out.
    expect during == before or during == after
  })
}

test "pieces of one roll that share a seam only match the right way round" with scenarios {
  with_images(cases.seamed_bands, () => {
    command = "compare seam.pgm sister.pgm --dpi 200 --out pics"
    expect_report(command, """
      Match 1: seam.pgm and sister.pgm may be from one roll.
      Score 12.5, from a correlation of 1.00 over 15 cm of clear weave.
      The middle of sister.pgm lies 1 cm to the right of the middle of seam.pgm.
      seam.pgm    vertical  ▃▂▂▂▂▃▃▃▄▃▃▃▄▄▃▃▃▄▃███▇▃▂▃▄▄▄▄▃▄▄▃▃▃▄▄
      sister.pgm  vertical        ▃▃▄▂▂▂▃▃▃▃▃▃▃███▇▂▂▃▄▃▃▃▃▃▃▂▃▃

      Taller bars are looser threads, and dots have no clear weave.

      """)
  })
}

test "unrelated cloths don't match because each has a seam" with scenarios {
  with_images(cases.seamed_bands, () => {
    command = "compare seam.pgm stranger.pgm --dpi 200 --out pics"
    expect_report(command, """
      No match for seam.pgm: no other image shares enough of its bands.
      No match for stranger.pgm: no other image shares enough of its bands.

      """)
  })
}

test "9.5 cm of cloth between two blanks is too little to match" with scenarios {
  with_images(cases.between_blanks, () => {
    command = "compare short.pgm short.pgm --dpi 200"
    expect_report(command, """
      No match for short.pgm: too little clear weave.
      No match for short.pgm: too little clear weave.

      """)
  })
}

test "10 cm of cloth between two blanks matches over 10 cm" with scenarios {
  with_images(cases.between_blanks, () => {
    command = "compare ten.pgm ten.pgm --dpi 200"
    expect_report(command, """
      Match 1: ten.pgm and ten.pgm may be from one roll.
      Score 9.3, from a correlation of 1.00 over 10 cm of clear weave.
      The middle of ten.pgm lies in line with the middle of ten.pgm.
      ten.pgm  vertical  ····▅▅▄▃▂▂▂▁▁▂▅▇█▆▃▃▃▃▃▃▁▁▁▂▃▄▄▆████▇▆▅▄▄▄▅▅····
      ten.pgm  vertical  ····▅▅▄▃▂▂▂▁▁▂▅▇█▆▃▃▃▃▃▃▁▁▁▂▃▄▄▆████▇▆▅▄▄▄▅▅····

      Taller bars are looser threads, and dots have no clear weave.

      """)
  })
}

test "map cautions against a count that comes from few cells" with scenarios {
  with_images(cases.barely_clear, () => {
    expect run_command("map fine.pgm --dpi 200") == CommandResult {
      stdout: """
        fine.pgm, 4.0 x 1.8 cm

        threads     per cm  spacing   tilt  clear
        vertical      27.5   363 µm  0.00°    16%
        horizontal    24.0   416 µm  0.00°   100%

        vertical    ············
        horizontal  ▄▄▃▄

        Taller bars are looser threads, and dots have no clear weave.

        Caution: under a quarter of fine.pgm has clear vertical threads, so their count may be wrong.

        """,
    }
  })
}

test "compare gives that caution too, but not if exactly a quarter is clear" with scenarios {
  with_images(cases.barely_clear, () => {
    command = "compare quarter.pgm fine.pgm --dpi 200"
    expect_report(command, """
      No match for quarter.pgm: too little clear weave.
      No match for fine.pgm: too little clear weave.

      Caution: under a quarter of fine.pgm has clear vertical threads, so their count may be wrong.

      """)
  })
}

// It's 3 x 2 cm at 254 dpi. Each set of threads only reaches some pixels from the left edge.
fn partly_woven(vertical_reach: Int, horizontal_reach: Int) -> List<u8> {
  file_of(drawn(300, 200, (x, y) => {
    vertical = if x < vertical_reach { (tau * F64(x) / 8.0).cos() } else { 0.0 }
    horizontal = if x < horizontal_reach { (tau * F64(y) / 7.0).cos() } else { 0.0 }
    100.0 + 30.0 * (vertical + horizontal)
  }))
}

// Works out an image's cautions from the maps that were saved for it.
fn cautions_due(name: Str) -> Text {
  var lines = ""
  for threads in ["vertical", "horizontal"] {
    cells = saved_table("{name}-maps/{threads}-spacing.csv").flat_map(row => row)
    if 0 < 4 * cells.count(cell => not cell.is_empty()) < cells.size {
      lines.add("Caution: under a quarter of {name} has clear {threads} threads, ")
      lines.add("so their count may be wrong.\n")
    }
  }

  lines
}

fn expect_cautions(printed: Str, lines: Str) {
  expect printed.count("Caution") == lines.count("Caution")
  expect printed.ends_with(if lines.is_empty() { ".\n" } else { ".\n\n{lines}" })
}

test "a report ends with a caution for each map that's only a little clear" (seed: Int)
    with scenarios {
  var rng = random.new(seed)
  with_tool(() => {
    for name in ["a", "b"] {
      write_file(name, partly_woven(rng.below(100), rng.below(100)))
      printed = run_command("map {name} --dpi 254 --out {name}-maps").stdout
      expect_cautions(printed, cautions_due(name))
    }

    due = cautions_due("b") + cautions_due("a") + cautions_due("b")
    expect_cautions(run_command("compare b a b --dpi 254").stdout, due)
  })
}

test "a count gets its caution even if the clear share is shown as 0%" with scenarios {
  with_tool(() => {
    quarter = cases.bytes_of(cases.barely_clear, "quarter.row") else panic("it's one of the cases")
    write_file("a", cases.strip_from(concat([quarter, List.filled(7000, u8(63))])))
    printed = run_command("map a --dpi 200").stdout
    expect printed.contains("714 µm  0.00°     0%") and printed.count("Caution") == 1
  })
}

test "an earlier run's picture is gone once a comparison finds nothing" with scenarios {
  with_images(cases.seamed_bands, () => {
    expect run_command("compare seam.pgm sister.pgm --dpi 200 --out pics").exit_code == 0
    expect read_file_bytes("pics/match-1.png") is not none
    expect run_command("compare seam.pgm stranger.pgm --dpi 200 --out pics").exit_code == 0
    expect run_command("map pics/match-1.png --dpi 200")
      == refusal("\"pics/match-1.png\": no such file or folder")
  })
}

test is_surplus_picture {
  "match-1.png", :matches, 0                    => true
  "match-2.png", :matches, 2                    => false
  "match-10.png", :matches, 9                   => true
  "match-99999999999999999999.png", :matches, 9 => true
  "match-01.png", :matches, 0                   => false
  "match-2 final.png", :matches, 0              => false
  "roll-3.png", :rolls, 2                       => true
  "roll-3.png", :matches, 2                     => false
  "match-3.png", :rolls, 2                      => false
}

test "an X-ray that's being compared isn't removed, even if it has a picture's name"
    with scenarios {
  with_tool(() => {
    for name in ["a", "pics/match-1.png", "pics/match-2.png"] { write_file(name, half_striped()) }
    expect run_command("compare a ./pics/match-1.png --dpi 254 --out pics").exit_code == 0
    expect read_file_bytes("pics/match-1.png") == half_striped()
    expect read_file_bytes("pics/match-2.png") is none
  })
}

test "old pictures stay after map, and if a new one can't be saved" with scenarios {
  with_images(cases.seamed_bands, () => {
    write_file("pics/match-1.png/in-the-way", "")
    write_file("pics/match-2.png", "old")
    expect run_command("map seam.pgm --dpi 200 --out pics").exit_code == 0
    expect run_command("compare seam.pgm sister.pgm --dpi 200 --out pics").exit_code == 3
    expect read_file("pics/match-2.png") == "old"
  })
}

test "an old picture that can't be removed is named, with exit code 3" with scenarios {
  with_tool(() => {
    write_file("a", half_striped())
    write_file("pics/match-1.png", "old")
    file_details.chmod("pics", 0x16d)  // Nobody may write.
    expect run_command("compare a a --dpi 254 --out pics") == CommandResult {
      exit_code: 3,
      stderr: "threadcount: old pictures couldn't be removed: \"pics/match-1.png\": access is denied\n",
    }
  })
}

test "rolls lays out images that only meet through a third" with scenarios {
  with_images(cases.collection, () => {
    command = "rolls a.pgm b.pgm c.pgm --dpi 200 --min-overlap 5"
    expect_report(command, """
      Roll 1: 3 images across 15 cm, from 2 matches. Its weakest join is match 2, scoring 8.2.
      a.pgm  vertical            0 to 11 cm  ▃▄▄▅▅▆▆▄▁▁▁▁▁▄▅▅▅▅▆▇▇▇▆▆▅▄▃▃▃▅██▇▄▃▂▂▁▁▁▁▃▄▄
      b.pgm  vertical, reversed  5 to 14 cm                      ▇▇▆▆▅▄▃▃▃▅██▇▄▃▂▂▁▁▁▁▃▄▄▄▄▃▃▃▃▃▄▄▄▅▅
      c.pgm  horizontal          8 to 15 cm                                  █▅▃▃▂▂▁▁▂▃▄▄▄▄▄▃▃▃▄▄▄▅▅▅▆▆▇▇

      Taller bars are looser threads, and dots have no clear weave.

      """)
  })
}

test "rolls lists the larger roll first, and sets aside a match that disagrees" with scenarios {
  with_images(cases.collection, () => {
    command = "rolls d.pgm e.pgm c.pgm b.pgm a.pgm --dpi 200 --min-overlap 5 --out pics"
    expect_report(command, """
      Roll 1: 3 images across 15 cm, from 2 matches. Its weakest join is match 3, scoring 8.2.
      a.pgm  vertical            0 to 11 cm  ▃▄▄▅▅▆▆▄▁▁▁▁▁▄▅▅▅▅▆▇▇▇▆▆▅▄▃▃▃▅██▇▄▃▂▂▁▁▁▁▃▄▄
      b.pgm  vertical, reversed  5 to 14 cm                      ▇▇▆▆▅▄▃▃▃▅██▇▄▃▂▂▁▁▁▁▃▄▄▄▄▃▃▃▃▃▄▄▄▅▅
      c.pgm  horizontal          8 to 15 cm                                  █▅▃▃▂▂▁▁▂▃▄▄▄▄▄▃▃▃▄▄▄▅▅▅▆▆▇▇

      Roll 2: 2 images across 6 cm, from 1 match. Its weakest join is match 1, scoring 11.5.
      d.pgm  vertical  0 to 6 cm    ▂▁▂▄▅▅▅▅▅▆▅▃▂▅▆▆▅▅▅▅▄▂▁▂
      e.pgm  vertical  0.5 to 6 cm    ▂▄▅▅▄▄▅▆▅▂▂▅▆▆▅▅▅▅▄▂▁▂

      Taller bars are looser threads, and dots have no clear weave.

      Match 4 (d.pgm and e.pgm, score 6.2) is set aside: it disagrees with roll 2.

      """)
  })
}

test "rolls sets aside a match that would make two pieces clash" with scenarios {
  with_images(cases.collection, () => {
    command = "rolls a.pgm b.pgm odd.pgm --dpi 200 --min-overlap 5"
    expect_report(command, """
      Roll 1: 2 images across 14 cm, from 1 match. Its weakest join is match 1, scoring 8.2.
      a.pgm  vertical            0 to 11 cm  ▃▄▄▅▅▆▆▄▁▁▁▁▁▄▅▅▅▅▆▇▇▇▆▆▅▄▃▃▃▅██▇▄▃▂▂▁▁▁▁▃▄▄
      b.pgm  vertical, reversed  5 to 14 cm                      ▇▇▆▆▅▄▃▃▃▅██▇▄▃▂▂▁▁▁▁▃▄▄▄▄▃▃▃▃▃▄▄▄▅▅

      Taller bars are looser threads, and dots have no clear weave.

      Match 2 (b.pgm and odd.pgm, score 5.8) is set aside: a.pgm would clash with odd.pgm.

      No roll for odd.pgm: its matches were set aside.

      """)
  })
}

test "cloth that's hidden can't clash" with scenarios {
  with_images(cases.collection, () => {
    command = "rolls a.pgm b.pgm hidden.pgm --dpi 200 --min-overlap 5"
    expect_report(command, """
      Roll 1: 3 images across 14 cm, from 3 matches. Its weakest join is match 2, scoring 5.8.
      a.pgm       vertical            0 to 11 cm    ▃▄▄▅▅▆▆▄▁▁▁▁▁▄▅▅▅▅▆▇▇▇▆▆▅▄▃▃▃▅██▇▄▃▂▂▁▁▁▁▃▄▄
      hidden.pgm  vertical            0.5 to 11 cm    ················▇▇▇▆▆▅▅▄▃▃▂▄▇█▆▃▂▂▂▂▁▁▂▃▃▃
      b.pgm       vertical, reversed  5 to 14 cm                        ▇▇▆▆▅▄▃▃▃▅██▇▄▃▂▂▁▁▁▁▃▄▄▄▄▃▃▃▃▃▄▄▄▅▅

      Taller bars are looser threads, and dots have no clear weave.

      """)
  })
}

test "an image can be on two rolls" with scenarios {
  with_images(cases.collection, () => {
    command = "rolls a.pgm c.pgm square.pgm --dpi 200 --min-overlap 5"
    expect_report(command, """
      Roll 1: 2 images across 7 cm, from 1 match. Its weakest join is match 1, scoring 8.0.
      c.pgm       horizontal  0 to 7 cm  █▅▃▃▂▂▁▁▂▃▄▄▄▄▄▃▃▃▄▄▄▅▅▅▆▆▇▇
      square.pgm  horizontal  2 to 7 cm          ▁▃▄▄▄▄▄▃▃▃▃▄▄▄▅▅▅▆▆▆

      Roll 2: 2 images across 11 cm, from 1 match. Its weakest join is match 2, scoring 6.2.
      a.pgm       vertical  0 to 11 cm  ▃▄▄▅▅▆▆▄▁▁▁▁▁▄▅▅▅▅▆▇▇▇▆▆▅▄▃▃▃▅██▇▄▃▂▂▁▁▁▁▃▄▄
      square.pgm  vertical  1 to 6 cm       ▅▆▅▃▁▁▁▁▁▃▅▅▅▅▆▇▇▇▆▅

      Taller bars are looser threads, and dots have no clear weave.

      square.pgm is on rolls 1 and 2, which may be one roll.

      """)
  })
}

test "an image is never on one roll twice" with scenarios {
  with_images(cases.collection, () => {
    command = "rolls a.pgm b.pgm c.pgm square.pgm --dpi 200 --min-overlap 5"
    expect_report(command, """
      Roll 1: 4 images across 15 cm, from 3 matches. Its weakest join is match 3, scoring 8.0.
      a.pgm       vertical            0 to 11 cm   ▃▄▄▅▅▆▆▄▁▁▁▁▁▄▅▅▅▅▆▇▇▇▆▆▅▄▃▃▃▅██▇▄▃▂▂▁▁▁▁▃▄▄
      b.pgm       vertical, reversed  5 to 14 cm                       ▇▇▆▆▅▄▃▃▃▅██▇▄▃▂▂▁▁▁▁▃▄▄▄▄▃▃▃▃▃▄▄▄▅▅
      c.pgm       horizontal          8 to 15 cm                                   █▅▃▃▂▂▁▁▂▃▄▄▄▄▄▃▃▃▄▄▄▅▅▅▆▆▇▇
      square.pgm  horizontal          10 to 15 cm                                          ▁▃▄▄▄▄▄▃▃▃▃▄▄▄▅▅▅▆▆▆

      Taller bars are looser threads, and dots have no clear weave.

      Match 4 (a.pgm and square.pgm, score 6.2) is set aside: it would lay square.pgm on one roll twice.

      """)
  })
}

test "rolls has no legend if there's no roll" with scenarios {
  with_images(cases.collection, () => {
    command = "rolls a.pgm b.pgm c.pgm --dpi 200 --out pics"
    expect_report(command, """
      No match for a.pgm: no other image shares enough of its bands.
      No match for b.pgm: too little clear weave.
      No match for c.pgm: too little clear weave.

      """)
  })
}

test "rolls ends with a line for each image that needs one, and then the cautions" with scenarios {
  with_images(cases.collection, () => {
    write_images(cases.barely_clear)
    printed = run_command("rolls odd.pgm fine.pgm b.pgm a.pgm --dpi 200 --min-overlap 5").stdout
    ending = """
      Match 2 (odd.pgm and b.pgm, score 5.8) is set aside: odd.pgm would clash with a.pgm.

      No roll for odd.pgm: its matches were set aside.
      No match for fine.pgm: too little clear weave.

      Caution: under a quarter of fine.pgm has clear vertical threads, so their count may be wrong.

      """
    expect printed.ends_with(ending)
  })
}

test "rolls refuses what compare does" with scenarios {
  with_tool(() => {
    write_file("a", half_striped())
    rest = each(
      "a",
      "a --dpi 600",
      "missing --dpi 254",
      "a --dpi 254 --min-overlap 0",
      "a --dpi 254 --min-score=-1",
    )
    refused = run_command("compare a {rest}")
    expect refused.exit_code == 2 and run_command("rolls a {rest}") == refused
    expect run_command("rolls a --dpi 254")
      == refusal("IMAGES: rolls needs at least two images (see --help)")
  })
}

test "an earlier run's pictures are gone once there's no roll" with scenarios {
  with_images(cases.collection, () => {
    command = "rolls d.pgm e.pgm c.pgm b.pgm a.pgm --dpi 200 --min-overlap 5 --out pics"
    expect run_command(command).exit_code == 0
    expect io.list_names("pics") == ["roll-1.png", "roll-2.png"]
    expect run_command("rolls a.pgm b.pgm c.pgm --dpi 200 --out pics").exit_code == 0
    expect run_command("map pics/roll-1.png --dpi 200")
      == refusal("\"pics/roll-1.png\": no such file or folder")
  })
}

test "rolls exits with 3, and removes nothing, if a picture can't be saved" with scenarios {
  with_images(cases.seamed_bands, () => {
    write_file("pics/roll-1.png/in-the-way", "")
    write_file("pics/roll-2.png", "old")
    expect run_command("rolls seam.pgm sister.pgm --dpi 200 --out pics").exit_code == 3
    expect read_file("pics/roll-2.png") == "old"
  })
}

test "a wide roll's charts share one scale" with scenarios {
  with_tool(() => {
    for i in 0..3 {
      write_file("{i}", pgm.encode(strip(12.0 * F64(i), 25.0, 200)))
    }

    lines = run_command("rolls 2 0 1 --dpi 200").stdout.lines().map(line => "{line}")
    expect lines[8].starts_with("Roll 1: 3 images across 48 cm, from 2 matches.")

    // Each bar is three points, though a chart of any one image would only need two.
    for i, label in [
      "0  vertical  0 to 24 cm   ",
      "1  vertical  12 to 36 cm  ",
      "2  vertical  24 to 48 cm  ",
    ] {
      bars = lines[9 + i].trim_prefix(label + " ".repeat(16 * i))
      expect bars.char_count() == 32 and not bars.contains(" ")
    }
  })
}

// Tries it with a folder that holds old pictures, and with one that doesn't exist.
fn expect_rolls_refused(arguments: Str, message: Str) {
  for name in ["roll-1.png", "roll-9.png"] { write_file("pics/{name}", "old") }
  for folder in ["pics", "new"] {
    expect run_command("rolls {arguments} --dpi 200 --min-overlap 5 --out {folder}")
      == refusal(message)
  }

  expect io.list_names("pics") == ["roll-1.png", "roll-9.png"] and not io.exists("new")
  expect read_file("pics/roll-1.png") == "old"
}

test "only a match's number can be confirmed" with scenarios {
  with_images(cases.collection, () => {
    for (arguments, message) in [
      ("b.pgm c.pgm --confirm 3", "--confirm 3 isn't a match's number: compare finds 2 matches"),
      (
        "b.pgm --confirm 1 --confirm 2",
        "--confirm 2 isn't a match's number: compare finds 1 match",
      ),
      ("d.pgm --confirm 1", "--confirm 1 isn't a match's number: compare finds 0 matches"),
      ("b.pgm --confirm 0", "--confirm must be at least 1 (see --help)"),
      ("b.pgm --confirm -1", "--confirm must be at least 1 (see --help)"),
      ("b.pgm --confirm 1.5", "--confirm has to be an integer (see --help)"),
    ] {
      expect_rolls_refused("a.pgm {arguments}", message)
    }
  })
}

test "confirmed matches that can't all be laid are refused" with scenarios {
  with_images(cases.collection, () => {
    for (arguments, number, reason) in [
      ("a.pgm b.pgm odd.pgm --confirm 2 --confirm 1", 2, "a.pgm would clash with odd.pgm"),
      ("d.pgm e.pgm --confirm 1 --confirm 2", 2, "it disagrees with their layout"),
      (
        "a.pgm b.pgm c.pgm square.pgm --confirm 4 --confirm 3 --confirm 2 --confirm 1",
        4,
        "it would lay square.pgm on one roll twice",
      ),
    ] {
      expect_rolls_refused(
        arguments,
        "--confirm {number} doesn't fit the confirmed matches with lower numbers: {reason}",
      )
    }
  })
}

test "only rolls has --confirm" with scenarios {
  with_tool(() => {
    expect run_command("rolls --help").stdout.contains("--confirm N")
    expect not run_command("compare --help").stdout.contains("--confirm")
    expect run_command("compare a b --dpi 200 --confirm 1")
      == refusal("unknown option --confirm (see --help)")
  })
}

test "the pictures follow the confirmed matches" with scenarios {
  with_images(cases.collection, () => {
    options = "--dpi 200 --min-overlap 5 --out"
    expect run_command("rolls a.pgm b.pgm odd.pgm --confirm 2 {options} all").exit_code == 0
    expect run_command("rolls b.pgm odd.pgm {options} pair").exit_code == 0
    expect io.list_names("all") == ["roll-1.png"]
    expect read_file_bytes("all/roll-1.png") == read_file_bytes("pair/roll-1.png")
  })
}

test "a better match that would clash gives way to a confirmed one" with scenarios {
  with_images(cases.collection, () => {
    command = "rolls a.pgm b.pgm odd.pgm --dpi 200 --min-overlap 5 --confirm 2"
    expect_report(command, """
      Roll 1: 2 images across 13.5 cm, from 1 match. All its joins are confirmed.
      b.pgm    vertical            0 to 9 cm     ▅▅▄▄▄▃▃▃▃▃▄▄▄▄▃▁▁▁▁▂▂▃▄▇██▅▃▃▃▄▅▆▆▇▇
      odd.pgm  vertical, reversed  3 to 13.5 cm              ▄▃▃▂▁▂▂▂▂▂▄▇█▇▄▃▃▄▄▅▆▆▆▇▇▅▃▃▂▂▄▆▇▇▇▆▄▂▁▂▃▃

      Taller bars are looser threads, and dots have no clear weave.

      Match 1 (a.pgm and b.pgm, score 8.2) is set aside: a.pgm would clash with odd.pgm.

      No roll for a.pgm: its matches were set aside.

      """)
  })
}

test "a heading names the weakest join that isn't confirmed" with scenarios {
  with_images(cases.collection, () => {
    command = "rolls a.pgm b.pgm c.pgm --dpi 200 --min-overlap 5 --confirm 2"
    expect_report(command, """
      Roll 1: 3 images across 15 cm, from 2 matches. Its weakest unconfirmed join is match 1, scoring 10.2.
      a.pgm  vertical            0 to 11 cm  ▃▄▄▅▅▆▆▄▁▁▁▁▁▄▅▅▅▅▆▇▇▇▆▆▅▄▃▃▃▅██▇▄▃▂▂▁▁▁▁▃▄▄
      b.pgm  vertical, reversed  5 to 14 cm                      ▇▇▆▆▅▄▃▃▃▅██▇▄▃▂▂▁▁▁▁▃▄▄▄▄▃▃▃▃▃▄▄▄▅▅
      c.pgm  horizontal          8 to 15 cm                                  █▅▃▃▂▂▁▁▂▃▄▄▄▄▄▃▃▃▄▄▄▅▅▅▆▆▇▇

      Taller bars are looser threads, and dots have no clear weave.

      """)
  })
}

test "a confirmed match decides which of an image's pieces is on the roll" with scenarios {
  with_images(cases.collection, () => {
    command = "rolls a.pgm b.pgm c.pgm square.pgm --dpi 200 --min-overlap 5 --confirm 4"
    expect_report(command, """
      Roll 1: 4 images across 15 cm, from 3 matches. Its weakest unconfirmed join is match 2, scoring 8.2.
      a.pgm       vertical            0 to 11 cm  ▃▄▄▅▅▆▆▄▁▁▁▁▁▄▅▅▅▅▆▇▇▇▆▆▅▄▃▃▃▅██▇▄▃▂▂▁▁▁▁▃▄▄
      square.pgm  vertical            1 to 6 cm       ▅▆▅▃▁▁▁▁▁▃▅▅▅▅▆▇▇▇▆▅
      b.pgm       vertical, reversed  5 to 14 cm                      ▇▇▆▆▅▄▃▃▃▅██▇▄▃▂▂▁▁▁▁▃▄▄▄▄▃▃▃▃▃▄▄▄▅▅
      c.pgm       horizontal          8 to 15 cm                                  █▅▃▃▂▂▁▁▂▃▄▄▄▄▄▃▃▃▄▄▄▅▅▅▆▆▇▇

      Taller bars are looser threads, and dots have no clear weave.

      Match 3 (c.pgm and square.pgm, score 8.0) is set aside: it would lay square.pgm on one roll twice.

      """)
  })
}

test "a roll with no confirmed join keeps its heading, and its place" with scenarios {
  with_images(cases.collection, () => {
    command = "rolls a.pgm c.pgm square.pgm --dpi 200 --min-overlap 5 --confirm 2"
    expect_report(command, """
      Roll 1: 2 images across 7 cm, from 1 match. Its weakest join is match 1, scoring 8.0.
      c.pgm       horizontal  0 to 7 cm  █▅▃▃▂▂▁▁▂▃▄▄▄▄▄▃▃▃▄▄▄▅▅▅▆▆▇▇
      square.pgm  horizontal  2 to 7 cm          ▁▃▄▄▄▄▄▃▃▃▃▄▄▄▅▅▅▆▆▆

      Roll 2: 2 images across 11 cm, from 1 match. All its joins are confirmed.
      a.pgm       vertical  0 to 11 cm  ▃▄▄▅▅▆▆▄▁▁▁▁▁▄▅▅▅▅▆▇▇▇▆▆▅▄▃▃▃▅██▇▄▃▂▂▁▁▁▁▃▄▄
      square.pgm  vertical  1 to 6 cm       ▅▆▅▃▁▁▁▁▁▃▅▅▅▅▆▇▇▇▆▅

      Taller bars are looser threads, and dots have no clear weave.

      square.pgm is on rolls 1 and 2, which may be one roll.

      """)
  })
}

test "a better match can disagree with a confirmed one" with scenarios {
  with_images(cases.collection, () => {
    command = "rolls d.pgm e.pgm c.pgm b.pgm a.pgm --dpi 200 --min-overlap 5 --confirm 4"
    expect_report(command, """
      Roll 1: 3 images across 15 cm, from 2 matches. Its weakest join is match 3, scoring 8.2.
      a.pgm  vertical            0 to 11 cm  ▃▄▄▅▅▆▆▄▁▁▁▁▁▄▅▅▅▅▆▇▇▇▆▆▅▄▃▃▃▅██▇▄▃▂▂▁▁▁▁▃▄▄
      b.pgm  vertical, reversed  5 to 14 cm                      ▇▇▆▆▅▄▃▃▃▅██▇▄▃▂▂▁▁▁▁▃▄▄▄▄▃▃▃▃▃▄▄▄▅▅
      c.pgm  horizontal          8 to 15 cm                                  █▅▃▃▂▂▁▁▂▃▄▄▄▄▄▃▃▃▄▄▄▅▅▅▆▆▇▇

      Roll 2: 2 images across 6 cm, from 1 match. All its joins are confirmed.
      d.pgm  vertical            0 to 6 cm    ▂▁▂▄▅▅▅▅▅▆▅▃▂▅▆▆▅▅▅▅▄▂▁▂
      e.pgm  vertical, reversed  0 to 5.5 cm  ▂▁▂▄▅▅▅▅▆▆▅▂▂▅▆▅▄▄▅▅▄▂

      Taller bars are looser threads, and dots have no clear weave.

      Match 1 (d.pgm and e.pgm, score 11.5) is set aside: it disagrees with roll 2.

      """)
  })
}

test "a confirmed match joins, where it would only have agreed" with scenarios {
  with_images(cases.collection, () => {
    command = "rolls a.pgm b.pgm hidden.pgm --dpi 200 --min-overlap 5 --confirm 3"
    expect_report(command, """
      Roll 1: 3 images across 14 cm, from 3 matches. Its weakest unconfirmed join is match 1, scoring 8.2.
      a.pgm       vertical            0 to 11 cm    ▃▄▄▅▅▆▆▄▁▁▁▁▁▄▅▅▅▅▆▇▇▇▆▆▅▄▃▃▃▅██▇▄▃▂▂▁▁▁▁▃▄▄
      hidden.pgm  vertical            0.5 to 11 cm    ················▇▇▇▆▆▅▅▄▃▃▂▄▇█▆▃▂▂▂▂▁▁▂▃▃▃
      b.pgm       vertical, reversed  5 to 14 cm                        ▇▇▆▆▅▄▃▃▃▅██▇▄▃▂▂▁▁▁▁▃▄▄▄▄▃▃▃▃▃▄▄▄▅▅

      Taller bars are looser threads, and dots have no clear weave.

      """)
  })
}

test "matches can be confirmed in any order, and more than once" with scenarios {
  with_images(cases.collection, () => {
    command = "rolls a.pgm b.pgm hidden.pgm --dpi 200 --min-overlap 5 --confirm 3 --confirm 1 --confirm 2 --confirm 3"
    expect_report(command, """
      Roll 1: 3 images across 14 cm, from 3 matches. All its joins are confirmed.
      a.pgm       vertical            0 to 11 cm    ▃▄▄▅▅▆▆▄▁▁▁▁▁▄▅▅▅▅▆▇▇▇▆▆▅▄▃▃▃▅██▇▄▃▂▂▁▁▁▁▃▄▄
      hidden.pgm  vertical            0.5 to 11 cm    ················▇▇▇▆▆▅▅▄▃▃▂▄▇█▆▃▂▂▂▂▁▁▂▃▃▃
      b.pgm       vertical, reversed  5 to 14 cm                        ▇▇▆▆▅▄▃▃▃▅██▇▄▃▂▂▁▁▁▁▃▄▄▄▄▃▃▃▃▃▄▄▄▅▅

      Taller bars are looser threads, and dots have no clear weave.

      """)
  })
}

test "tightly woven cloth isn't counted double" with scenarios {
  with_images(cases.hard_to_count, () => {
    expect run_command("map tight.pgm --dpi 200") == CommandResult {
      stdout: """
        tight.pgm, 4.0 x 1.8 cm

        threads     per cm  spacing   tilt  clear
        vertical       7.5  1333 µm  0.00°   100%
        horizontal       -        -      -     0%

        vertical    ▄▄▄▄▄▄▄▄▄▄▄▄
        horizontal  ····

        Taller bars are looser threads, and dots have no clear weave.

        """,
    }
  })
}

test "two even, tightly woven canvases don't match" with scenarios {
  with_images(cases.tight_even, () => {
    command = "compare even1.pgm even2.pgm --dpi 200 --min-overlap 5"
    expect_report(command, """
      No match for even1.pgm: too even to match anything.
      No match for even2.pgm: too even to match anything.

      """)
  })
}

// The two strips have just one match, which reverses neither.
fn expect_one_match(first: Str, second: Str, cm_to_the_right: Int) {
  expect run_command("rolls {first} {second} --dpi 200 --min-overlap 5 --confirm 2")
    == refusal("--confirm 2 isn't a match's number: compare finds 1 match")

  printed = run_command("compare {first} {second} --dpi 200 --min-overlap 5").stdout
  expect printed.contains(
    "The middle of {second} lies {cm_to_the_right} cm to the right of the middle"
  )
  expect not printed.contains("reversed")
}

test "two pieces of one tightly woven roll match" with scenarios {
  with_images(
    cases.tight_bands,
    () => expect_one_match("left.pgm", "right.pgm", cm_to_the_right: 2),
  )
}

test "uneven threads, and cloth that shows through a bar, keep their counts" with scenarios {
  with_images(cases.hard_to_count, () => {
    command = "compare uneven.pgm faint.pgm --dpi 200 --min-overlap 5"
    expect_report(command, """
      No match for uneven.pgm: too little clear weave.
      No match for faint.pgm: too even to match anything.

      """)
  })
}

test "a scanner's streaks behind a solid bar don't lose a match" with scenarios {
  with_images(cases.streaked, () => expect_one_match("whole.pgm", "barred.pgm", cm_to_the_right: 1))
}

test "two even cloths don't match because each has a seam" with scenarios {
  with_images(cases.seamed_even, () => {
    expect run_command("rolls first.pgm second.pgm --dpi 200 --confirm 1")
      == refusal("--confirm 1 isn't a match's number: compare finds 0 matches")
  })
}

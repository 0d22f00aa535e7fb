// What `compare` prints.
import server/scenarios { CommandResult, run_command, write_file }
import /src/cases
import /src/helpers { drawn, turned }
import /src/main { expect_report, refusal, strip, with_images, with_tool }
import /src/pgm

// The middle of b is 1.5 cm to the right of the middle of a, and c is b turned on its side.
fn write_strips() {
  write_file("a", pgm.encode(strip(0.0, 15.0, 200)))
  write_file("b", pgm.encode(strip(2.0, 14.0, 210)))
  write_file("c", pgm.encode(turned(strip(2.0, 14.0, 210))))
}

test "compare shows a match, and says why the other images have none" with scenarios {
  with_tool(() => {
    write_strips()
    write_file("even", pgm.encode(strip(0.0, 12.0, 200, band_depth: 0.0)))
    write_file("blank", pgm.encode(drawn(100, 100, (_, _) => 9.0)))
    expect run_command("compare a b even blank --dpi 200 --dpi 210 --dpi 200 --dpi 200")
      == CommandResult {
        stdout: """
          image  threads     per cm  spacing    tilt  clear
          a      vertical      14.2   704 µm  -0.02°   100%
                 horizontal    12.0   833 µm   0.00°   100%
          b      vertical      14.1   709 µm  -0.03°   100%
                 horizontal    12.0   834 µm  -0.02°   100%
          even   vertical      14.0   714 µm   0.00°   100%
                 horizontal    12.0   834 µm   0.00°   100%
          blank  vertical         -        -       -     0%
                 horizontal       -        -       -     0%

          Match 1: a and b may be from one roll.
          Score 8.5, from a correlation of 1.00 over 12 cm of clear weave.
          The middle of b lies 1.5 cm to the right of the middle of a.
          a  vertical  ▄▃▃▃▃▄▄▃▃▃▃▃▃▃▃▄▄▆▇██████▇▅▂▁▁▂▃▄▅▆▆▇▇▇▅▃▁▂▂▃▄▅▄▃▂▁▁▂▃▃▄
          b  vertical          ▃▂▂▂▂▃▃▄▄▅▇██████▇▄▂▁▁▂▃▄▅▆▆▇▇▆▅▃▁▁▂▃▄▅▄▃▂▁▁▂▂▃▃▄▄▅▅

          Taller bars are looser threads, and dots have no clear weave.

          No match for even: too even to match anything.
          No match for blank: too little clear weave.

          """,
      }
  })
}

test "the offset is given from the first image's side" with scenarios {
  with_tool(() => {
    write_strips()
    expect run_command("compare b a --dpi 210 --dpi 200").stdout
      .contains("The middle of a lies 1.5 cm to the left of the middle of b.")
    expect run_command("compare c a --dpi 210 --dpi 200").stdout
      .contains("The middle of a lies 1.5 cm above the middle of c.")
    expect run_command("compare c b --dpi 210").stdout
      .contains("The middle of b lies in line with the middle of c.")
  })
}

test "the minimum overlap and score can be raised" with scenarios {
  with_tool(() => {
    write_strips()
    command = "compare a b --dpi 200 --dpi 210"
    expect run_command("{command} --min-overlap 12").stdout.contains("Match 1")
    expect not run_command("{command} --min-overlap 13").stdout.contains("Match 1")
    expect run_command("{command} --min-score 20").stdout
      .ends_with("No match for b: no other image shares enough of its bands.\n")
  })
}

test "a higher minimum score keeps the better match, and drops the weaker" with scenarios {
  with_images(cases.collection, () => {
    command = "compare c.pgm b.pgm a.pgm --dpi 200 --min-overlap 5 --min-score 9"
    expect_report(command, """
      Match 1: c.pgm and b.pgm may be from one roll.
      Score 10.2, from a correlation of 1.00 over 6 cm of clear weave.
      The middle of b.pgm lies 2 cm above the middle of c.pgm.
      c.pgm  horizontal                      █▅▃▃▂▂▁▁▂▃▄▄▄▄▄▃▃▃▄▄▄▅▅▅▆▆▇▇
      b.pgm  vertical, reversed  ▇▇▆▆▅▄▃▃▃▅██▇▄▃▂▂▁▁▁▁▃▄▄▄▄▃▃▃▃▃▄▄▄▅▅

      Taller bars are looser threads, and dots have no clear weave.

      No match for a.pgm: no other image shares enough of its bands.

      """)
  })
}

test "9.5 cm of cloth between two blanks is too little to match" with scenarios {
  with_images(cases.between_blanks, () => {
    command = "compare short.pgm short.pgm --dpi 200"
    expect_report(command, """
      No match for short.pgm: too little clear weave.
      No match for short.pgm: too little clear weave.

      """)
  })
}

test "10 cm of cloth between two blanks matches over 10 cm" with scenarios {
  with_images(cases.between_blanks, () => {
    command = "compare ten.pgm ten.pgm --dpi 200"
    expect_report(command, """
      Match 1: ten.pgm and ten.pgm may be from one roll.
      Score 9.3, from a correlation of 1.00 over 10 cm of clear weave.
      The middle of ten.pgm lies in line with the middle of ten.pgm.
      ten.pgm  vertical  ····▅▅▄▃▂▂▂▁▁▂▅▇█▆▃▃▃▃▃▃▁▁▁▂▃▄▄▆████▇▆▅▄▄▄▅▅····
      ten.pgm  vertical  ····▅▅▄▃▂▂▂▁▁▂▅▇█▆▃▃▃▃▃▃▁▁▁▂▃▄▄▆████▇▆▅▄▄▄▅▅····

      Taller bars are looser threads, and dots have no clear weave.

      """)
  })
}

test "pieces of one roll that share a seam only match the right way round" with scenarios {
  with_images(cases.seamed_bands, () => {
    command = "compare seam.pgm sister.pgm --dpi 200 --out pics"
    expect_report(command, """
      Match 1: seam.pgm and sister.pgm may be from one roll.
      Score 12.5, from a correlation of 1.00 over 15 cm of clear weave.
      The middle of sister.pgm lies 1 cm to the right of the middle of seam.pgm.
      seam.pgm    vertical  ▃▂▂▂▂▃▃▃▄▃▃▃▄▄▃▃▃▄▃███▇▃▂▃▄▄▄▄▃▄▄▃▃▃▄▄
      sister.pgm  vertical        ▃▃▄▂▂▂▃▃▃▃▃▃▃███▇▂▂▃▄▃▃▃▃▃▃▂▃▃

      Taller bars are looser threads, and dots have no clear weave.

      """)
  })
}

test "unrelated cloths don't match because each has a seam" with scenarios {
  with_images(cases.seamed_bands, () => {
    command = "compare seam.pgm stranger.pgm --dpi 200 --out pics"
    expect_report(command, """
      No match for seam.pgm: no other image shares enough of its bands.
      No match for stranger.pgm: no other image shares enough of its bands.

      """)
  })
}

test "two even cloths don't match because each has a seam" with scenarios {
  with_images(cases.seamed_even, () => {
    expect run_command("rolls first.pgm second.pgm --dpi 200 --confirm 1")
      == refusal("--confirm 1 isn't a match's number: compare finds 0 matches")
  })
}

// The two strips have just one match, which reverses neither.
fn expect_one_match(first: Str, second: Str, cm_to_the_right: Int) {
  expect run_command("rolls {first} {second} --dpi 200 --min-overlap 5 --confirm 2")
    == refusal("--confirm 2 isn't a match's number: compare finds 1 match")

  printed = run_command("compare {first} {second} --dpi 200 --min-overlap 5").stdout
  expect printed.contains(
    "The middle of {second} lies {cm_to_the_right} cm to the right of the middle"
  )
  expect not printed.contains("reversed")
}

test "two pieces of one tightly woven roll match" with scenarios {
  with_images(
    cases.tight_bands,
    () => expect_one_match("left.pgm", "right.pgm", cm_to_the_right: 2),
  )
}

test "a scanner's streaks behind a solid bar don't lose a match" with scenarios {
  with_images(cases.streaked, () => expect_one_match("whole.pgm", "barred.pgm", cm_to_the_right: 1))
}

test "two even, tightly woven canvases don't match" with scenarios {
  with_images(cases.tight_even, () => {
    command = "compare even1.pgm even2.pgm --dpi 200 --min-overlap 5"
    expect_report(command, """
      No match for even1.pgm: too even to match anything.
      No match for even2.pgm: too even to match anything.

      """)
  })
}

test "uneven threads, and cloth that shows through a bar, keep their counts" with scenarios {
  with_images(cases.hard_to_count, () => {
    command = "compare uneven.pgm faint.pgm --dpi 200 --min-overlap 5"
    expect_report(command, """
      No match for uneven.pgm: too little clear weave.
      No match for faint.pgm: too even to match anything.

      """)
  })
}

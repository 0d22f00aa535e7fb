// The cautions that end a report.
import math { tau }
import random
import server/scenarios { CommandResult, run_command, write_file }
import /src/cases
import /src/helpers { drawn, file_of }
import /src/main { expect_report, saved_table, with_images, with_tool }

test "map cautions against a count that comes from few cells" with scenarios {
  with_images(cases.barely_clear, () => {
    expect run_command("map fine.pgm --dpi 200") == CommandResult {
      stdout: """
        fine.pgm, 4.0 x 1.8 cm

        threads     per cm  spacing   tilt  clear
        vertical      27.5   363 µm  0.00°    16%
        horizontal    24.0   416 µm  0.00°   100%

        vertical    ············
        horizontal  ▄▄▃▄

        Taller bars are looser threads, and dots have no clear weave.

        Caution: under a quarter of fine.pgm has clear vertical threads, so their count may be wrong.

        """,
    }
  })
}

test "compare gives that caution too, but not if exactly a quarter is clear" with scenarios {
  with_images(cases.barely_clear, () => {
    command = "compare quarter.pgm fine.pgm --dpi 200"
    expect_report(command, """
      No match for quarter.pgm: too little clear weave.
      No match for fine.pgm: too little clear weave.

      Caution: under a quarter of fine.pgm has clear vertical threads, so their count may be wrong.

      """)
  })
}

test "a count gets its caution even if the clear share is shown as 0%" with scenarios {
  with_tool(() => {
    quarter = cases.bytes_of(cases.barely_clear, "quarter.row") else panic("it's one of the cases")
    write_file("a", cases.strip_from(concat([quarter, List.filled(7000, u8(63))])))
    printed = run_command("map a --dpi 200").stdout
    expect printed.contains("714 µm  0.00°     0%") and printed.count("Caution") == 1
  })
}

// It's 3 x 2 cm at 254 dpi. Each set of threads only reaches some pixels from the left edge.
fn partly_woven(vertical_reach: Int, horizontal_reach: Int) -> List<u8> {
  file_of(drawn(300, 200, (x, y) => {
    vertical = if x < vertical_reach { (tau * F64(x) / 8.0).cos() } else { 0.0 }
    horizontal = if x < horizontal_reach { (tau * F64(y) / 7.0).cos() } else { 0.0 }
    100.0 + 30.0 * (vertical + horizontal)
  }))
}

// Works out an image's cautions from the maps that were saved for it.
fn cautions_due(name: Str) -> Text {
  var lines = ""
  for threads in ["vertical", "horizontal"] {
    cells = saved_table("{name}-maps/{threads}-spacing.csv").flat_map(row => row)
    if 0 < 4 * cells.count(cell => not cell.is_empty()) < cells.size {
      lines.add("Caution: under a quarter of {name} has clear {threads} threads, ")
      lines.add("so their count may be wrong.\n")
    }
  }

  lines
}

fn expect_cautions(printed: Str, lines: Str) {
  expect printed.count("Caution") == lines.count("Caution")
  expect printed.ends_with(if lines.is_empty() { ".\n" } else { ".\n\n{lines}" })
}

test "a report ends with a caution for each map that's only a little clear" (seed: Int)
    with scenarios {
  var rng = random.new(seed)
  with_tool(() => {
    for name in ["a", "b"] {
      write_file(name, partly_woven(rng.below(100), rng.below(100)))
      printed = run_command("map {name} --dpi 254 --out {name}-maps").stdout
      expect_cautions(printed, cautions_due(name))
    }

    due = cautions_due("b") + cautions_due("a") + cautions_due("b")
    expect_cautions(run_command("compare b a b --dpi 254").stdout, due)
  })
}

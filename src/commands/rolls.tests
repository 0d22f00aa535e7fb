// What `rolls` prints.
import server/scenarios { run_command, write_file }
import /src/cases { write_images }
import /src/main { expect_report, strip, with_images, with_tool }
import /src/pgm

test "rolls lays out images that only meet through a third" with scenarios {
  with_images(cases.collection, () => {
    command = "rolls a.pgm b.pgm c.pgm --dpi 200 --min-overlap 5"
    expect_report(command, """
      Roll 1: 3 images across 15 cm, from 2 matches. Its weakest join is match 2, scoring 8.2.
      a.pgm  vertical            0 to 11 cm  ▃▄▄▅▅▆▆▄▁▁▁▁▁▄▅▅▅▅▆▇▇▇▆▆▅▄▃▃▃▅██▇▄▃▂▂▁▁▁▁▃▄▄
      b.pgm  vertical, reversed  5 to 14 cm                      ▇▇▆▆▅▄▃▃▃▅██▇▄▃▂▂▁▁▁▁▃▄▄▄▄▃▃▃▃▃▄▄▄▅▅
      c.pgm  horizontal          8 to 15 cm                                  █▅▃▃▂▂▁▁▂▃▄▄▄▄▄▃▃▃▄▄▄▅▅▅▆▆▇▇

      Taller bars are looser threads, and dots have no clear weave.

      """)
  })
}

test "rolls lists the larger roll first, and sets aside a match that disagrees" with scenarios {
  with_images(cases.collection, () => {
    command = "rolls d.pgm e.pgm c.pgm b.pgm a.pgm --dpi 200 --min-overlap 5 --out pics"
    expect_report(command, """
      Roll 1: 3 images across 15 cm, from 2 matches. Its weakest join is match 3, scoring 8.2.
      a.pgm  vertical            0 to 11 cm  ▃▄▄▅▅▆▆▄▁▁▁▁▁▄▅▅▅▅▆▇▇▇▆▆▅▄▃▃▃▅██▇▄▃▂▂▁▁▁▁▃▄▄
      b.pgm  vertical, reversed  5 to 14 cm                      ▇▇▆▆▅▄▃▃▃▅██▇▄▃▂▂▁▁▁▁▃▄▄▄▄▃▃▃▃▃▄▄▄▅▅
      c.pgm  horizontal          8 to 15 cm                                  █▅▃▃▂▂▁▁▂▃▄▄▄▄▄▃▃▃▄▄▄▅▅▅▆▆▇▇

      Roll 2: 2 images across 6 cm, from 1 match. Its weakest join is match 1, scoring 11.5.
      d.pgm  vertical  0 to 6 cm    ▂▁▂▄▅▅▅▅▅▆▅▃▂▅▆▆▅▅▅▅▄▂▁▂
      e.pgm  vertical  0.5 to 6 cm    ▂▄▅▅▄▄▅▆▅▂▂▅▆▆▅▅▅▅▄▂▁▂

      Taller bars are looser threads, and dots have no clear weave.

      Match 4 (d.pgm and e.pgm, score 6.2) is set aside: it disagrees with roll 2.

      """)
  })
}

test "rolls sets aside a match that would make two pieces clash" with scenarios {
  with_images(cases.collection, () => {
    command = "rolls a.pgm b.pgm odd.pgm --dpi 200 --min-overlap 5"
    expect_report(command, """
      Roll 1: 2 images across 14 cm, from 1 match. Its weakest join is match 1, scoring 8.2.
      a.pgm  vertical            0 to 11 cm  ▃▄▄▅▅▆▆▄▁▁▁▁▁▄▅▅▅▅▆▇▇▇▆▆▅▄▃▃▃▅██▇▄▃▂▂▁▁▁▁▃▄▄
      b.pgm  vertical, reversed  5 to 14 cm                      ▇▇▆▆▅▄▃▃▃▅██▇▄▃▂▂▁▁▁▁▃▄▄▄▄▃▃▃▃▃▄▄▄▅▅

      Taller bars are looser threads, and dots have no clear weave.

      Match 2 (b.pgm and odd.pgm, score 5.8) is set aside: a.pgm would clash with odd.pgm.

      No roll for odd.pgm: its matches were set aside.

      """)
  })
}

test "cloth that's hidden can't clash" with scenarios {
  with_images(cases.collection, () => {
    command = "rolls a.pgm b.pgm hidden.pgm --dpi 200 --min-overlap 5"
    expect_report(command, """
      Roll 1: 3 images across 14 cm, from 3 matches. Its weakest join is match 2, scoring 5.8.
      a.pgm       vertical            0 to 11 cm    ▃▄▄▅▅▆▆▄▁▁▁▁▁▄▅▅▅▅▆▇▇▇▆▆▅▄▃▃▃▅██▇▄▃▂▂▁▁▁▁▃▄▄
      hidden.pgm  vertical            0.5 to 11 cm    ················▇▇▇▆▆▅▅▄▃▃▂▄▇█▆▃▂▂▂▂▁▁▂▃▃▃
      b.pgm       vertical, reversed  5 to 14 cm                        ▇▇▆▆▅▄▃▃▃▅██▇▄▃▂▂▁▁▁▁▃▄▄▄▄▃▃▃▃▃▄▄▄▅▅

      Taller bars are looser threads, and dots have no clear weave.

      """)
  })
}

test "an image can be on two rolls" with scenarios {
  with_images(cases.collection, () => {
    command = "rolls a.pgm c.pgm square.pgm --dpi 200 --min-overlap 5"
    expect_report(command, """
      Roll 1: 2 images across 7 cm, from 1 match. Its weakest join is match 1, scoring 8.0.
      c.pgm       horizontal  0 to 7 cm  █▅▃▃▂▂▁▁▂▃▄▄▄▄▄▃▃▃▄▄▄▅▅▅▆▆▇▇
      square.pgm  horizontal  2 to 7 cm          ▁▃▄▄▄▄▄▃▃▃▃▄▄▄▅▅▅▆▆▆

      Roll 2: 2 images across 11 cm, from 1 match. Its weakest join is match 2, scoring 6.2.
      a.pgm       vertical  0 to 11 cm  ▃▄▄▅▅▆▆▄▁▁▁▁▁▄▅▅▅▅▆▇▇▇▆▆▅▄▃▃▃▅██▇▄▃▂▂▁▁▁▁▃▄▄
      square.pgm  vertical  1 to 6 cm       ▅▆▅▃▁▁▁▁▁▃▅▅▅▅▆▇▇▇▆▅

      Taller bars are looser threads, and dots have no clear weave.

      square.pgm is on rolls 1 and 2, which may be one roll.

      """)
  })
}

test "an image is never on one roll twice" with scenarios {
  with_images(cases.collection, () => {
    command = "rolls a.pgm b.pgm c.pgm square.pgm --dpi 200 --min-overlap 5"
    expect_report(command, """
      Roll 1: 4 images across 15 cm, from 3 matches. Its weakest join is match 3, scoring 8.0.
      a.pgm       vertical            0 to 11 cm   ▃▄▄▅▅▆▆▄▁▁▁▁▁▄▅▅▅▅▆▇▇▇▆▆▅▄▃▃▃▅██▇▄▃▂▂▁▁▁▁▃▄▄
      b.pgm       vertical, reversed  5 to 14 cm                       ▇▇▆▆▅▄▃▃▃▅██▇▄▃▂▂▁▁▁▁▃▄▄▄▄▃▃▃▃▃▄▄▄▅▅
      c.pgm       horizontal          8 to 15 cm                                   █▅▃▃▂▂▁▁▂▃▄▄▄▄▄▃▃▃▄▄▄▅▅▅▆▆▇▇
      square.pgm  horizontal          10 to 15 cm                                          ▁▃▄▄▄▄▄▃▃▃▃▄▄▄▅▅▅▆▆▆

      Taller bars are looser threads, and dots have no clear weave.

      Match 4 (a.pgm and square.pgm, score 6.2) is set aside: it would lay square.pgm on one roll twice.

      """)
  })
}

test "rolls has no legend if there's no roll" with scenarios {
  with_images(cases.collection, () => {
    command = "rolls a.pgm b.pgm c.pgm --dpi 200 --out pics"
    expect_report(command, """
      No match for a.pgm: no other image shares enough of its bands.
      No match for b.pgm: too little clear weave.
      No match for c.pgm: too little clear weave.

      """)
  })
}

test "rolls ends with a line for each image that needs one, and then the cautions" with scenarios {
  with_images(cases.collection, () => {
    write_images(cases.barely_clear)
    printed = run_command("rolls odd.pgm fine.pgm b.pgm a.pgm --dpi 200 --min-overlap 5").stdout
    ending = """
      Match 2 (odd.pgm and b.pgm, score 5.8) is set aside: odd.pgm would clash with a.pgm.

      No roll for odd.pgm: its matches were set aside.
      No match for fine.pgm: too little clear weave.

      Caution: under a quarter of fine.pgm has clear vertical threads, so their count may be wrong.

      """
    expect printed.ends_with(ending)
  })
}

test "a wide roll's charts share one scale" with scenarios {
  with_tool(() => {
    for i in 0..3 {
      write_file("{i}", pgm.encode(strip(12.0 * F64(i), 25.0, 200)))
    }

    lines = run_command("rolls 2 0 1 --dpi 200").stdout.lines().map(line => "{line}")
    expect lines[8].starts_with("Roll 1: 3 images across 48 cm, from 2 matches.")

    // Each bar is three points, though a chart of any one image would only need two.
    for i, label in [
      "0  vertical  0 to 24 cm   ",
      "1  vertical  12 to 36 cm  ",
      "2  vertical  24 to 48 cm  ",
    ] {
      bars = lines[9 + i].trim_prefix(label + " ".repeat(16 * i))
      expect bars.char_count() == 32 and not bars.contains(" ")
    }
  })
}

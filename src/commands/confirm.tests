// What `--confirm` changes, and when it's refused.
import io
import server/scenarios { read_file, read_file_bytes, run_command, write_file }
import /src/cases
import /src/main { expect_report, refusal, with_images, with_tool }

test "a better match that would clash gives way to a confirmed one" with scenarios {
  with_images(cases.collection, () => {
    command = "rolls a.pgm b.pgm odd.pgm --dpi 200 --min-overlap 5 --confirm 2"
    expect_report(command, """
      Roll 1: 2 images across 13.5 cm, from 1 match. All its joins are confirmed.
      b.pgm    vertical            0 to 9 cm     ▅▅▄▄▄▃▃▃▃▃▄▄▄▄▃▁▁▁▁▂▂▃▄▇██▅▃▃▃▄▅▆▆▇▇
      odd.pgm  vertical, reversed  3 to 13.5 cm              ▄▃▃▂▁▂▂▂▂▂▄▇█▇▄▃▃▄▄▅▆▆▆▇▇▅▃▃▂▂▄▆▇▇▇▆▄▂▁▂▃▃

      Taller bars are looser threads, and dots have no clear weave.

      Match 1 (a.pgm and b.pgm, score 8.2) is set aside: a.pgm would clash with odd.pgm.

      No roll for a.pgm: its matches were set aside.

      """)
  })
}

test "a heading names the weakest join that isn't confirmed" with scenarios {
  with_images(cases.collection, () => {
    command = "rolls a.pgm b.pgm c.pgm --dpi 200 --min-overlap 5 --confirm 2"
    expect_report(command, """
      Roll 1: 3 images across 15 cm, from 2 matches. Its weakest unconfirmed join is match 1, scoring 10.2.
      a.pgm  vertical            0 to 11 cm  ▃▄▄▅▅▆▆▄▁▁▁▁▁▄▅▅▅▅▆▇▇▇▆▆▅▄▃▃▃▅██▇▄▃▂▂▁▁▁▁▃▄▄
      b.pgm  vertical, reversed  5 to 14 cm                      ▇▇▆▆▅▄▃▃▃▅██▇▄▃▂▂▁▁▁▁▃▄▄▄▄▃▃▃▃▃▄▄▄▅▅
      c.pgm  horizontal          8 to 15 cm                                  █▅▃▃▂▂▁▁▂▃▄▄▄▄▄▃▃▃▄▄▄▅▅▅▆▆▇▇

      Taller bars are looser threads, and dots have no clear weave.

      """)
  })
}

test "a confirmed match decides which of an image's pieces is on the roll" with scenarios {
  with_images(cases.collection, () => {
    command = "rolls a.pgm b.pgm c.pgm square.pgm --dpi 200 --min-overlap 5 --confirm 4"
    expect_report(command, """
      Roll 1: 4 images across 15 cm, from 3 matches. Its weakest unconfirmed join is match 2, scoring 8.2.
      a.pgm       vertical            0 to 11 cm  ▃▄▄▅▅▆▆▄▁▁▁▁▁▄▅▅▅▅▆▇▇▇▆▆▅▄▃▃▃▅██▇▄▃▂▂▁▁▁▁▃▄▄
      square.pgm  vertical            1 to 6 cm       ▅▆▅▃▁▁▁▁▁▃▅▅▅▅▆▇▇▇▆▅
      b.pgm       vertical, reversed  5 to 14 cm                      ▇▇▆▆▅▄▃▃▃▅██▇▄▃▂▂▁▁▁▁▃▄▄▄▄▃▃▃▃▃▄▄▄▅▅
      c.pgm       horizontal          8 to 15 cm                                  █▅▃▃▂▂▁▁▂▃▄▄▄▄▄▃▃▃▄▄▄▅▅▅▆▆▇▇

      Taller bars are looser threads, and dots have no clear weave.

      Match 3 (c.pgm and square.pgm, score 8.0) is set aside: it would lay square.pgm on one roll twice.

      """)
  })
}

test "a roll with no confirmed join keeps its heading, and its place" with scenarios {
  with_images(cases.collection, () => {
    command = "rolls a.pgm c.pgm square.pgm --dpi 200 --min-overlap 5 --confirm 2"
    expect_report(command, """
      Roll 1: 2 images across 7 cm, from 1 match. Its weakest join is match 1, scoring 8.0.
      c.pgm       horizontal  0 to 7 cm  █▅▃▃▂▂▁▁▂▃▄▄▄▄▄▃▃▃▄▄▄▅▅▅▆▆▇▇
      square.pgm  horizontal  2 to 7 cm          ▁▃▄▄▄▄▄▃▃▃▃▄▄▄▅▅▅▆▆▆

      Roll 2: 2 images across 11 cm, from 1 match. All its joins are confirmed.
      a.pgm       vertical  0 to 11 cm  ▃▄▄▅▅▆▆▄▁▁▁▁▁▄▅▅▅▅▆▇▇▇▆▆▅▄▃▃▃▅██▇▄▃▂▂▁▁▁▁▃▄▄
      square.pgm  vertical  1 to 6 cm       ▅▆▅▃▁▁▁▁▁▃▅▅▅▅▆▇▇▇▆▅

      Taller bars are looser threads, and dots have no clear weave.

      square.pgm is on rolls 1 and 2, which may be one roll.

      """)
  })
}

test "a better match can disagree with a confirmed one" with scenarios {
  with_images(cases.collection, () => {
    command = "rolls d.pgm e.pgm c.pgm b.pgm a.pgm --dpi 200 --min-overlap 5 --confirm 4"
    expect_report(command, """
      Roll 1: 3 images across 15 cm, from 2 matches. Its weakest join is match 3, scoring 8.2.
      a.pgm  vertical            0 to 11 cm  ▃▄▄▅▅▆▆▄▁▁▁▁▁▄▅▅▅▅▆▇▇▇▆▆▅▄▃▃▃▅██▇▄▃▂▂▁▁▁▁▃▄▄
      b.pgm  vertical, reversed  5 to 14 cm                      ▇▇▆▆▅▄▃▃▃▅██▇▄▃▂▂▁▁▁▁▃▄▄▄▄▃▃▃▃▃▄▄▄▅▅
      c.pgm  horizontal          8 to 15 cm                                  █▅▃▃▂▂▁▁▂▃▄▄▄▄▄▃▃▃▄▄▄▅▅▅▆▆▇▇

      Roll 2: 2 images across 6 cm, from 1 match. All its joins are confirmed.
      d.pgm  vertical            0 to 6 cm    ▂▁▂▄▅▅▅▅▅▆▅▃▂▅▆▆▅▅▅▅▄▂▁▂
      e.pgm  vertical, reversed  0 to 5.5 cm  ▂▁▂▄▅▅▅▅▆▆▅▂▂▅▆▅▄▄▅▅▄▂

      Taller bars are looser threads, and dots have no clear weave.

      Match 1 (d.pgm and e.pgm, score 11.5) is set aside: it disagrees with roll 2.

      """)
  })
}

test "a confirmed match joins, where it would only have agreed" with scenarios {
  with_images(cases.collection, () => {
    command = "rolls a.pgm b.pgm hidden.pgm --dpi 200 --min-overlap 5 --confirm 3"
    expect_report(command, """
      Roll 1: 3 images across 14 cm, from 3 matches. Its weakest unconfirmed join is match 1, scoring 8.2.
      a.pgm       vertical            0 to 11 cm    ▃▄▄▅▅▆▆▄▁▁▁▁▁▄▅▅▅▅▆▇▇▇▆▆▅▄▃▃▃▅██▇▄▃▂▂▁▁▁▁▃▄▄
      hidden.pgm  vertical            0.5 to 11 cm    ················▇▇▇▆▆▅▅▄▃▃▂▄▇█▆▃▂▂▂▂▁▁▂▃▃▃
      b.pgm       vertical, reversed  5 to 14 cm                        ▇▇▆▆▅▄▃▃▃▅██▇▄▃▂▂▁▁▁▁▃▄▄▄▄▃▃▃▃▃▄▄▄▅▅

      Taller bars are looser threads, and dots have no clear weave.

      """)
  })
}

test "matches can be confirmed in any order, and more than once" with scenarios {
  with_images(cases.collection, () => {
    command = "rolls a.pgm b.pgm hidden.pgm --dpi 200 --min-overlap 5 --confirm 3 --confirm 1 --confirm 2 --confirm 3"
    expect_report(command, """
      Roll 1: 3 images across 14 cm, from 3 matches. All its joins are confirmed.
      a.pgm       vertical            0 to 11 cm    ▃▄▄▅▅▆▆▄▁▁▁▁▁▄▅▅▅▅▆▇▇▇▆▆▅▄▃▃▃▅██▇▄▃▂▂▁▁▁▁▃▄▄
      hidden.pgm  vertical            0.5 to 11 cm    ················▇▇▇▆▆▅▅▄▃▃▂▄▇█▆▃▂▂▂▂▁▁▂▃▃▃
      b.pgm       vertical, reversed  5 to 14 cm                        ▇▇▆▆▅▄▃▃▃▅██▇▄▃▂▂▁▁▁▁▃▄▄▄▄▃▃▃▃▃▄▄▄▅▅

      Taller bars are looser threads, and dots have no clear weave.

      """)
  })
}

test "the pictures follow the confirmed matches" with scenarios {
  with_images(cases.collection, () => {
    options = "--dpi 200 --min-overlap 5 --out"
    expect run_command("rolls a.pgm b.pgm odd.pgm --confirm 2 {options} all").exit_code == 0
    expect run_command("rolls b.pgm odd.pgm {options} pair").exit_code == 0
    expect io.list_names("all") == ["roll-1.png"]
    expect read_file_bytes("all/roll-1.png") == read_file_bytes("pair/roll-1.png")
  })
}

test "only rolls has --confirm" with scenarios {
  with_tool(() => {
    expect run_command("rolls --help").stdout.contains("--confirm N")
    expect not run_command("compare --help").stdout.contains("--confirm")
    expect run_command("compare a b --dpi 200 --confirm 1")
      == refusal("unknown option --confirm (see --help)")
  })
}

// Tries it with a folder that holds old pictures, and with one that doesn't exist.
fn expect_rolls_refused(arguments: Str, message: Str) {
  for name in ["roll-1.png", "roll-9.png"] { write_file("pics/{name}", "old") }
  for folder in ["pics", "new"] {
    expect run_command("rolls {arguments} --dpi 200 --min-overlap 5 --out {folder}")
      == refusal(message)
  }

  expect io.list_names("pics") == ["roll-1.png", "roll-9.png"] and not io.exists("new")
  expect read_file("pics/roll-1.png") == "old"
}

test "only a match's number can be confirmed" with scenarios {
  with_images(cases.collection, () => {
    for (arguments, message) in [
      ("b.pgm c.pgm --confirm 3", "--confirm 3 isn't a match's number: compare finds 2 matches"),
      (
        "b.pgm --confirm 1 --confirm 2",
        "--confirm 2 isn't a match's number: compare finds 1 match",
      ),
      ("d.pgm --confirm 1", "--confirm 1 isn't a match's number: compare finds 0 matches"),
      ("b.pgm --confirm 0", "--confirm must be at least 1 (see --help)"),
      ("b.pgm --confirm -1", "--confirm must be at least 1 (see --help)"),
      ("b.pgm --confirm 1.5", "--confirm has to be an integer (see --help)"),
    ] {
      expect_rolls_refused("a.pgm {arguments}", message)
    }
  })
}

test "confirmed matches that can't all be laid are refused" with scenarios {
  with_images(cases.collection, () => {
    for (arguments, number, reason) in [
      ("a.pgm b.pgm odd.pgm --confirm 2 --confirm 1", 2, "a.pgm would clash with odd.pgm"),
      ("d.pgm e.pgm --confirm 1 --confirm 2", 2, "it disagrees with their layout"),
      (
        "a.pgm b.pgm c.pgm square.pgm --confirm 4 --confirm 3 --confirm 2 --confirm 1",
        4,
        "it would lay square.pgm on one roll twice",
      ),
    ] {
      expect_rolls_refused(
        arguments,
        "--confirm {number} doesn't fit the confirmed matches with lower numbers: {reason}",
      )
    }
  })
}

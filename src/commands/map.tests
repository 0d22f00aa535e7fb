// What `map` prints and saves.
import random
import server/scenarios { CommandResult, read_file, run_command, write_file }
import /src/cases
import /src/helpers { drawn, file_of, plain_cloth, turned }
import /src/main { half_striped, saved_table, with_images, with_tool }

test "map prints the counts and the profiles" with scenarios {
  with_tool(() => {
    write_file("a.pgm", half_striped())
    expect run_command("map a.pgm --dpi 254") == CommandResult {
      stdout: """
        a.pgm, 3.0 x 2.0 cm

        threads     per cm  spacing   tilt  clear
        vertical      12.5   800 µm  0.00°    62%
        horizontal       -        -      -     0%

        vertical    ▄▄▄▄····
        horizontal  ····

        Taller bars are looser threads, and dots have no clear weave.

        """,
    }
  })
}

test "map prints the tilt of both sets of threads" with scenarios {
  with_tool(() => {
    write_file(
      "askew.pgm",
      file_of(drawn(236, 157, (x, y) => plain_cloth(x, y, 200, 800, 1000, -8.0))),
    )
    expect run_command("map askew.pgm --dpi 200") == CommandResult {
      stdout: """
        askew.pgm, 3.0 x 2.0 cm

        threads     per cm  spacing    tilt  clear
        vertical      12.5   800 µm  -8.00°   100%
        horizontal    10.0  1000 µm  -8.00°   100%

        vertical    ▄▄▄▄▄▄▄▄
        horizontal  ▄▄▄▄

        Taller bars are looser threads, and dots have no clear weave.

        """,
    }
  })
}

test "tightly woven cloth isn't counted double" with scenarios {
  with_images(cases.hard_to_count, () => {
    expect run_command("map tight.pgm --dpi 200") == CommandResult {
      stdout: """
        tight.pgm, 4.0 x 1.8 cm

        threads     per cm  spacing   tilt  clear
        vertical       7.5  1333 µm  0.00°   100%
        horizontal       -        -      -     0%

        vertical    ▄▄▄▄▄▄▄▄▄▄▄▄
        horizontal  ····

        Taller bars are looser threads, and dots have no clear weave.

        """,
    }
  })
}

test "map saves its maps, or says why it couldn't" with scenarios {
  with_tool(() => {
    write_file("a.pgm", half_striped())
    expect run_command("map a.pgm --dpi 254 --out maps").exit_code == 0
    expect read_file("maps/vertical-tilt.csv") == "0,0,0,0,0,,,\n".repeat(4)
    expect read_file("maps/horizontal-spacing.csv") == ",,,,,,,\n".repeat(4)
    expect run_command("map a.pgm --dpi 254 --out a.pgm").exit_code == 3
  })
}

fn turned_table(rows: [List<Text>]) -> List<List<Text>> {
  List.filled_by(rows[0].size, column => rows.reversed().map(row => row[column]))
}

// The wide images take two tiles, which are read a row at a time. Once they're turned, many rows
// are read at once. The noise comes and goes, so that some cells are only just clear.
test "a quarter turn of a file exactly swaps its saved maps" with scenarios {
  set_time_limit(120s)
  (dpi, width, height, gain) =
    each((200, 8011, 101, 1.0), (231, 6003, 114, 150.0), (600, 701, 420, 150.0))
  var rng = random.new(1)
  image = drawn(width, height, (x, y) => {
    noise = F64(dpi) * (F64(x) / 150.0).sin().powi(4) * rng.normal()
    gain * (plain_cloth(x, y, dpi, 700, 900, 2.0) + noise).clamp(0.0, 255.0)
  })

  with_tool(() => {
    write_file("a", file_of(image))
    write_file("b", file_of(turned(image)))
    for name in ["a", "b"] {
      expect run_command("map {name} --dpi {dpi} --out {name}-maps").exit_code == 0
    }

    for (threads, other) in [("vertical", "horizontal"), ("horizontal", "vertical")] {
      for quantity in ["spacing", "tilt"] {
        before = saved_table("a-maps/{threads}-{quantity}.csv")
        expect before.any(row => row.any(cell => not cell.is_empty()))
        expect saved_table("b-maps/{other}-{quantity}.csv") == turned_table(before)
      }
    }
  })
}

// When `compare` and `rolls` remove the pictures that an earlier run left.
import file_details
import io
import server/scenarios { CommandResult, read_file, read_file_bytes, run_command, write_file }
import /src/cases
import /src/main { half_striped, refusal, with_images, with_tool }

test "an earlier run's picture is gone once a comparison finds nothing" with scenarios {
  with_images(cases.seamed_bands, () => {
    expect run_command("compare seam.pgm sister.pgm --dpi 200 --out pics").exit_code == 0
    expect read_file_bytes("pics/match-1.png") is not none
    expect run_command("compare seam.pgm stranger.pgm --dpi 200 --out pics").exit_code == 0
    expect run_command("map pics/match-1.png --dpi 200")
      == refusal("\"pics/match-1.png\": no such file or folder")
  })
}

test "an earlier run's pictures are gone once there's no roll" with scenarios {
  with_images(cases.collection, () => {
    command = "rolls d.pgm e.pgm c.pgm b.pgm a.pgm --dpi 200 --min-overlap 5 --out pics"
    expect run_command(command).exit_code == 0
    expect io.list_names("pics") == ["roll-1.png", "roll-2.png"]
    expect run_command("rolls a.pgm b.pgm c.pgm --dpi 200 --out pics").exit_code == 0
    expect run_command("map pics/roll-1.png --dpi 200")
      == refusal("\"pics/roll-1.png\": no such file or folder")
  })
}

test "an X-ray that's being compared isn't removed, even if it has a picture's name"
    with scenarios {
  with_tool(() => {
    for name in ["a", "pics/match-1.png", "pics/match-2.png"] { write_file(name, half_striped()) }
    expect run_command("compare a ./pics/match-1.png --dpi 254 --out pics").exit_code == 0
    expect read_file_bytes("pics/match-1.png") == half_striped()
    expect read_file_bytes("pics/match-2.png") is none
  })
}

test "old pictures stay after map, and if a new one can't be saved" with scenarios {
  with_images(cases.seamed_bands, () => {
    write_file("pics/match-1.png/in-the-way", "")
    write_file("pics/match-2.png", "old")
    expect run_command("map seam.pgm --dpi 200 --out pics").exit_code == 0
    expect run_command("compare seam.pgm sister.pgm --dpi 200 --out pics").exit_code == 3
    expect read_file("pics/match-2.png") == "old"
  })
}

test "rolls exits with 3, and removes nothing, if a picture can't be saved" with scenarios {
  with_images(cases.seamed_bands, () => {
    write_file("pics/roll-1.png/in-the-way", "")
    write_file("pics/roll-2.png", "old")
    expect run_command("rolls seam.pgm sister.pgm --dpi 200 --out pics").exit_code == 3
    expect read_file("pics/roll-2.png") == "old"
  })
}

test "an old picture that can't be removed is named, with exit code 3" with scenarios {
  with_tool(() => {
    write_file("a", half_striped())
    write_file("pics/match-1.png", "old")
    file_details.chmod("pics", 0x16d)  // Nobody may write.
    expect run_command("compare a a --dpi 254 --out pics") == CommandResult {
      exit_code: 3,
      stderr: "threadcount: old pictures couldn't be removed: \"pics/match-1.png\": access is denied\n",
    }
  })
}

// What the tests in commands/ share. They run the real main on a simulated machine.
import math { tau }
import server/scenarios { CommandResult, read_file, run_command }
import ./cases { write_images }
import ./cloth { Painting, Yarn }
import ./helpers { drawn }
import ./image { Image }

pub fn with_tool(scene: fn()) { scenarios.run(main, autostart: false, scene) }

pub fn with_images(group: cases.Group, scene: fn()) {
  with_tool(() => {
    write_images(group)
    scene()
  })
}

// The command succeeds, and prints the counts of the images that it names, and then just this.
pub fn expect_report(command: Str, after_counts: Str) {
  counts = cases.count_table(command.words().filter(word => word.ends_with(".pgm")))
  expect run_command(command) == CommandResult { stdout: "{counts}\n{after_counts}" }
}

pub fn refusal(message: Str) -> CommandResult {
  CommandResult { exit_code: 2, stderr: "threadcount: {message}\n" }
}

// At 254 dpi, this has vertical threads 0.8 mm apart in its left half, and no others.
pub fn half_striped() -> List<u8> {
  pgm.encode(drawn(300, 200, (x, _) => {
    if x < 150 { 100.0 + 50.0 * (tau * F64(x) / 8.0).cos() } else { 100.0 }
  }))
}

pub fn strip(left: F64, width: F64, dpi: Dpi, band_depth: F64 = 0.06) -> Image {
  warp = Yarn { per_cm: 14.0, seed: 1, band_depth }
  weft = Yarn { per_cm: 12.0, seed: dpi, band_depth: 0.0 }
  Painting { warp, weft, width, height: 2.0, left }.x_ray(dpi)
}

pub fn saved_table(path: Str) -> List<List<Text>> {
  text = read_file(path) else panic("{path} wasn't saved")
  text.lines().map(line => line.split(',').map(cell => "{cell}"))
}

test is_surplus_picture {
  "match-1.png", :matches, 0                    => true
  "match-2.png", :matches, 2                    => false
  "match-10.png", :matches, 9                   => true
  "match-99999999999999999999.png", :matches, 9 => true
  "match-01.png", :matches, 0                   => false
  "match-2 final.png", :matches, 0              => false
  "roll-3.png", :rolls, 2                       => true
  "roll-3.png", :matches, 2                     => false
  "match-3.png", :rolls, 2                      => false
}

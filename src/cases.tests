// The X-rays that the commands' tests share, in groups that belong together. All are at 200 dpi.
import server/scenarios { write_file }
import ./helpers { drawn, file_of }

// Each file's name and bytes. To save room, most images are kept as just a row or a column of
// grays.
pub type Group = [(Str, [u8])]

// One roll has a, b and c, and another has d and e. Part of odd is from the first, and hidden has a
// blank over the rest. Both of the square's directions have the first roll's bands.
pub const collection = embed "cases/collection/"

// All three have one loose seam, but only seam and sister are from one roll.
pub const seamed_bands = embed "cases/seamed_bands/"

// Two even cloths, each with one seam.
pub const seamed_even = embed "cases/seamed_even/"

// Two pieces of one tightly woven roll.
pub const tight_bands = embed "cases/tight_bands/"

// Two even cloths that are tightly woven.
pub const tight_even = embed "cases/tight_even/"

// Two pieces of one roll. One has a solid bar, with a scanner's streaks behind it.
pub const streaked = embed "cases/streaked/"

// Between two blanks, short has 9.5 cm of cloth, and ten has 10 cm.
pub const between_blanks = embed "cases/between_blanks/"

// The vertical threads of fine are 35 to the centimeter, which is out of range. Exactly a quarter
// of quarter is clear.
pub const barely_clear = embed "cases/barely_clear/"

// Tightly woven threads, threads of uneven thickness, and faint ones that show through a bar.
pub const hard_to_count = embed "cases/hard_to_count/"

// Saves each of the group's images as NAME.pgm.
pub fn write_images(group: Group) {
  for (file, _) in group {
    name = file.cut('.').0
    write_file("{name}.pgm", image_file(group, name))
  }
}

fn image_file(group: Group, name: Str) -> List<u8> {
  match (bytes_of(group, "{name}.row"), bytes_of(group, "{name}.column")) {
    (some(row), none) => strip_from(row)
    (none, some(column)) => file_of(drawn(140, column.size, (_, y) => F64(column[y])))
    (some(row), some(column)) => file_of(drawn(row.size, column.size, (x, y) => {
      F64(row[x]) + F64(column[y]) - F64(column[0])
    }))
    (none, none) => bytes_of(group, "{name}.pgm") else panic("there's no image called {name}")
  }
}

pub fn bytes_of(group: Group, file: Str) -> List<u8>? {
  for (name, bytes) in group {
    if name == file { return copy bytes }
  }

  none
}

pub fn strip_from(row: [u8]) -> List<u8> { file_of(drawn(row.size, 140, (x, _) => F64(row[x]))) }

// The table that starts a report on these images.
pub fn count_table(names: [Str]) -> Text {
  width = names.map(name => name.size).max() else panic("a report has images")
  var text = "{"image".pad_end(width)}  threads     per cm  spacing   tilt  clear\n"
  for name in names {
    (vertical, horizontal) = counts(name)
    text.add("{name.pad_end(width)}  vertical      {vertical}\n")
    text.add("{"".pad_end(width)}  horizontal    {horizontal}\n")
  }

  text
}

const unclear = "   -        -      -     0%"

// What's printed for an image's vertical threads, and for its horizontal ones.
table counts(name: Str) -> (Str, Str) {
  "seam.pgm"     => ("14.0   715 µm  0.00°   100%", unclear)
  "sister.pgm"   => ("14.0   715 µm  0.00°   100%", unclear)
  "stranger.pgm" => ("14.1   707 µm  0.00°   100%", unclear)
  "short.pgm"    => ("13.9   717 µm  0.00°    83%", unclear)
  "ten.pgm"      => ("13.9   717 µm  0.00°    87%", unclear)
  "quarter.pgm"  => ("14.0   714 µm  0.00°    25%", unclear)
  "fine.pgm"     => ("27.5   363 µm  0.00°    16%", "24.0   416 µm  0.00°   100%")
  "a.pgm"        => ("12.0   836 µm  0.00°   100%", unclear)
  "b.pgm"        => ("12.0   833 µm  0.00°   100%", unclear)
  "c.pgm"        => (unclear, "12.0   833 µm  0.00°   100%")
  "d.pgm"        => ("16.7   599 µm  0.00°   100%", unclear)
  "e.pgm"        => ("16.7   600 µm  0.00°   100%", unclear)
  "odd.pgm"      => ("12.0   830 µm  0.00°   100%", unclear)
  "hidden.pgm"   => ("12.0   831 µm  0.00°    64%", unclear)
  "square.pgm"   => ("11.8   851 µm  0.00°   100%", "12.0   836 µm  0.00°   100%")
  "even1.pgm"    => (" 8.7  1144 µm  0.00°   100%", unclear)
  "even2.pgm"    => (" 8.7  1144 µm  0.00°   100%", unclear)
  "uneven.pgm"   => ("15.0   667 µm  0.00°   100%", unclear)
  "faint.pgm"    => ("12.0   833 µm  0.00°   100%", unclear)
  else           => panic("the counts of {name} aren't listed")
}

fn cell(spacing: i16, tilt: i16) -> Reading? { Reading { spacing, tilt } }

fn small_map() -> ThreadMap {
  ThreadMap {
    columns: 3,
    rows: 2,
    cells: [
      cell(500, -400),
      none,
      cell(1000, 100),
      cell(970, -50),
      cell(1030, 250),
      cell(2000, 900),
    ],
  }
}

test "a table has a row of numbers for each row of cells" {
  expect csv(small_map(), reading => reading.spacing) == "500,,1000\n970,1030,2000\n".bytes
  expect csv(small_map(), reading => reading.tilt) == "-400,,100\n-50,250,900\n".bytes
}

test "colors go from blue to red, about the median" {
  expect spacing_picture(small_map()).pixels == [0, unclear, 50, 25, 75, 100]
  expect tilt_picture(small_map()).pixels == [0, unclear, 50, 25, 75, 100]
  expect palette[0] == [33, 102, 172] and palette[100] == [178, 24, 43]
  expect palette[unclear] == [70, 70, 70]
}

test "a match's maps are stacked at its offset" {
  upper = Picture { width: 2, height: 1, pixels: [1, 2] }
  lower = Picture { width: 2, height: 1, pixels: [3, 4] }
  (o, gap) = (background, List.filled(2 * 3, background))
  expect stacked(upper, lower, 1).pixels == concat([[1, 2, o], gap, [o, 3, 4]])
  expect stacked(upper, lower, -1).pixels == concat([[o, 1, 2], gap, [3, 4, o]])
}

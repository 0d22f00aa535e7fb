fn cell(strength: u32) -> Stripes? {
  Stripes { reading: Reading { spacing: 700, tilt: 0 }, strength, is_distinct: false }
}

// The cells are numbered row by row, in a map of 3 x 2. Two are strong, and the rest are faint.
fn kept_cells(strong: [Size]) -> List<Size> {
  cells = List.filled_by(6, i => cell(if strong.has(i) { 900 } else { 149 }))
  kept = StripeMap { columns: 3, rows: 2, cells }.without_streaks().cells
  List.filled_by(6, i => Size(i)).filter(i => kept[i] is not none)
}

// A row's last cell isn't beside the next row's first.
test kept_cells {
  [0, 3] => [0, 1, 3, 4]
  [2, 5] => [1, 2, 4, 5]
  [0, 1] => [0, 1, 2, 3, 4]
  [4, 5] => [1, 2, 3, 4, 5]
}

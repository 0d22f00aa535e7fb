// Puts an image's tiles together, and then tells its threads from a scanner's streaks.
//
// Streaks run straight through a window, and can look just like irregular threads. But they're much
// fainter than the cloth, which can only be seen once every tile has been pasted.
import sorted
import ./reading { Reading }
import ./scan { Cells, Stripes }
import ./weave { ThreadMap, Tile, Weave }

// A cell for each window, row by row. A cell is none where the window isn't clear.
pub data StripeMap { columns: Size, rows: Size, cells: List<Stripes?> }
  where cells.size == columns * rows

// An image's maps, with any streaks still in them.
pub data Draft { vertical: StripeMap, horizontal: StripeMap }

// The cloth is over this many times as strong as streaks.
const streak_ratio = 6

pub fn Draft.paste(edit self, tile: Tile, cells: Cells) {
  @vertical.paste(tile, cells.vertical)
  @horizontal.paste(tile, cells.horizontal)
}

fn StripeMap.paste(edit self, tile: Tile, cells: [Stripes?]) {
  require tile.left + tile.columns <= @columns, tile.top + tile.rows <= @rows
  require cells.size == tile.columns * tile.rows

  claim never panics
  claim @columns == old @columns and @rows == old @rows

  for row in 0..tile.rows {
    at = (tile.top + row) * @columns + tile.left
    @cells[at..at + tile.columns].copy_from(cells[row * tile.columns..][..tile.columns])
  }
}

pub fn Draft.finish(take self) -> Weave {
  claim never panics

  Draft { vertical, horizontal } = take self
  Weave { vertical: vertical.without_streaks(), horizontal: horizontal.without_streaks() }
}

// It takes the map so that its memory is free for the next one.
fn StripeMap.without_streaks(take self) -> ThreadMap {
  claim never panics

  least = @cloth_strength().ceil_div(streak_ratio)
  cells = List.filled_by<Reading?>(@cells.size, i => {
    found = try @cells[i]
    is_cloth = found.is_distinct or @is_strong_near(i % @columns, i / @columns, least)
    if is_cloth { some(found.reading) } else { none }
  })

  ThreadMap { columns: @columns, rows: @rows, cells }
}

// Most of the clear cells could be streaks, so the cloth is taken to be the strongest quarter.
fn StripeMap.cloth_strength(self) -> Int {
  claim never panics

  var strengths = @cells.filter_map(cell => cell?.strength)
  if strengths.is_empty() { return 0 }
  quartile = 3 * strengths.size / 4
  sorted.select_nth(edit strengths, quartile, (a, b) => a < b)
  strengths[quartile]
}

// A window at the edge of a blank is faint too, so a strong cell beside it will do.
fn StripeMap.is_strong_near(self, column: Size, row: Size, least: Int) -> Bool {
  @is_strong(column, row, least)
    or @is_strong(column - 1, row, least)
    or @is_strong(column + 1, row, least)
    or @is_strong(column, row - 1, least)
    or @is_strong(column, row + 1, least)
}

// Nothing is strong beyond any of the map's four edges.
fn StripeMap.is_strong(self, column: Int, row: Int, least: Int) -> Bool {
  claim never panics

  0 <= column < @columns
    and 0 <= row < @rows
    and @cells[row * @columns + column] is some(found)
    and found.strength >= least
}

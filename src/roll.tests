import ./alignment { Demands }
import ./helpers { canvas_with, roll_profile }

// Each cut is a roll's seed, and where a canvas starts and ends on it. Longer overlaps score more.
fn rolls_from(cuts: [(Int, Size, Size)], confirmed: [Size] = []) -> List<Roll> {
  canvases = cuts.map(((seed, start, end)) => canvas_with(roll_profile(seed, start, end)))
  matches = matching.find(canvases, Demands { min_overlap: 40, min_score: 7.0 })
  all_in(layout.of(canvases, matches, Set.of(confirmed), 40), matches)
}

fn images(rolls: [Roll]) -> List<List<Size>> {
  rolls.map(roll => roll.pieces.map(one => one.image))
}

test "pieces go from left to right, with ties in command-line order" {
  rolls = rolls_from([(1, 30, 120), (1, 10, 300), (5, 0, 100), (1, 10, 100)])
  expect images(rolls) == [[1, 3, 0]]
  expect rolls[0].pieces.map(one => rolls[0].from_left(one.start)) == [0, 0, 20]
  expect rolls[0].width() == 290
}

test "a match that agrees is counted, but isn't a join" {
  rolls = rolls_from([(1, 0, 200), (1, 50, 250), (1, 100, 300)])
  expect rolls[0].match_count == 3 and rolls[0].joins == [0, 1]
}

test "a roll with more images comes first, and then the one with the best join" {
  rolls = rolls_from([
    (1, 0, 2000),
    (1, 0, 2000),
    (5, 0, 200),
    (5, 0, 400),
    (5, 200, 400),
    (9, 0, 80),
    (9, 0, 880),
    (9, 80, 880),
  ])

  expect images(rolls) == [[5, 6, 7], [2, 3, 4], [0, 1]]
  expect rolls.map(roll => roll.joins) == [[1, 4], [2, 3], [0]]
}

// The first roll has the best match and the two worst.
test "rolls of one size are ordered by their lowest-numbered joins, confirmed or not" {
  cuts: List<(Int, Size, Size)> = [
    (1, 0, 400),
    (1, 0, 400),
    (1, 0, 100),
    (5, 0, 200),
    (5, 0, 400),
    (5, 200, 400),
  ]
  expect rolls_from(cuts, confirmed: [1]).map(roll => roll.joins) == [[0, 3], [1, 2]]
  expect rolls_from(cuts, confirmed: [0, 4]).map(roll => roll.joins) == [[0, 4], [1, 2]]

  // Here the best match only agrees.
  expect rolls_from(cuts, confirmed: [3, 4]).map(roll => roll.joins) == [[1, 2], [3, 4]]
}

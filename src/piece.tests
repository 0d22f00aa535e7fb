import ./helpers { canvas_with, roll_profile }
import ./profile { Point }

test "unrelated bands clash if they share twice the minimum overlap of clear weave" {
  var first = roll_profile(1, 0, 100)
  second = roll_profile(2, 0, 100)
  expect profiles_clash(first, second, each(-20, 0, 20), 40)
  expect not profiles_clash(first, second, each(-21, 21), 40)
  first[50] = none
  expect not profiles_clash(first, second, 20, 40)
}

test "a piece with no real bands in the overlap clashes with nothing" {
  banded = roll_profile(1, 0, 100)
  even = List.filled<Point?>(100, Point { spacing: 700 })
  noisy = roll_profile(2, 0, 100).map(point => point.map(clear => Point { ..clear, margin: 30 }))
  other = each(even, noisy) + roll_profile(2, 100, 400)
  expect not profiles_clash(banded, other, 0, 40) and not profiles_clash(other, banded, 0, 40)
}

// Its points are unrelated to their neighbors, so it only correlates with itself at one offset.
fn jagged() -> Profile { roll_profile(1, 0, 480).chunks(4).map(points => points[0]) }

test "pieces that correlate up to 1 cm from where they lie don't clash" {
  offset = each(-6..=6)
  expect profiles_clash(jagged(), jagged(), offset, 40) == (offset.abs() > 4)
}

// Each letter is a band of 5 cm, which is loose or tight.
fn bands(letters: Str) -> Profile {
  letters.bytes.flat_map(letter => {
    List.filled<Point?>(20, Point { spacing: if letter == 'L' { 720 } else { 680 } })
  })
}

test "a correlation of exactly 0.5 is enough" {
  var second = bands("LLTLTLTT")
  expect not profiles_clash(bands("LLLLTTTT"), second, 0, 40)
  second[10] = Point { spacing: 719 }
  expect profiles_clash(bands("LLLLTTTT"), second, 0, 40)
}

test "pieces are judged as they lie, whichever of them are reversed" {
  (flips, slip) = ([each(false, true), each(false, true)], each(0, 12))
  first = Piece {
    image: 0,
    threads: :vertical,
    group: 0,
    start: 0,
    end: 130,
    is_reversed: flips[0],
  }

  second = Piece { ..first, image: 1, start: 10 + slip, end: 170 + slip, is_reversed: flips[1] }
  var profiles = [roll_profile(1, 0, 130), roll_profile(1, 10, 170)]
  for i, edit points in profiles {
    if flips[i] { points.reverse() }
  }

  canvases = profiles.map(points => canvas_with(points))
  expect first.clashes_with(second, canvases, 40) == (slip > 0)
  expect second.clashes_with(first, canvases, 40) == (slip > 0)
}

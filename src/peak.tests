import ./finder { bank_with, read_at_254, read_bank }
import ./reading { Reading }
import ./scan { Stripes }

test "one filter gives its own spacing and tilt" {
  (count, slant, spacing, tilt) =
    each((5, 0, 2000, 0), (30, 0, 333, 0), (20, 2, 498, 571), (20, -2, 498, -571))
  own = Reading { spacing: i16(spacing), tilt: i16(tilt) }
  expect read_bank(bank_with([(count, slant, 900)]), 254)
    == Stripes { reading: own, strength: 900, is_distinct: true }
}

test "stripes can lie between two filters" {
  expect read_at_254([(11, 0, 200), (12, 0, 1000), (13, 0, 1000)])?.spacing == 800
  expect read_at_254([(11, 0, 600), (12, 0, 1000), (13, 0, 1000)])?.spacing == 800
  expect read_at_254([(10, -1, 200), (10, 0, 1000), (10, 1, 1000)])?.tilt == 286
}

test "a peak has to stand out from nothing, from its flanks and from the noise" {
  expect read_at_254([]) is none
  expect read_at_254([(10, 0, 127)]) is none
  expect read_at_254([(10, 0, 128)]) is not none

  (count, slant) = each((10, 3), (9, -3))
  expect read_at_254([(10, 0, 900), (count, slant, 226)]) is none
  expect read_at_254([(10, 0, 900), (count, slant, 225)]) is not none

  first = each(5, 13)
  ridge: List<(Int, Int, u32)> = [(10, 0, 900), (first, 1, 450), (first + 1, -1, 450)]
  expect read_at_254(ridge + [(first + 2, 0, 453)]) is none
  expect read_at_254(ridge + [(first + 2, 0, 450)]) is not none

  expect read_at_254([(10, 0, 900)], background: 151) is none
  expect read_at_254([(10, 0, 900)], background: 150) is not none
}

test "the margin grows with the noise" {
  expect read_at_254([(10, 0, 900)], background: 9)?.margin == 1
  expect read_at_254([(10, 0, 900)], background: 90)?.margin == 10
}

test "stronger paint, diagonals and stripes out of range don't hide the threads" {
  other = each((2, 0), (4, 0), (31, 0), (7, 5))
  expect read_at_254([(other.0, other.1, 9000), (5, 0, 800), (14, 0, 900)])?.spacing == 714
}

test "stripes that lean equally both ways aren't clear" {
  expect read_at_254([(20, 2, 900), (20, -2, 900)]) is none
}

// With so few strengths and places, there are many ties.
type Level = Int where 1 <= it <= 3
type Count = Int where 13 <= it <= 16
type Slant = Int where -3 <= it <= 3

test "a flip keeps the spacing and reverses the tilt" (excited: List<(Count, Slant, Level)>) {
  var strengths =
    bank_with(excited.map(((count, slant, level)) => (count, slant, u32(level * 300))))
  expected = read_bank(strengths, 300).map(found => {
    Stripes { ..found, reading: Reading { ..found.reading, tilt: -found.reading.tilt } }
  })

  strengths.reverse()
  expect read_bank(strengths, 300) == expected
}

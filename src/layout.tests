import random
import ./alignment { Demands }
import ./helpers { canvas_with, drawn_collection, roll_profile }
import ./profile { Point }

fn verdicts_for(canvases: [Canvas], confirmed: [Size] = []) -> List<Verdict> {
  matches = matching.find(canvases, Demands { min_overlap: 40, min_score: 7.0 })
  of(canvases, matches, Set.of(confirmed), 40).verdicts
}

// The third canvas has the first's left end and the second's right end, with a blank between.
test "a match inside a group agrees if it's at most 2 cm off" {
  slip = each(-9, -8, 0, 8, 9)
  bridge = roll_profile(1, 0, 60) + List.filled<Point?>(80 + slip, none) + roll_profile(1, 140, 200)
  canvases =
    [roll_profile(1, 0, 130), roll_profile(1, 70, 200), bridge].map(points => canvas_with(points))
  expect verdicts_for(canvases)
    == [:joins, :joins, if slip.abs() <= 8 { :agrees } else { :disagrees }]
}

test "a match is set aside if it would put both of an image's pieces together" {
  canvases = [
    canvas_with(roll_profile(1, 0, 200)),
    canvas_with(roll_profile(1, 0, 90), roll_profile(1, 110, 200)),
  ]
  expect verdicts_for(canvases) == [:joins, :conflicts(:twice(1))]
}

test "a match is set aside if two pieces would clash" {
  profiles = [
    roll_profile(5, 0, 200) + roll_profile(1, 200, 260),
    roll_profile(1, 200, 300),
    roll_profile(1, 0, 300),
  ]
  expect verdicts_for(profiles.map(points => canvas_with(points)))
    == [:joins, :conflicts(:clash(0, 2))]
}

test "a better match gives way to a confirmed one" {
  profiles = [
    roll_profile(5, 0, 200) + roll_profile(1, 200, 260),
    roll_profile(1, 200, 300),
    roll_profile(1, 0, 300),
  ]
  expect verdicts_for(profiles.map(points => canvas_with(points)), confirmed: [1])
    == [:conflicts(:clash(0, 2)), :joins]
}

test "confirmed matches are laid in order of number, however they're given" {
  canvases = [roll_profile(1, 0, 200), roll_profile(1, 50, 250), roll_profile(1, 100, 300)].map(
    one => canvas_with(one)
  )
  expect verdicts_for(canvases, confirmed: [2, 1]) == [:agrees, :joins, :joins]
  expect verdicts_for(canvases, confirmed: [2, 1, 0]) == [:joins, :joins, :agrees]
}

test "any one match can be confirmed" (seed: Int, pick: Size) {
  canvases = drawn_collection(seed)
  matches = matching.find(canvases, Demands { min_overlap: 20, min_score: 3.0 })
  if matches.is_empty() { return }
  i: Size = pick % matches.size
  expect of(canvases, matches, Set.of([i]), 20).verdicts[i] is :joins
}

// The rest is a slow model, written from NOTES.md's rules. It keeps each point's place on the
// roll, and always moves the second piece's group.
data Strip { image: Size, threads: Direction, places: List<Int> }

fn Strip.is_reversed(self) -> Bool { @places[0] > @places[1] }
fn Strip.left(self) -> Int { min(@places[0], @places[@places.size - 1]) }

fn remapped(group: [Strip], to: fn(Int) -> Int) -> List<Strip> {
  group.map(strip => Strip { ..strip, places: strip.places.map(to) })
}

fn facing_right(group: [Strip], at: Size) -> List<Strip> {
  remapped(group, place => if group[at].is_reversed() { -place } else { place })
}

fn locate(groups: [List<Strip>], image: Size, threads: Direction) -> (Size, Size) {
  for i, group in groups {
    at = group.find_where(strip => strip.image == image and strip.threads == threads) else continue
    return (i, at)
  }

  panic("every piece is in a group")
}

fn side_by_side(canvases: [Canvas], a: Strip, b: Strip, slip: Int) -> List<(Point, Point)> {
  var pairs = List<(Point, Point)>()
  for i, place in a.places {
    j = b.places.find(place + slip) else continue
    p = canvases[a.image].profile(a.threads)[i] else continue
    q = canvases[b.image].profile(b.threads)[j] else continue
    pairs.push((p, q))
  }

  pairs
}

fn plainly_correlate(pairs: [(Point, Point)]) -> Bool {
  (a, b) = (pairs.sum(pair => Int(pair.0.spacing)), pairs.sum(pair => Int(pair.1.spacing)))
  var xx: i128 = 0, xy: i128 = 0, yy: i128 = 0
  for (p, q) in pairs {
    (x, y) = (pairs.size * p.spacing - a, pairs.size * q.spacing - b)
    (xx, xy, yy) = (xx + x * x, xy + x * y, yy + y * y)
  }

  xy > 0 and 4 * xy * xy >= xx * yy
}

fn plainly_clash(canvases: [Canvas], a: Strip, b: Strip, min_overlap: Size) -> Bool {
  pairs = side_by_side(canvases, a, b, 0)
  pairs.size >= 2 * min_overlap
    and alignment.has_bands(pairs.map(pair => pair.0))
    and alignment.has_bands(pairs.map(pair => pair.1))
    and not [0, -1, 1, -2, 2, -3, 3, -4, 4].any(
      slip => plainly_correlate(side_by_side(canvases, a, b, slip))
    )
}

// The group is in command-line order.
fn plain_conflict(canvases: [Canvas], group: [Strip], min_overlap: Size) -> Conflict? {
  for a in group {
    if group.count(b => b.image == a.image) > 1 { return :twice(a.image) }
  }

  for i, a in group {
    for b in group[i + 1..] {
      if plainly_clash(canvases, a, b, min_overlap) { return :clash(a.image, b.image) }
    }
  }

  none
}

fn plain_verdict(
  edit groups: List<List<Strip>>,
  canvases: [Canvas],
  found: Match,
  min_overlap: Size,
) -> Verdict {
  (own, first) = locate(groups, found.first, found.pose.first)
  (other, second) = locate(groups, found.second, found.pose.second)
  fixed = facing_right(groups[own], first)
  target = fixed[first].left() + found.alignment.offset
  if own == other {
    is_near = (fixed[second].left() - target).abs() <= 8
    return if is_near and fixed[second].is_reversed() == found.pose.is_reversed {
      :agrees
    } else {
      :disagrees
    }
  }

  var moved = facing_right(groups[other], second)
  if found.pose.is_reversed { moved = remapped(moved, place => -place) }
  shift = target - moved[second].left()
  joined = (fixed + remapped(moved, place => place + shift)).sorted_by(strip => strip.image)
  if plain_conflict(canvases, joined, min_overlap) is some(reason) { return :conflicts(reason) }
  groups[own] = facing_right(joined, 0)
  groups.remove(other)
  :joins
}

// Each match has this chance of being confirmed. Returns the verdicts that both gave.
fn expect_as_in_model(seed: Int, chance: F64 = 0.0) -> List<Verdict> {
  canvases = drawn_collection(seed)
  matches = matching.find(canvases, Demands { min_overlap: 20, min_score: 3.0 })
  var groups = List<List<Strip>>()
  for image, one in canvases {
    for threads in Direction.all {
      groups.push([
        Strip { image, threads, places: List.filled_by(one.profile(threads).size, i => Int(i)) },
      ])
    }
  }

  var rng = random.stream(seed, 1), confirmed = List<Size>(), others = List<Size>()
  for i in 0..matches.size {
    if rng.float() < chance { confirmed.push(i) } else { others.push(i) }
  }

  laid = of(canvases, matches, Set.of(confirmed.reversed()), 20)
  expect laid.verdicts.size == matches.size
  for i in confirmed + others {
    expect laid.verdicts[i] == plain_verdict(edit groups, canvases, matches[i], 20)
  }

  expect laid.first_set_aside(Set.of(confirmed.reversed()))
    == confirmed.filter(i => laid.verdicts[i] is :disagrees | :conflicts(_)).min()
  for group in groups {
    earliest = laid.pieces[position(group[0].image, group[0].threads)]
    expected = remapped(group, place => place - group[0].left() + earliest.start)
      .map(strip => Piece {
        image: strip.image,
        threads: strip.threads,
        group: earliest.group,
        start: strip.left(),
        end: strip.left() + strip.places.size,
        is_reversed: strip.is_reversed(),
      })

    expect laid.pieces.filter(one => one.group == earliest.group) == expected
  }

  laid.verdicts
}

test "a collection is laid out as in the model" (seed: Int) { _ = expect_as_in_model(seed) }

test "a collection with confirmed matches is laid out as in the model" (seed: Int) {
  _ = expect_as_in_model(seed, chance: 0.3)
}

test "drawn collections have plenty of each verdict" {
  verdicts = List.filled_by(10, seed => expect_as_in_model(seed)).flat_map(each_one => each_one)
  expect verdicts.count(verdict => verdict is :joins) >= 10
  expect verdicts.count(verdict => verdict is :agrees) >= 10
  expect verdicts.count(verdict => verdict is :disagrees) >= 10
  expect verdicts.count(verdict => verdict is :conflicts(:twice(_))) >= 10
  expect verdicts.count(verdict => verdict is :conflicts(:clash(_, _))) >= 10
}

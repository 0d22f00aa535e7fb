// Joins pieces into groups by their matches, and sets aside each match that doesn't fit.
part proofs/layout

import ./canvas { Canvas }
import ./grid { cells_per_cm }
import ./matching { Match }
import ./piece { Piece }
import ./roll_rules {
  are_connected, are_the_pieces, are_true_verdicts, clash, first_end, has_no_conflict, is_layout_of,
  second_end,
}
import ./weave { Direction }

pub data Layout {
  pieces: List<Piece>,      // Each image's vertical piece, and then its horizontal one.
  verdicts: List<Verdict>,  // One for each match.
}

pub type Verdict = joins | agrees | disagrees | conflicts(Conflict)

// Why two groups can't be joined. The numbers are positions in the list of canvases.
pub type Conflict = twice(image: Size) | clash(first: Size, second: Size)

// Takes a group whole into another, by reversing it about 0 if need be, and then shifting it.
data Move { from: Size, into: Size, reverses: Bool, shift: Int }

// How far a match's offset can be from the layout's, and still agree.
const max_disagreement = 2 * cells_per_cm

// `confirmed` holds positions in the list of matches. Those are laid first, but the verdicts are in
// the list's own order.
pub fn of(canvases: [Canvas], matches: [Match], confirmed: Set<Size>, min_overlap: Size) -> Layout {
  claim is_layout_of(result, canvases, matches, min_overlap)

  order = laying_order(matches.size, confirmed)
  laid = lay_in_turn(canvases, order.map(i => matches[i]), min_overlap)
  var verdicts = laid.verdicts
  for turn, i in order {
    invariant verdicts.size == matches.size
      and every done in 0..turn { verdicts[order[done]] == laid.verdicts[done] }

    verdicts[i] = laid.verdicts[turn]
  }

  Layout { pieces: laid.pieces, verdicts }
}

fn laying_order(count: Size, confirmed: Set<Size>) -> List<Size> {
  claim has_each_position_once(result, count)

  List.filled_by(count, i => Size(i)).sorted_by(i => (not confirmed.has(i), i))
}

fn lay_in_turn(canvases: [Canvas], matches: [Match], min_overlap: Size) -> Layout {
  claim is_layout_of(result, canvases, matches, min_overlap)

  var pieces = each_alone(canvases), verdicts = List<Verdict>()

  // Two large groups can have thousands of matches, which nearly all ask for the same move.
  var refused = Map<Move, Conflict>()
  for done, found in matches {
    // Groups only move whole, so what's true inside one stays true.
    invariant verdicts.size == done
      and are_the_pieces(pieces, canvases)
      and has_no_conflict(pieces, canvases, min_overlap)
      and are_true_verdicts(verdicts, matches, pieces)
      and are_connected(pieces, verdicts, matches)

    (first, second) = ends_of(found, pieces)
    if first.group == second.group {
      verdicts.push(if agrees(found, first, second) { :agrees } else { :disagrees })
      continue
    }

    move = move_for(found, first, second)
    if (refused.get(move) else conflict(pieces, move, canvases, min_overlap)) is some(reason) {
      refused[move] = reason
      verdicts.push(:conflicts(reason))
    } else {
      pieces = move.apply_to(pieces)
      refused.clear()
      verdicts.push(:joins)
    }
  }

  Layout { pieces, verdicts }
}

// Returns the group of the match's first piece.
pub fn Layout.group_of(self, found: Match) -> Size { ends_of(found, @pieces).0.group }

// Returns the lowest of these positions whose match neither joins nor agrees.
pub fn Layout.first_set_aside(self, among: Set<Size>) -> Size? {
  for i, verdict in @verdicts {
    if among.has(i) and verdict is not :joins | :agrees { return i }
  }

  none
}

fn each_alone(canvases: [Canvas]) -> List<Piece> {
  claim are_the_pieces(result, canvases) and every i, one in result { one.group == i }

  List.filled_by(2 * canvases.size, i => {
    threads: Direction = if i % 2 == 0 { :vertical } else { :horizontal }
    end = canvases[i / 2].profile(threads).size
    Piece { image: i / 2, threads, group: i, start: 0, end, is_reversed: false }
  })
}

// Returns the two pieces that a match is between.
fn ends_of(found: Match, pieces: [Piece]) -> (Piece, Piece) {
  (
    pieces[position(found.first, found.pose.first)],
    pieces[position(found.second, found.pose.second)],
  )
}

fn position(image: Size, threads: Direction) -> Int { 2 * image + Int(threads) }

fn agrees(found: Match, first: Piece, second: Piece) -> Bool {
  (first.is_reversed != second.is_reversed) == found.pose.is_reversed
    and (first.offset_to(second) - found.alignment.offset).abs() <= max_disagreement
}

// Returns the move that lays the two pieces as the match does. The group with the earliest piece
// stays put, so that piece is never reversed.
fn move_for(found: Match, first: Piece, second: Piece) -> Move {
  (offset, size) = (found.alignment.offset, second.end - second.start)
  start = if first.is_reversed { first.end - offset - size } else { first.start + offset }
  reverses = (first.is_reversed != second.is_reversed) != found.pose.is_reversed
  shift = if reverses { start + second.end } else { start - second.start }
  move = Move { from: second.group, into: first.group, reverses, shift }
  if first.group < second.group { move } else { move.inverse() }
}

fn Move.inverse(self) -> Move {
  Move {
    from: @into,
    into: @from,
    reverses: @reverses,
    shift: if @reverses { @shift } else { -@shift },
  }
}

fn Move.apply_to(self, pieces: [Piece]) -> List<Piece> {
  claim is_moved(result, pieces, self)

  pieces.map(one => if one.group == @from { @carry(one) } else { one })
}

fn Move.carry(self, one: Piece) -> Piece {
  (start, end) = if @reverses { (-one.end, -one.start) } else { (one.start, one.end) }
  is_reversed = one.is_reversed != @reverses
  Piece { ..one, group: @into, start: start + @shift, end: end + @shift, is_reversed }
}

fn conflict(pieces: [Piece], move: Move, canvases: [Canvas], min_overlap: Size) -> Conflict? {
  proved require are_the_pieces(pieces, canvases), has_no_conflict(pieces, canvases, min_overlap)
  claim (result is none) == has_no_conflict(move.apply_to(pieces), canvases, min_overlap)

  moved = move.apply_to(pieces)
  for image in 0..canvases.size {
    invariant every k in 0..image { moved[2 * k].group != moved[2 * k + 1].group }

    (vertical, horizontal) =
      (moved[position(image, :vertical)], moved[position(image, :horizontal)])
    if vertical.group == horizontal.group { return :twice(image) }
  }

  // Only the pairs that the move brings together need a look.
  for i, first in moved {
    invariant has_no_clash_before(moved, i, 0, canvases, min_overlap)

    if first.group != move.into { continue }
    for j in i + 1..moved.size {
      invariant has_no_clash_before(moved, i, j, canvases, min_overlap)

      second = moved[j]
      if second.group != move.into or pieces[i].group == pieces[j].group { continue }
      if first.clashes_with(second, canvases, min_overlap) {
        return :clash(first.image, second.image)
      }
    }
  }

  none
}

// What must hold of a layout, in NOTES.md's numbers. Claims use these, which share no code or
// constants with the laying out that they judge.
import ./canvas { Canvas }
import ./layout { Layout, Verdict }
import ./match_rules { clear_in_both, firsts, has_real_bands, pearson, seconds, totals }
import ./matching { Match }
import ./piece { Piece }
import ./profile { Point }
import ./weave { Direction }

pub spec fn is_layout_of(
  laid: Layout,
  canvases: [Canvas],
  matches: [Match],
  min_overlap: Int,
) -> Bool {
  are_the_pieces(laid.pieces, canvases)
    and has_no_conflict(laid.pieces, canvases, min_overlap)
    and laid.verdicts.size == matches.size
    and are_true_verdicts(laid.verdicts, matches, laid.pieces)
    and are_connected(laid.pieces, laid.verdicts, matches)
}

// Each image has its two pieces, and they're as long as its profiles.
pub spec fn are_the_pieces(pieces: [Piece], canvases: [Canvas]) -> Bool {
  pieces.size == 2 * canvases.size and every i, one in pieces {
    index_of(one.image, one.threads) == i and one.end - one.start == points_of(one, canvases).size
  }
}

// No group holds an image twice, or two pieces that clash.
pub spec fn has_no_conflict(pieces: [Piece], canvases: [Canvas], min_overlap: Int) -> Bool {
  every j in 0..pieces.size {
    every i in 0..j {
      if pieces[i].group == pieces[j].group {
        pieces[i].image != pieces[j].image
          and not clash(pieces[i], pieces[j], canvases, min_overlap)
      }
    }
  }
}

// Like a match, it's judged from the side on which the first piece isn't reversed.
pub spec fn clash(first: Piece, second: Piece, canvases: [Canvas], min_overlap: Int) -> Bool {
  points = points_of(second, canvases)
  beside = if first.is_reversed != second.is_reversed { points.reversed() } else { points }
  clash_at(points_of(first, canvases), beside, offset_between(first, second), min_overlap)
}

pub spec fn clash_at(first: [Point?], second: [Point?], offset: Int, min_overlap: Int) -> Bool {
  opaque

  pairs = clear_in_both(first, second, offset)
  pairs.size >= 2 * min_overlap
    and has_real_bands(firsts(pairs))
    and has_real_bands(seconds(pairs))
    and every nearby in offset - 4..=offset + 4 { not correlate_at(first, second, nearby) }
}

pub spec fn correlate_at(first: [Point?], second: [Point?], offset: Int) -> Bool {
  pearson(totals(clear_in_both(first, second, offset))) >= 0.5
}

pub spec fn are_true_verdicts(verdicts: [Verdict], matches: [Match], pieces: [Piece]) -> Bool {
  verdicts.size <= matches.size
    and every i, verdict in verdicts { is_true_verdict(verdict, matches[i], pieces) }
}

// A match that joins has exactly its offset and flip, and one that agrees is at most 2 cm off. This
// says nothing of a conflict, whose reason is only tested.
pub spec fn is_true_verdict(verdict: Verdict, found: Match, pieces: [Piece]) -> Bool {
  first = pieces.get(first_end(found)) else return false
  second = pieces.get(second_end(found)) else return false
  has_its_flip = (first.is_reversed != second.is_reversed) == found.pose.is_reversed
  error = (offset_between(first, second) - found.alignment.offset).abs()
  match verdict {
    :joins => first.group == second.group and has_its_flip and error == 0
    :agrees => first.group == second.group and has_its_flip and error <= 8
    :disagrees => first.group == second.group and not (has_its_flip and error <= 8)
    :conflicts(_) => true
  }
}

// The matches with these numbers, which count from 1, all exist, and none is set aside.
pub spec fn keeps_matches(laid: Layout, numbers: [Int]) -> Bool {
  every number in numbers { laid.verdicts.get(number - 1) is some(:joins | :agrees) }
}

// However the pieces are split into two sides, if that parts a group then it parts a joining match.
pub spec fn are_connected(pieces: [Piece], verdicts: [Verdict], matches: [Match]) -> Bool {
  every side: List<Bool> {
    if parts_no_join(side, verdicts, matches) { parts_no_group(side, pieces) }
  }
}

pub spec fn parts_no_join(side: [Bool], verdicts: [Verdict], matches: [Match]) -> Bool {
  every i, found in matches {
    if verdicts.get(i) is some(:joins) { side.get(first_end(found)) == side.get(second_end(found)) }
  }
}

pub spec fn parts_no_group(side: [Bool], pieces: [Piece]) -> Bool {
  every i, a in pieces {
    every j, b in pieces {
      if a.group == b.group { side.get(i) == side.get(j) }
    }
  }
}

pub spec fn offset_between(first: Piece, second: Piece) -> Int {
  if first.is_reversed { first.end - second.end } else { second.start - first.start }
}

pub spec fn first_end(found: Match) -> Int { index_of(found.first, found.pose.first) }
pub spec fn second_end(found: Match) -> Int { index_of(found.second, found.pose.second) }

spec fn index_of(image: Int, threads: Direction) -> Int {
  if threads is :vertical { 2 * image } else { 2 * image + 1 }
}

spec fn points_of(one: Piece, canvases: [Canvas]) -> [Point?] {
  own = canvases.get(one.image) else return []
  if one.threads is :vertical { own.vertical.profile } else { own.horizontal.profile }
}

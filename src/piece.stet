// A piece is one image's profile in one direction, as it lies among the others of its group.
import ./alignment
import ./canvas { Canvas }
import ./grid { cells_per_cm }
import ./match_rules { pearson, totals }
import ./overlap { Overlap }
import ./profile { Profile }
import ./roll_rules { clash, clash_at, correlate_at }
import ./similarity
import ./weave { Direction }

pub data Piece {
  image: Size,  // A position in the list of canvases.
  threads: Direction,
  group: Size,  // The position of its group's earliest piece.
  start: Int,   // Its left end, in points.
  end: Int,
  is_reversed: Bool,
}

// Pieces of one roll correlate at least this well, at some offset within this reach of their own.
const min_correlation = 0.5
const reach = cells_per_cm

// Returns its points from left to right.
pub fn Piece.profile(self, canvases: [Canvas]) -> Profile {
  points = canvases[@image].profile(@threads)
  if @is_reversed { points.reversed() } else { points }
}

// Returns the offset that a match would give the other piece, if this were its first. A match never
// reverses its first piece.
pub fn Piece.offset_to(self, other: Piece) -> Int {
  if @is_reversed { @end - other.end } else { other.start - @start }
}

// Whether their bands show that the two can't lie like this on one roll.
pub fn Piece.clashes_with(self, other: Piece, canvases: [Canvas], min_overlap: Size) -> Bool {
  claim result == clash(self, other, canvases, min_overlap)

  beside = Piece { ..other, is_reversed: other.is_reversed != @is_reversed }.profile(canvases)
  profiles_clash(canvases[@image].profile(@threads), beside, @offset_to(other), min_overlap)
}

fn profiles_clash(first: Profile, second: Profile, offset: Int, min_overlap: Size) -> Bool {
  claim result == clash_at(first, second, offset, min_overlap)

  shared = overlap.at(first, second, offset)
  if shared.size() < 2 * min_overlap or correlates(shared) { return false }
  if not alignment.has_bands(shared.first) or not alignment.has_bands(shared.second) {
    return false
  }

  for nearby in offset - reach..offset + reach + 1 {
    invariant every tried in offset - 4..nearby { not correlate_at(first, second, tried) }

    if correlates(overlap.at(first, second, nearby)) { return false }
  }

  true
}

fn correlates(shared: Overlap) -> Bool {
  claim result == (pearson(totals(shared.pairs())) >= 0.5)

  similarity.correlation(shared) is some(correlation) and correlation >= min_correlation
}

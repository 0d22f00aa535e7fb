part of layout

// The move takes one group whole into another, and leaves the rest alone.
spec fn is_moved(after: [Piece], before: [Piece], move: Move) -> Bool {
  after.size == before.size and every i in 0..before.size {
    if before[i].group == move.from {
      is_carried(after[i], before[i], move)
    } else {
      after[i] == before[i]
    }
  }
}

spec fn is_carried(after: Piece, before: Piece, move: Move) -> Bool {
  after.image == before.image
    and after.threads == before.threads
    and after.group == move.into
    and after.is_reversed == (before.is_reversed != move.reverses)
    and after.start == move.shift + (if move.reverses { -before.end } else { before.start })
    and after.end == move.shift + (if move.reverses { -before.start } else { before.end })
}

spec fn has_no_clash_before(
  pieces: [Piece],
  first: Int,
  second: Int,
  canvases: [Canvas],
  min_overlap: Int,
) -> Bool {
  every j in 0..pieces.size {
    every i in 0..j {
      if pieces[i].group == pieces[j].group and (i < first or (i == first and j < second)) {
        not clash(pieces[i], pieces[j], canvases, min_overlap)
      }
    }
  }
}

spec fn has_each_position_once(order: [Size], count: Int) -> Bool {
  order.size == count
    and order.all_distinct(i => i)
    and (every i in order { i < count })
    and every i in 0..count { order.has(i) }
}

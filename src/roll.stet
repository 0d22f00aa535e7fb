// Lists the rolls in a layout, which are its groups of two or more pieces.
import ./layout { Layout }
import ./matching { Match }
import ./piece { Piece }

pub data Roll {
  group: Size,
  pieces: List<Piece>,  // From left to right, with ties in command-line order.
  match_count: Size,    // Of those that joined or agreed.
  last_join: Size,      // A position in the list of matches.
}

// Rolls with more images come first, and then those whose first join was earlier.
pub fn all_in(laid: Layout, matches: [Match]) -> List<Roll> {
  var rolls = Map<Size, Roll>()
  for i, found in matches {
    verdict = laid.verdicts[i]
    if verdict is not :joins | :agrees { continue }
    group = laid.group_of(found)
    edit roll = rolls.get_or_insert_by(group, () => {
      pieces = laid.pieces.filter(one => one.group == group).sorted_by(one => one.start)
      Roll { group, pieces, match_count: 0, last_join: i }
    })

    roll.match_count += 1
    if verdict is :joins { roll.last_join = i }
  }

  rolls.values().sorted_by(roll => -roll.pieces.size)
}

// Returns how far a place is from the roll's left end, in points.
pub fn Roll.from_left(self, place: Int) -> Size { place - @pieces[0].start }

pub fn Roll.width(self) -> Size {
  @from_left(@pieces.map(one => one.end).max() else panic("a roll has pieces"))
}

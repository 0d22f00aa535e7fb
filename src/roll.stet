// Lists the rolls in a layout, which are its groups of two or more pieces.
import ./layout { Layout }
import ./matching { Match }
import ./piece { Piece }
import ./roll_rules { first_end }

pub data Roll {
  group: Size,
  pieces: List<Piece>,  // From left to right, with ties in command-line order.
  match_count: Size,    // Of those that joined or agreed.
  joins: List<Size>,    // Positions in the list of matches, in rising order.
}

// Rolls with more images come first, and then those whose lowest-numbered join is lower.
pub fn all_in(laid: Layout, matches: [Match]) -> List<Roll> {
  claim are_the_rolls(result, laid, matches)

  var rolls = Map<Size, Roll>()
  for i, found in matches {
    invariant every key, listed in rolls { listed.group == key and is_whole_group(listed, laid) }
    invariant every k in 0..i {
      if joined_group(laid, matches, k) is some(key) { rolls.has(key) }
    }

    verdict = laid.verdicts[i]
    if verdict is not :joins | :agrees { continue }
    group = laid.group_of(found)
    edit roll = rolls.get_or_insert_by(group, () => {
      pieces = laid.pieces.filter(one => one.group == group).sorted_by(one => one.start)
      Roll { group, pieces, match_count: 0, joins: [] }
    })

    roll.match_count += 1
    if verdict is :joins { roll.joins.push(i) }
  }

  rolls.values().sorted_by(roll => (-roll.pieces.size, roll.joins[0]))
}

// Returns how far a place is from the roll's left end, in points.
pub fn Roll.from_left(self, place: Int) -> Size { place - @pieces[0].start }

pub fn Roll.width(self) -> Size {
  @from_left(@pieces.map(one => one.end).max() else panic("a roll has pieces"))
}

// Each roll is one whole group, and each group that a match joined is a roll.
pub spec fn are_the_rolls(rolls: [Roll], laid: Layout, matches: [Match]) -> Bool {
  (every roll in rolls { is_whole_group(roll, laid) }) and every i in 0..matches.size {
    if joined_group(laid, matches, i) is some(group) {
      any roll in rolls { roll.group == group }
    }
  }
}

spec fn joined_group(laid: Layout, matches: [Match], i: Int) -> Size? {
  if laid.verdicts.get(i) is not some(:joins) { return none }
  laid.pieces.get(first_end(try matches.get(i)))?.group
}

spec fn is_whole_group(roll: Roll, laid: Layout) -> Bool {
  is_permutation(roll.pieces, laid.pieces.filter(one => one.group == roll.group))
}

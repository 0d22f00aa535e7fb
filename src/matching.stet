// Compares canvases in every way that they could have lain on a roll.
part proofs/matching

import parallel
import ./alignment { Alignment, Demands, is_match }
import ./canvas { Canvas }
import ./match_rules {
  are_alike, clear_in_both, firsts, has_bands_for, is_even, least, most, score_of, seconds,
}
import ./profile { Point, Profile }
import ./weave { Direction }

// Which threads of each canvas are compared. Nothing in an X-ray says which ones ran along the
// roll, or which way up the cloth was.
pub data Pose { first: Direction, second: Direction, is_reversed: Bool }

// `first` and `second` are positions in the list of canvases.
pub data Match { first: Size, second: Size, pose: Pose, alignment: Alignment }

// Returns each pose in which two of the canvases match, at its best offset. The best is first.
pub fn find(canvases: [Canvas], demands: Demands) -> List<Match> {
  claim are_the_matches(result, canvases, demands)

  // No match has too short an overlap, or a canvas that's even.
  claim every found in result {
    found.alignment.overlap >= demands.min_overlap
      and not is_even_both_ways(canvases[found.first])
      and not is_even_both_ways(canvases[found.second])
  }

  claim is_ranked(result)

  pairs = all_pairs(canvases.size)
  matches = parallel.map(pairs, ((first, second)) => between(canvases, first, second, demands))
  spec all = matches.flat_map(found => found)
  ranked = matches.flat_map(found => found).sorted_by(found => -found.alignment.score)
  prove every i in 0..pairs.size { keeps(matches[i], all) }
  prove keeps(all, ranked)
  prove every i, pair in pairs {
    lists_best_matches(ranked, canvases, pair.0, pair.1, demands)
  } by {
    prove keeps(matches[i], ranked)
    longer_list_will_do(matches[i], ranked, canvases, pair.0, pair.1, demands)
  }

  prove every found in all {
    is_true_match(found, canvases, demands)
      and not is_even_both_ways(canvases[found.first])
      and not is_even_both_ways(canvases[found.second])
  }

  ranked
}

fn between(canvases: [Canvas], first: Size, second: Size, demands: Demands) -> List<Match> {
  proved require first < second < canvases.size
  claim every found in result { is_true_match(found, canvases, demands) }
  claim lists_best_matches(result, canvases, first, second, demands)
  claim if is_even_both_ways(canvases[first]) or is_even_both_ways(canvases[second]) {
    result.is_empty()
  }

  claim every found in result { found.first == first and found.second == second }

  var matches = List<Match>()
  poses = all_poses()
  for done, pose in poses {
    invariant every tried in poses[..done] {
      lists_best_match(matches, canvases, first, second, tried, demands)
    }

    (upper, lower) = (canvases[first].profile(pose.first), second_profile(canvases[second], pose))
    if alignment.best(upper, lower, demands) is some(found) {
      matches.push(Match { first, second, pose, alignment: found })
    }
  }

  matches
}

fn all_pairs(count: Size) -> List<(Size, Size)> {
  claim every pair in result { pair.0 < pair.1 < count }
  claim every second in 0..count {
    every first in 0..second { result.has((first, second)) }
  }

  var pairs = List<(Size, Size)>()
  for first in 0..count {
    invariant has_pairs_before(pairs, count, first, 0)

    for second in first + 1..count {
      invariant has_pairs_before(pairs, count, first, second)

      pairs.push((first, second))
    }
  }

  pairs
}

fn all_poses() -> List<Pose> {
  claim every pose: Pose { result.has(pose) }

  var poses = List<Pose>()
  for first in Direction.all {
    for second in Direction.all {
      for is_reversed in [false, true] { poses.push(Pose { first, second, is_reversed }) }
    }
  }

  poses
}

// Why a canvas matched no other.
pub table Obstacle | description: Str {
  unclear          | "too little clear weave"
  even             | "too even to match anything"
  unlike           | "no other image shares enough of its bands"
}

pub fn obstacle(canvas: Canvas, demands: Demands) -> Obstacle {
  // The canvas itself is only blamed if no other could match it.
  claim if result is not :unlike {
    every threads: Direction {
      matches_nothing(canvas.profile(threads), demands.min_overlap)
    }
  }

  vertical = obstacle_in(canvas.vertical.profile, demands)
  horizontal = obstacle_in(canvas.horizontal.profile, demands)
  if vertical is :unlike or horizontal is :unclear { vertical } else { horizontal }
}

fn obstacle_in(profile: Profile, demands: Demands) -> Obstacle {
  claim if result is not :unlike { matches_nothing(profile, demands.min_overlap) }

  points = profile.filter_map(point => point)
  proof needs_points_and_bands(profile, demands.min_overlap)
  if points.size < demands.min_overlap { return :unclear }
  if alignment.could_show_bands(points, demands.min_overlap) { :unlike } else { :even }
}

// Returns the second canvas's profile, as the pose lays it beside the first's.
pub fn second_profile(canvas: Canvas, pose: Pose) -> Profile {
  profile = canvas.profile(pose.second)
  if pose.is_reversed { profile.reversed() } else { profile }
}

// Each is a true match of two different canvases. If two canvases match in any pose, at any offset,
// then that pose is listed with at least that score.
pub spec fn are_the_matches(matches: [Match], canvases: [Canvas], demands: Demands) -> Bool {
  (every found in matches { is_true_match(found, canvases, demands) })
    and every second in 0..canvases.size {
      every first in 0..second {
        lists_best_matches(matches, canvases, first, second, demands)
      }
    }
}

// The best is first.
pub spec fn is_ranked(matches: [Match]) -> Bool {
  every i in 1..matches.size { matches[i - 1].alignment.score >= matches[i].alignment.score }
}

spec fn is_true_match(found: Match, canvases: [Canvas], demands: Demands) -> Bool {
  found.first < found.second < canvases.size
    and is_match(
      laid(canvases[found.first], found.pose.first, false),
      laid(canvases[found.second], found.pose.second, found.pose.is_reversed),
      found.alignment,
      demands,
    )
}

spec fn lists_best_matches(
  matches: [Match],
  canvases: [Canvas],
  first: Int,
  second: Int,
  demands: Demands,
) -> Bool {
  require 0 <= first < second < canvases.size

  every pose: Pose {
    lists_best_match(matches, canvases, first, second, pose, demands)
  }
}

spec fn lists_best_match(
  matches: [Match],
  canvases: [Canvas],
  first: Int,
  second: Int,
  pose: Pose,
  demands: Demands,
) -> Bool {
  require 0 <= first < second < canvases.size

  every offset: Int {
    pairs = clear_in_both(
      laid(canvases[first], pose.first, false),
      laid(canvases[second], pose.second, pose.is_reversed),
      offset,
    )
    if are_alike(pairs, demands.min_overlap) and score_of(pairs) >= demands.min_score {
      any found in matches {
        found.first == first
          and found.second == second
          and found.pose == pose
          and found.alignment.score >= score_of(pairs)
      }
    }
  }
}

spec fn laid(canvas: Canvas, threads: Direction, is_reversed: Bool) -> [Point?] {
  profile = if threads is :vertical { canvas.vertical.profile } else { canvas.horizontal.profile }
  if is_reversed { profile.reversed() } else { profile }
}

spec fn is_even_both_ways(canvas: Canvas) -> Bool {
  is_even(canvas.vertical.profile) and is_even(canvas.horizontal.profile)
}

spec fn matches_nothing(own: [Point?], min_overlap: Int) -> Bool {
  every other: Profile {
    every offset: Int {
      not are_alike(clear_in_both(own, other, offset), min_overlap)
        and not are_alike(clear_in_both(other, own, offset), min_overlap)
        and not are_alike(clear_in_both(other, own.reversed(), offset), min_overlap)
    }
  }
}

// Compares canvases in every way that they could have lain on a roll.
import parallel
import ./alignment { Alignment, Demands }
import ./canvas { Canvas }
import ./match_rules { is_even }
import ./profile { Profile }
import ./weave { Direction }

// Which threads of each canvas are compared. Nothing in an X-ray says which ones ran along the
// roll, or which way up the cloth was.
pub data Pose { first: Direction, second: Direction, is_reversed: Bool }

// `first` and `second` are positions in the list of canvases.
pub data Match { first: Size, second: Size, pose: Pose, alignment: Alignment }

// Returns each pose in which two of the canvases match, at its best offset. The best is first.
pub fn find(canvases: [Canvas], demands: Demands) -> List<Match> {
  var pairs = List<(Size, Size)>()
  for first in 0..canvases.size {
    for second in first + 1..canvases.size { pairs.push((first, second)) }
  }

  matches = parallel.map(pairs, ((first, second)) => {
    between(canvases[first], canvases[second], demands)
      .map(((pose, alignment)) => Match { first, second, pose, alignment })
  })

  matches.flat_map(found => found).sorted_by(found => -found.alignment.score)
}

fn between(first: Canvas, second: Canvas, demands: Demands) -> List<(Pose, Alignment)> {
  // In no pose do two canvases match on too short an overlap, or if either of them is even.
  claim every found in result { found.1.overlap >= demands.min_overlap }
  claim if is_even_both_ways(first) or is_even_both_ways(second) { result.is_empty() }

  var matches = List<(Pose, Alignment)>()
  for pose in all_poses() {
    laid = second_profile(second, pose)
    if alignment.best(first.profile(pose.first), laid, demands) is some(found) {
      matches.push((pose, found))
    }
  }

  matches
}

spec fn is_even_both_ways(canvas: Canvas) -> Bool {
  is_even(canvas.vertical.profile) and is_even(canvas.horizontal.profile)
}

fn all_poses() -> List<Pose> {
  var poses = List<Pose>()
  for first in Direction.all {
    for second in Direction.all {
      for is_reversed in [false, true] { poses.push(Pose { first, second, is_reversed }) }
    }
  }

  poses
}

// Why a canvas matched no other.
pub table Obstacle | description: Str {
  unclear          | "too little clear weave"
  even             | "too even to match anything"
  unlike           | "no other image shares enough of its bands"
}

pub fn obstacle(canvas: Canvas, demands: Demands) -> Obstacle {
  usable = Direction.all
    .map(direction => canvas.profile(direction).filter_map(point => point))
    .filter(points => points.size >= demands.min_overlap)

  if usable.is_empty() { return :unclear }
  if usable.any(points => alignment.has_bands(points)) { :unlike } else { :even }
}

// Returns the second canvas's profile, as the pose lays it beside the first's.
pub fn second_profile(canvas: Canvas, pose: Pose) -> Profile {
  profile = canvas.profile(pose.second)
  if pose.is_reversed { profile.reversed() } else { profile }
}

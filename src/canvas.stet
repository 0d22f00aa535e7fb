// All that's kept of an image once it's been measured. It's much smaller than its maps.
import ./exports
import ./grid { Dpi }
import ./match_rules { is_even }
import ./png { Picture }
import ./profile { Profile }
import ./straightening { is_straightened, straightened }
import ./weave { Direction, Survey, ThreadMap, Typical, Weave, is_typical }

pub data Canvas {
  name: Text,
  width_cm: F64,
  height_cm: F64,
  vertical: Threads,
  horizontal: Threads,
}

// The threads that run one way.
pub data Threads {
  typical: Typical?,
  clear_percent: Int,  // Rounded down, so it can be 0 though some cells are clear.
  profile: Profile,
  picture: Picture?,  // Of their spacing, as they run straight down it.
}

pub fn of(name: Str, survey: Survey, weave: Weave, with_pictures: Bool) -> Canvas {
  // Only the clear cells count, toward a profile or the typical reading.
  claim sums_up(result.vertical, weave.vertical, :vertical)
  claim sums_up(result.horizontal, weave.horizontal, :horizontal)

  // An even map has an even profile, however much of it is unclear.
  claim if weave.vertical.is_even() { is_even(result.vertical.profile) }
  claim if weave.horizontal.is_even() { is_even(result.horizontal.profile) }

  Canvas {
    name,
    width_cm: F64(survey.header.width) * 2.54 / F64(survey.dpi),
    height_cm: F64(survey.header.height) * 2.54 / F64(survey.dpi),
    vertical: threads_of(weave, :vertical, survey.dpi, with_pictures),
    horizontal: threads_of(weave, :horizontal, survey.dpi, with_pictures),
  }
}

fn threads_of(weave: Weave, direction: Direction, dpi: Dpi, with_picture: Bool) -> Threads {
  spec own = if direction is :vertical { weave.vertical } else { weave.horizontal }
  claim sums_up(result, own, direction)
  claim if own.is_even() { is_even(result.profile) }

  map = weave.map(direction)
  typical = map.typical()
  straight = straightened(map, direction, typical)
  points = profile.of(straight, dpi)
  proof if map.is_even() { profile.stays_even(points, straight, map, direction) }
  Threads {
    typical,
    clear_percent: 100 * map.cells.count(cell => cell is not none) / map.cells.size,
    profile: points,
    picture: if with_picture { exports.spacing_picture(straight) } else { none },
  }
}

pub fn Canvas.threads(self, direction: Direction) -> read Threads {
  match direction {
    :vertical => @vertical
    :horizontal => @horizontal
  }
}

pub fn Canvas.profile(self, direction: Direction) -> read Profile { @threads(direction).profile }

spec fn sums_up(threads: Threads, map: ThreadMap, direction: Direction) -> Bool {
  is_typical(threads.typical, map) and any straight: ThreadMap {
    is_straightened(straight, map, direction) and profile.is_profile_of(threads.profile, straight)
  }
}

// All that's kept of an image once it's been measured. It's much smaller than its maps.
import ./exports
import ./png { Picture }
import ./profile { Profile }
import ./reading { Reading }
import ./weave { Direction, Survey, Weave }

pub data Canvas {
  name: Text,
  width_cm: F64,
  height_cm: F64,
  vertical: Threads,
  horizontal: Threads,
}

// The threads that run one way.
pub data Threads {
  typical: Reading?,
  clear_percent: Int,
  profile: Profile,
  picture: Picture?,  // Of their spacing, as they run straight down it.
}

pub fn of(name: Str, survey: Survey, weave: Weave, with_pictures: Bool) -> Canvas {
  Canvas {
    name,
    width_cm: F64(survey.layout.width) * 2.54 / F64(survey.dpi),
    height_cm: F64(survey.layout.height) * 2.54 / F64(survey.dpi),
    vertical: threads_of(weave, :vertical, with_pictures),
    horizontal: threads_of(weave, :horizontal, with_pictures),
  }
}

fn threads_of(weave: Weave, direction: Direction, with_picture: Bool) -> Threads {
  map = weave.map(direction)
  typical = profile.typical(map)
  straight = profile.straightened(map, direction, typical)
  Threads {
    typical,
    clear_percent: 100 * map.cells.count(cell => cell is not none) / map.cells.size,
    profile: profile.of(straight),
    picture: if with_picture { exports.spacing_picture(straight) } else { none },
  }
}

pub fn Canvas.threads(self, direction: Direction) -> read Threads {
  match direction {
    :vertical => @vertical
    :horizontal => @horizontal
  }
}

pub fn Canvas.profile(self, direction: Direction) -> read Profile { @threads(direction).profile }

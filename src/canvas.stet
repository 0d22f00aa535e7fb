// All that's kept of an image once it's been measured.
import ./profile { Profile }
import ./weave { Direction, Survey, Weave }

pub data Canvas {
  name: Text,
  width_cm: F64,
  height_cm: F64,
  weave: Weave,
  vertical_profile: Profile,
  horizontal_profile: Profile,
}

pub fn of(name: Str, survey: Survey, take measured: Weave) -> Canvas {
  Canvas {
    name,
    width_cm: F64(survey.layout.width) * 2.54 / F64(survey.dpi),
    height_cm: F64(survey.layout.height) * 2.54 / F64(survey.dpi),
    vertical_profile: profile.of(measured, :vertical),
    horizontal_profile: profile.of(measured, :horizontal),
    weave: measured,
  }
}

pub fn Canvas.profile(self, direction: Direction) -> read Profile {
  match direction {
    :vertical => @vertical_profile
    :horizontal => @horizontal_profile
  }
}

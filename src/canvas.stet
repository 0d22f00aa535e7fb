// All that's kept of an image once it's been measured.
import ./grid { Dpi }
import ./image { Image }
import ./profile { Profile }
import ./weave { Direction, Weave }

pub data Canvas {
  name: Text,
  width_cm: F64,
  height_cm: F64,
  weave: Weave,
  vertical_profile: Profile,
  horizontal_profile: Profile,
}

pub fn measure(name: Str, image: Image, dpi: Dpi) -> Canvas {
  measured = weave.measure(image, dpi)
  Canvas {
    name,
    width_cm: F64(image.width) * 2.54 / F64(dpi),
    height_cm: F64(image.height) * 2.54 / F64(dpi),
    vertical_profile: profile.of(measured, :vertical),
    horizontal_profile: profile.of(measured, :horizontal),
    weave: measured,
  }
}

pub fn Canvas.profile(self, direction: Direction) -> read Profile {
  match direction {
    :vertical => @vertical_profile
    :horizontal => @horizontal_profile
  }
}

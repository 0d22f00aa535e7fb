// All that's kept of an image once it's been measured.
import ./grid { Dpi }
import ./image { Image }
import ./profile { Profile }
import ./weave { Direction, Weave }

pub data Canvas { name: Text, width_cm: F64, height_cm: F64, weave: Weave }

pub fn measure(name: Str, image: Image, dpi: Dpi) -> Canvas {
  Canvas {
    name,
    width_cm: F64(image.width) * 2.54 / F64(dpi),
    height_cm: F64(image.height) * 2.54 / F64(dpi),
    weave: weave.measure(image, dpi),
  }
}

pub fn Canvas.profile(self, direction: Direction) -> Profile { profile.of(@weave, direction) }

// Draws a profile as a line of bars, for a terminal.
import ./reading { Spacing }

const max_width = 72
const bars: List<Text> = ["▁", "▂", "▃", "▄", "▅", "▆", "▇", "█"]

// The scale is fixed, so that an even canvas looks flat. It ends about 5% each way from the mean.
const steps_per_mean = 75

pub const legend = "Taller bars are looser threads, and dots have no clear weave."

// Returns how many points each bar has to stand for, if a chart of this many is to fit.
pub fn points_per_bar(points: Size) -> Size { max(points.ceil_div(max_width), 1) }

// Draws a profile's spacings `indent` points from the left.
pub fn line(profile: [Spacing?], indent: Size, points_per_bar: Size) -> Text {
  padded = List.filled<Spacing?>(indent % points_per_bar, none) + profile
  whole_mean = mean(profile)
  var line = " ".repeat(indent / points_per_bar)
  for points in padded.chunks(points_per_bar) {
    if mean(points) is some(spacing) and whole_mean is some(middle) {
      line.add(bar(spacing, middle))
    } else {
      line.add("·")
    }
  }

  line
}

fn bar(spacing: Int, middle: Int) -> Str {
  steps = (2 * steps_per_mean * (spacing - middle) + middle).floor_div(2 * middle)
  bars[(3 + steps).clamp(0, bars.size - 1)]
}

fn mean(points: [Spacing?]) -> Int? {
  spacings = points.filter_map(point => point)
  if spacings.is_empty() { none } else { spacings.sum(spacing => Int(spacing)) / spacings.size }
}

test line {
  [699, 700, 701], 0, 1                  => "▄▄▄"
  [500, 740, 750, none, 760, 1000], 0, 1 => "▁▃▄·▅█"
  [740, none, none, 760, 760], 5, 2      => "  ▃·▅"
  [none, none], 0, 1                     => "··"
}

test points_per_bar {
  72 => 1
  73 => 2
}

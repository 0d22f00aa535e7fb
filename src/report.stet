// The text that the commands print.
import printf
import unicode
import ./canvas { Canvas }
import ./chart
import ./profile
import ./weave { Direction, ThreadMap }

pub fn map(canvas: Canvas) -> Text {
  var counts: List<List<Text>> = [count_headings], charts = List<List<Text>>()
  scale = chart.points_per_bar(max(canvas.weave.vertical.columns, canvas.weave.vertical.rows))
  for direction in Direction.all {
    counts.push(count_row(canvas, direction))
    charts.push([direction.name, chart.line(profile.spacings(canvas.profile(direction)), 0, scale)])
  }

  size = "{canvas.width_cm.to_fixed(1)} x {canvas.height_cm.to_fixed(1)} cm"
  [
    "{printf.replace_control_chars(canvas.name)}, {size}\n",
    unicode.format_table(counts, [:left, :right, :right, :right, :right]),
    unicode.format_table(charts, []),
    "{chart.legend}\n",
  ].join("\n")
}

const count_headings: List<Text> = ["threads", "per cm", "spacing", "tilt", "clear"]

fn count_row(canvas: Canvas, direction: Direction) -> List<Text> {
  map = canvas.weave.map(direction)
  typical = profile.typical(map) else return [direction.name, "-", "-", "-", clear_share(map)]
  [
    direction.name,
    (10_000.0 / F64(typical.spacing)).to_fixed(1),
    "{typical.spacing} µm",
    "{(F64(typical.tilt) / 100.0).to_fixed(2)}°",
    clear_share(map),
  ]
}

fn clear_share(map: ThreadMap) -> Text {
  "{100 * map.cells.count(cell => cell is not none) / map.cells.size}%"
}

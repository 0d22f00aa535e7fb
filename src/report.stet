// The text that the commands print.
import printf
import unicode
import ./alignment { Demands, indents }
import ./canvas { Canvas }
import ./chart
import ./grid { cells_per_cm }
import ./layout { Conflict, Layout, Verdict }
import ./matching { Match }
import ./profile
import ./roll { Roll }
import ./roll_rules { is_layout_of }
import ./weave { Direction }

pub fn map(canvas: Canvas) -> Text {
  var counts: List<List<Text>> = [count_headings], charts = List<List<Text>>()
  scale = chart.points_per_bar(max(canvas.vertical.profile.size, canvas.horizontal.profile.size))
  for direction in Direction.all {
    counts.push(count_row(canvas, direction))
    charts.push([direction.name, chart.line(profile.spacings(canvas.profile(direction)), 0, scale)])
  }

  size = "{canvas.width_cm.to_fixed(1)} x {canvas.height_cm.to_fixed(1)} cm"
  [
    "{name(canvas)}, {size}\n",
    unicode.format_table(counts, [:left, :right, :right, :right, :right]),
    unicode.format_table(charts, []),
    "{chart.legend}\n",
  ].join("\n") + cautions([canvas])
}

pub fn comparison(canvases: [Canvas], matches: [Match], demands: Demands) -> Text {
  // Whatever is reported is a true match, no match is left out, and the best is first.
  proved require matching.are_the_matches(matches, canvases, demands), matching.is_ranked(matches)

  var sections: List<Text> = [count_table(canvases)]
  for i, found in matches {
    sections.push(match_section(i + 1, canvases[found.first], canvases[found.second], found))
  }

  if not matches.is_empty() { sections.push("{chart.legend}\n") }

  var unmatched = ""
  for i, canvas in canvases {
    if is_matched(i, matches) { continue }
    unmatched.add(no_match_line(canvas, demands))
  }

  if not unmatched.is_empty() { sections.push(unmatched) }
  sections.join("\n") + cautions(canvases)
}

pub fn collection(
  canvases: [Canvas],
  matches: [Match],
  confirmed: Set<Size>,
  demands: Demands,
  laid: Layout,
  rolls: [Roll],
) -> Text {
  // The rolls are laid out by the matches that a comparison would list, and break no rule.
  proved require matching.are_the_matches(matches, canvases, demands), matching.is_ranked(matches)
  proved require is_layout_of(laid, canvases, matches, demands.min_overlap)
  proved require roll.are_the_rolls(rolls, laid, matches)

  var sections: List<Text> = [count_table(canvases)]
  for i, one in rolls {
    sections.push(roll_section(i + 1, one, canvases, matches, confirmed))
  }

  if not rolls.is_empty() { sections.push("{chart.legend}\n") }
  sections.push(set_aside_lines(canvases, matches, laid, rolls))
  sections.push(image_lines(canvases, matches, demands, rolls))
  sections.retain(section => not section.is_empty())
  sections.join("\n") + cautions(canvases)
}

fn roll_section(
  rank: Int,
  shown: Roll,
  canvases: [Canvas],
  matches: [Match],
  confirmed: Set<Size>,
) -> Text {
  scale = chart.points_per_bar(shown.width())
  var rows = List<List<Text>>()
  for one in shown.pieces {
    (start, end) = (shown.from_left(one.start), shown.from_left(one.end))
    rows.push([
      canvases[one.image].name,
      orientation(one.threads, one.is_reversed),
      "{in_centimeters(start)} to {centimeters(end)}",
      chart.line(profile.spacings(one.profile(canvases)), start, scale),
    ])
  }

  extent = "{shown.pieces.size} images across {centimeters(shown.width())}"
  support = if shown.match_count == 1 { "1 match" } else { "{shown.match_count} matches" }
  "Roll {rank}: {extent}, from {support}. {weakest_join(shown, matches, confirmed)}\n"
    + unicode.format_table(rows, [])
}

fn weakest_join(shown: Roll, matches: [Match], confirmed: Set<Size>) -> Text {
  last =
    shown.joins.last_where(i => not confirmed.has(i)) else return "All its joins are confirmed."

  kind = if shown.joins.any(i => confirmed.has(i)) { "unconfirmed join" } else { "join" }
  "Its weakest {kind} is match {last + 1}, scoring {matches[last].alignment.score.to_fixed(1)}."
}

fn set_aside_lines(canvases: [Canvas], matches: [Match], laid: Layout, rolls: [Roll]) -> Text {
  var lines = ""
  for i, found in matches {
    reason = match laid.verdicts[i] {
      :joins | :agrees => continue
      :disagrees => "it disagrees with roll {rank_of(laid.group_of(found), rolls)}"
      :conflicts(conflict) => conflict_reason(conflict, canvases)
    }

    pair = "{name(canvases[found.first])} and {name(canvases[found.second])}"
    score = found.alignment.score.to_fixed(1)
    lines.add("Match {i + 1} ({pair}, score {score}) is set aside: {reason}.\n")
  }

  lines
}

// Says what's wrong with a confirmed match that neither joins nor agrees.
pub fn misfit(verdict: Verdict, canvases: [Canvas]) -> Text {
  reason = match verdict {
    :joins | :agrees => panic("the match fits")
    :disagrees => "it disagrees with their layout"
    :conflicts(conflict) => conflict_reason(conflict, canvases)
  }

  "doesn't fit the confirmed matches with lower numbers: {reason}"
}

fn conflict_reason(conflict: Conflict, canvases: [Canvas]) -> Text {
  match conflict {
    :twice(image) => "it would lay {name(canvases[image])} on one roll twice"
    :clash(a, b) => "{name(canvases[a])} would clash with {name(canvases[b])}"
  }
}

fn rank_of(group: Size, rolls: [Roll]) -> Int {
  at = rolls.find_where(one => one.group == group) else panic("a group of several pieces is a roll")
  at + 1
}

// Returns a line for each image that isn't on exactly one roll.
fn image_lines(canvases: [Canvas], matches: [Match], demands: Demands, rolls: [Roll]) -> Text {
  var ranks = List.filled(canvases.size, List<Int>()), lines = ""
  for i, shown in rolls {
    for one in shown.pieces { ranks[one.image].push(i + 1) }
  }

  for i, canvas in canvases {
    match ranks[i] {
      [] if is_matched(i, matches) =>
        lines.add("No roll for {name(canvas)}: its matches were set aside.\n")
      [] => lines.add(no_match_line(canvas, demands))
      [_] => {}
      [a, b, ..] => lines.add("{name(canvas)} is on rolls {a} and {b}, which may be one roll.\n")
    }
  }

  lines
}

fn is_matched(image: Size, matches: [Match]) -> Bool {
  matches.any(found => found.first == image or found.second == image)
}

fn count_table(canvases: [Canvas]) -> Text {
  var counts: List<List<Text>> = [["image"] + count_headings]
  for canvas in canvases {
    counts.push([canvas.name] + count_row(canvas, :vertical))
    counts.push([""] + count_row(canvas, :horizontal))
  }

  unicode.format_table(counts, [:left, :left, :right, :right, :right, :right])
}

fn no_match_line(canvas: Canvas, demands: Demands) -> Text {
  "No match for {name(canvas)}: {matching.obstacle(canvas, demands).description}.\n"
}

// Returns the lines that end a report, after a blank one. Threads that are out of range can pass
// for others in a few cells, and the count then comes from those alone.
fn cautions(canvases: [Canvas]) -> Text {
  var lines = ""
  for canvas in canvases {
    for direction in Direction.all {
      threads = canvas.threads(direction)
      if threads.typical is none or threads.clear_percent >= 25 { continue }
      lines.add("Caution: under a quarter of {name(canvas)} has clear {direction.name} threads, ")
      lines.add("so their count may be wrong.\n")
    }
  }

  if lines.is_empty() { "" } else { "\n{lines}" }
}

fn match_section(rank: Int, first: Canvas, second: Canvas, found: Match) -> Text {
  (pose, alignment) = (found.pose, found.alignment)
  upper = profile.spacings(first.profile(pose.first))
  lower = profile.spacings(matching.second_profile(second, pose))
  (upper_indent, lower_indent) = indents(alignment.offset)
  scale = chart.points_per_bar(max(upper_indent + upper.size, lower_indent + lower.size))
  charts = unicode.format_table(
    [
      [first.name, pose.first.name, chart.line(upper, upper_indent, scale)],
      [
        second.name,
        orientation(pose.second, pose.is_reversed),
        chart.line(lower, lower_indent, scale),
      ],
    ],
    [],
  )

  // Each profile is centered on its image, and has an even number of points.
  shift = alignment.offset + (lower.size - upper.size) / 2
  """
    Match {rank}: {name(first)} and {name(second)} may be from one roll.
    Score {alignment.score.to_fixed(1)}, from a correlation of {alignment.correlation.to_fixed(2)} over {centimeters(alignment.overlap)} of clear weave.
    The middle of {name(second)} lies {placing(shift, pose.first)} the middle of {name(first)}.
    {charts}
    """
}

fn orientation(threads: Direction, is_reversed: Bool) -> Text {
  if is_reversed { "{threads.name}, reversed" } else { threads.name }
}

// The shift is in points, across the first canvas's threads.
table placing(shift: Int, threads: Direction) -> Text {
  0   | _           => "in line with"
  1.. | :vertical   => "{centimeters(shift)} to the right of"
  _   | :vertical   => "{centimeters(-shift)} to the left of"
  1.. | :horizontal => "{centimeters(shift)} below"
  _   | :horizontal => "{centimeters(-shift)} above"
}

fn centimeters(points: Int) -> Text { "{in_centimeters(points)} cm" }
fn in_centimeters(points: Int) -> F64 { F64(points) / F64(cells_per_cm) }

fn name(canvas: Canvas) -> Text { printf.replace_control_chars(canvas.name) }

const count_headings: List<Text> = ["threads", "per cm", "spacing", "tilt", "clear"]

fn count_row(canvas: Canvas, direction: Direction) -> List<Text> {
  threads = canvas.threads(direction)
  clear_share = "{threads.clear_percent}%"
  typical = threads.typical else return [direction.name, "-", "-", "-", clear_share]
  [
    direction.name,
    (10_000.0 / F64(typical.spacing)).to_fixed(1),
    "{typical.spacing} µm",
    "{(F64(typical.tilt) / 100.0).to_fixed(2)}°",
    clear_share,
  ]
}

// A report, drawn so that an artist can read it with nothing else at hand.
import markup
import ./report { PanelReport, Report }
import ./slumps { Slump }
import ./standing_out { Run }
import ./svg

const margin = 24
const number_width = 60
const column_width = 168
const full_bar = 80  // The rest of a column has room for "10,000,000".
const row_height = 22
const labels_height = 62
const heading_height = 147

// A row's marks come after its columns.
const lingered_x = margin + number_width + Column.all.size * column_width
const lingered_width = 100
const slump_x = lingered_x + lingered_width
const slump_width = 72

const inner_width = slump_x + slump_width - margin

const lingered_color = "#bdebd9"
const slump_color = "#ffd3bd"

// The key names this many runs that were lingered on. All of them are marked in their rows.
const max_runs_named = 10

// The labels are repeated this often, so that they're in sight anywhere in a long episode.
const rows_per_block = 25

const how_to_read = "Each row is a panel, from the top of the comic down. Each bar counts readers, "
  + "and each column has its own scale."

const what_marks_mean = "Green marks where two or more readers lingered, who are at least a third "
  + "of the reach. Orange marks slumps, which lost the most readers."

table Column | label: Str   | meaning: Str             | color: Str {
  reach      | "Reach"      | "read this panel"        | "#3b6fb6"
  skipped    | "Skipped"    | "passed it unread"       | "#7d8794"
  lingerers  | "Lingerers"  | "slowed to half speed"   | "#12866b"
  rereaders  | "Rereaders"  | "came back to it"        | "#8659b8"
  left_after | "Left after" | "read it, and went away" | "#cf4e1c"
}

fn Column.figure(self, panel: PanelReport) -> Int {
  match self {
    :reach => panel.reach
    :skipped => panel.skipped
    :lingerers => panel.lingerers
    :rereaders => panel.rereaders
    :left_after => panel.left_after
  }
}

fn Column.x(self) -> Int { margin + number_width + Int(self) * column_width }

// Each column has its own scale, or a few leavers would be lost beside thousands of readers.
data Scale { column: Column, largest: Int }

// It's rounded up, so that only a zero has no bar.
fn Scale.bar_width(self, figure: Int) -> Int {
  if figure == 0 { 0 } else { (figure * full_bar).ceil_div(@largest) }
}

// Returns an SVG file.
pub fn draw(title: Str, episode: Int, edition: Str, report: Report) -> Text {
  scales = Column.all.map(column => {
    figures = report.panels.map(panel => column.figure(panel))
    Scale { column, largest: figures.max() else panic("an edition has a panel") }
  })

  var parts: List<Html> = [heading(title, episode, edition, report)], y = heading_height
  for (color, words) in key_to_marks(report) {
    parts.push(mark(margin, y + 8, inner_width, color, words))
    y += row_height + 4
  }

  for block in report.panels.chunks(rows_per_block) {
    parts.push(labels(scales, y))
    y += labels_height
    for panel in block {
      parts.push(row(report, panel, scales, y))
      y += row_height
    }
  }

  svg.file(inner_width + 2 * margin, y + margin, parts)
}

fn heading(title: Str, episode: Int, edition: Str, report: Report) -> Html {
  var parts: List<Html> = [
    svg.fitted_text(margin, 42, :title, title, inner_width),
    svg.fitted_text(margin, 70, :heading, "Episode {episode}, edition {edition}", inner_width),
    svg.text(margin, 94, :heading, audience(report)),
    svg.text(margin, 115, :note, how_to_read),
    svg.text(margin, 130, :note, what_marks_mean),
  ]

  if report.left_before_reading > 0 {
    count = report.left_before_reading.with_commas()
    parts.push(
      svg.text(margin, 145, :note, "No row has the {count} who left before reading any panel.")
    )
  }

  svg.group(parts)
}

fn audience(report: Report) -> Text {
  everyone: Text = if report.readers == 0 { "No readers yet" } else { readers(report.readers) }
  "{everyone}: {report.finished.with_commas()} finished, "
    + "{report.still_reading.with_commas()} still reading, {report.left.with_commas()} left"
}

fn readers(count: Int) -> Text {
  if count == 1 { "1 reader" } else { "{count.with_commas()} readers" }
}

// Returns the color and the words of each line.
fn key_to_marks(report: Report) -> List<(Text, Text)> {
  var lines = List<(Text, Text)>()
  if not report.lingered_on.is_empty() {
    named = report.lingered_on.first_items(max_runs_named)
    var words = "Lingered on: {panel_list(named)}"
    if report.lingered_on.size > named.size { words.add(" and more") }
    lines.push((lingered_color, words))
  }

  for i, Slump { from, to, left } in report.slumps {
    place = panel_list([Run { from, to }])
    lines.push((slump_color, "Slump {i + 1}: {place} lost {readers(left)}"))
  }

  lines
}

// Returns words such as "panel 3" or "panels 3–4, 9".
fn panel_list(runs: [Run]) -> Text {
  if runs is [only] and only.from == only.to { return "panel {only.from}" }

  spans = runs.map(run => if run.from == run.to { "{run.from}" } else { "{run.from}–{run.to}" })
  "panels {spans.join(", ")}"
}

fn labels(scales: [Scale], y: Int) -> Html {
  var parts: List<Html> = [svg.text(margin + 6, y + 24, :label, "Panel")]
  for Scale { column, largest } in scales {
    parts.push(svg.text(column.x(), y + 24, :label, column.label))
    parts.push(svg.text(column.x(), y + 39, :note, column.meaning))
    if largest > 0 {
      parts.push(svg.text(column.x(), y + 54, :note, "full bar = {largest.with_commas()}"))
    }
  }

  parts.push(svg.box(margin, y + labels_height - 1, inner_width, 1, "#aab2bd"))
  svg.group(parts)
}

fn row(report: Report, panel: PanelReport, scales: [Scale], y: Int) -> Html {
  var parts = List<Html>()
  if panel.panel % 2 == 0 {
    parts.push(svg.box(margin, y, inner_width, row_height, "#f2f4f7"))
  }

  parts.append(marks(report, panel.panel, y))
  parts.push(svg.text(margin + 6, y + 15, :label, "{panel.panel}"))
  for scale in scales {
    (x, figure) = (scale.column.x(), scale.column.figure(panel))
    width = scale.bar_width(figure)
    parts.push(svg.box(x, y + 5, width, row_height - 10, scale.column.color))
    parts.push(svg.text(x + width + 4, y + 15, :figure, figure.with_commas()))
  }

  svg.group(parts)
}

// Each row of a run says so, and the figure that put it there is tinted to match.
fn marks(report: Report, number: Int, y: Int) -> List<Html> {
  var parts = List<Html>()
  if report.lingered_on.any(run => run.from <= number <= run.to) {
    parts.push(tint(:lingerers, y, lingered_color))
    parts.push(mark(lingered_x, y, lingered_width, lingered_color, "Lingered on"))
  }

  if report.slumps.find_where(slump => slump.from <= number <= slump.to) is some(i) {
    parts.push(tint(:left_after, y, slump_color))
    parts.push(mark(slump_x, y, slump_width, slump_color, "Slump {i + 1}"))
  }

  parts
}

fn tint(column: Column, y: Int, color: Str) -> Html {
  svg.box(column.x() - 6, y, column_width, row_height, color)
}

fn mark(x: Int, y: Int, width: Int, color: Str, words: Str) -> Html {
  svg.group([svg.box(x, y, width, row_height, color), svg.text(x + 6, y + 15, :label, words)])
}

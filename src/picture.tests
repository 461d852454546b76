import ./drawn { Drawn }
import ./samples { touching_panels }
import ./state { EditionName, Title }
import ./totals { PanelTotals, Totals }

type Count = Int where 0 <= it <= 10_000_000

fn unread(panel_count: Int) -> Report {
  Report(touching_panels(panel_count).panels, Totals(panel_count), List.filled(panel_count, 0))
}

// A report with a made-up figure for each column of each row.
fn report_of(rows: [[Count; 5]]) -> Report {
  var made_up = unread(rows.size)
  for i, [reach, skipped, lingerers, rereaders, left_after] in rows {
    edit panel = made_up.panels[i]
    panel = PanelReport { ..panel, reach, skipped, lingerers, rereaders, left_after }
  }

  counted = made_up.panels.map(it => PanelTotals { reach: it.reach, lingerers: it.lingerers })
  made_up.lingered_on = standing_out.runs(counted)
  made_up.slumps = slumps.find(made_up.panels.map(panel => panel.left_after))
  made_up
}

fn picture_of(shown: Report, title: Str = "Tower", edition: Str = "ko") -> Drawn {
  drawn.read(draw(title, 1_000_000, edition, shown))
}

test "the picture's figures are the report's" (first: [Count; 5], rest: List<[Count; 5]>) {
  shown = report_of([first] + rest.first_items(499))
  picture = picture_of(shown)
  picture.expect_figures_of(shown)
  picture.expect_legible()
}

test "the picture is legible with one panel or 500, and with no readers or millions" {
  (panel_count, n) = (each(1, 25, 26, 500), each(0, 1, 10_000_000))
  rows = report_of(List.filled(panel_count, [Count(n); 5]))
  shown = Report {
    ..rows,
    readers: n,
    finished: n,
    still_reading: n,
    left: n,
    left_before_reading: n,
  }

  picture = picture_of(shown, "W".repeat(200), "탑".repeat(80))
  picture.expect_figures_of(shown)
  picture.expect_legible()
  expect picture.lines.count(line => line.words == "Reach") == panel_count.ceil_div(25)
}

test "the heading says what was read, and what became of its readers" {
  shown = Report { ..unread(1), readers: 1009, finished: 1000, still_reading: 2, left: 7 }
  expect picture_of(shown).lines[..3].map(line => line.words) == [
    "Tower",
    "Episode 1000000, edition ko",
    "1,009 readers: 1,000 finished, 2 still reading, 7 left",
  ]

  expect picture_of(Report { ..unread(1), readers: 1, left: 1, left_before_reading: 1 })
    .says("No row has the 1 who left before reading any panel.")
}

test "the runs are named at the top, and a panel may be in both kinds" {
  picture =
    picture_of(report_of([[6, 0, 2, 0, 0], [6, 0, 2, 0, 3], [3, 0, 0, 0, 0], [3, 0, 2, 0, 0]]))
  expect picture.says("Lingered on: panels 1–2, 4")
    and picture.says("Slump 1: panel 2 lost 3 readers")
  expect picture.marked("Lingered on") == [1, 2, 4] and picture.marked("Slump 1") == [2]
}

test "if there are too many runs to name, they're all still marked" {
  lingered = List.filled_by(400, i => [Count(if i % 3 == 0 { 0 } else { 10_000_000 }); 5])
  shown = report_of(List.filled(100, [Count(0); 5]) + lingered)
  picture = picture_of(shown)
  picture.expect_figures_of(shown)
  picture.expect_legible()
  expect picture.lines.any(line => line.words.ends_with("126–127, 129–130 and more"))
}

test "markup in a title or a name shows as it's written" {
  words = each("</text><script>", `'"&amp; ]]>`, "<!--  &#0;", "👨‍👩‍👧 مرحبا")
  picture = picture_of(unread(1), words, words)
  expect picture.says(words) and picture.says("Episode 1000000, edition {words}")
}

test "characters that XML forbids, or that would break the line, are replaced" {
  expect picture_of(unread(1), "a\u{0}b\nc\u{202e}d\u{ffff}").says("a b c d\u{fffd}")
}

test "a long title is shortened between whole characters" {
  letter = each("W", "탑", "e\u{301}", "🇰🇷")
  title = picture_of(unread(1), letter.repeat(100)).lines[0].words
  expect title.count(letter) >= 15 and title.replace(letter, "") == "…"
}

test "any title and name give a valid picture" (title: Title, edition: EditionName) {
  expect picture_of(unread(1), title, edition).lines[2..] == picture_of(unread(1)).lines[2..]
}

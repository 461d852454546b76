// Starts the built server on data folders that earlier versions wrote, and posts nothing.
//
// In older_data/, Ann has one series, whose episode 1 has two editions of five touching panels:
// - "ko" is from the version before there were moves. It took in a page that twitched for an hour,
//   and a finisher who closed late. It reported 3,602,000 ms, and that both had left.
// - "en" is from the very first version, which put a millisecond's events in another order. Its one
//   reader had two devices report at once, and it gave their two seconds to panel 3, and not 4.
//
// before_lingering/ is from the last version that had no lingering, and its own recount is done.
// Its one edition has eight touching panels, and the readers of `post_three_paces` in main.tests.
//
// before_positions/ is from the last version that judged each height of a flick by itself, and its
// own recount is done. Its edition "flicked" has a reader whose screen changed height as they
// flicked past five panels. It gave them 400 ms and a read on each. Its edition "seconds" has
// reader "r", whose app sent seconds as `at_ms`, so they have just 3 ms, on its third panel.
// Another member had joined as bora@example.com.
import error
import exec
import io
import json { Json }
import settings
import tasks
import web

const older_data = embed "older_data/"
const episode: Url = "/series/066484794c30e86a7ecabc2bc75b4cf0/episodes/1"

const before_lingering = embed "before_lingering/"
const paced_report: Url = "/series/06648537eb3b98d29b27daff50768653/episodes/1/editions/ko/report"
const paced_list: Url = "/series/06648537eb3b98d29b27daff50768653/editions"

const before_positions = embed "before_positions/"
const tower: Url = "/series/06648822562df844679b4dc381b91b0f"

data Session is Json { token: Text }
data PanelReport { view_ms: Int }

data Report is Json {
  readers: Int,
  finished: Int,
  left: Int,
  active_ms: Int,
  panels: List<PanelReport>,
}

fn panels(times: [Int]) -> List<PanelReport> { times.map(view_ms => PanelReport { view_ms }) }

fn await_recount(is_done: fn() -> Bool fails error.Error) {
  for _ in 0..200 {
    if is_done() { return }
    _ = tasks.sleep(100ms)
  }

  panic("a report still has an earlier version's figures")
}

fn await_report(artist: web.Client, edition: Url, expected: Report) {
  await_recount(() => artist.get_json<Report>("{edition}/report") == expected)
}

// Starts the server on a copy of these files, and logs in as Ann.
fn start_on(folder: Path, files: [(Str, [u8])]) -> (exec.Child, web.Client) {
  io.make_folders("{folder}/store")
  for (name, bytes) in files { io.save(folder.inside(name) else panic("a bad name"), bytes) }

  program = settings.program("PROGRAM") else panic("PROGRAM isn't set")
  options = exec.Start {
    output: :pipe,
    error: :inherit,
    env: [exec.Variable { name: "DATA", value: "{folder}" }],
    overrides: exec.any_environment(),
  }

  :started(server) = exec.start(program, options) else panic("the server didn't start")
  if Exec.stream(server, :output)?.next() is none { panic("the server didn't start") }

  url = settings.url("URL") else panic("URL isn't set")
  var artist = web.Client { site: web.site(url) }
  token = artist.post_json<Session>("/login", `{"name":"ann","password":"a long password"}`).token
  artist.auth = web.bearer_from_secret(copy token, url)
  (server, artist)
}

fn check_older_data() {
  (server, artist) = start_on("older_data", older_data)
  await_report(artist, "{episode}/editions/ko", Report {
    readers: 2,
    finished: 1,
    left: 1,
    active_ms: 62_000,
    panels: panels([31_990, 10, 0, 0, 30_000]),
  })

  await_report(artist, "{episode}/editions/en", Report {
    readers: 1,
    finished: 0,
    left: 1,
    active_ms: 2000,
    panels: panels([0, 0, 0, 2000, 0]),
  })

  _ = exec.stop(server, :kill, 0s)
}

data PacedPanel { reach: Int, view_ms: Int, lingerers: Int, rereads: Int, left_after: Int }
data PacedReport is Json { readers: Int, finished: Int, active_ms: Int, panels: List<PacedPanel> }
data Headcount { readers: Int, finished: Int, still_reading: Int, left: Int }
data EditionList is Json { editions: List<Headcount> }

fn check_data_before_lingering() {
  (server, artist) = start_on("before_lingering", before_lingering)
  listed = artist.get_json<EditionList>(paced_list).editions
  if listed != [Headcount { readers: 3, finished: 3, still_reading: 0, left: 0 }] {
    panic("the list lacks a saved edition's numbers")
  }

  await_recount(() => {
    so_far = artist.get_json<PacedReport>(paced_report)
    so_far.panels.map(panel => panel.lingerers) == [0, 0, 2, 1, 0, 0, 0, 0]
  })

  // These are the figures that the version which wrote it reported.
  report = artist.get_json<PacedReport>(paced_report)
  times = [14_000, 14_000, 27_999, 24_000, 14_000, 14_000, 14_000, 21_000]
  is_unchanged = (report.readers, report.finished, report.active_ms) == (3, 3, 142_999)
    and report.panels.map(panel => panel.view_ms) == times
    and report.panels.all(panel => panel is PacedPanel { reach: 3, rereads: 0, left_after: 0, .. })
  if not is_unchanged { panic("the recount changed an older figure") }

  _ = exec.stop(server, :kill, 0s)
}

data NewKey is Json { key: Text }

// The reader comes back for half a second on the last panel, and closes with no size.
fn check_saved_seconds_still_count(artist: web.Client) {
  url = settings.url("URL") else panic("URL isn't set")
  key = artist.post_json<NewKey>("{tower}/keys", `{"label":"mended app"}`).key
  app = web.Client { site: web.site(url), auth: web.bearer_from_secret(copy key, url) }
  edition: Url = "{tower}/episodes/1/editions/seconds"
  batch: Text = `{"reader":"r","events":[`
    + `{"at_ms":1767225700000,"scroll_y":2000,"screen_width":800,"screen_height":1000},`
    + `{"at_ms":1767225700500,"scroll_y":0,"screen_width":0,"screen_height":0,"hidden":true}]}`
  _ = app.request("{edition}/events", web.Request { method: "POST", body: :json(batch) })
  await_report(artist, edition, Report {
    readers: 1,
    finished: 1,
    left: 0,
    active_ms: 503,
    panels: panels([0, 0, 503]),
  })
}

data Editor is Json { name: Text }

fn check_earlier_member_can_edit(artist: web.Client) {
  editor = artist.post_json<Editor>("{tower}/editors", `{"id":"m066488225649dfdb695dc58871d7cfb5"}`)
  if editor.name != "bora@example.com" { panic("an id made the wrong member an editor") }
}

fn check_data_before_positions() {
  (server, artist) = start_on("before_positions", before_positions)
  await_report(artist, "{tower}/episodes/1/editions/flicked", Report {
    readers: 1,
    finished: 0,
    left: 1,
    active_ms: 0,
    panels: panels([0, 0, 0, 0, 0]),
  })

  check_saved_seconds_still_count(artist)
  check_earlier_member_can_edit(artist)
  _ = exec.stop(server, :kill, 0s)
}

fn main() {
  check_older_data()
  check_data_before_lingering()
  check_data_before_positions()
}

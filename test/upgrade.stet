// Starts the built server on data folders that earlier versions really wrote, so their bytes
// mustn't be edited or made again. Each folder is named for what its version lacked, and has a
// check below.
import exec
import io
import json { Json }
import settings
import tasks
import web

data Session is Json { token: Text }
data NewKey is Json { key: Text }
data Editor is Json { name: Text }
data Headcount { readers: Int, finished: Int, still_reading: Int, left: Int }
data EditionList is Json { editions: List<Headcount> }
data PanelReport { reach: Int, view_ms: Int, lingerers: Int, rereads: Int, left_after: Int }

data Report is Json {
  readers: Int,
  finished: Int,
  left: Int,
  active_ms: Int,
  panels: List<PanelReport>,
}

fn Report.view_ms(self) -> List<Int> { @panels.map(panel => panel.view_ms) }

fn server_url() -> Url { settings.url("URL") else panic("URL isn't set") }

fn client_with(take token: Text) -> web.Client {
  web.Client { site: web.site(server_url()), auth: web.bearer_from_secret(token, server_url()) }
}

// Runs the server on a copy of these files, and gives `check` a client that's logged in as Ann.
fn with_server_on<E>(folder: Path, files: [(Str, [u8])], check: fn(web.Client) fails E) {
  io.make_folders("{folder}/store")
  for (name, bytes) in files { io.save(folder.inside(name) else panic("a bad name"), bytes) }

  program = settings.program("PROGRAM") else panic("PROGRAM isn't set")
  options = exec.Start {
    output: :pipe,
    error: :inherit,
    env: [exec.Variable { name: "DATA", value: "{folder}" }],
    overrides: exec.any_environment(),
  }

  :started(server) = exec.start(program, options) else panic("the server didn't start")
  if Exec.stream(server, :output)?.next() is none { panic("the server didn't start") }

  guest = web.Client { site: web.site(server_url()) }
  session = guest.post_json<Session>("/login", `{"name":"ann","password":"a long password"}`)
  check(client_with(session.token))
  _ = exec.stop(server, :kill, 0s)
}

// Waits for the recount to give an edition of episode 1 the expected report.
fn await_report(ann: web.Client, series: Url, edition: Str, is_expected: fn(Report) -> Bool) {
  path: Url = "{series}/episodes/1/editions/{edition}/report"
  for _ in 0..200 {
    if is_expected(ann.get_json<Report>(path)) { return }
    _ = tasks.sleep(100ms)
  }

  panic("{path} never had the expected figures")
}

// Two versions wrote this folder, and neither had the rule about moves.
const before_moves = embed "before_moves/"

fn check_before_moves() {
  series: Url = "/series/066484794c30e86a7ecabc2bc75b4cf0"
  with_server_on("before_moves", before_moves, ann => {
    // The later version took in a page that twitched for an hour, and a finisher who closed late.
    // It reported 3,602,000 ms, and that both had left.
    await_report(ann, series, "ko", report => {
      report is Report { readers: 2, finished: 1, left: 1, active_ms: 62_000, .. }
        and report.view_ms() == [31_990, 10, 0, 0, 30_000]
    })

    // The very first version put a millisecond's events in another order. This reader had two
    // devices report at once, and it gave their two seconds to panel 3, and not 4.
    await_report(ann, series, "en", report => {
      report is Report { readers: 1, finished: 0, left: 1, active_ms: 2000, .. }
        and report.view_ms() == [0, 0, 0, 2000, 0]
    })
  })
}

// This is from the last version that had no lingering, and its own recount is done. Its one edition
// has eight touching panels, and the readers of `post_three_paces` in src/scenes/helpers.tests.
const before_lingering = embed "before_lingering/"

fn check_before_lingering() {
  series: Url = "/series/06648537eb3b98d29b27daff50768653"
  with_server_on("before_lingering", before_lingering, ann => {
    listed = ann.get_json<EditionList>("{series}/editions").editions
    if listed != [Headcount { readers: 3, finished: 3, still_reading: 0, left: 0 }] {
      panic("the list lacks a saved edition's numbers")
    }

    // Apart from the lingerers, these are the figures that the earlier version reported.
    await_report(ann, series, "ko", report => {
      report is Report { readers: 3, finished: 3, active_ms: 142_999, .. }
        and report.view_ms() == [14_000, 14_000, 27_999, 24_000, 14_000, 14_000, 14_000, 21_000]
        and report.panels.all(it => it is PanelReport { reach: 3, rereads: 0, left_after: 0, .. })
        and report.panels.map(it => it.lingerers) == [0, 0, 2, 1, 0, 0, 0, 0]
    })
  })
}

// This is from the last version that judged each height of a flick by itself, and not its whole
// position. Its own recount is done.
const before_positions = embed "before_positions/"

fn check_before_positions() {
  series: Url = "/series/06648822562df844679b4dc381b91b0f"
  with_server_on("before_positions", before_positions, ann => {
    // This reader's screen changed height as they flicked past five panels. The earlier version
    // gave them 400 ms and a read on each.
    await_report(ann, series, "flicked", report => {
      report is Report { readers: 1, finished: 0, left: 1, active_ms: 0, .. }
        and report.view_ms() == [0, 0, 0, 0, 0]
    })

    check_saved_seconds_still_count(ann, series)
    check_earlier_member_can_edit(ann, series)
  })
}

// The app of reader "r" sent seconds as `at_ms`, so they have just 3 ms, on the last of three
// panels. They come back there for half a second, and close with no size.
fn check_saved_seconds_still_count(ann: web.Client, series: Url) {
  app = client_with(ann.post_json<NewKey>("{series}/keys", `{"label":"mended app"}`).key)
  batch: Text = `{"reader":"r","events":[`
    + `{"at_ms":1767225700000,"scroll_y":2000,"screen_width":800,"screen_height":1000},`
    + `{"at_ms":1767225700500,"scroll_y":0,"screen_width":0,"screen_height":0,"hidden":true}]}`
  post = web.Request { method: "POST", body: :json(batch) }
  _ = app.request("{series}/episodes/1/editions/seconds/events", post)
  await_report(ann, series, "seconds", report => {
    report is Report { readers: 1, finished: 1, left: 0, active_ms: 503, .. }
      and report.view_ms() == [0, 0, 503]
  })
}

// This member had joined as bora@example.com, before an editor could be added by id.
fn check_earlier_member_can_edit(ann: web.Client, series: Url) {
  editor = ann.post_json<Editor>("{series}/editors", `{"id":"m066488225649dfdb695dc58871d7cfb5"}`)
  if editor.name != "bora@example.com" { panic("an id made the wrong member an editor") }
}

fn main() {
  check_before_moves()
  check_before_lingering()
  check_before_positions()
}

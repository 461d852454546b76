// Runs the built server, with real sockets and files, on the largest reading that its limits allow.
import exec
import json { Json }
import settings
import unix
import web

data Joined is Json { token: Text }
data Series is Json { id: Text }
data NewKey is Json { key: Text }
data Panel { top: Int, bottom: Int }
data Strip is Json { width: Int, panels: List<Panel> }
data Event { at_ms: Int, scroll_y: Int, screen_width: Int, screen_height: Int }
data Batch is Json { reader: Text, events: List<Event> }
data PanelReport { reach: Int, view_ms: Int }
data Report is Json { readers: Int, active_ms: Int, panels: List<PanelReport> }

const max_panels = 500
const max_batch = 1_000
const max_events = 20_000
const step_ms = 250

// Starts the server, and waits until it says that it's ready.
fn start() -> exec.Child {
  program = settings.program("PROGRAM") else panic("PROGRAM isn't set")
  options = exec.Start { output: :pipe, error: :inherit, overrides: exec.any_environment() }
  :started(server) = exec.start(program, options) else panic("the server didn't start")
  if Exec.stream(server, :output)?.next() is none { panic("the server didn't start") }
  server
}

// Returns the status. These events take the most work, since each moves and shows every panel.
fn post_batch(app: web.Client, path: Url, first: Int, count: Int) -> Int {
  events = List.filled_by(count, i => Event {
    at_ms: 1_700_000_000_000 + (first + i) * step_ms,
    scroll_y: -(i % 2),
    screen_width: 100_000,
    screen_height: 100_000,
  })

  body = json.encode(Batch { reader: "r".repeat(128), events })
  sent = app.send(path, web.Request { method: "POST", body: :json(body) })
  sent.status() else panic("the server didn't answer")
}

fn main() {
  url = settings.url("URL") else panic("URL isn't set")
  var artist = web.Client { site: web.site(url) }, server = start()
  token = artist.post_json<Joined>("/join", `{"name":"ann","password":"a long password"}`).token
  artist.auth = web.bearer_from_secret(copy token, url)
  id = artist.post_json<Series>("/series", `{"title":"Tower"}`).id
  key = artist.post_json<NewKey>("/series/{id}/keys", `{"label":"app"}`).key
  app = web.Client { site: web.site(url), auth: web.bearer_from_secret(copy key, url) }

  panels = List.filled_by(max_panels, i => Panel { top: i * 190, bottom: i * 190 + 150 + i % 7 })
  strip = web.Request { method: "PUT", body: :json(json.encode(Strip { width: 100_000, panels })) }
  _ = artist.request("/series/{id}/episodes/1/editions/ko", strip)

  events_path: Url = "/series/{id}/episodes/1/editions/ko/events"
  for first in 0..max_events by max_batch {
    if post_batch(app, events_path, first, max_batch) != 204 { panic("a batch was refused") }
  }

  if post_batch(app, events_path, 0, max_batch) != 204 { panic("a repeat was refused") }
  if post_batch(app, events_path, max_events, 1) != 409 {
    panic("an event past the limit wasn't refused")
  }

  // The reading is really on the disk.
  _ = exec.stop(server, :kill, 0s)
  server = start()
  report = artist.get_json<Report>("/series/{id}/episodes/1/editions/ko/report")
  if report.readers != 1 or report.panels.count(panel => panel.reach == 1) != max_panels {
    panic("the reading is lost")
  }

  if report.active_ms != (max_events - 1) * step_ms { panic("the active time is wrong") }
  if report.panels.sum(panel => panel.view_ms) != report.active_ms {
    panic("the times don't add up")
  }

  // On Windows, :term is a kill.
  stopped = exec.stop(server, :term, 10s)
  if stopped is not :exited(0) and Process.system() is not :windows {
    panic("the server didn't stop cleanly")
  }
}

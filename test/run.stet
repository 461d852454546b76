// Runs the built server, with real sockets and files, on the largest reading that its limits allow.
import exec
import json { Json }
import settings
import tasks
import unix
import web

data Joined is Json { token: Text }
data Series is Json { id: Text }
data NewKey is Json { key: Text }
data Panel { top: Int, bottom: Int }
data Strip is Json { width: Int, panels: List<Panel> }
data Event { at_ms: Int, scroll_y: Int, screen_width: Int, screen_height: Int }
data Batch is Json { reader: Text, events: List<Event> }
data PanelReport { reach: Int, view_ms: Int }
data Report is Json { readers: Int, active_ms: Int, panels: List<PanelReport> }

const max_panels = 500
const max_batch = 1_000
const max_events = 100_000
const step_ms = 250
const last_few = 10  // These events are posted one at a time.

// Starts the server, and waits until it says that it's ready.
fn start() -> exec.Child {
  program = settings.program("PROGRAM") else panic("PROGRAM isn't set")
  options = exec.Start { output: :pipe, error: :inherit, overrides: exec.any_environment() }
  :started(server) = exec.start(program, options) else panic("the server didn't start")
  if Exec.stream(server, :output)?.next() is none { panic("the server didn't start") }
  server
}

type Comic { artist: web.Client, app: web.Client, series: Text }

fn publish(url: Url, name: Str, panel_count: Int) -> Comic {
  var artist = web.Client { site: web.site(url) }
  joining = json.object().put("name", name).put("password", "a long password").finish()
  token = artist.post_json<Joined>("/join", joining).token
  artist.auth = web.bearer_from_secret(copy token, url)
  id = artist.post_json<Series>("/series", `{"title":"Tower"}`).id
  key = artist.post_json<NewKey>("/series/{id}/keys", `{"label":"app"}`).key
  app = web.Client { site: web.site(url), auth: web.bearer_from_secret(copy key, url) }

  panels = List.filled_by(panel_count, i => Panel { top: i * 170, bottom: i * 170 + 150 + i % 7 })
  strip = web.Request { method: "PUT", body: :json(json.encode(Strip { width: 100_000, panels })) }
  _ = artist.request("/series/{id}/episodes/1/editions/ko", strip)
  Comic { artist, app, series: id }
}

// Returns the status. These events take the most work, since each moves and shows every panel.
fn post_batch(comic: Comic, numbers: [Int]) -> Int {
  events = numbers.map(n => Event {
    at_ms: 1_700_000_000_000 + n * step_ms,
    scroll_y: -10_000 * (n % 2),
    screen_width: 100_000,
    screen_height: 100_000,
  })

  body = json.encode(Batch { reader: "r".repeat(128), events })
  path: Url = "/series/{comic.series}/episodes/1/editions/ko/events"
  sent = comic.app.send(path, web.Request { method: "POST", body: :json(body) })
  sent.status() else panic("the server didn't answer")
}

// Returns when the last of these events, which are posted one at a time, was answered.
fn post_singly(comic: Comic, first: Int, count: Int) -> Moment {
  for i in first..first + count {
    if post_batch(comic, [i]) != 204 { panic("an event was refused") }
  }

  Clock.now()
}

// Whether another artist's app gets three posts through during one to the longest reading.
fn is_overtaken(long: Comic, other: Comic, round: Int) -> Bool {
  (other_done, long_done) = tasks.all(
    () => {
      _ = tasks.sleep(10ms)
      post_singly(other, 3 * round, 3)
    },
    () => post_singly(long, max_events - last_few + round, 1),
  )

  other_done < long_done
}

fn main() {
  url = settings.url("URL") else panic("URL isn't set")
  var server = start()
  (comic, other) = (publish(url, "ann", max_panels), publish(url, "bora", 5))

  // The even events go first, to save time: the screen stands still until the odd ones come.
  numbers = List.filled_by(max_events - last_few, n => n).sorted_by(n => n % 2)
  for batch in numbers.chunks(max_batch) {
    if post_batch(comic, batch) != 204 { panic("a batch was refused") }
  }

  var overtaken = 0
  for round in 0..last_few {
    if is_overtaken(comic, other, round) { overtaken += 1 }
  }

  // It's most of them and not all, since a busy machine may stall any one request.
  if overtaken <= last_few / 2 { panic("the longest reading holds up another artist's app") }

  if post_batch(comic, numbers[..max_batch]) != 204 { panic("a repeat was refused") }
  if post_batch(comic, [max_events]) != 409 { panic("an event past the limit wasn't refused") }

  // The reading is really on the disk.
  _ = exec.stop(server, :kill, 0s)
  server = start()
  report = comic.artist.get_json<Report>("/series/{comic.series}/episodes/1/editions/ko/report")
  if report.readers != 1 or report.panels.count(panel => panel.reach == 1) != max_panels {
    panic("the reading is lost")
  }

  if report.active_ms != (max_events - 1) * step_ms { panic("the active time is wrong") }
  if report.panels.sum(panel => panel.view_ms) != report.active_ms {
    panic("the times don't add up")
  }

  map = comic.artist.get("/series/{comic.series}/episodes/1/editions/ko/map")
  if not map.body.contains(">{max_panels}</text>") { panic("the map doesn't reach the last panel") }

  // On Windows, :term is a kill.
  stopped = exec.stop(server, :term, 10s)
  if stopped is not :exited(0) and Process.system() is not :windows {
    panic("the server didn't stop cleanly")
  }
}

// What the scenes share. A scene runs the real server on a simulated network, disk and clock.
import json
import server/scenarios { Reply, TestClient, anonymous, as_user }
import ../drawn { Drawn }
import ../main { with_server }
import ../report { Headcount, Report }
import ../samples { even_reader, five_panels, quick_reader, slow_reader }
import ../scrolling { Event }
import ../strip { Strip }

// The paths of a series, and of one of its editions.
pub data Comic { series: Text, edition: Text }

// Runs a scene with an artist, their comic and its reader app.
pub fn with_comic(strip: Strip = five_panels(), scene: fn(TestClient, Comic, TestClient)) {
  with_server(() => {
    artist = sign_up("ann")
    comic = publish(artist, strip)
    scene(artist, comic, add_app(artist, comic).0)
  })
}

pub fn sign_up(name: Str) -> TestClient {
  as_user(name).with_login(anonymous().post("/join", "name={name}&password={name}+password", :form))
}

pub fn log_in(name: Str) -> TestClient {
  as_user(name)
    .with_login(anonymous().post("/login", "name={name}&password={name}+password", :form))
}

// Returns the new series' path.
pub fn add_series(artist: TestClient, title: Str) -> Text {
  "/series/" + artist.post("/series", json.object().put("title", title).finish()).text_at("id")
}

// Registers a new edition in the series at this path.
pub fn add_edition(
  member: TestClient,
  series: Str,
  name: Str,
  strip: Strip = five_panels(),
  episode: Int = 1,
) -> Comic {
  edition = "{series}/episodes/{episode}/editions/{name}"
  expect member.put(edition, json.encode(strip)).status() == 201
  Comic { series, edition }
}

// Starts a series that has one edition, which is episode 1's "ko".
pub fn publish(artist: TestClient, strip: Strip = five_panels()) -> Comic {
  add_edition(artist, add_series(artist, "By {artist.name}"), "ko", strip)
}

// Returns the editor's id.
pub fn add_editor(artist: TestClient, comic: Comic, editor: TestClient) -> Text {
  artist.post("{comic.series}/editors", json.object().put("name", editor.name).finish())
    .text_at("id")
}

// The body of a request that adds an editor by id.
pub fn by_id(id: Str) -> Text { json.object().put("id", id).finish() }

// Returns a reader app with a new key, and the key's id.
pub fn add_app(artist: TestClient, comic: Comic) -> (TestClient, Text) {
  name = "{artist.name}-app"
  made = artist.post("{comic.series}/keys", json.object().put("label", name).finish())
  (as_user(name).with_header("authorization", "Bearer {made.text_at("key")}"), made.text_at("id"))
}

// Scenes count their events' times from the start of 2026, over a year before their clock.
pub const origin_ms = 1_767_225_600_000

pub fn now_ms() -> Int { Clock.now().ms() - origin_ms }

// An event as an app sends it, which may be one that the server refuses.
pub data Sent { at_ms: Int, scroll_y: Int, screen_width: Int, screen_height: Int, hidden: Bool }
data SentBatch is json.Json { reader: Text, events: List<Sent> }

pub fn as_sent(posted: [Event]) -> List<Sent> {
  posted.map(event => Sent {
    at_ms: origin_ms + event.at_ms,
    scroll_y: event.screen?.top else 0,
    screen_width: event.screen?.width else 0,
    screen_height: event.screen?.height else 0,
    hidden: event.is_hidden,
  })
}

pub fn post_sent(app: TestClient, comic: Comic, reader: Str, sent: [Sent]) -> Reply {
  app.post("{comic.edition}/events", json.encode(SentBatch { reader, events: sent }))
}

pub fn post_events(app: TestClient, comic: Comic, reader: Str, posted: [Event]) -> Reply {
  post_sent(app, comic, reader, as_sent(posted))
}

pub fn post_three_paces(app: TestClient, comic: Comic) {
  for (reader, sent) in [("a", quick_reader()), ("b", slow_reader()), ("c", even_reader())] {
    expect post_events(app, comic, reader, sent).status() == 204
  }
}

pub fn get_report(artist: TestClient, comic: Comic) -> Report {
  json.decode<Report>(artist.get("{comic.edition}/report").body) catch e { panic("no report: {e}") }
}

pub fn get_map(artist: TestClient, comic: Comic) -> Drawn {
  reply = artist.get("{comic.edition}/map")
  expect reply.status() == 200 and reply.header("content-type") == "image/svg+xml; charset=utf-8"
  drawn.read(reply.body)
}

// Readers, finished, still reading and left.
pub type Numbers = (Int, Int, Int, Int)

data Listed is json.Json { editions: List<Headcount> }

pub fn get_listed(artist: TestClient, comic: Comic, query: Str = "") -> List<Numbers> {
  reply = artist.get("{comic.series}/editions{query}")
  listed = json.decode<Listed>(reply.body) catch e { panic("no list: {e}") }
  listed.editions.map(it => (it.readers, it.finished, it.still_reading, it.left))
}

pub fn numbers_in(report: Report) -> Numbers {
  (report.readers, report.finished, report.still_reading, report.left)
}

// The active time, and each panel's share of it.
pub fn times_in(report: Report) -> (Int, List<Int>) { (report.active_ms, view_ms_in(report)) }

pub fn view_ms_in(report: Report) -> List<Int> { report.panels.map(panel => panel.view_ms) }

pub fn reach_in(report: Report) -> List<Int> { report.panels.map(panel => panel.reach) }

pub fn lingerers_in(report: Report) -> List<Int> { report.panels.map(panel => panel.lingerers) }

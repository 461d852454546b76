// Starts the built server on a data folder that earlier versions wrote, and posts nothing.
//
// In older_data/, Ann has one series, whose episode 1 has two editions of five touching panels:
// - "ko" is from the version before there were moves. It took in a page that twitched for an hour,
//   and a finisher who closed late. It reported 3,602,000 ms, and that both had left.
// - "en" is from the very first version, which put a millisecond's events in another order. Its one
//   reader had two devices report at once, and it gave their two seconds to panel 3, and not 4.
import exec
import io
import json { Json }
import settings
import tasks
import web

const older_data = embed "older_data/"
const data_folder: Path = "data"
const episode: Url = "/series/066484794c30e86a7ecabc2bc75b4cf0/episodes/1"

data Session is Json { token: Text }
data PanelReport { view_ms: Int }

data Report is Json {
  readers: Int,
  finished: Int,
  left: Int,
  active_ms: Int,
  panels: List<PanelReport>,
}

fn panels(times: [Int]) -> List<PanelReport> { times.map(view_ms => PanelReport { view_ms }) }

fn await_report(artist: web.Client, edition: Str, expected: Report) {
  for _ in 0..200 {
    if artist.get_json<Report>("{episode}/editions/{edition}/report") == expected { return }
    _ = tasks.sleep(100ms)
  }

  panic("a report still has an earlier version's figures")
}

fn main() {
  io.make_folders("data/store")
  for (name, bytes) in older_data {
    io.save(data_folder.inside(name) else panic("a bad name"), bytes)
  }

  program = settings.program("PROGRAM") else panic("PROGRAM isn't set")
  options = exec.Start { output: :pipe, error: :inherit, overrides: exec.any_environment() }
  :started(server) = exec.start(program, options) else panic("the server didn't start")
  if Exec.stream(server, :output)?.next() is none { panic("the server didn't start") }

  url = settings.url("URL") else panic("URL isn't set")
  var artist = web.Client { site: web.site(url) }
  token = artist.post_json<Session>("/login", `{"name":"ann","password":"a long password"}`).token
  artist.auth = web.bearer_from_secret(copy token, url)

  await_report(artist, "ko", Report {
    readers: 2,
    finished: 1,
    left: 1,
    active_ms: 62_000,
    panels: panels([31_990, 10, 0, 0, 30_000]),
  })

  await_report(artist, "en", Report {
    readers: 1,
    finished: 0,
    left: 1,
    active_ms: 2000,
    panels: panels([0, 0, 0, 2000, 0]),
  })

  _ = exec.stop(server, :kill, 0s)
}

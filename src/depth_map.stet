// The route that shows an artist how an edition was read.
import server/http { Request, SignedIn }
import server/verbs { Verbs }
import ./access
import ./report { Report }
import ./scrolling { gone_after_ms }
import ./state { database, EditionKey, EditionName, Episode, State }

pub fn add_routes(edit router: http.Router<Text>) {
  router.read("GET /series/:series/episodes/:episode/editions/:edition/report", show)
}

fn show(
  caller: SignedIn<Text>,
  request: Request,
  series: Str,
  episode: Episode,
  edition: EditionName,
) -> Report {
  now = Clock.now()
  database.read(request, state => report_for(state, caller.id, (series, episode, edition), now))
}

fn report_for(state: State, member: Str, edition: EditionKey, now: Moment) -> Report {
  claim if succeeds { state.role(member, edition.0) == :artist }
  claim if succeeds {
    result.panels.sum(panel => panel.view_ms) == result.active_ms
  }

  (series, episode, name) = edition
  viewer = access.admit_member(state, member, series, :see_reports)
  strip = access.edition(state, viewer, edition)

  var recent = List.filled(strip.panels.size, 0)
  unfinished = state.readings.all_by(it => it.unfinished).under(edition)
  for row in unfinished.after((series, episode, name, now.ms() - gone_after_ms)) {
    recent[viewer.open(row.value()).furthest()] += 1
  }

  Report(strip.panels, access.edition_totals(state, viewer, edition), recent)
}

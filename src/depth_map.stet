// The routes that show an artist how an edition was read.
import error
import server/http { Request, Response, SignedIn }
import server/private_rows { Private }
import server/store
import server/verbs { Verbs }
import ./access
import ./attention { gone_after_ms }
import ./picture
import ./reading { Reading }
import ./report { Headcount, Report }
import ./state { database, EditionKey, EditionName, Episode, ReaderKey, series_of, State }

pub fn add_routes(edit router: http.Router<Text>) {
  router.read("GET /series/:series/episodes/:episode/editions/:edition/report", show)
  router.read("GET /series/:series/episodes/:episode/editions/:edition/map", draw)
}

fn show(
  caller: SignedIn<Text>,
  request: Request,
  series: Str,
  episode: Episode,
  edition: EditionName,
) -> Report {
  now = Clock.now()
  database.read(request, state => report_for(state, caller.id, (series, episode, edition), now))
}

fn draw(
  caller: SignedIn<Text>,
  request: Request,
  series: Str,
  episode: Episode,
  edition: EditionName,
) -> Response {
  now = Clock.now()
  file = database.read(request, state => {
    figures = report_for(state, caller.id, (series, episode, edition), now)
    picture.draw(state.title_of(series), episode, edition, figures)
  })

  http.bytes(200, "image/svg+xml", file.into_bytes())
}

fn report_for(state: State, member: Str, edition: EditionKey, now: Moment) -> Report {
  claim if succeeds { state.role(member, series_of(edition)) == :artist }
  claim if succeeds {
    result.panels.sum(panel => panel.view_ms) == result.active_ms
  }

  // The figures are this edition's own.
  claim if succeeds {
    state.saved_totals(edition) is some(totals)
      and result.readers == totals.by_furthest.sum()
      and result.finished == totals.by_furthest[totals.panels.size]
      and result.panels.size == totals.panels.size
      and every i, panel in result.panels {
        panel.reach == totals.panels[i].reach
          and panel.skipped == totals.skipped(i)
          and panel.view_ms == totals.panels[i].view_ms
          and panel.lingerers == totals.panels[i].lingerers
          and panel.rereaders == totals.panels[i].rereaders
          and panel.rereads == totals.panels[i].rereads
      }
  }

  viewer = access.admit_member(state, member, series_of(edition), :see_reports)
  strip = access.edition(state, viewer, edition)

  var still_reading = List.filled(strip.panels.size, 0)
  for row in those_still_reading(state, edition, now) {
    still_reading[viewer.open(row.value()).furthest()] += 1
  }

  Report(strip.panels, access.edition_totals(state, viewer, edition), still_reading)
}

// A page of editions needs many of these, so those still reading are counted, and not visited.
pub fn headcount_for(state: State, member: Str, edition: EditionKey, now: Moment) -> Headcount {
  claim if succeeds { state.role(member, series_of(edition)) == :artist }

  viewer = access.admit_member(state, member, series_of(edition), :see_reports)
  totals = access.edition_totals(state, viewer, edition)
  Headcount(totals, those_still_reading(state, edition, now).count())
}

type Readings =
  store.Iter<ReaderKey, Private<Reading>, store.OnDisk, store.ByIndex<(Text, Int, Text, Int)>>

// The unfinished readings whose last event is too recent to say that their readers have left.
fn those_still_reading(state: State, edition: EditionKey, now: Moment) -> Readings {
  (series, episode, name) = edition
  unfinished = state.readings.all_by(it => it.unfinished).under(edition)
  unfinished.after((series, episode, name, now.ms() - gone_after_ms))
}

type Outcome = replied(Report) | refused(error.Error)

fn outcome_of(state: State, member: Str, edition: EditionKey, now: Moment) -> Outcome {
  :replied(report_for(state, member, edition, now) catch refusal { return :refused(refusal) })
}

// Anyone but its artist who asks for a series' report gets the same answer, whatever has been read.
// Nothing calls this, since it's only here to be proved.
pub fn figures_change_no_refusal(
  edit state: State,
  other: State,
  member: Str,
  edition: EditionKey,
  now: Moment,
) -> ProofOnly<Bool> fails nothing {
  claim result

  if state.role(member, series_of(edition)) == :artist { return proof_only(true) }
  before = outcome_of(state, member, edition, now)
  state.events = copy other.events
  state.readings = copy other.readings
  state.totals = copy other.totals
  after = outcome_of(state, member, edition, now)
  proof_only(identical(before, after))
}

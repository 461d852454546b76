// The routes that register and show the panel boundaries of each edition of an episode.
import error
import json { Json }
import server/http { Request, Response, SignedIn }
import server/private_rows { Private }
import server/verbs { Verbs }
import ./access
import ./depth_map
import ./report { Headcount }
import ./state { database, EditionKey, EditionName, Episode, series_of, State }
import ./strip { Strip }
import ./totals { Totals }

pub fn add_routes(edit router: http.Router<Text>) {
  // allow(mass-assignment): an editor sets every field of a Strip.
  router.write("PUT /series/:series/episodes/:episode/editions/:edition", register)
  router.read("GET /series/:series/episodes/:episode/editions/:edition", show)
  router.read("GET /series/:series/editions", list)
}

fn register(
  caller: SignedIn<Text>,
  request: Request,
  series: Str,
  episode: Episode,
  edition: EditionName,
  strip: Strip,
) -> Response {
  database.write(request, caller, (state, tx) => {
    viewer = access.admit_member(state, tx.user_id, series, :manage_editions)
    key: EditionKey = (series, episode, edition)
    if state.editions.get(key) is some(stored) {
      if viewer.open(stored) == strip { return http.json_of(200, strip) }
      fail error.conflict("This edition already has other boundaries.", code: "edition_exists")
    }

    state.editions.insert(key, Private(series, strip))
    state.totals.insert(key, Private(series, Totals(strip.panels.size)))
    http.json_of(201, strip)
  })
}

fn show(
  caller: SignedIn<Text>,
  request: Request,
  series: Str,
  episode: Episode,
  edition: EditionName,
) -> Strip {
  database.read(request, state => {
    viewer = access.admit_member(state, caller.id, series, :manage_editions)
    access.edition(state, viewer, (series, episode, edition))
  })
}

type PageSize = Int where 1 <= it <= 200
data Wanted is http.Query { from: Text = "", limit: PageSize = 50 }

data ListedEdition {
  episode: Int,
  edition: Text,
  panel_count: Int,
  readers: Int?,
  finished: Int?,
  still_reading: Int?,
  left: Int?,
}

ListedEdition is Json  // With a line of its own, a figure that's none is left out, and isn't null.

data EditionList { editions: List<ListedEdition>, next: Text? }
EditionList is Json { writes_null = true }

fn list(caller: SignedIn<Text>, request: Request, series: Str, wanted: Wanted) -> EditionList {
  now = Clock.now()
  database.read(request, state => {
    viewer = access.admit_member(state, caller.id, series, :manage_editions)
    rows = state.editions.all().under(series)
    page = rows.page(wanted.from, wanted.limit, (key, stored) => {
      entry_for(state, caller.id, key, viewer.open(stored).panels.size, now)
    })

    EditionList { editions: page.items, next: page.next }
  })
}

fn entry_for(
  state: State,
  member: Str,
  key: EditionKey,
  panel_count: Int,
  now: Moment,
) -> ListedEdition {
  // Editors may list the editions too, but they see no figures.
  claim if state.role(member, series_of(key)) != :artist {
    succeeds
      and result
        is ListedEdition { readers: none, finished: none, still_reading: none, left: none, .. }
  }

  // The artist gets this edition's own figures, in which each reader is counted in one way.
  claim if succeeds and state.role(member, series_of(key)) == :artist {
    state.saved_totals(key) is some(totals)
      and (result.readers, result.finished) is (some(readers), some(finished))
      and (result.still_reading, result.left) is (some(still_reading), some(left))
      and readers == totals.by_furthest.sum()
      and finished == totals.by_furthest[totals.panels.size]
      and finished + still_reading + left == readers
  }

  (series, episode, edition) = key
  headcount: Headcount? = if access.allows(state, member, series, :see_reports) {
    depth_map.headcount_for(state, member, key, now)
  } else {
    none
  }

  ListedEdition {
    episode,
    edition,
    panel_count,
    readers: headcount?.readers,
    finished: headcount?.finished,
    still_reading: headcount?.still_reading,
    left: headcount?.left,
  }
}

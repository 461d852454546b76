// Who may do what in a series. Handlers look inside rows only through a Viewer, and don't test the
// caller themselves.
import error
import server/api_keys
import server/http
import server/members { Members }
import server/private_rows { Private, Reader }
import ./reading { Reading }
import ./scrolling { Event }
import ./state { EditionKey, ReaderKey, Role, State }
import ./strip { Strip }
import ./totals { Totals }

pub type Action = manage_editions | grant_access | see_reports

table may(role: Role, action: Action) -> Bool {
  :artist | _                => true
  :editor | :manage_editions => true
  :editor | _                => false
}

pub fn allows(state: State, member: Str, series: Str, action: Action) -> Bool {
  state.role(member, series) is some(role) and may(role, action)
}

// Permission to read the rows of one series.
pub check Viewer { reader: Reader }

// Someone else's series gets 404, as if it didn't exist.
pub fn admit_member(state: State, member: Str, series: Str, action: Action) -> Viewer {
  claim succeeds == (state.role(member, series) is some(role) and may(role, action))
  claim if succeeds { result.reader.owner == series }

  role = error.found(state.role(member, series))
  if not may(role, action) { fail error.forbidden(code: "not_allowed") }
  Viewer { reader: private_rows.read_as(series) }
}

// A reader app's key works for one series. Use this only to record events, and send nothing back.
pub fn admit_app(members: Members, caller: http.SignedIn<Text>, series: Str) -> Viewer {
  claim if succeeds { result.reader.owner == series }

  own_series = error.found(api_keys.team_of(members, caller))
  if own_series != series { fail error.not_found() }
  Viewer { reader: private_rows.read_as(own_series) }
}

// The recount has no caller, and sends nothing. A claim in main.stet keeps this from any route.
pub fn admit_recount(series: Str) -> Viewer { Viewer { reader: private_rows.read_as(series) } }

pub fn Viewer.open<T: Copy + Owned>(self, stored: Private<T>) -> T {
  stored.read(@reader) else panic("a row that's kept under a series belongs to it")
}

pub fn edition(state: State, viewer: Viewer, key: EditionKey) -> Strip {
  viewer.open(error.found(state.editions.get(key)))
}

pub fn edition_totals(state: State, viewer: Viewer, key: EditionKey) -> Totals {
  viewer.open(state.totals.get(key) else panic("an edition has totals from its start"))
}

pub fn known_events(state: State, viewer: Viewer, key: ReaderKey) -> List<Event> {
  state.events.get(key).map(stored => viewer.open(stored)) else []
}

pub fn known_reading(state: State, viewer: Viewer, key: ReaderKey) -> Reading? {
  state.readings.get(key).map(stored => viewer.open(stored))
}

// The route to which reader apps post scrolling events.
import error
import json { Json }
import server/http { Request, Response, SignedIn }
import server/private_rows { Private }
import server/rules
import server/saved_state
import server/slots
import server/verbs { Verbs }
import ./access { known_events, Viewer }
import ./draft { Draft }
import ./scrolling { Event }
import ./state {
  database, edition_of, EditionName, Episode, reader_key, ReaderId, ReaderKey, series_of, State,
}
import ./strip { max_pixels, Pixels, Screen, ScrollPosition }

const max_readers_per_edition = 10_000_000

// This is over 13 minutes of scrolling at 120 events a second. Each post works through all of its
// reader's events, so it also bounds how long one takes.
const max_events_per_reader = 100_000

// How far a device's clock may run ahead. A reader with an event in the future would never leave.
const max_clock_lead = 5m

// This is in 2001, so an earlier time is a mistake, such as seconds in place of milliseconds.
const earliest_ms = 1_000_000_000_000

// How many of an artist's posts are worked on at once, and how long the others wait for a turn.
const max_posts_per_artist = 8
const max_wait = 10s

pub fn add_routes(edit router: http.Router<Text>) {
  // With a time limit of their own, posts that wait for a turn don't take other requests' slots.
  options = http.Options { caller_kinds: ["team_key"], max_body: 262_144, time_limit: 30s }
  router.with(options, group => {
    group.write("POST /series/:series/episodes/:episode/editions/:edition/events", post)
  })
}

// An app may report that a view which it has closed has no width or no height.
type SentPixels = Int where 0 <= it <= max_pixels

// A negative time is let through, to be refused as ancient like any other that's too early.
type SentTime = Int where it <= 1 << 48

data SentEvent {
  at_ms: SentTime,
  scroll_y: ScrollPosition,
  screen_width: SentPixels,
  screen_height: SentPixels,
  hidden: Bool = false,
}
  where hidden or (screen_width > 0 and screen_height > 0),
    "must be hidden if its screen's width or height is 0"

fn SentEvent.screen(self) -> Screen? {
  Screen {
    top: @scroll_y,
    width: try Pixels.of(@screen_width),
    height: try Pixels.of(@screen_height),
  }
}

fn SentEvent.to_event(self) -> Event {
  Event { at_ms: @at_ms, screen: @screen(), is_hidden: @hidden }
}

type SentEvents = List<SentEvent> where 1 <= it.size <= 1_000
data Batch is Json { reader: ReaderId, events: SentEvents }

type TimelyEvents = List<Event> where every event in it { event.at_ms >= earliest_ms }

fn check_times(sent: [SentEvent], now: Moment) -> TimelyEvents {
  if sent.any(event => event.at_ms < earliest_ms) {
    fail error.bad_request(
      "An event is dated too long ago. Send at_ms as milliseconds since 1970.",
      code: "ancient_event",
    )
  }

  latest_ms = (now + max_clock_lead).ms()
  if sent.any(event => event.at_ms > latest_ms) {
    fail error.bad_request("An event is dated in the future.", code: "future_event")
  }

  sent.map(event => event.to_event())
}

fn post(
  caller: SignedIn<Text>,
  request: Request,
  series: Str,
  episode: Episode,
  edition: EditionName,
  batch: Batch,
) -> Response {
  // The only reply that isn't a failure is the store's, which it gives once the change is on disk.
  claim if succeeds {
    any saved_state.Database<State>.write(_, _, _, _) returned reply { identical(reply, result) }
  }

  viewer = access.admit_app(database.members(), caller, series)
  posted = check_times(batch.events, Clock.now())
  key = reader_key((series, episode, edition), batch.reader)
  in_turn(key, () => {
    draft = database.read(request, state => { Frozen.of(draft_for(state, viewer, key, posted)) })

    // Repeated events count once anyway, and the store would only remember so many of an app's
    // keys.
    database.write(request, rules.caller(caller).ignore_idempotency_key(), (state, _) => {
      claim if succeeds {
        every event in posted { state.saved_events(key).has(event) }
      }

      record(edit state, viewer, key, posted, draft)
      http.empty(204)
    })
  })
}

// One reader's posts go one at a time, so that they don't spoil each other's drafts. And an artist
// gets one share of the server, however many series and keys they make.
fn in_turn(reader: ReaderKey, work: fn() -> Response fails error.Error) -> Response {
  artist = database.state().artist_of(series_of(edition_of(reader)))
  in_slot("reader {reader}", 1, () => in_slot("artist {artist}", max_posts_per_artist, work))
}

fn in_slot(key: Str, count: Int, work: fn() -> Response fails error.Error) -> Response {
  slots.run_when_free(key, () => count, max_wait, work) else fail busy()
}

fn busy() -> error.Error { error.unavailable(code: "busy") }

// A late event can change what its neighbors meant, so the reading is worked out afresh from all of
// the reader's events.
fn draft_for(state: State, viewer: Viewer, key: ReaderKey, posted: [Event]) -> Draft {
  strip = access.edition(state, viewer, edition_of(key))
  Draft(scrolling.merge(known_events(state, viewer, key), posted), strip)
}

// Saves the posted events, and their draft's reading takes the place of the earlier one. Only tests
// pass `max_readers`, since they couldn't fill an edition to its real limit.
fn record(
  edit state: State,
  viewer: Viewer,
  key: ReaderKey,
  posted: [Event],
  draft: Draft,
  max_readers: Int = max_readers_per_edition,
) {
  // What's posted is saved under its own reader and edition, and nothing else is added or lost.
  claim if succeeds {
    every event in posted { state.saved_events(key).has(event) }
  }

  claim every other: ReaderKey { state.keeps_events(old state, other) }
  claim every other: ReaderKey {
    every event in state.saved_events(other) {
      (old state).saved_events(other).has(event) or (other == key and posted.has(event))
    }
  }

  known = known_events(state, viewer, key)
  events = scrolling.merge(known, posted)
  if events == known { return }
  if events.size > max_events_per_reader {
    fail error.conflict("This reader has too many events.", code: "too_many_events")
  }

  match draft.save(edit state, viewer, key, events, max_readers) {
    :saved => state.events.put(key, Private(series_of(edition_of(key)), events))
    // An earlier post may have been saved after its turn ended, if it gave up waiting for the disk.
    :stale => fail busy()
    :too_many_readers =>
      fail error.conflict("This edition has too many readers.", code: "too_many_readers")
  }
}

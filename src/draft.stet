// A reading that's worked out before it's saved, so that no other writer has to wait for it.
import ./access { Viewer }
import ./reading { Reading }
import ./scrolling { Event }
import ./state { edition_of, ReaderKey, State }
import ./strip { Strip }

// It keeps what the reading was made from, so that a change can see whether that's still current.
pub type Draft {
  pub readonly events: List<Event>,
  pub readonly strip: Strip,
  pub readonly reading: Reading,
}
  claim @events.size > 0 and scrolling.is_merged(@events)
  claim Reading(@events, @strip) returns _ and @reading == Reading(@events, @strip)

pub fn Draft.new(take events: List<Event>, take strip: Strip) -> Draft {
  require not events.is_empty()
  proved require scrolling.is_merged(events)

  reading = Reading(events, strip)
  Draft { events, strip, reading }
}

pub type Outcome = saved | stale | too_many_readers

// Puts this reading in place of its reader's last, and moves their edition's totals to match. It
// changes nothing unless the draft was made from `events`, which are all that the reader now has.
pub fn Draft.save(
  self,
  edit state: State,
  viewer: Viewer,
  key: ReaderKey,
  events: [Event],
  max_readers: Int?,
) -> Outcome {
  claim identical(state.events, old state.events)
  claim if succeeds and result != :saved { identical(state, old state) }

  edition = edition_of(key)
  strip = access.edition(state, viewer, edition)
  if @events != events or @strip != strip { return :stale }

  // So this reading is the one that the events give, as `State.rules` asks.
  prove identical(@events[..], events) and identical(@strip, strip)
  prove Reading(events, strip) returns _ and Reading(events, strip) == @reading

  var totals = access.edition_totals(state, viewer, edition)
  totals.replace(access.known_reading(state, viewer, key), @reading)
  if max_readers is some(limit) and totals.readers() > limit { return :too_many_readers }
  state.save_reading(key, @reading, totals)

  // The totals only move along with the reading. Saying so saves `State.rules` a long search.
  spec before = old state
  prove before.totals.row(edition) is not none
  prove if identical(state.readings.row(key), before.readings.row(key)) {
    identical(state.totals.row(edition), before.totals.row(edition))
  }

  :saved
}

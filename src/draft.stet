// A reading that's worked out before it's saved, so that no other writer has to wait for it.
import ./reading { Reading }
import ./scrolling { Event }
import ./strip { Strip }

// It keeps what the reading was made from, so that a change can see whether that's still current.
pub type Draft {
  pub readonly events: List<Event>,
  pub readonly strip: Strip,
  pub readonly reading: Reading,
}
  claim @events.size > 0 and scrolling.is_merged(@events)
  claim Reading(@events, @strip) returns _ and @reading == Reading(@events, @strip)

pub fn Draft.new(take events: List<Event>, take strip: Strip) -> Draft {
  require not events.is_empty()
  proved require scrolling.is_merged(events)

  reading = Reading(events, strip)
  Draft { events, strip, reading }
}

// Scenes of apps that report no size for a view that they've closed.
import random
import server/scenarios { kill, start }
import ../model
import ../report { Report }
import ../samples { Move, Pause, events_of, five_panels, seen, touching_panels }
import ../scrolling { Event }
import ../strip { Pixels, ScrollPosition }
import ./helpers { Sent, as_sent, get_report, now_ms, origin_ms, post_sent, view_ms_in, with_comic }

fn closing(at_ms: Int, screen_width: Int = 0, screen_height: Int = 0) -> Sent {
  Sent { at_ms: origin_ms + at_ms, scroll_y: 0, screen_width, screen_height, hidden: true }
}

// This reader comes to the last of three touching panels at 4,000 ms.
fn to_the_end() -> List<Sent> { as_sent([seen(0, 0), seen(2000, 1000), seen(4000, 2000)]) }

// What an app reports of a view that it has closed.
type Collapsed = no_width(Pixels) | no_height(Pixels) | neither
data Sitting { moves: [Move; 3], closed_after: Pause, closed_at: ScrollPosition, size: Collapsed }

test "a reader who closes with no size closes where they were, in any order and after a restart"
    with scenarios {
  (width, height) = each((0, 0), (800, 0), (0, 1000))
  (at_ms, last_ms) = each((4600, 600), (3_604_000, 30_000))
  batch_size = each(4, 1)
  with_comic(touching_panels(3), (ann, comic, app) => {
    sent = (to_the_end() + [closing(at_ms, width, height)]).reversed()
    for batch in sent.chunks(batch_size) {
      expect post_sent(app, comic, "r", batch).status() == 204
    }

    report = get_report(ann, comic)
    expect view_ms_in(report) == [2000, 2000, last_ms] and report.finished == 1

    // Another event makes the server work the reading out again, from what it saved.
    kill()
    start([])
    expect get_report(ann, comic) == report
    expect post_sent(app, comic, "r", [closing(86_400_000)]).status() == 204
    expect get_report(ann, comic) == report
  })
}

test "whatever a close with no size reports, and whenever it arrives, it's a close in place" (
  sittings: [Sitting; 2],
  seed: u64,
) with scenarios {
  set_time_limit(5m)
  var sent = List<Sent>(), in_place = List<Event>(), at_ms = 0
  for Sitting { moves, closed_after, closed_at, size } in sittings {
    var last = seen(0, 0)
    for i, event in events_of(moves) {
      last = Event { ..event, at_ms: at_ms + event.at_ms + i + 1 }
      in_place.push(last)
      sent.extend(as_sent([last]))
    }

    at_ms = last.at_ms + closed_after.ms + 1
    in_place.push(Event { ..last, at_ms, is_hidden: true })
    close = match size {
      :no_width(height) => closing(at_ms, 0, height)
      :no_height(width) => closing(at_ms, width, 0)
      :neither => closing(at_ms)
    }

    sent.push(Sent { ..close, scroll_y: closed_at })
  }

  var rng = random.new(seed)
  rng.shuffle(edit sent)
  with_comic((ann, comic, app) => {
    for batch in sent.chunks(3) { expect post_sent(app, comic, "r", batch).status() == 204 }
    expect get_report(ann, comic) == model.report(five_panels(), [in_place], now_ms())
  })
}

test "in one millisecond, a hidden event with a size holds over one with no size" with scenarios {
  (sized, sizeless) = (closing(4600, 800, 1000), closing(4600))
  (first, second) = each((sized, sizeless), (sizeless, sized))
  with_comic(touching_panels(3), (ann, comic, app) => {
    expect post_sent(app, comic, "r", to_the_end() + [first]).status() == 204
    expect post_sent(app, comic, "r", [second]).status() == 204
    report = get_report(ann, comic)
    expect view_ms_in(report) == [2000, 2000, 0] and report.finished == 0
  })
}

test "someone who only closes, with no size, left before reading" with scenarios {
  with_comic((ann, comic, app) => {
    expect post_sent(app, comic, "r", [closing(0)]).status() == 204
    expect get_report(ann, comic) is Report { readers: 1, left_before_reading: 1, .. }
  })
}

test "a screen that shows with no size is refused, as is a negative size" with scenarios {
  with_comic((ann, comic, app) => {
    for bad in [
      Sent { ..closing(4600, 800, 0), hidden: false },
      Sent { ..closing(4600, 0, 1000), hidden: false },
      closing(4600, -1, 0),
      closing(4600, 0, -1),
    ] {
      expect post_sent(app, comic, "r", to_the_end() + [bad]).status() == 400
    }

    expect get_report(ann, comic).readers == 0
  })
}

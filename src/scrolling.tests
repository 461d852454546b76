import random
import ./attention { looked_at }
import ./samples { Device, Move, events_of, hidden, seen, seen_on, sizeless }

test "a reader's devices make one timeline, so no moment is counted twice" {
  on_phone = [seen_on(:phone, 0, 0), seen_on(:phone, 4000, 1000), hidden(8000, 1000)]
  on_tablet = [seen_on(:tablet, 2000, 3000), seen_on(:tablet, 6000, 6000)]
  expect looked_at(merge(on_phone, on_tablet))
    == [(0, 2000), (3000, 2000), (1000, 2000), (6000, 2000)]
}

// What was looked at, when two events of one millisecond arrive in either order among others.
fn with_tie(a: Event, b: Event, others: [Event]) -> List<(Int, Int)> {
  (first, second) = each((a, b), (b, a))
  looked_at(merge(merge(others, [first]), [second]))
}

test "within a millisecond, a hidden event holds" {
  expect with_tie(hidden(0, 0), seen(0, 6000), [hidden(2000, 6000)]) == []
}

test "a close with no size holds in its millisecond, and is placed by an earlier one" {
  expect with_tie(sizeless(400), seen(400, 6000), [seen(0, 0), hidden(5000, 6000)]) == [(0, 400)]
}

test "of a millisecond's visible events, the one furthest down the artwork holds, at any scale" {
  (upper, lower) = (each(Device.all), each(Device.phone, Device.tablet))
  expect with_tie(seen_on(upper, 0, 2000), seen_on(lower, 0, 3000), [hidden(2000, 0)])
    == [(3000, 2000)]
}

test "of a millisecond's events at one place, the widest screen's holds, even above the strip" {
  top = each(-800, 0, 800)
  (narrow, wide) = (seen_on(:turned_phone, 0, top), seen_on(:tablet, 0, top))
  expect holders(merge([wide], [narrow])) == [wide]
}

test "an event that doesn't hold neither makes a flick nor wakes an idle screen" {
  expect with_tie(seen(400, 0), seen(400, 6000), [seen(0, 6000), hidden(800, 6000)])
    == [(6000, 800)]
  expect with_tie(seen(30_000, 0), seen(30_000, 1000), [seen(0, 1000), hidden(60_000, 1000)])
    == [(1000, 30_000)]
}

test "events merge alike in any order, and with repeats" (moves: List<Move>, seed: u64) {
  events = events_of(moves)
  var arrivals = events + events, rng = random.new(seed), merged = List<Event>()
  rng.shuffle(edit arrivals)
  for batch in arrivals.chunks(3) { merged = merge(merged, batch) }
  expect merged == merge([], events)
  expect merged.map(event => event.at_ms).is_sorted()
}

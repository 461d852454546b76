// Scenes of which posts of events are taken, and of repeating them.
import server/scenarios
import ../report { Report }
import ../samples { seen, sitting }
import ./helpers {
  Sent, add_edition, as_sent, get_report, now_ms, post_events, post_sent, with_comic,
}

test "a post has 1 to 1,000 events, and a reader of 1 to 128 bytes" with scenarios {
  with_comic(samples.touching_panels(3), (ann, comic, app) => {
    sent = List.filled_by(1_001, i => seen(i, 0))
    refused: List<(Text, Int)> = [
      ("r", 0),
      ("r", 1_001),
      ("", 1),
      ("r".repeat(129), 1),
      ("달".repeat(43), 1),
    ]
    for (reader, count) in refused {
      expect post_events(app, comic, reader, sent[..count]).status() == 400
    }

    expect get_report(ann, comic).readers == 0
    expect post_events(app, comic, "r".repeat(128), sent[..1_000]).status() == 204
    expect post_events(app, comic, "달".repeat(42), sent[..1]).status() == 204
    expect get_report(ann, comic).readers == 2
  })
}

test "an event more than five minutes in the future is refused" with scenarios {
  with_comic((_, comic, app) => {
    expect post_events(app, comic, "r", [seen(now_ms() + 5 * 60_000, 0)]).status() == 204
    expect post_events(app, comic, "r", [seen(now_ms() + 6 * 60_000, 0)]).status() == 400
  })
}

test "a batch with one bad event saves none of the others" with scenarios {
  with_comic((ann, comic, app) => {
    sent = sitting(0, [0]) + [seen(now_ms() + 6 * 60_000, 0)]
    expect post_events(app, comic, "r", sent).status() == 400
    expect get_report(ann, comic).readers == 0
  })
}

test "a post with a time too small to be milliseconds since 1970 saves nothing" with scenarios {
  with_comic((ann, comic, app) => {
    good = as_sent([seen(0, 0)])[0]
    for at_ms in [1_767_225_600, 999_999_999_999, 0, -1] {
      reply = post_sent(app, comic, "r", [good, Sent { ..good, at_ms }])
      expect reply.status() == 400 and reply.text_at("error") == "ancient_event"
      expect reply.text_at("message").contains("milliseconds since 1970")
    }

    expect get_report(ann, comic).readers == 0
    earliest = Sent { ..good, at_ms: 1_000_000_000_000 }
    expect post_sent(app, comic, "r", [good, earliest]).status() == 204
    expect get_report(ann, comic).readers == 1
  })
}

test "a reader whose app reports each frame can still finish" with scenarios {
  set_time_limit(2m)
  with_comic((ann, comic, app) => {
    for batch in samples.steady_read(0, per_second: 120).chunks(1_000) {
      expect post_events(app, comic, "r", batch).status() == 204
    }

    expect get_report(ann, comic) is Report { finished: 1, left: 0, .. }
  })
}

test "events that come backward, one at a time and twice give the same report" with scenarios {
  with_comic((ann, comic, app) => {
    twin = add_edition(ann, comic.series, "ko-twin")
    sent = sitting(0, [0, 333, 2000, 700]) + [seen(9000, 3000), seen(9050, 6000), seen(9100, 0)]
    expect post_events(app, comic, "r", sent).status() == 204
    for event in reverse sent + sent { expect post_events(app, twin, "r", [event]).status() == 204 }
    expect get_report(ann, twin) == get_report(ann, comic)
  })
}

test "a post of events is taken alike whether or not its idempotency key was used before"
    with scenarios {
  with_comic((ann, comic, app) => {
    keyed = app.with_header("idempotency-key", "once")
    for reader in ["a", "a", "b"] {
      expect post_events(keyed, comic, reader, [seen(0, 0)]).status() == 204
    }

    expect get_report(ann, comic).readers == 2
  })
}

test "a post of events is taken though its idempotency key is blank" with scenarios {
  with_comic((_, comic, app) => {
    keyed = app.with_header("idempotency-key", " ")
    expect post_events(keyed, comic, "r", [seen(0, 0)]).status() == 204
  })
}

// Scenes of posts that arrive together, wait for their turns or meet faults.
import tasks
import server/scenarios { TestClient, kill, start, wait }
import ../model
import ../report { Report }
import ../samples { Move, events_of, five_panels, sitting, uneven_panels }
import ../scrolling { Event }
import ./helpers {
  Comic, add_app, add_edition, get_listed, get_report, now_ms, numbers_in, post_events, publish,
  reach_in, sign_up, with_comic,
}

// Returns when the post was answered.
fn post_and_time(app: TestClient, comic: Comic) -> Moment {
  expect post_events(app, comic, "r", sitting(0, [0])).status() == 204
  Clock.now()
}

// How long ago a batch ends. With waits of 20 minutes, no reader is ever just about to leave.
table Age | ms: Int {
  fresh   | 0
  late    | 700
  recent  | 17 * 60_000
  old     | 3 * 3_600_000
}

type ReaderName = min_ji | seo_yun | ha_eun
data Post { reader: ReaderName, is_recut: Bool, age: Age, moves: [Move; 4], is_keyed: Bool }
type Step = post(Post) | wait | crash
type Steps = List<Step> where it.size <= 12

test "a reader's posts that arrive together are all saved" with scenarios {
  with_comic((ann, comic, app) => {
    sent = sitting(0, [0, 1000, 2000, 1000, 3000, 6000])
    statuses = tasks.map(sent, event => post_events(app, comic, "r", [event]).status())
    expect statuses.all(status => status == 204)
    expect get_report(ann, comic) == model.report(five_panels(), [sent], now_ms())
  })
}

test "an artist's many series get one share of the server, and another artist goes ahead"
    with scenarios {
  with_comic((_, comic, app) => {
    bo = sign_up("bo")
    comics = List.filled_by(40, _ => publish(bo))
    crowd = comics.map(it => (add_app(bo, it).0, it))
    scenarios.set_disk_fault(:slow(1s))
    (answered, crowd_answered) = tasks.all(
      () => {
        _ = tasks.sleep(100ms)
        post_and_time(app, comic)
      },
      () => tasks.map(crowd, ((other_app, other)) => post_and_time(other_app, other)),
    )

    // Eight of Bo's were being saved when Ann's came, and eight more may be saved along with it.
    expect crowd_answered.count(time => time <= answered) <= 16
  })
}

test "a post that waits ten seconds for its turn gets 503, and counts once when it's sent again"
    with scenarios {
  // It's behind one post for the same reader, or eight for the same artist.
  ahead: List<Text> = each(["r"], List.filled_by(8, n => "other-{n}"))
  with_comic((ann, comic, app) => {
    waiting = sitting(9000, [6000])
    scenarios.set_disk_fault(:slow(12s))
    (statuses, (status, waited)) = tasks.all(
      () => tasks.map(ahead, reader => post_events(app, comic, reader, sitting(0, [0])).status()),
      () => {
        _ = tasks.sleep(100ms)
        sent_at = Clock.now()
        reply = post_events(app, comic, "r", waiting)
        (reply.status(), Clock.now() - sent_at)
      },
    )

    scenarios.set_disk_fault(:ok)
    expect statuses.all(it => it == 204)
    expect status == 503 and 10s <= waited < 11s
    before = get_report(ann, comic)
    expect (before.readers, before.finished) == (ahead.size, 0)
    expect before.active_ms == 2000 * ahead.size

    expect post_events(app, comic, "r", waiting).status() == 204
    after = get_report(ann, comic)
    expect (after.finished, after.panels[4].reach, after.panels[4].view_ms) == (1, 1, 2000)
    expect after.active_ms == before.active_ms + 2000
  })
}

test "the server agrees with a plain model after each post, wait and crash" (steps: Steps)
    with scenarios {
  set_time_limit(5m)
  with_comic((ann, comic, app) => {
    strips = [five_panels(), uneven_panels()]
    comics = [comic, add_edition(ann, comic.series, "ko-recut", strips[1])]
    var arrived = List.filled(2, Map<ReaderName, List<Event>>())
    for step in steps {
      match step {
        :post(Post { reader, is_recut, age, moves, is_keyed }) => {
          start_ms = now_ms() - age.ms - moves.sum(move => move.pause.ms)
          sent = events_of(moves).map(event => Event { ..event, at_ms: start_ms + event.at_ms })
          i = if is_recut { 1 } else { 0 }
          sender = if is_keyed { app.with_header("idempotency-key", "reused") } else { app }
          expect post_events(sender, comics[i], reader.name, sent).status() == 204
          arrived[i].get_or_insert(reader, []).extend(sent)
        }
        :wait => wait(20m)
        :crash => {
          kill()
          start([])
        }
      }

      for i in 0..2 {
        expect get_report(ann, comics[i]) == model.report(strips[i], arrived[i].values(), now_ms())
      }

      expect get_listed(ann, comic) == comics.map(it => numbers_in(get_report(ann, it)))
    }
  })
}

// Each run has a different fault or order of tasks inside `simulate`.
test "whatever fails as batches race, what's acknowledged is kept, and retries count once"
    with scenarios {
  set_time_limit(5m)
  with_comic((ann, comic, app) => {
    batches = [
      ("resumer", sitting(0, [0])),
      ("resumer", sitting(86_400_000, [6000])),
      ("quitter", sitting(0, [2000])),
    ]

    replies =
      simulate(() => tasks.map(batches, ((reader, sent)) => post_events(app, comic, reader, sent)))
    saved = get_report(ann, comic)
    expect get_listed(ann, comic) == [numbers_in(saved)]
    for i, panel in [0, 4, 2] {
      if replies[i].end is :status(204) { expect saved.panels[panel].reach == 1 }
    }

    for (reader, sent) in batches { expect post_events(app, comic, reader, sent).status() == 204 }
    report = get_report(ann, comic)
    expect report is Report { readers: 2, finished: 1, left: 1, active_ms: 6000, .. }
    expect reach_in(report) == [1, 0, 1, 0, 1]
  })
}

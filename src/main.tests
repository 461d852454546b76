// These tests run the real server on a simulated network, disk and clock.
import error
import tasks
import server/access_test { Customer }
import server/private_rows { Private }
import server/request_search
import server/rules
import server/scenarios { TestClient, anonymous, becomes_true, checkpoint, kill, start, wait }
import server/store
import server/two_worlds
import ./model
import ./reading { Reading }
import ./report { DropOff, Report }
import ./samples {
  Move, closing_late, events_of, five_panels, hidden, seen, sitting, spending, staying,
  touching_panels, twitching, uneven_panels,
}
import ./scrolling { Event }
import ./slumps { Slump }
import ./state { edition_of, Progress, Recount }
import ./strip { Screen, Strip }
import ./scenes/helpers {
  Comic, add_app, add_edition, add_editor, add_series, by_id, get_listed, get_map, get_report,
  lingerers_in, log_in, now_ms, numbers_in, post_events, publish, reach_in, sign_up, times_in,
  view_ms_in, with_comic,
}

// The scenes in src/scenes/ start here too, since only this file can name `main`.
pub fn with_server(scenario: fn()) { scenarios.run(main, scenario) }

test "an artist sees where readers lingered, looked back, skipped and left" with scenarios {
  with_comic((ann, comic, app) => {
    expect get_report(ann, comic).readers == 0
    _ = post_events(app, comic, "rereader", sitting(0, [0, 1000, 2000, 1000, 3000, 6000]))
    _ = post_events(app, comic, "jumper", sitting(0, [0, 6000]))
    _ = post_events(app, comic, "quitter", sitting(0, [0, 1250]))

    report = get_report(ann, comic)
    expect reach_in(report) == [3, 2, 1, 1, 2]
    expect view_ms_in(report) == [6000, 5500, 2500, 2000, 4000]
    expect report.panels.map(panel => panel.rereaders) == [0, 1, 0, 0, 0]
    expect (report.readers, report.finished, report.left, report.active_ms) == (3, 2, 1, 20_000)
    expect report.drop_offs == [DropOff { panel: 2, reach: 2, left_after: 1 }]
  })
}

test "a reader leaves after 30 minutes, but not if they come back and finish" with scenarios {
  with_comic((ann, comic, app) => {
    _ = post_events(app, comic, "r", sitting(now_ms() - 4000, [0, 1000]))
    wait(29m)
    expect get_report(ann, comic) is Report { readers: 1, still_reading: 1, left: 0, .. }
    wait(1m)
    expect get_report(ann, comic) is Report { readers: 1, still_reading: 0, left: 1, .. }

    kill()
    start([])
    _ = post_events(app, comic, "r", sitting(now_ms(), [1000, 2000, 3000, 6000]))
    for pause in [0s, 1h] {
      wait(pause)
      report = get_report(ann, comic)
      expect report is Report { readers: 1, finished: 1, still_reading: 0, left: 0, .. }
      expect report.drop_offs.is_empty()
      expect report.panels.all(panel => panel.reach == 1 and panel.rereads == 0)
    }
  })
}

test "a panel is skipped by those who read a later one, until they go back to it" with scenarios {
  with_comic(touching_panels(8), (ann, comic, app) => {
    _ = post_events(app, comic, "first", sitting(0, [0, 7000]))
    _ = post_events(app, comic, "second", sitting(0, [0, 1000, 3000]))
    expect get_report(ann, comic).panels.map(panel => panel.skipped) == [0, 1, 2, 1, 1, 1, 1, 0]
    _ = post_events(app, comic, "first", sitting(86_400_000, [2000]))
    expect get_report(ann, comic).panels.map(panel => panel.skipped) == [0, 1, 1, 1, 1, 1, 1, 0]
  })
}

// Has `counts[i]` readers leave after each touching panel. The first after panel 1 is "1-0".
fn post_leavers(app: TestClient, comic: Comic, counts: [Int]) {
  for i, count in counts {
    for n in 0..count {
      expect post_events(app, comic, "{i + 1}-{n}", sitting(0, [i * 1000])).status() == 204
    }
  }
}

const dull_scene: List<Int> = [5, 0, 0, 0, 0, 0, 2, 2, 2, 2, 2, 0, 1, 0]

test "a dull scene is one slump, though it takes two of the drop-offs" with scenarios {
  with_comic(touching_panels(14), (ann, comic, app) => {
    post_leavers(app, comic, dull_scene)
    expect ann.get("{comic.edition}/report").json_at("slumps")
      == `[{"from":7,"to":11,"left":10},{"from":1,"to":1,"left":5},{"from":13,"to":13,"left":1}]`
    expect get_report(ann, comic).drop_offs.map(drop => drop.panel) == [1, 7, 8]
  })
}

test "a reader who comes back and finishes is no longer part of a slump" with scenarios {
  with_comic(touching_panels(8), (ann, comic, app) => {
    post_leavers(app, comic, [1, 1, 1, 1, 1, 1, 1])
    expect get_report(ann, comic).slumps
      == [Slump { from: 1, to: 5, left: 5 }, Slump { from: 6, to: 7, left: 2 }]

    _ = post_events(app, comic, "1-0", sitting(86_400_000, [7000]))
    expect get_report(ann, comic).slumps
      == [Slump { from: 2, to: 6, left: 5 }, Slump { from: 7, to: 7, left: 1 }]
  })
}

// On eight touching panels, these readers linger on panel 3, on panels 3 and 4, and nowhere.
fn quick_reader() -> List<Event> { spending([2, 2, 4, 2, 2, 2, 2, 9].map(s => s * 1000)) }

fn slow_reader() -> List<Event> {
  spending([10, 10, 20, 20, 10, 10, 10, 10].map(s => s * 1000))
}

fn even_reader() -> List<Event> { spending([2000, 2000, 3999, 2000, 2000, 2000, 2000, 2000]) }

fn post_three_paces(app: TestClient, comic: Comic) {
  for (reader, sent) in [("a", quick_reader()), ("b", slow_reader()), ("c", even_reader())] {
    expect post_events(app, comic, reader, sent).status() == 204
  }
}

test "quick and slow readers each linger by their own pace" with scenarios {
  with_comic(touching_panels(8), (ann, comic, app) => {
    post_three_paces(app, comic)
    report = get_report(ann, comic)
    expect lingerers_in(report) == [0, 0, 2, 1, 0, 0, 0, 0]
    expect report.slumps == []
  })
}

test "panels stand out while a third of their readers linger on them" with scenarios {
  with_comic(touching_panels(8), (ann, comic, app) => {
    post_three_paces(app, comic)
    panel_3 = `[{"from":3,"to":3}]`
    expect ann.get("{comic.edition}/report").json_at("lingered_on") == panel_3
    for n, (sent, expected) in [
      (even_reader(), panel_3),
      (even_reader(), panel_3),
      (even_reader(), panel_3),
      (even_reader(), "[]"),
      (slow_reader(), panel_3),
      (slow_reader(), `[{"from":3,"to":4}]`),
    ] {
      expect post_events(app, comic, "r{n}", sent).status() == 204
      expect ann.get("{comic.edition}/report").json_at("lingered_on") == expected
      get_map(ann, comic).expect_figures_of(get_report(ann, comic))
    }
  })
}

test "reading on can make a reader a lingerer, and can take that back" with scenarios {
  with_comic(touching_panels(8), (ann, comic, app) => {
    for (sent, expected) in [
      (spending([2000, 6000, 2000, 2000]), [0, 0, 0, 0, 0, 0, 0, 0]),
      (staying(86_400_000, [(4000, 6000)]), [0, 1, 0, 0, 1, 0, 0, 0]),
      (staying(2 * 86_400_000, [(5000, 6000)]), [0, 0, 0, 0, 0, 0, 0, 0]),
    ] {
      expect post_events(app, comic, "r", sent).status() == 204
      report = get_report(ann, comic)
      expect lingerers_in(report) == expected and report.lingered_on == []
    }
  })
}

test "a tall panel, or one with long gutters, takes more time to linger on" with scenarios {
  with_comic(samples.spaced_panels(), (ann, comic, app) => {
    stays = [0, 1000, 2000, 3000, 4000].map(top => (top, 2000))
      + [(5000, 7200), (10_000, 7999), (11_401, 4800), (12_401, 2000)]
    expect post_events(app, comic, "r", staying(0, stays)).status() == 204
    expect lingerers_in(get_report(ann, comic)) == [0, 0, 0, 0, 1, 0, 1, 0]
  })
}

test "an artist's map shows the title as it's written, and the report's figures" with scenarios {
  with_server(() => {
    (ann, title) = (sign_up("ann"), `달의 탑 <b> & "Co"`)
    comic = add_edition(ann, add_series(ann, title), "ko", touching_panels(14), episode: 3)
    expect get_map(ann, comic).says("No readers yet: 0 finished, 0 still reading, 0 left")

    post_leavers(add_app(ann, comic).0, comic, dull_scene)
    map = get_map(ann, comic)
    expect map.says(title) and map.says("Episode 3, edition ko")
    expect map.says("16 readers: 0 finished, 0 still reading, 16 left")
    expect map.under("Left after").map(line => line.words) == dull_scene.map(left => "{left}")
    expect map.says("Slump 1: panels 7–11 lost 10 readers")
    expect map.says("Slump 2: panel 1 lost 5 readers")
    expect map.says("Slump 3: panel 13 lost 1 reader")
    map.expect_figures_of(get_report(ann, comic))
  })
}

test "a reader isn't counted as finished and then as having left, as their events come in"
    with scenarios {
  with_comic((ann, comic, app) => {
    var finished = List<Int>()
    flicked_back = [seen(0, 6000), seen(500, 6000), seen(600, 0)]
    for event in flicked_back + sitting(5000, [6000]) + sitting(86_400_000, [0]) {
      expect post_events(app, comic, "r", [event]).status() == 204
      finished.push(get_report(ann, comic).finished)
    }

    expect finished == [0, 0, 0, 0, 1, 1, 1]
  })
}

test "a reader's posts that arrive together are all saved" with scenarios {
  with_comic((ann, comic, app) => {
    sent = sitting(0, [0, 1000, 2000, 1000, 3000, 6000])
    statuses = tasks.map(sent, event => post_events(app, comic, "r", [event]).status())
    expect statuses.all(status => status == 204)
    expect get_report(ann, comic) == model.report(five_panels(), [sent], now_ms())
  })
}

// Returns when the post was answered.
fn post_and_time(app: TestClient, comic: Comic) -> Moment {
  expect post_events(app, comic, "r", sitting(0, [0])).status() == 204
  Clock.now()
}

test "an artist's many series get one share of the server, and another artist goes ahead"
    with scenarios {
  with_comic((_, comic, app) => {
    bo = sign_up("bo")
    comics = List.filled_by(40, _ => publish(bo))
    crowd = comics.map(it => (add_app(bo, it).0, it))
    scenarios.set_disk_fault(:slow(1s))
    (answered, crowd_answered) = tasks.all(
      () => {
        _ = tasks.sleep(100ms)
        post_and_time(app, comic)
      },
      () => tasks.map(crowd, ((other_app, other)) => post_and_time(other_app, other)),
    )

    // Eight of Bo's were being saved when Ann's came, and eight more may be saved along with it.
    expect crowd_answered.count(time => time <= answered) <= 16
  })
}

test "a post that waits ten seconds for its turn gets 503, and counts once when it's sent again"
    with scenarios {
  // It's behind one post for the same reader, or eight for the same artist.
  ahead: List<Text> = each(["r"], List.filled_by(8, n => "other-{n}"))
  with_comic((ann, comic, app) => {
    waiting = sitting(9000, [6000])
    scenarios.set_disk_fault(:slow(12s))
    (statuses, (status, waited)) = tasks.all(
      () => tasks.map(ahead, reader => post_events(app, comic, reader, sitting(0, [0])).status()),
      () => {
        _ = tasks.sleep(100ms)
        sent_at = Clock.now()
        reply = post_events(app, comic, "r", waiting)
        (reply.status(), Clock.now() - sent_at)
      },
    )

    scenarios.set_disk_fault(:ok)
    expect statuses.all(it => it == 204)
    expect status == 503 and 10s <= waited < 11s
    before = get_report(ann, comic)
    expect (before.readers, before.finished) == (ahead.size, 0)
    expect before.active_ms == 2000 * ahead.size

    expect post_events(app, comic, "r", waiting).status() == 204
    after = get_report(ann, comic)
    expect (after.finished, after.panels[4].reach, after.panels[4].view_ms) == (1, 1, 2000)
    expect after.active_ms == before.active_ms + 2000
  })
}

// How long ago a batch ends. With waits of 20 minutes, no reader is ever just about to leave.
table Age | ms: Int {
  fresh   | 0
  late    | 700
  recent  | 17 * 60_000
  old     | 3 * 3_600_000
}

type ReaderName = min_ji | seo_yun | ha_eun
data Post { reader: ReaderName, is_recut: Bool, age: Age, moves: [Move; 4], is_keyed: Bool }
type Step = post(Post) | wait | crash
type Steps = List<Step> where it.size <= 12

test "the server agrees with a plain model after each post, wait and crash" (steps: Steps)
    with scenarios {
  set_time_limit(5m)
  with_comic((ann, comic, app) => {
    strips = [five_panels(), uneven_panels()]
    comics = [comic, add_edition(ann, comic.series, "ko-recut", strips[1])]
    var arrived = List.filled(2, Map<ReaderName, List<Event>>())
    for step in steps {
      match step {
        :post(Post { reader, is_recut, age, moves, is_keyed }) => {
          start_ms = now_ms() - age.ms - moves.sum(move => move.pause.ms)
          sent = events_of(moves).map(event => Event { ..event, at_ms: start_ms + event.at_ms })
          i = if is_recut { 1 } else { 0 }
          sender = if is_keyed { app.with_header("idempotency-key", "reused") } else { app }
          expect post_events(sender, comics[i], reader.name, sent).status() == 204
          arrived[i].get_or_insert(reader, []).extend(sent)
        }
        :wait => wait(20m)
        :crash => {
          kill()
          start([])
        }
      }

      for i in 0..2 {
        expect get_report(ann, comics[i]) == model.report(strips[i], arrived[i].values(), now_ms())
      }

      expect get_listed(ann, comic) == comics.map(it => numbers_in(get_report(ann, it)))
    }
  })
}

// Each run has a different fault or order of tasks inside `simulate`.
test "whatever fails as batches race, what's acknowledged is kept, and retries count once"
    with scenarios {
  set_time_limit(5m)
  with_comic((ann, comic, app) => {
    batches = [
      ("resumer", sitting(0, [0])),
      ("resumer", sitting(86_400_000, [6000])),
      ("quitter", sitting(0, [2000])),
    ]

    replies =
      simulate(() => tasks.map(batches, ((reader, sent)) => post_events(app, comic, reader, sent)))
    saved = get_report(ann, comic)
    expect get_listed(ann, comic) == [numbers_in(saved)]
    for i, panel in [0, 4, 2] {
      if replies[i].end is :status(204) { expect saved.panels[panel].reach == 1 }
    }

    for (reader, sent) in batches { expect post_events(app, comic, reader, sent).status() == 204 }
    report = get_report(ann, comic)
    expect report is Report { readers: 2, finished: 1, left: 1, active_ms: 6000, .. }
    expect reach_in(report) == [1, 0, 1, 0, 1]
  })
}

// Kills the server, and leaves its data as a version with other rules would have. That version gave
// each reader the reading that today's rules give to `misjudge(events)`. Without a `left_as`, the
// recount's progress stays as the server left it.
fn save_as_older_version(left_as: Recount? = Recount {}, misjudge: fn(List<Event>) -> List<Event>) {
  kill_and_save_readings(
    left_as,
    (sent, strip) => Reading(scrolling.merge([], misjudge(sent)), strip),
  )
}

fn kill_and_save_readings(left_as: Recount?, judge: fn(List<Event>, Strip) -> Reading) {
  kill()
  scenarios.main_host().run_function(() => {
    with saved_state.Store = saved_state_disk.open_in(database, "data") {
      for (key, stored) in store.read_state(database.state(), it => it.events.all().to_list()) {
        edition = edition_of(key)
        strip =
          store.read_state(database.state(), it => opened(error.found(it.editions.get(edition))))
        latest = judge(opened(stored), strip)
        database.change(rules.no_caller(), (state, _) => {
          var totals = opened(error.found(state.totals.get(edition)))
          totals.replace(state.readings.get(key).map(row => opened(row)), latest)
          state.save_reading(key, latest, totals)
        })
      }

      if left_as is some(recount) {
        database.change(rules.no_caller(), (state, _) => state.recount = recount)
      }

      database.close()
    }
  })
}

fn opened<T: Copy + Owned>(row: Private<T>) -> T {
  row.read(private_rows.read_as(row.owner)) else panic("an owner can read its row")
}

// Makes a move of each one-pixel twitch, as the version before there were moves did.
fn exaggerated(sent: List<Event>) -> List<Event> {
  sent.map(event => {
    screen = samples.screen_of(event)
    Event { ..event, screen: Screen { ..screen, top: screen.top + screen.top % 2 * 99 } }
  })
}

test "an older version's figures are mended with no post, whatever fails partway" with scenarios {
  set_time_limit(5m)
  with_comic(touching_panels(), (ann, comic, app) => {
    expect post_events(app, comic, "twitcher", twitching()).status() == 204
    expect post_events(app, comic, "finisher", closing_late(at: 4001)).status() == 204
    save_as_older_version(misjudge: exaggerated)

    simulate(() => {
      start([])
      wait(1s)
    })

    expect becomes_true(2m, () => get_report(ann, comic).active_ms == 62_000)
    report = get_report(ann, comic)
    expect report is Report { readers: 2, finished: 1, left: 1, .. }
    expect times_in(report) == (62_000, [31_990, 10, 0, 0, 30_000])
  })
}

// Runs a scene in which an older version gave no time to readers who each read for two seconds.
fn with_misjudged_readers(count: Int, scene: fn(TestClient, Comic, TestClient)) {
  with_comic((ann, comic, app) => {
    for n in 0..count {
      expect post_events(app, comic, "r{n.zero_pad(3)}", sitting(0, [0])).status() == 204
    }

    save_as_older_version(misjudge: _ => [seen(0, 0)])
    scene(ann, comic, app)
  })
}

test "posts and reports work during a recount, and it goes on after a kill" with scenarios {
  set_time_limit(2m)
  with_misjudged_readers(250, (ann, comic, app) => {
    scenarios.set_disk_fault(:slow(100ms))
    start([])
    expect becomes_true(1m, () => get_report(ann, comic).panels[0].reach > 100)

    // One reader is behind the recount, one is ahead of it, and one is new.
    for reader in ["r000", "r249", "new"] {
      expect post_events(app, comic, reader, sitting(9000, [6000])).status() == 204
    }

    partway = get_report(ann, comic)
    expect partway.finished == 3 and partway.panels[0].reach < 200
    kill()
    start([])
    expect get_report(ann, comic).panels[0].reach >= partway.panels[0].reach
    expect becomes_true(1m, () => get_report(ann, comic).panels[0].reach == 250)
    expect get_report(ann, comic) is Report { readers: 251, finished: 3, active_ms: 506_000, .. }
  })
}

test "a later start doesn't do a recount over, unless the rules have changed" with scenarios {
  with_misjudged_readers(2, (ann, comic, _) => {
    since = checkpoint()
    start([])
    expect becomes_true(10s, () => since.was_logged("every reading follows today's rules"))
    expect get_report(ann, comic).active_ms == 4000

    // Readings that are spoiled behind its back show whether it looks at them again.
    save_as_older_version(left_as: none, misjudge: _ => [seen(0, 0)])
    start([])
    expect scenarios.consistently(1m, () => get_report(ann, comic).active_ms == 0)

    save_as_older_version(Recount { rulebook: [0], progress: :done }, _ => [seen(0, 0)])
    start([])
    expect becomes_true(10s, () => get_report(ann, comic).active_ms == 4000)
  })
}

// Kills the server, and leaves its data as the last version without lingering would have.
fn save_without_lingering() {
  finished = Recount { rulebook: [1, 300, 30_000, 10, 1_800_000, 2, 1000], progress: :done }
  kill_and_save_readings(finished, (sent, strip) => {
    reading.without_lingering(Reading(scrolling.merge([], sent), strip))
  })
}

test "saved readers come to linger with no post, whatever fails partway" with scenarios {
  set_time_limit(5m)
  with_comic(touching_panels(8), (ann, comic, app) => {
    post_three_paces(app, comic)
    expected = get_report(ann, comic)
    save_without_lingering()

    simulate(() => {
      start([])
      wait(1s)
    })

    expect becomes_true(2m, () => get_report(ann, comic) == expected)
    expect lingerers_in(expected) == [0, 0, 2, 1, 0, 0, 0, 0]
  })
}

test "one who posts before the recount reaches them lingers once, though it's then killed"
    with scenarios {
  with_comic(touching_panels(8), (ann, comic, app) => {
    // The recount is kept busy by episode 0, which it does first.
    prologue = add_edition(ann, comic.series, "ko", touching_panels(8), episode: 0)
    for n in 0..20 {
      expect post_events(app, prologue, "r{n}", quick_reader()).status() == 204
    }

    post_three_paces(app, comic)
    expected = get_report(ann, comic)
    save_without_lingering()

    scenarios.set_disk_fault(:slow(100ms))
    start([])
    expect lingerers_in(get_report(ann, comic)) == [0, 0, 0, 0, 0, 0, 0, 0]
    expect post_events(app, comic, "a", [hidden(86_400_000, 7000)]).status() == 204
    expect lingerers_in(get_report(ann, comic)) == [0, 0, 1, 0, 0, 0, 0, 0]

    kill()
    since = checkpoint()
    start([])
    expect becomes_true(1m, () => since.was_logged("every reading follows today's rules"))
    expect get_report(ann, comic) == expected
  })
}

// What a reader sent before an upgrade, and what they send just as the new version starts.
data Straddler { is_recut: Bool, before: [Move; 4], after: [Move; 2]? }
type Straddlers = List<Straddler> where it.size <= 4

test "whatever an older version made of its readers, each report comes to be the model's" (
  readers: Straddlers,
  misjudged: [Move; 3],
  progress: Progress,
) with scenarios {
  set_time_limit(5m)
  with_comic((ann, comic, app) => {
    strips = [five_panels(), uneven_panels()]
    comics = [comic, add_edition(ann, comic.series, "ko-recut", strips[1])]
    var arrived = List.filled(2, List<List<Event>>()), later = List<(Int, Text, List<Event>)>()
    for n, reader in readers {
      i = if reader.is_recut { 1 } else { 0 }
      var sent = events_of(reader.before)
      expect post_events(app, comics[i], "r{n}", sent).status() == 204
      if reader.after is some(moves) {
        later.push((i, "r{n}", events_of(moves)))
        sent.extend(events_of(moves))
      }

      arrived[i].push(sent)
    }

    save_as_older_version(Recount { rulebook: [0], progress }, _ => events_of(misjudged))
    start([])
    statuses =
      tasks.map(later, ((i, name, sent)) => post_events(app, comics[i], name, sent).status())
    expect statuses.all(status => status == 204)
    for i in 0..2 {
      expected = model.report(strips[i], arrived[i], now_ms())
      expect becomes_true(10s, () => get_report(ann, comics[i]) == expected)
      expect get_listed(ann, comic)[i] == numbers_in(expected)
    }
  })
}

// The next three tests find each route by themselves. If one can't make a request work, send that
// route one here.
fn set_up_customer(name: Str) -> Customer {
  (artist, spare) = (sign_up(name), log_in(name))
  (editor, dismissed) = (sign_up("{name}-editor"), sign_up("{name}-dismissed"))
  comic = publish(artist)
  editor_id = add_editor(artist, comic, editor)
  expect artist.post("{comic.series}/editors", by_id(editor_id)).status() == 200
  (app, _) = add_app(artist, comic)
  expect post_events(app, comic, "{name}-reader", sitting(0, [0, 1000])).status() == 204
  dismissal = "{comic.series}/editors/{add_editor(artist, comic, dismissed)}"
  Customer {
    people: [artist, editor, app],
    leavers: [
      (spare, spare.new_request("POST", "/logout", "")),
      (dismissed, artist.new_request("DELETE", dismissal, "")),
    ],
    refused: [
      (editor, "/series/:series/editors/*"),
      (editor, "/series/:series/keys/*"),
      (editor, "/series/:series/episodes/:episode/editions/:edition/report"),
      (editor, "/series/:series/episodes/:episode/editions/:edition/map"),
    ],
  }
}

// This fails if one customer can see or change another's data (`stet doc ACCESS-TEST`).
test "each route keeps customers apart" with scenarios {
  set_time_limit(5m)

  // An artist may name any member as an editor, including another artist.
  access_test.run(with_server, set_up_customer, [
    :shared_input("POST /series/:series/editors", "name"),
    :shared_input("POST /series/:series/editors", "id"),
  ])
}

// This sends thousands of generated requests, and fails if one breaks a rule in state.stet, causes
// a panic or gets a 500 (`stet doc ACCESS-TEST.searching`).
test "no sequence of requests breaks a rule" (seed: request_search.Seed) with scenarios {
  set_time_limit(5m)
  request_search.run(with_server, seed, set_up_customer)
}

// This runs in two worlds, and Ann starts her series in only one. Then Bo and a guest try every
// route, and the test fails if they're sent anything different (`stet doc HIDDEN-DATA.testing`).
test "nobody else can tell that Ann has a series" with scenarios {
  set_time_limit(10m)
  two_worlds.run(with_server, worlds => {
    (ann, bo) = (sign_up("ann"), sign_up("bo"))
    _ = (publish(ann), publish(bo))
    _ = worlds.secretly(
      owner: ann,
      outsiders: [bo, anonymous()],
      () => ann.post("/series", `{"title":"Secret"}`),
    )
  })
}

// Here the secret is a reading. The outsiders try every id and word of the scene in each part of
// each path, and too many of those exceed the test runner's limits. So these scenes stay small.
test "Ann's editor can't tell whether her comic was read" with scenarios {
  set_time_limit(10m)
  two_worlds.run(with_server, worlds => {
    (ann, editor) = (sign_up("ann"), sign_up("eddie"))
    comic = publish(ann)
    _ = add_editor(ann, comic, editor)
    (app, _) = add_app(ann, comic)
    _ = worlds.secretly(owner: ann, outsiders: [editor], () => {
      post_events(app, comic, "ann", sitting(0, [0]))
    })
  })
}

test "nor can her app, even by posting the same events" with scenarios {
  set_time_limit(10m)
  two_worlds.run(with_server, worlds => {
    ann = sign_up("ann")
    comic = publish(ann)
    (app, _) = add_app(ann, comic)
    sent = sitting(0, [0])
    _ = worlds.secretly(owner: ann, outsiders: [app], () => post_events(app, comic, "ann", sent))
    _ = get_report(ann, comic)  // This is her last chance to see a difference.

    // A repeat saves nothing, so it's answered sooner. Ids hold the time, so even that out.
    resume_at = Clock.now() + 1s
    expect post_events(app, comic, "ann", sent).status() == 204
    wait(resume_at - Clock.now())
  })
}

test "nor can another artist, even while her reader is still reading" with scenarios {
  set_time_limit(10m)
  two_worlds.run(with_server, worlds => {
    (ann, bo) = (sign_up("ann"), sign_up("bo"))
    (comic, _) = (publish(ann), publish(bo))
    (app, _) = add_app(ann, comic)
    sent = sitting(now_ms(), [0])
    _ = worlds.secretly(owner: ann, outsiders: [bo], () => post_events(app, comic, "ann", sent))
  })
}

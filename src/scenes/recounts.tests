// Scenes of starting on readings that were saved under other rules.
import error
import tasks
import server/private_rows { Private }
import server/rules
import server/saved_state
import server/saved_state_disk
import server/scenarios { TestClient, becomes_true, checkpoint, kill, start, wait }
import server/store
import ../model
import ../reading { Reading }
import ../report { Report }
import ../samples {
  Move, closing_late, events_of, five_panels, hidden, quick_reader, seen, sitting, touching_panels,
  twitching, uneven_panels,
}
import ../scrolling { Event }
import ../state { database, edition_of, Progress, Recount }
import ../strip { Screen, Strip }
import ./helpers {
  Comic, add_edition, get_listed, get_report, lingerers_in, now_ms, numbers_in, post_events,
  post_three_paces, times_in, with_comic,
}

fn opened<T: Copy + Owned>(row: Private<T>) -> T {
  row.read(private_rows.read_as(row.owner)) else panic("an owner can read its row")
}

fn kill_and_save_readings(left_as: Recount?, judge: fn(List<Event>, Strip) -> Reading) {
  kill()
  scenarios.main_host().run_function(() => {
    with saved_state.Store = saved_state_disk.open_in(database, "data") {
      for (key, stored) in store.read_state(database.state(), it => it.events.all().to_list()) {
        edition = edition_of(key)
        strip =
          store.read_state(database.state(), it => opened(error.found(it.editions.get(edition))))
        latest = judge(opened(stored), strip)
        database.change(rules.no_caller(), (state, _) => {
          var totals = opened(error.found(state.totals.get(edition)))
          totals.replace(state.readings.get(key).map(row => opened(row)), latest)
          state.save_reading(key, latest, totals)
        })
      }

      if left_as is some(recount) {
        database.change(rules.no_caller(), (state, _) => state.recount = recount)
      }

      database.close()
    }
  })
}

// Kills the server, and leaves its data as a version with other rules would have. That version gave
// each reader the reading that today's rules give to `misjudge(events)`. Without a `left_as`, the
// recount's progress stays as the server left it.
fn save_as_older_version(left_as: Recount? = Recount {}, misjudge: fn(List<Event>) -> List<Event>) {
  kill_and_save_readings(
    left_as,
    (sent, strip) => Reading(scrolling.merge([], misjudge(sent)), strip),
  )
}

// Kills the server, and leaves its data as the last version without lingering would have.
fn save_without_lingering() {
  finished = Recount { rulebook: [1, 300, 30_000, 10, 1_800_000, 2, 1000], progress: :done }
  kill_and_save_readings(finished, (sent, strip) => {
    reading.without_lingering(Reading(scrolling.merge([], sent), strip))
  })
}

// Makes a move of each one-pixel twitch, as the version before there were moves did.
fn exaggerated(sent: List<Event>) -> List<Event> {
  sent.map(event => {
    screen = samples.screen_of(event)
    Event { ..event, screen: Screen { ..screen, top: screen.top + screen.top % 2 * 99 } }
  })
}

// Runs a scene in which an older version gave no time to readers who each read for two seconds.
fn with_misjudged_readers(count: Int, scene: fn(TestClient, Comic, TestClient)) {
  with_comic((ann, comic, app) => {
    for n in 0..count {
      expect post_events(app, comic, "r{n.zero_pad(3)}", sitting(0, [0])).status() == 204
    }

    save_as_older_version(misjudge: _ => [seen(0, 0)])
    scene(ann, comic, app)
  })
}

// What a reader sent before an upgrade, and what they send just as the new version starts.
data Straddler { is_recut: Bool, before: [Move; 4], after: [Move; 2]? }
type Straddlers = List<Straddler> where it.size <= 4

test "an older version's figures are mended with no post, whatever fails partway" with scenarios {
  set_time_limit(5m)
  with_comic(touching_panels(), (ann, comic, app) => {
    expect post_events(app, comic, "twitcher", twitching()).status() == 204
    expect post_events(app, comic, "finisher", closing_late(at: 4001)).status() == 204
    save_as_older_version(misjudge: exaggerated)

    simulate(() => {
      start([])
      wait(1s)
    })

    expect becomes_true(2m, () => get_report(ann, comic).active_ms == 62_000)
    report = get_report(ann, comic)
    expect report is Report { readers: 2, finished: 1, left: 1, .. }
    expect times_in(report) == (62_000, [31_990, 10, 0, 0, 30_000])
  })
}

test "posts and reports work during a recount, and it goes on after a kill" with scenarios {
  set_time_limit(2m)
  with_misjudged_readers(250, (ann, comic, app) => {
    scenarios.set_disk_fault(:slow(100ms))
    start([])
    expect becomes_true(1m, () => get_report(ann, comic).panels[0].reach > 100)

    // One reader is behind the recount, one is ahead of it, and one is new.
    for reader in ["r000", "r249", "new"] {
      expect post_events(app, comic, reader, sitting(9000, [6000])).status() == 204
    }

    partway = get_report(ann, comic)
    expect partway.finished == 3 and partway.panels[0].reach < 200
    kill()
    start([])
    expect get_report(ann, comic).panels[0].reach >= partway.panels[0].reach
    expect becomes_true(1m, () => get_report(ann, comic).panels[0].reach == 250)
    expect get_report(ann, comic) is Report { readers: 251, finished: 3, active_ms: 506_000, .. }
  })
}

test "a later start doesn't do a recount over, unless the rules have changed" with scenarios {
  with_misjudged_readers(2, (ann, comic, _) => {
    since = checkpoint()
    start([])
    expect becomes_true(10s, () => since.was_logged("every reading follows today's rules"))
    expect get_report(ann, comic).active_ms == 4000

    // Readings that are spoiled behind its back show whether it looks at them again.
    save_as_older_version(left_as: none, misjudge: _ => [seen(0, 0)])
    start([])
    expect scenarios.consistently(1m, () => get_report(ann, comic).active_ms == 0)

    save_as_older_version(Recount { rulebook: [0], progress: :done }, _ => [seen(0, 0)])
    start([])
    expect becomes_true(10s, () => get_report(ann, comic).active_ms == 4000)
  })
}

test "saved readers come to linger with no post, whatever fails partway" with scenarios {
  set_time_limit(5m)
  with_comic(touching_panels(8), (ann, comic, app) => {
    post_three_paces(app, comic)
    expected = get_report(ann, comic)
    save_without_lingering()

    simulate(() => {
      start([])
      wait(1s)
    })

    expect becomes_true(2m, () => get_report(ann, comic) == expected)
    expect lingerers_in(expected) == [0, 0, 2, 1, 0, 0, 0, 0]
  })
}

test "a reader who posts before the recount reaches them lingers once, even after a kill"
    with scenarios {
  with_comic(touching_panels(8), (ann, comic, app) => {
    // The recount is kept busy by episode 0, which it does first.
    prologue = add_edition(ann, comic.series, "ko", touching_panels(8), episode: 0)
    for n in 0..20 {
      expect post_events(app, prologue, "r{n}", quick_reader()).status() == 204
    }

    post_three_paces(app, comic)
    expected = get_report(ann, comic)
    save_without_lingering()

    scenarios.set_disk_fault(:slow(100ms))
    start([])
    expect lingerers_in(get_report(ann, comic)) == [0, 0, 0, 0, 0, 0, 0, 0]
    expect post_events(app, comic, "a", [hidden(86_400_000, 7000)]).status() == 204
    expect lingerers_in(get_report(ann, comic)) == [0, 0, 1, 0, 0, 0, 0, 0]

    kill()
    since = checkpoint()
    start([])
    expect becomes_true(1m, () => since.was_logged("every reading follows today's rules"))
    expect get_report(ann, comic) == expected
  })
}

test "whatever an older version made of its readers, each report comes to be the model's" (
  readers: Straddlers,
  misjudged: [Move; 3],
  progress: Progress,
) with scenarios {
  set_time_limit(5m)
  with_comic((ann, comic, app) => {
    strips = [five_panels(), uneven_panels()]
    comics = [comic, add_edition(ann, comic.series, "ko-recut", strips[1])]
    var arrived = List.filled(2, List<List<Event>>()), later = List<(Int, Text, List<Event>)>()
    for n, reader in readers {
      i = if reader.is_recut { 1 } else { 0 }
      var sent = events_of(reader.before)
      expect post_events(app, comics[i], "r{n}", sent).status() == 204
      if reader.after is some(moves) {
        later.push((i, "r{n}", events_of(moves)))
        sent.extend(events_of(moves))
      }

      arrived[i].push(sent)
    }

    save_as_older_version(Recount { rulebook: [0], progress }, _ => events_of(misjudged))
    start([])
    statuses =
      tasks.map(later, ((i, name, sent)) => post_events(app, comics[i], name, sent).status())
    expect statuses.all(status => status == 204)
    for i in 0..2 {
      expected = model.report(strips[i], arrived[i], now_ms())
      expect becomes_true(10s, () => get_report(ann, comics[i]) == expected)
      expect get_listed(ann, comic)[i] == numbers_in(expected)
    }
  })
}

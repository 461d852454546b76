// Scenes of what an artist is shown: who finished or left, and where they skipped and lingered.
import server/scenarios { TestClient, kill, start, wait }
import ../main { with_server }
import ../report { DropOff, Report }
import ../samples { even_reader, seen, sitting, slow_reader, spending, staying, touching_panels }
import ../slumps { Slump }
import ./helpers {
  Comic, add_app, add_edition, add_series, get_map, get_report, lingerers_in, now_ms, post_events,
  post_three_paces, reach_in, sign_up, view_ms_in, with_comic,
}

// Has `counts[i]` readers leave after each touching panel. The first after panel 1 is "1-0".
fn post_leavers(app: TestClient, comic: Comic, counts: [Int]) {
  for i, count in counts {
    for n in 0..count {
      expect post_events(app, comic, "{i + 1}-{n}", sitting(0, [i * 1000])).status() == 204
    }
  }
}

const dull_scene: List<Int> = [5, 0, 0, 0, 0, 0, 2, 2, 2, 2, 2, 0, 1, 0]

test "an artist sees where readers lingered, looked back, skipped and left" with scenarios {
  with_comic((ann, comic, app) => {
    expect get_report(ann, comic).readers == 0
    _ = post_events(app, comic, "rereader", sitting(0, [0, 1000, 2000, 1000, 3000, 6000]))
    _ = post_events(app, comic, "jumper", sitting(0, [0, 6000]))
    _ = post_events(app, comic, "quitter", sitting(0, [0, 1250]))

    report = get_report(ann, comic)
    expect reach_in(report) == [3, 2, 1, 1, 2]
    expect view_ms_in(report) == [6000, 5500, 2500, 2000, 4000]
    expect report.panels.map(panel => panel.rereaders) == [0, 1, 0, 0, 0]
    expect (report.readers, report.finished, report.left, report.active_ms) == (3, 2, 1, 20_000)
    expect report.drop_offs == [DropOff { panel: 2, reach: 2, left_after: 1 }]
  })
}

test "a reader leaves after 30 minutes, but not if they come back and finish" with scenarios {
  with_comic((ann, comic, app) => {
    _ = post_events(app, comic, "r", sitting(now_ms() - 4000, [0, 1000]))
    wait(29m)
    expect get_report(ann, comic) is Report { readers: 1, still_reading: 1, left: 0, .. }
    wait(1m)
    expect get_report(ann, comic) is Report { readers: 1, still_reading: 0, left: 1, .. }

    kill()
    start([])
    _ = post_events(app, comic, "r", sitting(now_ms(), [1000, 2000, 3000, 6000]))
    for pause in [0s, 1h] {
      wait(pause)
      report = get_report(ann, comic)
      expect report is Report { readers: 1, finished: 1, still_reading: 0, left: 0, .. }
      expect report.drop_offs.is_empty()
      expect report.panels.all(panel => panel.reach == 1 and panel.rereads == 0)
    }
  })
}

test "a reader isn't counted as finished and then as having left, as their events come in"
    with scenarios {
  with_comic((ann, comic, app) => {
    var finished = List<Int>()
    flicked_back = [seen(0, 6000), seen(500, 6000), seen(600, 0)]
    for event in flicked_back + sitting(5000, [6000]) + sitting(86_400_000, [0]) {
      expect post_events(app, comic, "r", [event]).status() == 204
      finished.push(get_report(ann, comic).finished)
    }

    expect finished == [0, 0, 0, 0, 1, 1, 1]
  })
}

test "a panel is skipped by those who read a later one, until they go back to it" with scenarios {
  with_comic(touching_panels(8), (ann, comic, app) => {
    _ = post_events(app, comic, "first", sitting(0, [0, 7000]))
    _ = post_events(app, comic, "second", sitting(0, [0, 1000, 3000]))
    expect get_report(ann, comic).panels.map(panel => panel.skipped) == [0, 1, 2, 1, 1, 1, 1, 0]
    _ = post_events(app, comic, "first", sitting(86_400_000, [2000]))
    expect get_report(ann, comic).panels.map(panel => panel.skipped) == [0, 1, 1, 1, 1, 1, 1, 0]
  })
}

test "a dull scene is one slump, though it takes two of the drop-offs" with scenarios {
  with_comic(touching_panels(14), (ann, comic, app) => {
    post_leavers(app, comic, dull_scene)
    expect ann.get("{comic.edition}/report").json_at("slumps")
      == `[{"from":7,"to":11,"left":10},{"from":1,"to":1,"left":5},{"from":13,"to":13,"left":1}]`
    expect get_report(ann, comic).drop_offs.map(drop => drop.panel) == [1, 7, 8]
  })
}

test "a reader who comes back and finishes is no longer part of a slump" with scenarios {
  with_comic(touching_panels(8), (ann, comic, app) => {
    post_leavers(app, comic, [1, 1, 1, 1, 1, 1, 1])
    expect get_report(ann, comic).slumps
      == [Slump { from: 1, to: 5, left: 5 }, Slump { from: 6, to: 7, left: 2 }]

    _ = post_events(app, comic, "1-0", sitting(86_400_000, [7000]))
    expect get_report(ann, comic).slumps
      == [Slump { from: 2, to: 6, left: 5 }, Slump { from: 7, to: 7, left: 1 }]
  })
}

test "quick and slow readers each linger by their own pace" with scenarios {
  with_comic(touching_panels(8), (ann, comic, app) => {
    post_three_paces(app, comic)
    report = get_report(ann, comic)
    expect lingerers_in(report) == [0, 0, 2, 1, 0, 0, 0, 0]
    expect report.slumps == []
  })
}

test "panels stand out while a third of their readers linger on them" with scenarios {
  with_comic(touching_panels(8), (ann, comic, app) => {
    post_three_paces(app, comic)
    panel_3 = `[{"from":3,"to":3}]`
    expect ann.get("{comic.edition}/report").json_at("lingered_on") == panel_3
    for n, (sent, expected) in [
      (even_reader(), panel_3),
      (even_reader(), panel_3),
      (even_reader(), panel_3),
      (even_reader(), "[]"),
      (slow_reader(), panel_3),
      (slow_reader(), `[{"from":3,"to":4}]`),
    ] {
      expect post_events(app, comic, "r{n}", sent).status() == 204
      expect ann.get("{comic.edition}/report").json_at("lingered_on") == expected
      get_map(ann, comic).expect_figures_of(get_report(ann, comic))
    }
  })
}

test "reading on can make a reader a lingerer, and can take that back" with scenarios {
  with_comic(touching_panels(8), (ann, comic, app) => {
    for (sent, expected) in [
      (spending([2000, 6000, 2000, 2000]), [0, 0, 0, 0, 0, 0, 0, 0]),
      (staying(86_400_000, [(4000, 6000)]), [0, 1, 0, 0, 1, 0, 0, 0]),
      (staying(2 * 86_400_000, [(5000, 6000)]), [0, 0, 0, 0, 0, 0, 0, 0]),
    ] {
      expect post_events(app, comic, "r", sent).status() == 204
      report = get_report(ann, comic)
      expect lingerers_in(report) == expected and report.lingered_on == []
    }
  })
}

test "a phone that's put down makes a lingerer, but no panel stands out for that" with scenarios {
  with_comic(touching_panels(), (ann, comic, app) => {
    sent = spending([2000, 600_000, 2000, 2000, 2000])
    expect post_events(app, comic, "r", sent).status() == 204
    report = get_report(ann, comic)
    expect view_ms_in(report) == [2000, 30_000, 2000, 2000, 2000]
    expect lingerers_in(report) == [0, 1, 0, 0, 0] and report.lingered_on == []
  })
}

test "a tall panel, or one with long gutters, takes more time to linger on" with scenarios {
  with_comic(samples.spaced_panels(), (ann, comic, app) => {
    stays = [0, 1000, 2000, 3000, 4000].map(top => (top, 2000))
      + [(5000, 7200), (10_000, 7999), (11_401, 4800), (12_401, 2000)]
    expect post_events(app, comic, "r", staying(0, stays)).status() == 204
    expect lingerers_in(get_report(ann, comic)) == [0, 0, 0, 0, 1, 0, 1, 0]
  })
}

test "an artist's map shows the title as it's written, and the report's figures" with scenarios {
  with_server(() => {
    (ann, title) = (sign_up("ann"), `달의 탑 <b> & "Co"`)
    comic = add_edition(ann, add_series(ann, title), "ko", touching_panels(14), episode: 3)
    expect get_map(ann, comic).says("No readers yet: 0 finished, 0 still reading, 0 left")

    post_leavers(add_app(ann, comic).0, comic, dull_scene)
    map = get_map(ann, comic)
    expect map.says(title) and map.says("Episode 3, edition ko")
    expect map.says("16 readers: 0 finished, 0 still reading, 16 left")
    expect map.under("Left after").map(line => line.words) == dull_scene.map(left => "{left}")
    expect map.says("Slump 1: panels 7–11 lost 10 readers")
    expect map.says("Slump 2: panel 1 lost 5 readers")
    expect map.says("Slump 3: panel 13 lost 1 reader")
    map.expect_figures_of(get_report(ann, comic))
  })
}

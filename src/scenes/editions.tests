// Scenes of starting series, registering editions, and comparing them in the list.
import json
import tasks
import server/scenarios { anonymous, kill, start, wait }
import ../main { with_server }
import ../report { Report }
import ../samples { five_panels, seen, sitting, touching_panels }
import ../scrolling { Event }
import ./helpers {
  add_app, add_edition, add_editor, add_series, get_listed, get_report, now_ms, numbers_in,
  post_events, publish, sign_up, with_comic,
}

test "a member starts a series, which needs a title" with scenarios {
  with_server(() => {
    ann = sign_up("ann")
    expect ann.post("/series", `{"title":"달의 탑"}`).text_at("title") == "달의 탑"
    expect ann.post("/series", `{"title":""}`).status() == 400
    expect ann.get("/series").int_at("series.size") == 1
    expect anonymous().post("/series", `{"title":"Tower"}`).status() == 401
  })
}

test "a write past a quota gets 409, and saves nothing" with scenarios {
  with_server(() => {
    ann = sign_up("ann")
    for _ in 0..100 {
      expect ann.post("/series", `{"title":"Tower"}`).status() == 201
    }

    expect ann.post("/series", `{"title":"Tower"}`).status() == 409
    expect ann.get("/series").int_at("series.size") == 100
  })
}

test "a series is started only once for each idempotency key" with scenarios {
  with_server(() => {
    ann = sign_up("ann").with_header("idempotency-key", "once")
    first = ann.post("/series", `{"title":"Tower"}`)
    expect ann.post("/series", `{"title":"Tower"}`).body == first.body
    expect ann.post("/series", `{"title":"Moon"}`).status() == 409
    expect ann.get("/series").int_at("series.size") == 1
  })
}

test "an edition keeps its boundaries, and another edition may have its own" with scenarios {
  with_server(() => {
    ann = sign_up("ann")
    comic = publish(ann)
    recut = `{"width":690,"panels":[{"top":0,"bottom":500}]}`
    expect ann.put(comic.edition, json.encode(five_panels())).status() == 200
    expect ann.put(comic.edition, recut).status() == 409
    expect ann.get(comic.edition).body == json.encode(five_panels())
    expect ann.put("{comic.series}/episodes/1/editions/en", recut).status() == 201

    page = ann.get("{comic.series}/editions?limit=1")
    unread = `"readers":0,"finished":0,"still_reading":0,"left":0}]`
    expect page.json_at("editions") == `[{"episode":1,"edition":"en","panel_count":1,` + unread
    rest = ann.get("{comic.series}/editions?from={page.text_at("next")}")
    expect rest.json_at("editions") == `[{"episode":1,"edition":"ko","panel_count":5,` + unread
  })
}

test "boundaries that are missing, empty, overlapping or unsorted are refused" with scenarios {
  with_server(() => {
    ann = sign_up("ann")
    path = "{publish(ann).series}/episodes/2/editions/ko"
    for panels in [
      "",
      `{"top":5,"bottom":5}`,
      `{"top":-1,"bottom":5}`,
      `{"top":0,"bottom":5},{"top":4,"bottom":9}`,
      `{"top":5,"bottom":9},{"top":0,"bottom":5}`,
    ] {
      expect ann.put(path, `{"width":800,"panels":[` + panels + `]}`).status() == 400
    }
  })
}

test "an edition has up to 500 panels, a page has up to 200 editions, and KO isn't ko"
    with scenarios {
  with_server(() => {
    ann = sign_up("ann")
    tower = add_series(ann, "Tower")
    panels = List.filled_by(501, i => {
      json.object().put("top", i * 1000).put("bottom", (i + 1) * 1000).finish()
    })

    too_long = `{"width":800,"panels":[` + panels.join(",") + `]}`
    expect ann.put("{tower}/episodes/1/editions/ko", too_long).status() == 400
    _ = add_edition(ann, tower, "ko", touching_panels(500))
    _ = add_edition(ann, tower, "KO", touching_panels(3))

    for limit in [0, 201] {
      expect ann.get("{tower}/editions?limit={limit}").status() == 400
    }

    page = ann.get("{tower}/editions?limit=200")
    expect page.int_at("editions.size") == 2
    expect page.text_at("editions.0.edition") == "KO" and page.int_at("editions.0.panel_count") == 3
    expect page.text_at("editions.1.edition") == "ko"
      and page.int_at("editions.1.panel_count") == 500
  })
}

test "each edition counts its own readers" with scenarios {
  with_comic((ann, comic, app) => {
    recut = add_edition(ann, comic.series, "ko-recut")
    _ = post_events(app, comic, "r", sitting(0, [0]))
    _ = post_events(app, recut, "r", sitting(now_ms(), [1000]))
    expect get_report(ann, comic) is Report { readers: 1, still_reading: 0, left: 1, .. }
    expect get_report(ann, recut) is Report { readers: 1, still_reading: 1, left: 0, .. }
  })
}

test "an artist compares episodes in the list, as readers come, resume and leave" with scenarios {
  with_server(() => {
    ann = sign_up("ann")
    tower = add_series(ann, "Tower")
    expect ann.get("{tower}/editions").body == `{"editions":[],"next":null}`
    first = add_edition(ann, tower, "ko", touching_panels(3))
    expect ann.get("{tower}/editions").json_at("editions")
      == `[{"episode":1,"edition":"ko","panel_count":3,`
        + `"readers":0,"finished":0,"still_reading":0,"left":0}]`

    (app, _) = add_app(ann, first)
    posts: List<(Str, List<Event>)> = [
      ("a", sitting(0, [0, 1000, 2000])),
      ("b", sitting(0, [0])),
      ("c", [seen(0, 0)]),
      ("d", sitting(now_ms() - 64_000, [0, 1000])),
    ]

    for (reader, sent) in posts { expect post_events(app, first, reader, sent).status() == 204 }
    expect get_listed(ann, first) == [(4, 1, 1, 2)]
    for _ in 0..2 {
      expect post_events(app, first, "b", sitting(86_400_000, [1000, 2000])).status() == 204
      expect get_listed(ann, first) == [(4, 2, 1, 1)]
    }

    _ = add_edition(ann, tower, "en", touching_panels(3))
    second = add_edition(ann, tower, "ko", touching_panels(3), episode: 2)
    expect post_events(app, second, "a", sitting(0, [0])).status() == 204
    expect get_listed(ann, first) == [(0, 0, 0, 0), (4, 2, 1, 1), (1, 0, 0, 1)]
    expect get_listed(ann, first, "?limit=2") == [(0, 0, 0, 0), (4, 2, 1, 1)]
    next = ann.get("{tower}/editions?limit=2").text_at("next")
    expect get_listed(ann, first, "?limit=2&from={next}") == [(1, 0, 0, 1)]

    wait(30m)
    expect get_listed(ann, first) == [(0, 0, 0, 0), (4, 2, 0, 2), (1, 0, 0, 1)]
    expect numbers_in(get_report(ann, first)) == (4, 2, 0, 2)

    before = ann.get("{tower}/editions").body
    kill()
    start([])
    expect ann.get("{tower}/editions").body == before
  })
}

test "an editor's list has no figures, though their own series' does, and others get no list"
    with scenarios {
  with_comic((ann, comic, app) => {
    ed = sign_up("eddie")
    own = publish(ed)
    expect post_events(app, comic, "r", sitting(now_ms(), [0])).status() == 204
    for (caller, status) in [(ed, 404), (app, 401), (anonymous(), 401)] {
      expect caller.get("{comic.series}/editions").status() == status
    }

    _ = add_editor(ann, comic, ed)
    expect ed.get("{comic.series}/editions").body
      == `{"editions":[{"episode":1,"edition":"ko","panel_count":5}],"next":null}`
    expect get_listed(ed, own) == [(0, 0, 0, 0)]
  })
}

test "a list that's made while readers arrive never shows one as having left" with scenarios {
  with_comic((ann, comic, app) => {
    lists = tasks.map(List.filled_by(12, n => n), n => {
      _ = tasks.sleep(1ms * n)
      _ = post_events(app, comic, "r{n}", sitting(now_ms(), [0]))
      get_listed(ann, comic)
    })

    for listed in lists {
      expect listed is [(readers, 0, still_reading, 0)] and readers == still_reading
    }

    expect get_listed(ann, comic) == [(12, 0, 12, 0)]
  })
}

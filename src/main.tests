// These tests find each route by themselves, so they cover any that's added. The scenes of
// particular routes are in src/scenes/.
import server/access_test { Customer }
import server/request_search
import server/scenarios { anonymous, wait }
import server/two_worlds
import ./samples { sitting }
import ./scenes/helpers {
  add_app, add_editor, by_id, get_report, log_in, now_ms, post_events, publish, sign_up,
}

// The scenes in src/scenes/ start here too, since only this file can name `main`.
pub fn with_server(scenario: fn()) { scenarios.run(main, scenario) }

// An artist, with their people and their data. If a test that starts from this can't make a route's
// request work, send that route one here.
fn set_up_customer(name: Str) -> Customer {
  (artist, spare) = (sign_up(name), log_in(name))
  (editor, dismissed) = (sign_up("{name}-editor"), sign_up("{name}-dismissed"))
  comic = publish(artist)
  editor_id = add_editor(artist, comic, editor)
  expect artist.post("{comic.series}/editors", by_id(editor_id)).status() == 200
  (app, _) = add_app(artist, comic)
  expect post_events(app, comic, "{name}-reader", sitting(0, [0, 1000])).status() == 204
  dismissal = "{comic.series}/editors/{add_editor(artist, comic, dismissed)}"
  Customer {
    people: [artist, editor, app],
    leavers: [
      (spare, spare.new_request("POST", "/logout", "")),
      (dismissed, artist.new_request("DELETE", dismissal, "")),
    ],
    refused: [
      (editor, "/series/:series/editors/*"),
      (editor, "/series/:series/keys/*"),
      (editor, "/series/:series/episodes/:episode/editions/:edition/report"),
      (editor, "/series/:series/episodes/:episode/editions/:edition/map"),
    ],
  }
}

// This fails if one customer can see or change another's data (`stet doc ACCESS-TEST`).
test "each route keeps customers apart" with scenarios {
  set_time_limit(5m)

  // An artist may name any member as an editor, including another artist.
  access_test.run(with_server, set_up_customer, [
    :shared_input("POST /series/:series/editors", "name"),
    :shared_input("POST /series/:series/editors", "id"),
  ])
}

// This sends thousands of generated requests, and fails if one breaks a rule in state.stet, causes
// a panic or gets a 500 (`stet doc ACCESS-TEST.searching`).
test "no sequence of requests breaks a rule" (seed: request_search.Seed) with scenarios {
  set_time_limit(5m)
  request_search.run(with_server, seed, set_up_customer)
}

// This runs in two worlds, and Ann starts her series in only one. Then Bo and a guest try every
// route, and the test fails if they're sent anything different (`stet doc HIDDEN-DATA.testing`).
test "nobody else can tell that Ann has a series" with scenarios {
  set_time_limit(10m)
  two_worlds.run(with_server, worlds => {
    (ann, bo) = (sign_up("ann"), sign_up("bo"))
    _ = (publish(ann), publish(bo))
    _ = worlds.secretly(
      owner: ann,
      outsiders: [bo, anonymous()],
      () => ann.post("/series", `{"title":"Secret"}`),
    )
  })
}

// Here the secret is a reading. The outsiders try every id and word of the scene in each part of
// each path, and too many of those exceed the test runner's limits. So these scenes stay small.
test "Ann's editor can't tell whether her comic was read" with scenarios {
  set_time_limit(10m)
  two_worlds.run(with_server, worlds => {
    (ann, editor) = (sign_up("ann"), sign_up("eddie"))
    comic = publish(ann)
    _ = add_editor(ann, comic, editor)
    (app, _) = add_app(ann, comic)
    _ = worlds.secretly(owner: ann, outsiders: [editor], () => {
      post_events(app, comic, "ann", sitting(0, [0]))
    })
  })
}

test "Ann's app can't tell whether her comic was read, even by posting the same events"
    with scenarios {
  set_time_limit(10m)
  two_worlds.run(with_server, worlds => {
    ann = sign_up("ann")
    comic = publish(ann)
    (app, _) = add_app(ann, comic)
    sent = sitting(0, [0])
    _ = worlds.secretly(owner: ann, outsiders: [app], () => post_events(app, comic, "ann", sent))
    _ = get_report(ann, comic)  // This is her last chance to see a difference.

    // A repeat saves nothing, so it's answered sooner. Ids hold the time, so even that out.
    resume_at = Clock.now() + 1s
    expect post_events(app, comic, "ann", sent).status() == 204
    wait(resume_at - Clock.now())
  })
}

test "another artist can't tell whether Ann's comic is being read" with scenarios {
  set_time_limit(10m)
  two_worlds.run(with_server, worlds => {
    (ann, bo) = (sign_up("ann"), sign_up("bo"))
    (comic, _) = (publish(ann), publish(bo))
    (app, _) = add_app(ann, comic)
    sent = sitting(now_ms(), [0])
    _ = worlds.secretly(owner: ann, outsiders: [bo], () => post_events(app, comic, "ann", sent))
  })
}

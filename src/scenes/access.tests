// Scenes of who may do what: editors, apps' keys, and what's kept out of the log.
import json
import server/scenarios { Reply, anonymous, as_user, checkpoint, wait }
import ../main { with_server }
import ../report { Report }
import ../samples { five_panels, seen, sitting }
import ./helpers {
  Comic, add_app, add_edition, add_editor, add_series, by_id, get_map, get_report, post_events,
  publish, sign_up, with_comic,
}

// Joins or logs in, by `route`.
fn enter(route: Str, name: Str) -> Reply {
  anonymous()
    .post(route, json.object().put("name", name).put("password", "a long password").finish())
}

table NamePart | letters: Str {
  latin        | "Bora"
  hangul       | "보라"
  wide         | "ｂｏ"
  at_sign      | "@"
  domain       | "example.com"
  space        | " "
  digits       | "066"
}

test "an editor registers editions of one series, until the artist removes them" with scenarios {
  with_server(() => {
    (ann, ed) = (sign_up("ann"), sign_up("eddie"))
    (comic, other) = (publish(ann), publish(ann))
    strip = json.encode(five_panels())
    expect ed.put("{comic.series}/episodes/2/editions/ko", strip).status() == 404
    expect ann.post("{comic.series}/editors", `{"name":"nobody"}`).status() == 404
    expect ann.post("{comic.series}/editors", `{"name":"ann"}`).status() == 409

    id = ann.post("{comic.series}/editors", `{"name":"eddie"}`).text_at("id")
    expect ann.get("{comic.series}/editors").text_at("editors.0.name") == "eddie"
    expect ed.get("/series").int_at("series.size") == 1
    _ = add_edition(ed, comic.series, "ko", episode: 2)
    expect ed.get("{comic.edition}/report").status() == 403
    expect ed.get(other.edition).status() == 404
    expect ed.post("{comic.series}/editors", `{"name":"ann"}`).status() == 403

    expect ann.delete("{comic.series}/editors/{id}").status() == 204
    expect ed.put("{comic.series}/episodes/3/editions/ko", strip).status() == 404
    expect ed.get("/series").int_at("series.size") == 0
  })
}

test "a member who is named by an address is made an editor by id, and not by name" with scenarios {
  with_server(() => {
    joined = enter("/join", "ann")
    ann = as_user("ann").with_login(joined)
    comic = publish(ann)
    editors = "{comic.series}/editors"
    id = enter("/join", "bora@example.com").text_at("id")
    session = enter("/login", "bora@example.com")
    expect session.text_at("id") == id
    expect ann.post(editors, `{"name":"bora@example.com"}`).status() == 404

    entry = json.object().put("id", id).put("name", "bora@example.com").finish()
    for _ in 0..2 {
      reply = ann.post(editors, by_id(id))
      expect reply.status() == 200 and reply.body == entry
    }

    expect ann.get(editors).json_at("editors") == "[{entry}]"
    bora = as_user("bora").with_login(session)
    recut = add_edition(bora, comic.series, "ko-recut")
    expect bora.get("{recut.edition}/report").status() == 403

    (_, key_id) = add_app(ann, comic)
    strangers: List<Text> = ["", "ann", "bora@example.com", "{id}0", key_id, "key:{key_id}"]
    for stranger in strangers { expect ann.post(editors, by_id(stranger)).status() == 404 }
    own = ann.post(editors, by_id(joined.text_at("id")))
    expect own.status() == 409 and own.text_at("error") == "is_artist"
  })
}

test "whoever can join can be made an editor, whatever their name" (
  parts: [NamePart; 3],
  ending: Text?,
) with scenarios {
  set_time_limit(5m)
  with_comic((ann, comic, _) => {
    joined = enter("/join", parts.map(piece => piece.letters).join("") + (ending else ""))
    if joined.status() == 400 { return }  // Nobody can have that name.

    (id, member) = (joined.text_at("id"), as_user("member").with_login(joined))
    added = ann.post("{comic.series}/editors", by_id(id))
    expect added.status() == 200 and added.text_at("name") == joined.text_at("name")
    _ = add_edition(member, comic.series, "ko-recut")
    expect ann.delete("{comic.series}/editors/{id}").status() == 204
    expect member.get(comic.edition).status() == 404
  })
}

test "an editor is given by id or by name, and not by both or neither" with scenarios {
  with_comic((ann, comic, _) => {
    id = enter("/join", "eddie").text_at("id")
    both = json.object().put("id", id).put("name", "eddie").finish()
    bodies: List<Text> = [`{}`, both, `{"id":null}`, `{"id":null,"name":"eddie"}`]
    for body in bodies {
      expect ann.post("{comic.series}/editors", body).status() == 400
    }

    expect ann.get("{comic.series}/editors").int_at("editors.size") == 0
  })
}

test "an artist makes and revokes keys, and an old session needs the password" with scenarios {
  with_server(() => {
    ann = sign_up("ann")
    comic = publish(ann)
    keys = "{comic.series}/keys"
    (_, id) = add_app(ann, comic)
    expect ann.get(keys).text_at("keys.0.id") == id
    expect sign_up("bo").post(keys, `{"label":"mine"}`).status() == 404
    expect ann.delete("{keys}/{id}").status() == 204
    expect ann.get(keys).int_at("keys.size") == 0

    wait(1h)
    expect ann.post(keys, `{"label":"web"}`).status() == 403
    expect ann.post(keys, `{"label":"web","password":"ann password"}`).status() == 201
  })
}

test "a key only posts events, for its own series, until it's revoked" with scenarios {
  with_server(() => {
    ann = sign_up("ann")
    (comic, other) = (publish(ann), publish(ann))
    (app, key_id) = add_app(ann, comic)
    expect post_events(app, comic, "r", [seen(0, 0)]).status() == 204
    expect post_events(app, other, "r", [seen(0, 0)]).status() == 404
    expect post_events(anonymous(), comic, "r", [seen(0, 0)]).status() == 401
    expect post_events(ann, comic, "r", [seen(0, 0)]).status() == 401
    expect app.get("{comic.edition}/report").status() == 401

    unregistered = Comic { ..comic, edition: "{comic.series}/episodes/9/editions/ko" }
    expect post_events(app, unregistered, "r", [seen(0, 0)]).status() == 404

    expect ann.delete("{comic.series}/keys/{key_id}").status() == 204
    expect post_events(app, comic, "r", [seen(1, 0)]).status() == 401
  })
}

test "a removed editor's editions stay, and so do the events from a revoked key" with scenarios {
  with_server(() => {
    (ann, ed) = (sign_up("ann"), sign_up("eddie"))
    comic = publish(ann)
    (editor_id, (app, key_id)) = (add_editor(ann, comic, ed), add_app(ann, comic))
    recut = add_edition(ed, comic.series, "ko-recut")
    expect post_events(app, recut, "r", sitting(0, [6000])).status() == 204

    expect ann.delete("{comic.series}/editors/{editor_id}").status() == 204
    expect ann.delete("{comic.series}/keys/{key_id}").status() == 204
    expect get_report(ann, recut) is Report { readers: 1, finished: 1, active_ms: 2000, .. }
  })
}

test "the map refuses others just as the report does" with scenarios {
  with_comic((ann, comic, app) => {
    (ed, bo) = (sign_up("eddie"), sign_up("bo"))
    _ = (add_editor(ann, comic, ed), publish(bo))
    for (caller, suffix, status) in [
      (ed, "", 403),
      (ed, "-unregistered", 403),
      (bo, "", 404),
      (app, "", 401),
      (anonymous(), "", 401),
      (ann, "-unregistered", 404),
    ] {
      refusal = caller.get("{comic.edition}{suffix}/map")
      expect refusal.status() == status
      expect refusal.body == caller.get("{comic.edition}{suffix}/report").body
    }
  })
}

test "the log says which editor or key was removed, and keeps an edition's name to itself"
    with scenarios {
  with_server(() => {
    (ann, ed) = (sign_up("ann"), sign_up("eddie"))
    comic = publish(ann)
    (editor_id, (_, key_id)) = (add_editor(ann, comic, ed), add_app(ann, comic))
    since = checkpoint()
    _ = add_edition(ann, comic.series, "min-ji-dies", episode: 2)
    expect ann.delete("{comic.series}/editors/{editor_id}").status() == 204
    expect ann.delete("{comic.series}/keys/{key_id}").status() == 204

    logged = ["min-ji-dies", editor_id, key_id].map(text => since.was_logged(text))
    expect logged == [false, true, true]
  })
}

test "no words that a caller chose, and no secret, reach the log or the metrics" with scenarios {
  with_server(() => {
    since = checkpoint()
    ann = sign_up("ann-the-artist")
    comic = add_edition(ann, add_series(ann, "unannounced-sequel"), "she-dies")
    _ = add_editor(ann, comic, sign_up("eddie-the-editor"))
    key = ann.post("{comic.series}/keys", `{"label":"partner-portal"}`).text_at("key")
    app = as_user("app").with_header("authorization", "Bearer {key}")
    expect post_events(app, comic, "a-pseudonym", sitting(0, [0])).status() == 204
    expect get_report(ann, comic).readers == 1
    expect get_map(ann, comic).says("unannounced-sequel")

    marked: List<(Str, Str)> = [
      ("a member's name or password", "ann-the-artist"),
      ("a member's name or password", "eddie-the-editor"),
      ("a series' title", "unannounced-sequel"),
      ("an edition's name", "she-dies"),
      ("a key's label", "partner-portal"),
      ("a key", key),
      ("a reader", "a-pseudonym"),
    ]

    since.check_places_reached(marked, """
      a member's name or password: nowhere
      a series' title: nowhere
      an edition's name: nowhere
      a key's label: nowhere
      a key: nowhere
      a reader: nowhere
      """)
  })
}

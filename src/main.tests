// These tests run the real server on a simulated network, disk and clock.
import server/access_test { Customer }
import server/request_search
import server/scenarios { Reply, TestClient, anonymous, as_user, day, kill, start, wait }
import server/two_worlds

fn with_server(scenario: fn()) { scenarios.run(main, scenario) }

fn sign_up(name: Str) -> TestClient {
  as_user(name).with_login(anonymous().post("/join", "name={name}&password={name}+password", :form))
}

fn log_in(name: Str) -> TestClient {
  as_user(name)
    .with_login(anonymous().post("/login", "name={name}&password={name}+password", :form))
}

test "a member starts a series, which needs a title" with scenarios {
  with_server(() => {
    ann = sign_up("ann")
    expect ann.post("/series", `{"title":"달의 탑"}`).text_at("title") == "달의 탑"
    expect ann.post("/series", `{"title":""}`).status() == 400
    expect ann.get("/series").int_at("series.size") == 1
    expect anonymous().post("/series", `{"title":"Tower"}`).status() == 401
  })
}

// The next three tests find each route by themselves. If one can't make a request work, send that
// route one here.
fn set_up_customer(name: Str) -> Customer {
  (owner, spare) = (sign_up(name), log_in(name))
  Customer { people: [owner], leavers: [(spare, spare.new_request("POST", "/logout", ""))] }
}

// This fails if one customer can see or change another's data (`stet doc ACCESS-TEST`).
test "each route keeps customers apart" with scenarios {
  set_time_limit(5m)
  access_test.run(with_server, set_up_customer)
}

// This sends thousands of generated requests, and fails if one breaks a rule in state.stet, causes
// a panic or gets a 500 (`stet doc ACCESS-TEST.searching`).
test "no sequence of requests breaks a rule" (seed: request_search.Seed) with scenarios {
  request_search.run(with_server, seed, set_up_customer)
}

// This runs in two worlds, and Ann starts her series in only one. Then Bo and a guest try every
// route, and the test fails if they're sent anything different (`stet doc HIDDEN-DATA.testing`).
test "nobody else can tell that Ann has a series" with scenarios {
  two_worlds.run(with_server, worlds => {
    (ann, bo) = (set_up_customer("ann").people[0], set_up_customer("bo").people[0])
    _ = worlds.secretly(
      owner: ann,
      outsiders: [bo, anonymous()],
      () => ann.post("/series", `{"title":"Secret"}`),
    )
  })
}

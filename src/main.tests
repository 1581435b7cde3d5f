// These tests run the real server on a simulated network, disk and clock.
import server/access_test { Customer }
import server/request_search
import server/scenarios { Reply, TestClient, anonymous, as_user, day, kill, start, wait }

fn with_server(scenario: fn()) { scenarios.run(main, scenario) }

fn sign_up(name: Str) -> TestClient {
  as_user(name).with_login(anonymous().post("/join", "name={name}&password={name}+password", :form))
}

fn log_in(name: Str) -> TestClient {
  as_user(name)
    .with_login(anonymous().post("/login", "name={name}&password={name}+password", :form))
}

const two_teams = `{"name":"Old Market","teams":["red","blue"],"selling_days":2}`

test "a district is set up with defaults, and a bad setup is refused" with scenarios {
  with_server(() => {
    sue = sign_up("sue")
    made = sue.post("/districts", `{"name":"Old Market","teams":["red"]}`)
    expect made.status() == 201
    expect made.int_at("setup.selling_days") == 10 and made.int_at("setup.stall_hours") == 8

    for bad in [
      `{"name":" ","teams":["red"]}`,
      `{"name":"a","teams":[]}`,
      `{"name":"a","teams":["red","red"]}`,
      `{"name":"a","teams":["Red/Blue"]}`,
      `{"name":"a","teams":["red"],"selling_days":0}`,
    ] {
      expect sue.post("/districts", bad).status() == 400
    }

    expect anonymous().post("/districts", two_teams).status() == 401
  })
}

// Returns the new district's path.
fn add_district(supervisor: TestClient) -> Text {
  "/districts/{supervisor.post("/districts", two_teams).text_at("id")}"
}

test "a district outlasts a crash, and only its supervisor sees or deletes it" with scenarios {
  with_server(() => {
    (sue, bo) = (sign_up("sue"), sign_up("bo"))
    path = add_district(sue)
    kill()
    start([])
    expect sue.get(path).text_at("setup.name") == "Old Market"
    expect sue.get("/districts").int_at("districts.size") == 1
    expect bo.get("/districts").int_at("districts.size") == 0
    expect bo.get(path).status() == 404 and bo.delete(path).status() == 404
    expect sue.delete(path).status() == 204
    expect sue.get(path).status() == 404
  })
}

fn set_up_customer(name: Str) -> Customer {
  (owner, spare) = (sign_up(name), log_in(name))
  _ = owner.post("/districts", two_teams.replace("Old", name))
  Customer { people: [owner], leavers: [(spare, spare.new_request("POST", "/logout", ""))] }
}

// This finds every route by itself, and fails if one district's people can see or change another's.
test "each route keeps districts apart" with scenarios {
  set_time_limit(5m)
  access_test.run(with_server, set_up_customer)
}

// This sends thousands of generated requests, and fails if one breaks a rule in state.stet, causes
// a panic or gets a 500.
test "no sequence of requests breaks a rule" (seed: request_search.Seed) with scenarios {
  request_search.run(with_server, seed, set_up_customer)
}

test "an old session needs the password to delete the account" with scenarios {
  with_server(() => {
    ann = sign_up("ann")
    wait(day)
    expect ann.delete("/me").status() == 403
    expect ann.call("DELETE", "/me", `{"password":"ann password"}`).status() == 204
  })
}

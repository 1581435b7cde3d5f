// These scenes try every route, for one district's reach into another, a broken rule or a secret
// that's given away. Each feature's own scenes are in scenes/.
import json
import server/access_test { Customer }
import server/request_search
import server/scenarios { anonymous }
import server/two_worlds
import ./fixtures
import ./scenes/helpers {
  Game, Stage, add_district, applicant, ask, commuters, hand_over, log_in, plan_of, play_days,
  recruit, seat, set_list, sign_up, start_game, station, station_plan, two_teams, what_if,
  with_server,
}

fn set_up_customer(name: Str) -> Customer {
  supervisor = sign_up(name)
  setup = two_teams.replace("Old", name).replace(`"blue"`, `"blue",` + json.quote(name))
  path = add_district(supervisor, setup)
  _ = supervisor.put("{path}/town", commuters(name, 3))
  promoter = recruit(supervisor, path, "{name}-red", "red")
  leaver = recruit(supervisor, path, "{name}-blue", "blue")
  _ = set_list(supervisor, path, ["{name}-red", "{name}-late"])
  _ = supervisor.post("{path}/start", "")
  _ = promoter.put("{path}/teams/red/plan", station_plan.replace("Station", "{name} Park"))
  play_days(supervisor, path, 1, 1)

  // The finished game is handed to the supervisor.
  over = add_district(promoter, setup)
  _ = ask(supervisor, over)
  expect hand_over(promoter, over, name).status() == 204
  _ = supervisor.put("{over}/town", commuters(name, 1))
  _ = supervisor.post("{over}/start", "")
  play_days(supervisor, over, 1, 5)
  early = fixtures.stand("red", "Station", 480, 540, 5)
  changes = what_if([("red", 1, [early, early]), ("blue", 2, [early])])
  expect supervisor.post("{over}/replays", changes).status() == 200

  // The supervisor plays elsewhere, so that GET /teams has something of theirs to show.
  elsewhere = add_district(promoter, setup)
  _ = ask(supervisor, elsewhere)
  expect seat(promoter, elsewhere, name, name).status() == 200

  spare = log_in(name)
  Customer {
    // Only the last of these supervises nothing, and so can delete their account.
    people: [supervisor, promoter, recruit(promoter, elsewhere, "{name}-new", "red")],
    leavers: [
      (spare, spare.new_request("POST", "/logout", "")),
      (leaver, supervisor.new_request("DELETE", "{path}/promoters/{name}-blue", "")),
    ],
  }
}

// This finds every route by itself, and fails if one district's people can see or change another's.
test "each route keeps districts apart" with scenarios {
  set_time_limit(5m)

  // A district's id is what its supervisor hands out, so whoever has it may ask to join.
  access_test.run(with_server, set_up_customer, [
    :shared_input("POST /districts/:id/promoters", "id"),
    :outlives_removal("POST /districts/:id/promoters"),
  ])
}

// This sends thousands of generated requests, and fails if one breaks a rule in state_rules.stet,
// causes a panic or gets a 500.
test "no sequence of requests breaks a rule" (seed: request_search.Seed) with scenarios {
  set_time_limit(120s)

  // A replay never saves, so the search needn't wait for one that does.
  request_search.run(with_server, seed, set_up_customer, except: ["POST /districts/:id/replays"])
}

// This runs in two worlds, and Ann makes her plan in only one. Then Bo and a guest try every route,
// and the test fails if they're sent anything different.
test "a rival can't tell that a team has made a plan" with scenarios {
  set_time_limit(5m)
  two_worlds.run(with_server, worlds => {
    Game { path, ann, bo, .. } = start_game(station(residents: 1))
    _ = worlds.secretly(
      owner: ann,
      outsiders: [bo, anonymous()],
      () => ann.put("{path}/teams/red/plan", station_plan),
    )

    _ = bo.post("{path}/days/1", "")
    _ = bo.post("{path}/replays", `{}`)
  })
}

test "a promoter can't tell who else has an account, or plays in another district" with scenarios {
  set_time_limit(5m)

  // Signing up has to say that a name is taken.
  two_worlds.run(with_server, except: ["POST /join"], worlds => {
    sue = sign_up("sue")
    (path, other) = (add_district(sue), add_district(sue))
    ann = recruit(sue, path, "ann", "red")
    _ = worlds.secretly(owner: sue, outsiders: [ann], () => {
      _ = applicant(other, "cy")
      seat(sue, other, "cy", "red")
    })

    // The test can't make up these requests for itself.
    _ = ann.put("{other}/town", commuters("Lee", 1))
    _ = ann.put("{other}/teams/red/plan", `{"stalls":[]}`)
    for step in ["start", "days/1"] { _ = ann.post("{other}/{step}", "") }
    _ = ann.post("{other}/replays", `{}`)
    for district in [path, other] { _ = hand_over(ann, district, "cy") }
  })
}

test "nobody but the supervisor can tell who else is on the class list" with scenarios {
  set_time_limit(5m)
  two_worlds.run(with_server, worlds => {
    Game { path, sue, ann, .. } = start_game(station(residents: 1))
    cy = applicant(path, "cy")
    _ = worlds.secretly_either(
      owner: sue,
      outsiders: [ann, cy],
      () => set_list(sue, path, ["cy", "dee"]),
      () => set_list(sue, path, ["eli", "CY", "bo"]),
    )

    _ = ann.put("{path}/teams/red/plan", station_plan)
    for outsider in [ann, cy] {
      _ = outsider.post("{path}/days/1", "")
      _ = outsider.post("{path}/replays", `{}`)
    }
  })
}

// The town is small, since each pair of the scene's words is tried in each route. report.tests
// plays a larger one.
test "after a whole game, a rival can't tell which of two plans a team played" with scenarios {
  set_time_limit(10m)
  two_worlds.run(with_server, worlds => {
    Game { path, sue, ann, bo } = start_game(Stage {
      setup: `{"name":"Old Market","teams":["red","blue"],"selling_days":2,"stall_hours":20}`,
      town: json.encode(fixtures.mirrored_town(1)),
    })

    expect bo.put("{path}/teams/blue/plan", plan_of(fixtures.blue_plan)).status() == 200
    _ = worlds.secretly_either(
      owner: ann,
      outsiders: [bo],
      () => ann.put("{path}/teams/red/plan", plan_of(fixtures.red_plan)),
      () => ann.put("{path}/teams/red/plan", plan_of(fixtures.mirrored_plan)),
    )

    play_days(sue, path, 1, 5)
    expect bo.get("{path}/teams/blue/days/2").int_at("tally.ever_signed_up") > 0
    expect bo.get("{path}/scores").text_at("teams.0.team") == "red"
    expect bo.post("{path}/replays", `{}`).status() == 403
  })
}

test "a promoter can't tell what the residents are like, or who their friends are" with scenarios {
  set_time_limit(5m)
  two_worlds.run(with_server, worlds => {
    sue = sign_up("sue")
    path = add_district(sue)
    ann = recruit(sue, path, "ann", "red")
    one = commuters("Lee", 3)
    other = one
      .replace(`["Lee 1","Lee 2"]`, `["Lee 0","Lee 2"]`)
      .replace("08:10", "08:45")
      .replace("calls", "data")
    _ = worlds.secretly_either(
      owner: sue,
      outsiders: [ann],
      () => sue.put("{path}/town", one),
      () => sue.put("{path}/town", other),
    )

    _ = sue.post("{path}/start", "")
    _ = ann.put("{path}/teams/red/plan", station_plan)
    _ = ann.post("{path}/days/1", "")
    _ = ann.post("{path}/replays", `{}`)
    _ = hand_over(ann, path, "ann")

    // She would rightly learn about anyone who passed her stall.
    _ = ann.put("{path}/teams/red/plan", station_plan.replace("Station", "Lee Park"))
    play_days(sue, path, 1, 1)
  })
}

// These tests run the real server on a simulated network, disk and clock.
import json
import tasks
import server/access_test { Customer }
import server/request_search
import server/scenarios { TestClient, anonymous, kill, power_loss, start, stored_rows, wait }
import server/two_worlds
import ./fixtures
import ./street { Stand }
import ./scenes/helpers {
  Game, Stage, add_district, applicant, ask, bad_field, commuters, hand_over, log_in, old_market,
  places, plan_of, play_days, recruit, refusal, replay_of, seat, set_list, sign_up, start_district,
  start_game, station, station_plan, steps, supervises, try_list, two_teams, what_if,
  with_repeat_key, with_server,
}

test "a replay has luck of its own, is the same each time, and saves nothing" with scenarios {
  with_server(() => {
    sue = sign_up("sue")
    path = start_district(sue, old_market, [steps], days_played: 13)
    tables = ["districts", "towns", "plans", "markets", "reports"]
    saved = tables[..].map(table => stored_rows(table))

    first = replay_of(sue, path, `{}`)
    (red, blue) = (first[0], first[1])
    expect red.team == "red" and red.actual == sue.get("{path}/scores").int_at("teams.0.score")
    expect red.scores.size == 20 and red.scores.min() != red.scores.max()
    expect 20 <= red.median <= 25 and red.firsts == 20
    expect blue.team == "blue" and blue.scores == List.filled(20, 0) and blue.firsts == 0
    expect replay_of(sue, path, `{"runs":5}`)[0].scores == red.scores[..5]
    expect replay_of(sue, path, `{"dice":1}`)[0].scores != red.scores
    _ = replay_of(sue, path, what_if([("blue", 1, [steps])]))

    kill()
    start([])
    expect replay_of(sue, path, `{"runs":20,"dice":0,"changes":[]}`) == first
    expect tables[..].map(table => stored_rows(table)) == saved
  })
}

test "a replay's changes replace the real stalls, in whatever order they're listed" with scenarios {
  with_server(() => {
    sue = sign_up("sue")
    path = start_district(sue, old_market, [steps], days_played: 13)
    shared = replay_of(sue, path, what_if([("blue", 1, [steps])]))
    expect shared.all(team => 7 <= team.median <= 15) and shared[1].actual == 0

    idle = replay_of(sue, path, what_if([("red", 1, [])]))
    expect idle.all(team => team.scores == List.filled(20, 0) and team.firsts == 20)

    late = replay_of(sue, path, what_if([("red", 3, [steps]), ("red", 1, [])]))
    expect late == replay_of(sue, path, what_if([("red", 1, []), ("red", 3, [steps])]))
    expect late[0].median > 0

    brief = replay_of(sue, path, what_if([("red", 2, [])]))[0]
    expect 2 <= brief.median <= 7

    // In this district red really stops after a day. It has other hidden dice, too.
    other = start_district(sue, old_market, [steps], days_played: 1)
    expect sue.put("{other}/teams/red/plan", plan_of([])).status() == 200
    play_days(sue, other, 2, 13)
    expect replay_of(sue, other, `{}`)[0].scores == brief.scores
  })
}

test "a replay is for the supervisor of a finished game, and has to fit it" with scenarios {
  with_server(() => {
    sue = sign_up("sue")
    path = start_district(sue, old_market, [steps], days_played: 12)
    (ann, cy) = (recruit(sue, path, "ann", "red"), sign_up("cy"))
    for early in [path, add_district(sue)] {
      expect refusal(sue.post("{early}/replays", `{}`)) == "409 not_finished"
    }

    play_days(sue, path, 13, 13)
    on_steps = what_if([("red", 1, [steps])])
    for (body, field) in [
      (`{"runs":0}`, "runs"),
      (`{"runs":31}`, "runs"),
      (`{"dice":-1}`, "dice"),
      (`{"dice":1000001}`, "dice"),
      (what_if([("red", 11, [])]), "changes[0].from_day"),
      (what_if([("green", 1, [])]), "changes[0].team"),
      (what_if([("red", 2, []), ("red", 2, [])]), "changes[1].from_day"),
      (on_steps.replace("Campus Steps", "Nowhere"), "changes[0].stalls[0].corner"),
      (on_steps.replace("11:30", "25:00"), "changes[0].stalls[0].closes"),
    ] {
      expect bad_field(sue.post("{path}/replays", body)) == field
    }

    expect refusal(sue.post("{path}/replays", on_steps.replace("11:30", "17:01")))
      == "400 too_many_hours"

    most = what_if(List.filled_by(20, i => (["red", "blue"][i % 2], i / 2 + 1, List<Stand>())))
    one_more = most.replace(`"changes":[`, `"changes":[{"team":"red","from_day":1,"stalls":[]},`)
    expect sue.post("{path}/replays", most).status() == 200
    expect bad_field(sue.post("{path}/replays", one_more)) == "changes"

    for body in [`{}`, what_if([("green", 1, [])])] {
      statuses = [ann, cy, anonymous()].map(caller => caller.post("{path}/replays", body).status())
      expect statuses == [403, 404, 401]
    }
  })
}

// Returns a game in which both teams have had stalls for three days, with Sam and Tom, who are
// waiting in it.
fn game_to_hand_over() -> (Game, TestClient, TestClient) {
  game = start_game(old_market, [steps, Stand { ..steps, team: "blue" }], days_played: 3)
  (sam, tom) = (applicant(game.path, "sam"), applicant(game.path, "tom"))
  (game, sam, tom)
}

const first_places: List<Text> = ["ann:red", "bo:blue", "sam", "tom"]

// All that a supervisor can read of a game after its third day.
fn game_as_read(supervisor: TestClient, path: Str) -> List<Text> {
  of_teams = ["red", "blue"].flat_map(team => {
    ["plan", "days", "days/1", "days/2", "days/3", "debrief"].map(part => "/teams/{team}/{part}")
  })

  (of_teams + ["", "/town", "/corners", "/scores"]).map(part => {
    reply = supervisor.get("{path}{part}")
    expect reply.status() == 200
    copy reply.body
  })
}

test "a handover gives the successor the game as it stood, and outlasts a crash" with scenarios {
  with_server(() => {
    (Game { path, sue, .. }, sam, _) = game_to_hand_over()
    (game, markets) = (game_as_read(sue, path), stored_rows("markets"))
    wait(16h + 30m)  // A night that was set afresh now would be a day later.
    expect hand_over(sue, path, "Sam").status() == 204

    for _ in 0..2 {
      expect supervises(sam, path) and not supervises(sue, path)
      expect sam.get("/teams").int_at("teams.size") == 0
      expect places(sam, path) == ["ann:red", "bo:blue", "tom"]
      expect game_as_read(sam, path) == game and stored_rows("markets") == markets
      power_loss()
      start([])
    }

    wait(1h)
    expect sam.get(path).int_at("days_played") == 4
  })
}

test "after a handover, only the successor runs the district" with scenarios {
  with_server(() => {
    (Game { path, sue, .. }, sam, _) = game_to_hand_over()
    expect hand_over(sue, path, "Sam").status() == 204
    expect seat(sam, path, "tom", "blue").status() == 200
    play_days(sam, path, 4, 4)
    expect refusal(ask(sam, path)) == "409 is_supervisor"
    for reply in [sue.get(path), sue.post("{path}/days/5", ""), hand_over(sue, path, "tom")] {
      expect reply.status() == 404
    }
  })
}

test "only the supervisor hands a district over, and only to someone who has asked" with scenarios {
  with_server(() => {
    (Game { path, sue, ann, .. }, sam, _) = game_to_hand_over()
    eve = sign_up("eve")
    _ = applicant(add_district(sue), "cy")
    no_account = hand_over(sue, path, "zed")
    for name in ["eve", "sue", "cy", "", "z".repeat(60_000)] {
      refused = hand_over(sue, path, name)
      expect refused.status() == 404 and refused.body == no_account.body
    }

    expect no_account.status() == 404 and sue.put("{path}/supervisor", `{}`).status() == 400
    for name in ["sam", "ann", "zed"] {
      statuses = [ann, sam, eve, anonymous()].map(caller => hand_over(caller, path, name).status())
      expect statuses == [403, 404, 404, 401]
    }

    expect supervises(sue, path) and places(sue, path) == first_places
  })
}

test "a promoter can't take a district over until they've left their team" with scenarios {
  with_server(() => {
    (Game { path, sue, ann, .. }, _, _) = game_to_hand_over()
    expect refusal(hand_over(sue, path, "ann")) == "409 successor_on_team"
    expect ann.get("{path}/teams/blue/plan").status() == 403 and places(sue, path) == first_places

    expect ann.delete("{path}/promoters/ann").status() == 204 and ask(ann, path).status() == 204
    expect hand_over(sue, path, "ann").status() == 204
    expect places(ann, path) == ["bo:blue", "sam", "tom"]
  })
}

test "a district that's handed over counts toward its successor's 20" with scenarios {
  with_server(() => {
    (Game { path, sue, .. }, sam, _) = game_to_hand_over()
    for _ in 0..19 { _ = add_district(sue) }
    his = List.filled_by(20, _ => add_district(sam))
    expect refusal(hand_over(sue, path, "sam")) == "409 successor_full"
    expect places(sue, path) == first_places

    expect sam.delete(his[0]).status() == 204 and hand_over(sue, path, "sam").status() == 204
    expect [sue, sam].map(member => member.post("/districts", two_teams).status()) == [201, 409]
  })
}

test "a class list stays through a handover, and applies to the former supervisor" with scenarios {
  with_server(() => {
    (Game { path, sue, .. }, sam, _) = game_to_hand_over()
    _ = set_list(sue, path, ["sam", "tom"])
    expect hand_over(sue, path, "sam").status() == 204
    expect sam.get("{path}/class-list").body == `{"names":["sam","tom"]}`
    expect try_list(sue, path) == [404, 404, 404] and refusal(ask(sue, path)) == "403 not_listed"

    expect sam.delete("{path}/class-list").status() == 204 and ask(sue, path).status() == 204
    expect hand_over(sam, path, "sue").status() == 204
    expect supervises(sue, path) and not supervises(sam, path)
  })
}

test "a successor's name matches as it does at login" with scenarios {
  with_server(() => {
    sue = sign_up("sue")
    for (account, typed) in [("Zoë", "ZOE\u{308}"), ("ann@example.com", " Ann@Example.com ")] {
      path = add_district(sue)
      successor = applicant(path, account.percent_encode())
      expect hand_over(sue, path, typed).status() == 204 and supervises(successor, path)
    }
  })
}

test "a district can be handed over before it has a town, and after its game" with scenarios {
  with_server(() => {
    sue = sign_up("sue")
    (bare, over) = (add_district(sue), start_district(sue, old_market, [steps], days_played: 13))
    sam = applicant(bare, "sam")
    expect hand_over(sue, bare, "sam").status() == 204
    expect sam.put("{bare}/town", commuters("Lee")).status() == 204
    expect sam.post("{bare}/start", "").text_at("status") == "playing"

    hers = replay_of(sue, over, `{}`)
    expect ask(sam, over).status() == 204 and hand_over(sue, over, "sam").status() == 204
    expect replay_of(sam, over, `{}`) == hers and sue.post("{over}/replays", `{}`).status() == 404
  })
}

test "when two handovers are sent at once, only one is made" with scenarios {
  with_server(() => {
    (Game { path, sue, .. }, sam, tom) = game_to_hand_over()
    (names, successors) = (["sam", "tom"], [sam, tom])
    statuses =
      simulate(only: [], () => tasks.map_index(2, i => hand_over(sue, path, names[i]).status()))
    expect statuses.sorted() == [204, 404]

    won = if statuses[0] == 204 { 0 } else { 1 }
    expect [sue, sam, tom].map(member => supervises(member, path)) == [false, won == 0, won == 1]
    expect places(successors[won], path) == first_places.filter(place => place != names[won])
  })
}

test "two districts that are handed over at once can't both be a successor's 20th" with scenarios {
  with_server(() => {
    (sam, givers) = (sign_up("sam"), [sign_up("sue"), sign_up("tom")])
    paths = givers.map(giver => add_district(giver))
    for path in paths { _ = ask(sam, path) }
    for _ in 0..19 { _ = add_district(sam) }
    replies =
      simulate(only: [], () => tasks.map_index(2, i => hand_over(givers[i], paths[i], "sam")))
    refused = replies.filter(reply => reply.status() != 204)
    expect refused.map(refusal) == ["409 successor_full"]
    expect sam.get("/districts").int_at("districts.size") == 20
  })
}

test "a handover that's repeated with its idempotency key is made once" with scenarios {
  with_server(() => {
    sue = sign_up("sue")
    path = add_district(sue)
    (sam, keyed) = (applicant(path, "sam"), with_repeat_key(sue, "on-leave"))
    for _ in 0..2 { expect hand_over(keyed, path, "sam").status() == 204 }

    _ = (ask(sue, path), hand_over(sam, path, "sue"), ask(sam, path))
    expect hand_over(keyed, path, "sam").status() == 204
    expect supervises(sue, path) and places(sue, path) == ["sam"]
  })
}

fn set_up_customer(name: Str) -> Customer {
  supervisor = sign_up(name)
  setup = two_teams.replace("Old", name).replace(`"blue"`, `"blue",` + json.quote(name))
  path = add_district(supervisor, setup)
  _ = supervisor.put("{path}/town", commuters(name, 3))
  promoter = recruit(supervisor, path, "{name}-red", "red")
  leaver = recruit(supervisor, path, "{name}-blue", "blue")
  _ = set_list(supervisor, path, ["{name}-red", "{name}-late"])
  _ = supervisor.post("{path}/start", "")
  _ = promoter.put("{path}/teams/red/plan", station_plan.replace("Station", "{name} Park"))
  play_days(supervisor, path, 1, 1)

  // The finished game is handed to the supervisor.
  over = add_district(promoter, setup)
  _ = ask(supervisor, over)
  expect hand_over(promoter, over, name).status() == 204
  _ = supervisor.put("{over}/town", commuters(name, 1))
  _ = supervisor.post("{over}/start", "")
  play_days(supervisor, over, 1, 5)
  early = fixtures.stand("red", "Station", 480, 540, 5)
  changes = what_if([("red", 1, [early, early]), ("blue", 2, [early])])
  expect supervisor.post("{over}/replays", changes).status() == 200

  // The supervisor plays elsewhere, so that GET /teams has something of theirs to show.
  elsewhere = add_district(promoter, setup)
  _ = ask(supervisor, elsewhere)
  expect seat(promoter, elsewhere, name, name).status() == 200

  spare = log_in(name)
  Customer {
    // Only the last of these supervises nothing, and so can delete their account.
    people: [supervisor, promoter, recruit(promoter, elsewhere, "{name}-new", "red")],
    leavers: [
      (spare, spare.new_request("POST", "/logout", "")),
      (leaver, supervisor.new_request("DELETE", "{path}/promoters/{name}-blue", "")),
    ],
  }
}

// This finds every route by itself, and fails if one district's people can see or change another's.
test "each route keeps districts apart" with scenarios {
  set_time_limit(5m)

  // A district's id is what its supervisor hands out, so whoever has it may ask to join.
  access_test.run(with_server, set_up_customer, [
    :shared_input("POST /districts/:id/promoters", "id"),
    :outlives_removal("POST /districts/:id/promoters"),
  ])
}

// This sends thousands of generated requests, and fails if one breaks a rule in state.stet, causes
// a panic or gets a 500.
test "no sequence of requests breaks a rule" (seed: request_search.Seed) with scenarios {
  set_time_limit(120s)

  // A replay never saves, so the search needn't wait for one that does.
  request_search.run(with_server, seed, set_up_customer, except: ["POST /districts/:id/replays"])
}

// This runs in two worlds, and Ann makes her plan in only one. Then Bo and a guest try every route,
// and the test fails if they're sent anything different.
test "a rival can't tell that a team has made a plan" with scenarios {
  set_time_limit(5m)
  two_worlds.run(with_server, worlds => {
    Game { path, ann, bo, .. } = start_game(station(residents: 1))
    _ = worlds.secretly(
      owner: ann,
      outsiders: [bo, anonymous()],
      () => ann.put("{path}/teams/red/plan", station_plan),
    )

    _ = bo.post("{path}/days/1", "")
    _ = bo.post("{path}/replays", `{}`)
  })
}

test "a promoter can't tell who else has an account, or plays in another district" with scenarios {
  set_time_limit(5m)

  // Signing up has to say that a name is taken.
  two_worlds.run(with_server, except: ["POST /join"], worlds => {
    sue = sign_up("sue")
    (path, other) = (add_district(sue), add_district(sue))
    ann = recruit(sue, path, "ann", "red")
    _ = worlds.secretly(owner: sue, outsiders: [ann], () => {
      _ = applicant(other, "cy")
      seat(sue, other, "cy", "red")
    })

    // The test can't make up these requests for itself.
    _ = ann.put("{other}/town", commuters("Lee", 1))
    _ = ann.put("{other}/teams/red/plan", `{"stalls":[]}`)
    for step in ["start", "days/1"] { _ = ann.post("{other}/{step}", "") }
    _ = ann.post("{other}/replays", `{}`)
    for district in [path, other] { _ = hand_over(ann, district, "cy") }
  })
}

test "nobody but the supervisor can tell who else is on the class list" with scenarios {
  set_time_limit(5m)
  two_worlds.run(with_server, worlds => {
    Game { path, sue, ann, .. } = start_game(station(residents: 1))
    cy = applicant(path, "cy")
    _ = worlds.secretly_either(
      owner: sue,
      outsiders: [ann, cy],
      () => set_list(sue, path, ["cy", "dee"]),
      () => set_list(sue, path, ["eli", "CY", "bo"]),
    )

    _ = ann.put("{path}/teams/red/plan", station_plan)
    for outsider in [ann, cy] {
      _ = outsider.post("{path}/days/1", "")
      _ = outsider.post("{path}/replays", `{}`)
    }
  })
}

// The town is small, since each pair of the scene's words is tried in each route. report.tests
// plays a larger one.
test "after a whole game, a rival can't tell which of two plans a team played" with scenarios {
  set_time_limit(10m)
  two_worlds.run(with_server, worlds => {
    Game { path, sue, ann, bo } = start_game(Stage {
      setup: `{"name":"Old Market","teams":["red","blue"],"selling_days":2,"stall_hours":20}`,
      town: json.encode(fixtures.mirrored_town(1)),
    })

    expect bo.put("{path}/teams/blue/plan", plan_of(fixtures.blue_plan)).status() == 200
    _ = worlds.secretly_either(
      owner: ann,
      outsiders: [bo],
      () => ann.put("{path}/teams/red/plan", plan_of(fixtures.red_plan)),
      () => ann.put("{path}/teams/red/plan", plan_of(fixtures.mirrored_plan)),
    )

    play_days(sue, path, 1, 5)
    expect bo.get("{path}/teams/blue/days/2").int_at("tally.ever_signed_up") > 0
    expect bo.get("{path}/scores").text_at("teams.0.team") == "red"
    expect bo.post("{path}/replays", `{}`).status() == 403
  })
}

test "a promoter can't tell what the residents are like, or who their friends are" with scenarios {
  set_time_limit(5m)
  two_worlds.run(with_server, worlds => {
    sue = sign_up("sue")
    path = add_district(sue)
    ann = recruit(sue, path, "ann", "red")
    one = commuters("Lee", 3)
    other = one
      .replace(`["Lee 1","Lee 2"]`, `["Lee 0","Lee 2"]`)
      .replace("08:10", "08:45")
      .replace("calls", "data")
    _ = worlds.secretly_either(
      owner: sue,
      outsiders: [ann],
      () => sue.put("{path}/town", one),
      () => sue.put("{path}/town", other),
    )

    _ = sue.post("{path}/start", "")
    _ = ann.put("{path}/teams/red/plan", station_plan)
    _ = ann.post("{path}/days/1", "")
    _ = ann.post("{path}/replays", `{}`)
    _ = hand_over(ann, path, "ann")

    // She would rightly learn about anyone who passed her stall.
    _ = ann.put("{path}/teams/red/plan", station_plan.replace("Station", "Lee Park"))
    play_days(sue, path, 1, 1)
  })
}

// Handing a district over. accounts.tests has those in which an account is deleted.
import tasks
import server/scenarios { TestClient, anonymous, power_loss, start, stored_rows, wait }
import ../street { Stand }
import ./helpers {
  Game, add_district, applicant, ask, commuters, hand_over, old_market, places, play_days, refusal,
  replay_of, seat, set_list, sign_up, start_district, start_game, steps, supervises, try_list,
  two_teams, with_repeat_key, with_server,
}

// Returns a game in which both teams have had stalls for three days, with Sam and Tom, who are
// waiting in it.
fn game_to_hand_over() -> (Game, TestClient, TestClient) {
  game = start_game(old_market, [steps, Stand { ..steps, team: "blue" }], days_played: 3)
  (sam, tom) = (applicant(game.path, "sam"), applicant(game.path, "tom"))
  (game, sam, tom)
}

const first_places: List<Text> = ["ann:red", "bo:blue", "sam", "tom"]

// All that a supervisor can read of a game after its third day.
fn game_as_read(supervisor: TestClient, path: Str) -> List<Text> {
  of_teams = ["red", "blue"].flat_map(team => {
    ["plan", "days", "days/1", "days/2", "days/3", "debrief"].map(part => "/teams/{team}/{part}")
  })

  (of_teams + ["", "/town", "/corners", "/scores"]).map(part => {
    reply = supervisor.get("{path}{part}")
    expect reply.status() == 200
    copy reply.body
  })
}

test "a handover gives the successor the game as it stood, and outlasts a crash" with scenarios {
  with_server(() => {
    (Game { path, sue, .. }, sam, _) = game_to_hand_over()
    (game, markets) = (game_as_read(sue, path), stored_rows("markets"))
    wait(16h + 30m)  // A night that was set afresh now would be a day later.
    expect hand_over(sue, path, "Sam").status() == 204

    for _ in 0..2 {
      expect supervises(sam, path) and not supervises(sue, path)
      expect sam.get("/teams").int_at("teams.size") == 0
      expect places(sam, path) == ["ann:red", "bo:blue", "tom"]
      expect game_as_read(sam, path) == game and stored_rows("markets") == markets
      power_loss()
      start([])
    }

    wait(1h)
    expect sam.get(path).int_at("days_played") == 4
  })
}

test "after a handover, only the successor runs the district" with scenarios {
  with_server(() => {
    (Game { path, sue, .. }, sam, _) = game_to_hand_over()
    expect hand_over(sue, path, "Sam").status() == 204
    expect seat(sam, path, "tom", "blue").status() == 200
    play_days(sam, path, 4, 4)
    expect refusal(ask(sam, path)) == "409 is_supervisor"
    for reply in [sue.get(path), sue.post("{path}/days/5", ""), hand_over(sue, path, "tom")] {
      expect reply.status() == 404
    }
  })
}

test "only the supervisor hands a district over, and only to someone who has asked" with scenarios {
  with_server(() => {
    (Game { path, sue, ann, .. }, sam, _) = game_to_hand_over()
    eve = sign_up("eve")
    _ = applicant(add_district(sue), "cy")
    no_account = hand_over(sue, path, "zed")
    for name in ["eve", "sue", "cy", "", "z".repeat(60_000)] {
      refused = hand_over(sue, path, name)
      expect refused.status() == 404 and refused.body == no_account.body
    }

    expect no_account.status() == 404 and sue.put("{path}/supervisor", `{}`).status() == 400
    for name in ["sam", "ann", "zed"] {
      statuses = [ann, sam, eve, anonymous()].map(caller => hand_over(caller, path, name).status())
      expect statuses == [403, 404, 404, 401]
    }

    expect supervises(sue, path) and places(sue, path) == first_places
  })
}

test "a promoter can't take a district over until they've left their team" with scenarios {
  with_server(() => {
    (Game { path, sue, ann, .. }, _, _) = game_to_hand_over()
    expect refusal(hand_over(sue, path, "ann")) == "409 successor_on_team"
    expect ann.get("{path}/teams/blue/plan").status() == 403 and places(sue, path) == first_places

    expect ann.delete("{path}/promoters/ann").status() == 204 and ask(ann, path).status() == 204
    expect hand_over(sue, path, "ann").status() == 204
    expect places(ann, path) == ["bo:blue", "sam", "tom"]
  })
}

test "a district that's handed over counts toward its successor's 20" with scenarios {
  with_server(() => {
    (Game { path, sue, .. }, sam, _) = game_to_hand_over()
    for _ in 0..19 { _ = add_district(sue) }
    his = List.filled_by(20, _ => add_district(sam))
    expect refusal(hand_over(sue, path, "sam")) == "409 successor_full"
    expect places(sue, path) == first_places

    expect sam.delete(his[0]).status() == 204 and hand_over(sue, path, "sam").status() == 204
    expect [sue, sam].map(member => member.post("/districts", two_teams).status()) == [201, 409]
  })
}

test "a class list stays through a handover, and applies to the former supervisor" with scenarios {
  with_server(() => {
    (Game { path, sue, .. }, sam, _) = game_to_hand_over()
    _ = set_list(sue, path, ["sam", "tom"])
    expect hand_over(sue, path, "sam").status() == 204
    expect sam.get("{path}/class-list").body == `{"names":["sam","tom"]}`
    expect try_list(sue, path) == [404, 404, 404] and refusal(ask(sue, path)) == "403 not_listed"

    expect sam.delete("{path}/class-list").status() == 204 and ask(sue, path).status() == 204
    expect hand_over(sam, path, "sue").status() == 204
    expect supervises(sue, path) and not supervises(sam, path)
  })
}

test "a successor's name matches as it does at login" with scenarios {
  with_server(() => {
    sue = sign_up("sue")
    for (account, typed) in [("Zoë", "ZOE\u{308}"), ("ann@example.com", " Ann@Example.com ")] {
      path = add_district(sue)
      successor = applicant(path, account.percent_encode())
      expect hand_over(sue, path, typed).status() == 204 and supervises(successor, path)
    }
  })
}

test "a district can be handed over before it has a town, and after its game" with scenarios {
  with_server(() => {
    sue = sign_up("sue")
    (bare, over) = (add_district(sue), start_district(sue, old_market, [steps], days_played: 13))
    sam = applicant(bare, "sam")
    expect hand_over(sue, bare, "sam").status() == 204
    expect sam.put("{bare}/town", commuters("Lee")).status() == 204
    expect sam.post("{bare}/start", "").text_at("status") == "playing"

    hers = replay_of(sue, over, `{}`)
    expect ask(sam, over).status() == 204 and hand_over(sue, over, "sam").status() == 204
    expect replay_of(sam, over, `{}`) == hers and sue.post("{over}/replays", `{}`).status() == 404
  })
}

test "a handover that's repeated with its idempotency key is made once" with scenarios {
  with_server(() => {
    sue = sign_up("sue")
    path = add_district(sue)
    (sam, keyed) = (applicant(path, "sam"), with_repeat_key(sue, "on-leave"))
    for _ in 0..2 { expect hand_over(keyed, path, "sam").status() == 204 }

    _ = (ask(sue, path), hand_over(sam, path, "sue"), ask(sam, path))
    expect hand_over(keyed, path, "sam").status() == 204
    expect supervises(sue, path) and places(sue, path) == ["sam"]
  })
}

test "when two handovers are sent at once, only one is made" with scenarios {
  with_server(() => {
    (Game { path, sue, .. }, sam, tom) = game_to_hand_over()
    (names, successors) = (["sam", "tom"], [sam, tom])
    statuses =
      simulate(only: [], () => tasks.map_index(2, i => hand_over(sue, path, names[i]).status()))
    expect statuses.sorted() == [204, 404]

    won = if statuses[0] == 204 { 0 } else { 1 }
    expect [sue, sam, tom].map(member => supervises(member, path)) == [false, won == 0, won == 1]
    expect places(successors[won], path) == first_places.filter(place => place != names[won])
  })
}

test "two districts that are handed over at once can't both be a successor's 20th" with scenarios {
  with_server(() => {
    (sam, givers) = (sign_up("sam"), [sign_up("sue"), sign_up("tom")])
    paths = givers.map(giver => add_district(giver))
    for path in paths { _ = ask(sam, path) }
    for _ in 0..19 { _ = add_district(sam) }
    replies =
      simulate(only: [], () => tasks.map_index(2, i => hand_over(givers[i], paths[i], "sam")))
    refused = replies.filter(reply => reply.status() != 204)
    expect refused.map(refusal) == ["409 successor_full"]
    expect sam.get("/districts").int_at("districts.size") == 20
  })
}

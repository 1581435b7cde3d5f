// Asking to join a district, being given a team, and leaving it.
import tasks
import server/scenarios { stored_rows }
import ./helpers {
  Game, add_district, applicant, ask, ask_in_many, disk_files, old_market, places, plan_a, plan_of,
  play_days, recruit, refusal, seat, sign_up, start_district, start_game, with_repeat_key,
  with_server,
}

test "the supervisor seats and removes promoters, who may only ask and leave" with scenarios {
  with_server(() => {
    (sue, ann, bo) = (sign_up("sue"), sign_up("ann"), sign_up("bo"))
    path = add_district(sue)
    expect seat(sue, path, "ann", "red").status() == 404  // She hasn't asked.
    expect ask(sue, path).status() == 409
    for promoter in [ann, bo] { expect ask(promoter, path).status() == 204 }
    expect ann.get(path).status() == 404  // Asking alone shows her nothing.
    expect seat(sue, path, "ann", "green").status() == 400
    for name in ["ann", "bo"] { expect seat(sue, path, name, "red").status() == 200 }

    expect ann.get(path).status() == 200
    expect seat(ann, path, "ann", "blue").status() == 403
    expect ann.delete("{path}/promoters/bo").status() == 403
    expect ann.delete("{path}/promoters/nobody").status() == 403
    expect ann.delete(path).status() == 403
    for name in ["sue", "nobody"] { expect sue.delete("{path}/promoters/{name}").status() == 404 }

    expect ann.delete("{path}/promoters/ann").status() == 204
    expect sue.delete("{path}/promoters/bo").status() == 204
    expect sue.delete("{path}/promoters/bo").status() == 404
    expect ann.get(path).status() == 404 and bo.get(path).status() == 404
  })
}

test "a promoter is on one team at a time, even if two moves come at once" with scenarios {
  with_server(() => {
    sue = sign_up("sue")
    path = add_district(sue)
    ann = recruit(sue, path, "ann", "red")
    moves = [("ann", "red"), ("ANN", "blue")]
    replies =
      simulate(only: [], () => tasks.map_index(2, i => seat(sue, path, moves[i].0, moves[i].1)))
    expect replies.all(reply => reply.status() == 200)
    expect ann.get("/teams").int_at("teams.size") == 1
    expect sue.get("/teams").int_at("teams.size") == 0
    expect ann.get("{path}/promoters").int_at("promoters.size") == 1

    for team in ["red", "blue"] {
      _ = seat(sue, path, "ann", team)
      _ = ask(ann, path)  // Asking again neither adds a seat nor loses one.
      expect ann.get("/teams").text_at("teams.0.team") == team
    }
  })
}

test "a promoter who is moved leaves the plan and the reports with their old team" with scenarios {
  with_server(() => {
    Game { path, sue, ann, .. } = start_game(old_market)
    (red, blue) = ("{path}/teams/red", "{path}/teams/blue")
    expect ann.put("{red}/plan", plan_a).status() == 200
    play_days(sue, path, 1, 1)
    first_day = ann.get("{red}/days/1")

    expect seat(sue, path, "ann", "blue").status() == 200
    for part in ["plan", "days/1"] { expect refusal(ann.get("{red}/{part}")) == "403 other_team" }
    expect ann.get("{blue}/plan").body == plan_of([])
    expect ann.get("{blue}/days/1").int_at("stalls.size") == 0

    play_days(sue, path, 2, 2)
    second_day = sue.get("{red}/days/2")
    expect second_day.int_at("stalls.size") == 1
    expect second_day.json_at("stalls.0.stall") == sue.get("{red}/plan").json_at("stalls.0")
    expect sue.get("{red}/plan").body == plan_a and sue.get("{red}/days/1").body == first_day.body
  })
}

test "a promoter can be seated, be removed and leave, whatever their name" with scenarios {
  with_server(() => {
    sue = sign_up("sue")
    path = add_district(sue)
    for typed in ["Ann Lee", "Zoë", "50%?", "...", "ann@example.com", "bo@work"] {
      name = typed.percent_encode()
      promoter = recruit(sue, path, name, "red")
      expect promoter.get("{path}/promoters").text_at("promoters.0.promoter") == typed
      expect sue.delete("{path}/promoters/{name}").status() == 204

      expect ask(promoter, path).status() == 204
      expect promoter.delete("{path}/promoters/{name}").status() == 204
      expect sue.get("{path}/promoters").int_at("promoters.size") == 0
    }
  })
}

test "a district has at most 200 promoters, counting those who are waiting" with scenarios {
  set_time_limit(120s)
  with_server(() => {
    path = start_district(sign_up("sue"), old_market)
    for i in 0..200 { _ = applicant(path, "promoter{i}") }
    refused = ask(sign_up("zed"), path)
    expect refusal(refused) == "409 conflict"
    expect refused.text_at("message") == "This district already has 200 promoters."
  })
}

test "a promoter's districts come in pages" with scenarios {
  with_server(() => {
    (ann, bo) = (sign_up("ann"), sign_up("bo"))
    joined = ask_in_many(ann, 120)
    first = ann.get("/teams")
    next = "/teams?from={first.text_at("next")}"
    listed = [first, ann.get(next)].flat_map(page => {
      List.filled_by(page.int_at("teams.size"), i => page.text_at("teams.{i}.district"))
    })

    expect listed.map(id => "/districts/{id}").sorted() == joined.sorted()
    expect not ann.get(next).body.contains("next") and bo.get(next).int_at("teams.size") == 0
  })
}

test "asking again and again, each time with a new key, saves nothing" with scenarios {
  set_time_limit(120s)
  with_server(() => {
    Game { path, .. } = start_game(old_market, days_played: 3)
    sam = applicant(path, "sam")
    (rows, files) = (stored_rows(), disk_files())
    for i in 0..2_000 {
      expect ask(with_repeat_key(sam, "key-{i}"), path).status() == 204
    }

    expect stored_rows().size == rows.size
    expect disk_files() == files
  })
}

test "asking and leaving are done afresh under a used key, but a removal isn't" with scenarios {
  with_server(() => {
    Game { path, sue, .. } = start_game(old_market, days_played: 3)
    sam = applicant(path, "sam")
    eve = sign_up("eve")
    for name in ["eve", "EVE", "eve"] {
      expect ask(with_repeat_key(eve, "a"), path).status() == 204 and places(sue, path).has("eve")
      expect with_repeat_key(eve, "b").delete("{path}/promoters/{name}").status() == 204
      expect not places(sue, path).has("eve")
    }

    expect with_repeat_key(eve, "b").delete("{path}/promoters/eve").status() == 404

    expect with_repeat_key(sue, "c").delete("{path}/promoters/sam").status() == 204
    expect not places(sue, path).has("sam") and ask(sam, path).status() == 204
    expect with_repeat_key(sue, "c").delete("{path}/promoters/sam").status() == 204
    expect places(sue, path).has("sam")
  })
}

test "asking and leaving ignore a key that's malformed, or was used for another write"
    with scenarios {
  with_server(() => {
    Game { path, sue, ann, .. } = start_game(old_market, days_played: 3)
    _ = recruit(sue, path, "cy", "red")
    _ = applicant(path, "sam")
    expect with_repeat_key(ann, "used").put("{path}/teams/red/plan", plan_a).status() == 200
    keyed = with_repeat_key(ann, each("used", "x".repeat(9_000), "caf\u{e9} \"au lait"))
    expect keyed.delete("{path}/promoters/ann").status() == 204 and ask(keyed, path).status() == 204
    expect places(sue, path) == ["ann", "bo:blue", "cy:red", "sam"]
  })
}

fn rows_but_seats() -> List<scenarios.StoredRow> { stored_rows().filter(it => it.table != "seats") }

// This finds the routes by itself, so it covers any that are added.
test "all that a stranger can leave in a district is their place, whatever keys they send"
    with scenarios {
  with_server(() => {
    Game { path, .. } = start_game(old_market, days_played: 3)
    _ = applicant(path, "sam")
    eve = sign_up("eve")
    (rows, is_waiting) = (rows_but_seats(), each(false, true))
    for i, (method, pattern) in scenarios.served_routes() {
      rest = pattern.strip_prefix("/districts/:id") else continue
      for j, part in scenarios.fill_in_path(rest, ["eve", "EVE", "sam", "red", "4"]) {
        _ = if is_waiting { ask(eve, path) } else { eve.delete("{path}/promoters/eve") }
        _ = with_repeat_key(eve, "key-{i}-{j}").call(method, "{path}{part}", "")
      }

      expect rows_but_seats().count(row => not rows.has(row)) == 0
    }
  })
}

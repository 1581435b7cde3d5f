// Asking for a replay. test/run.stet shows what happens while a long one runs.
import server/scenarios { anonymous, kill, start, stored_rows }
import ../street { Stand }
import ./helpers {
  add_district, bad_field, old_market, plan_of, play_days, recruit, refusal, replay_of, sign_up,
  stand_a, start_district, steps, what_if, with_server,
}

test "the same game, dice and changes always give these scores" with scenarios {
  with_server(() => {
    sue = sign_up("sue")
    path = start_district(sue, old_market, [stand_a], days_played: 13)
    expect replay_of(sue, path, `{"runs":5}`)[0].scores == [20, 22, 16, 23, 22]
    expect replay_of(sue, path, `{"runs":5,"dice":7}`)[0].scores == [21, 21, 20, 22, 22]
    brief = `{"runs":5,"changes":[{"team":"red","from_day":4,"stalls":[]}]}`
    expect replay_of(sue, path, brief)[0].scores == [11, 10, 7, 8, 8]
  })
}

test "a replay has luck of its own, is the same each time, and saves nothing" with scenarios {
  with_server(() => {
    sue = sign_up("sue")
    path = start_district(sue, old_market, [steps], days_played: 13)
    tables = ["districts", "towns", "plans", "markets", "reports"]
    saved = tables[..].map(table => stored_rows(table))

    first = replay_of(sue, path, `{}`)
    (red, blue) = (first[0], first[1])
    expect red.team == "red" and red.actual == sue.get("{path}/scores").int_at("teams.0.score")
    expect red.scores.size == 20 and red.scores.min() != red.scores.max()
    expect 20 <= red.median <= 25 and red.firsts == 20
    expect blue.team == "blue" and blue.scores == List.filled(20, 0) and blue.firsts == 0
    expect replay_of(sue, path, `{"runs":5}`)[0].scores == red.scores[..5]
    expect replay_of(sue, path, `{"dice":1}`)[0].scores != red.scores
    _ = replay_of(sue, path, what_if([("blue", 1, [steps])]))

    kill()
    start([])
    expect replay_of(sue, path, `{"runs":20,"dice":0,"changes":[]}`) == first
    expect tables[..].map(table => stored_rows(table)) == saved
  })
}

test "a replay's changes replace the real stalls, in whatever order they're listed" with scenarios {
  with_server(() => {
    sue = sign_up("sue")
    path = start_district(sue, old_market, [steps], days_played: 13)
    shared = replay_of(sue, path, what_if([("blue", 1, [steps])]))
    expect shared.all(team => 7 <= team.median <= 15) and shared[1].actual == 0

    idle = replay_of(sue, path, what_if([("red", 1, [])]))
    expect idle.all(team => team.scores == List.filled(20, 0) and team.firsts == 20)

    late = replay_of(sue, path, what_if([("red", 3, [steps]), ("red", 1, [])]))
    expect late == replay_of(sue, path, what_if([("red", 1, []), ("red", 3, [steps])]))
    expect late[0].median > 0

    brief = replay_of(sue, path, what_if([("red", 2, [])]))[0]
    expect 2 <= brief.median <= 7

    // In this district red really stops after a day. It has other hidden dice, too.
    other = start_district(sue, old_market, [steps], days_played: 1)
    expect sue.put("{other}/teams/red/plan", plan_of([])).status() == 200
    play_days(sue, other, 2, 13)
    expect replay_of(sue, other, `{}`)[0].scores == brief.scores
  })
}

test "a replay is for the supervisor of a finished game, and has to fit it" with scenarios {
  with_server(() => {
    sue = sign_up("sue")
    path = start_district(sue, old_market, [steps], days_played: 12)
    (ann, cy) = (recruit(sue, path, "ann", "red"), sign_up("cy"))
    for early in [path, add_district(sue)] {
      expect refusal(sue.post("{early}/replays", `{}`)) == "409 not_finished"
    }

    play_days(sue, path, 13, 13)
    on_steps = what_if([("red", 1, [steps])])
    for (body, field) in [
      (`{"runs":0}`, "runs"),
      (`{"runs":31}`, "runs"),
      (`{"dice":-1}`, "dice"),
      (`{"dice":1000001}`, "dice"),
      (what_if([("red", 11, [])]), "changes[0].from_day"),
      (what_if([("green", 1, [])]), "changes[0].team"),
      (what_if([("red", 2, []), ("red", 2, [])]), "changes[1].from_day"),
      (on_steps.replace("Campus Steps", "Nowhere"), "changes[0].stalls[0].corner"),
      (on_steps.replace("11:30", "25:00"), "changes[0].stalls[0].closes"),
    ] {
      expect bad_field(sue.post("{path}/replays", body)) == field
    }

    expect refusal(sue.post("{path}/replays", on_steps.replace("11:30", "17:01")))
      == "400 too_many_hours"

    most = what_if(List.filled_by(20, i => (["red", "blue"][i % 2], i / 2 + 1, List<Stand>())))
    one_more = most.replace(`"changes":[`, `"changes":[{"team":"red","from_day":1,"stalls":[]},`)
    expect sue.post("{path}/replays", most).status() == 200
    expect bad_field(sue.post("{path}/replays", one_more)) == "changes"

    for body in [`{}`, what_if([("green", 1, [])])] {
      statuses = [ann, cy, anonymous()].map(caller => caller.post("{path}/replays", body).status())
      expect statuses == [403, 404, 401]
    }
  })
}

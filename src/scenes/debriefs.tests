// Asking for a debrief. debrief.tests checks its rows.
import server/scenarios { anonymous }
import ./helpers {
  Game, add_district, bad_field, play_days, sign_up, start_game, station_plan, with_server,
}

test "a debrief adds up to the score after any day, however it's grouped" with scenarios {
  with_server(() => {
    Game { path, sue, ann, bo } = start_game()
    debrief = "{path}/teams/red/debrief"
    _ = ann.put("{path}/teams/red/plan", station_plan)
    _ = bo.put("{path}/teams/blue/plan", station_plan)
    var as_they_stood: List<Text> = [ann.get(debrief).body]
    for n in 1..=5 {
      play_days(sue, path, n, n)
      _ = ann.put("{path}/teams/red/plan", station_plan.replace("free_gift", "big_data"))
      as_they_stood.push(ann.get(debrief).body)
    }

    for n, body in as_they_stood { expect sue.get("{debrief}?through={n}").body == body }
    for n in 1..=5 {
      whole = ann.get("{debrief}?by=corner&through={n}")
      expect whole.int_at("through") == n and whole.int_at("rows.size") == 1
      expect whole.int_at("rows.0.stayed")
        == ann.get("{path}/teams/red/days/{n}").int_at("tally.score")
    }

    expect ann.get("{debrief}?by=stall").body == as_they_stood[5]
    expect ann.get(debrief).int_at("rows.size") == 2
    expect ann.get("{debrief}?by=offer&through=1").text_at("rows.0.offer") == "free_gift"
    expect ann.get("{debrief}?by=talk_minutes").int_at("rows.0.minutes_open") == 840
  })
}

test "a debrief is for its team and the supervisor, and for days that were played" with scenarios {
  with_server(() => {
    Game { path, sue, ann, bo } = start_game()
    (debrief, cy) = ("{path}/teams/red/debrief", sign_up("cy"))
    for empty in [sue.get("{add_district(sue)}/teams/red/debrief"), ann.get(debrief)] {
      expect empty.body == `{"through":0,"rows":[]}`
    }

    play_days(sue, path, 1, 1)
    bad: List<Str> = ["through=2", "through=-1", "through=one", "through=", "by=day", "by="]
    for query in bad {
      expect bad_field(ann.get("{debrief}?{query}")) == query.cut('=').0
    }

    for query in ["", "through=0", "through=1"] + bad {
      statuses = [bo, cy, anonymous()].map(caller => caller.get("{debrief}?{query}").status())
      expect statuses == [403, 404, 401]
    }

    expect sue.get("{path}/teams/green/debrief").status() == 404
  })
}

// Playing a day, by request or by night, and the reports and scores that come of it.
import tasks
import server/scenarios { becomes_true, day, kill, move_clock, power_loss, start, wait }
import ./helpers {
  Game, add_district, old_market, play_days, refusal, start_game, station_plan, with_repeat_key,
  with_server,
}

test "a plan stands until the selling days end, and the game ends three days later" with scenarios {
  with_server(() => {
    Game { path, sue, ann, bo } = start_game()
    _ = ann.put("{path}/teams/red/plan", station_plan)
    expect ann.post("{path}/days/1", "").status() == 403
    expect refusal(sue.post("{path}/days/2", "")) == "409 wrong_day"
    expect ann.get("{path}/teams/red/days/1").status() == 404

    for n in 1..=2 {
      expect sue.post("{path}/days/{n}", "").int_at("days_played") == n
    }

    expect refusal(ann.put("{path}/teams/red/plan", station_plan)) == "409 selling_over"
    for n in 3..=4 {
      expect sue.post("{path}/days/{n}", "").text_at("status") == "playing"
    }

    expect sue.post("{path}/days/5", "").text_at("status") == "finished"
    expect refusal(sue.post("{path}/days/6", "")) == "409 finished"

    reports = List.filled_by(5, i => ann.get("{path}/teams/red/days/{i + 1}"))
    expect reports.map(report => report.int_at("stalls.size")) == [1, 1, 0, 0, 0]
    expect reports[0].int_at("stalls.0.passed") == 40 and reports[0].int_at("sign_ups.size") > 10
    expect reports[4].int_at("cancellations.size") + reports[3].int_at("cancellations.size") > 0

    days = ann.get("{path}/teams/red/days")
    gained = List.filled_by(
      5,
      i => days.int_at("days.{i}.sign_ups") - days.int_at("days.{i}.cancellations"),
    )
    expect days.int_at("days.4.tally.score") == gained.sum()

    expect bo.get("{path}/teams/blue/days/1").int_at("sign_ups.size") == 0
    expect bo.get("{path}/teams/red/days/1").status() == 403
    expect bo.get("{path}/teams/red/days").status() == 403
  })
}

test "everyone sees the scores, which count a customer only once they've stayed" with scenarios {
  with_server(() => {
    Game { path, sue, ann, bo } = start_game()
    expect sue.get("{add_district(sue)}/scores").int_at("teams.1.score") == 0
    _ = bo.put("{path}/teams/blue/plan", station_plan)
    play_days(sue, path, 1, 3)
    early = ann.get("{path}/scores")
    expect early.json_at("is_final") == "false" and early.int_at("teams.0.score") == 0

    play_days(sue, path, 4, 5)
    (final, stayed) =
      (ann.get("{path}/scores"), bo.get("{path}/teams/blue/days/5").int_at("tally.score"))
    expect final.json_at("is_final") == "true" and stayed > 0
    expect final.text_at("teams.0.team") == "blue" and final.int_at("teams.0.score") == stayed
    expect final.json_at("teams.1") == `{"rank":2,"team":"red","score":0}`
  })
}

test "when two requests play the same day, only one does" with scenarios {
  with_server(() => {
    Game { path, sue, .. } = start_game()
    statuses =
      simulate(only: [], () => tasks.map_index(2, _ => sue.post("{path}/days/1", "").status()))
    expect statuses.sorted() == [200, 409] and sue.get(path).int_at("days_played") == 1
  })
}

test "a day that's repeated with its idempotency key gets its first reply" with scenarios {
  with_server(() => {
    Game { path, sue, .. } = start_game(old_market)
    keyed = with_repeat_key(sue, "a")
    first = keyed.post("{path}/days/1", "")
    play_days(sue, path, 2, 2)
    again = keyed.post("{path}/days/1", "")
    expect again.status() == 200 and again.body == first.body and again.int_at("days_played") == 1

    expect refusal(sue.post("{path}/days/1", "")) == "409 wrong_day"
    expect refusal(keyed.post("{path}/days/3", "")) == "409 key_reused"
    expect sue.get(path).int_at("days_played") == 2
  })
}

test "a plan that's changed as a day is played counts whole, on that day or the next"
    with scenarios {
  with_server(() => {
    Game { path, sue, ann, bo } = start_game()
    simulate(only: [], () => {
      _ = tasks.map_index(3, i => match i {
        0 => ann.put("{path}/teams/red/plan", station_plan)
        1 => bo.put("{path}/teams/blue/plan", station_plan)
        else => sue.post("{path}/days/1", "")
      })
    })

    play_days(sue, path, 2, 2)
    for team in ["red", "blue"] {
      first = sue.get("{path}/teams/{team}/days/1")
      expect first.int_at("stalls.size") == 1 or first.int_at("sign_ups.size") == 0
      expect sue.get("{path}/teams/{team}/days/2").int_at("stalls.0.passed") == 40
    }
  })
}

test "a day is played each night, until the game is over" with scenarios {
  with_server(() => {
    Game { path, ann, .. } = start_game()
    expect ann.get(path).text_at("next_night") == "2027-03-02T02:00:00.000Z"
    wait(16h)
    expect ann.get(path).int_at("days_played") == 0
    wait(2h)
    expect ann.get(path).int_at("days_played") == 1
    wait(day * 6)
    over = ann.get(path)
    expect over.int_at("days_played") == 5 and over.text_at("status") == "finished"
    expect not over.contains("next_night")
  })
}

test "after an outage of several nights, just one day is played" with scenarios {
  with_server(() => {
    Game { path, ann, .. } = start_game()
    kill()
    move_clock(day * 4)
    start([])
    wait(1m)
    expect ann.get(path).int_at("days_played") == 1
    expect ann.get(path).text_at("next_night") == "2027-03-06T02:00:00.000Z"
  })
}

test "whatever fails in the night, the day is played once, with every report" with scenarios {
  set_time_limit(5m)
  with_server(() => {
    Game { path, sue, ann, .. } = start_game()
    _ = ann.put("{path}/teams/red/plan", station_plan)
    simulate(() => {
      move_clock(18h)
      _ = sue.post("{path}/days/1", "")  // She doesn't know that the night has come.
      wait(3s)
    })

    expect becomes_true(2m, () => sue.get(path).int_at("days_played") > 0)
    report = ann.get("{path}/teams/red/days/1")
    power_loss()
    start([])
    wait(5s)
    expect sue.get(path).int_at("days_played") == 1
    expect ann.get("{path}/teams/red/days/1").body == report.body
    expect report.int_at("sign_ups.size") == report.int_at("tally.customers")
    expect sue.get("{path}/teams/blue/days").int_at("days.size") == 1
  })
}

import sim

with Turn = one_at_a_time()

// Returns the status of a replay that takes a minute.
fn long_replay() -> Int {
  _ = in_turn(() => {
    _ = tasks.sleep(1m)
    Results { teams: [] }
  }) catch error.Error { status: 503, code: "busy", .. } {
    return 503
  }

  200
}

test "of replays that come at once, one is played and the rest are refused" {
  statuses = simulate(only: [], () => tasks.map_index(3, _ => long_replay()))
  expect statuses.sorted() == [200, 503, 503] and long_replay() == 200
}

test "a replay that's cut short, or that panics, gives up its turn" {
  _ = tasks.within(1s, long_replay)
  expect long_replay() == 200

  sim.allow_panics(1)
  expect tasks.isolated(() => in_turn(() => panic("a bug"))) fails tasks.StopReport { .. }
  expect long_replay() == 200
}

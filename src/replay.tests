import random
import ./fixtures { any_stand, busy_town, stand, teams, town_of, walker }

fn change_of(team: Str, from_day: Int, take stalls: Stalls = []) -> Change {
  Change { team, from_day, stalls }
}

const pier = stand("red", "Pier", 0, 240, 10).stall
const park = stand("red", "Park", 0, 240, 10).stall

// Red was on the pier for all four selling days, and blue stayed at home.
fn small_game() -> RealGame {
  red = RealTeam { name: "red", score: 1, days: List.filled(4, [pier]) }
  blue = RealTeam { name: "blue", score: 0, days: List.filled(4, []) }
  setup = Setup { name: "Old Market", teams: ["red", "blue"], selling_days: 4 }
  RealGame { setup, town: town_of([walker([("Pier", 10)])]), teams: [red, blue] }
}

test "a change stands until its team's next one, or until the selling days end" {
  changes = [change_of("red", 4, [park, pier]), change_of("blue", 3, [park]), change_of("red", 2)]
  replay = Replay { changes: each(copy changes[..], changes.reversed()) }
  days = List.filled_by(5, i => {
    replay.stands_on(small_game(), i + 1).map(it => "{it.team} {it.stall.corner}").join(", ")
  })

  expect days == ["red Pier", "", "blue Park", "red Park, red Pier, blue Park", ""]
}

// The code and the field of the 400, if there is one.
fn refusal_of(take changes: Changes) -> (Text, Text)? {
  Replay { changes }.check(small_game()) catch refusal {
    expect refusal.status == 400
    return (refusal.code, error.field_of(refusal))
  }

  none
}

test "a change is for one of the teams and a selling day, and is checked as a plan is" {
  first = change_of("red", 4, [pier, park])
  expect refusal_of([first, change_of("red", 1), change_of("blue", 4)]) is none
  expect refusal_of([first, change_of("green", 1)]) == ("", "changes[1].team")
  for day in [-1, 0, 4, 5] {
    expect refusal_of([first, change_of("red", day)]) == ("", "changes[1].from_day")
  }

  (nowhere, longer) = (Stall { ..park, corner: "Nowhere" }, stand("red", "Park", 0, 241, 10).stall)
  expect refusal_of([change_of("red", 1, [pier, nowhere])]) == ("", "changes[0].stalls[1].corner")
  expect refusal_of([change_of("red", 1, [pier, longer])]) == ("too_many_hours", "")
}

test "the median is the lower of two middles, and a tie is a first for both teams" {
  runs: List<List<Int>> = [[9, 1], [2, 2], [7, 8], [4, 3]]
  red = small_game().teams[0]
  expect result_for(red, 0, runs)
    == TeamResult { team: "red", actual: 1, scores: [9, 2, 7, 4], median: 4, firsts: 3 }
  expect result_for(red, 1, runs).firsts == 2
  expect result_for(red, 0, runs[..3]).median == 7 and result_for(red, 0, runs[..1]).median == 9
}

// Neighboring seeds would be no good if one's second day were the next one's first.
test "no two days of any runs start with the same dice" {
  var seen = Set<u64>()
  for dice in [0, 1, 2, 999_999, 1_000_000] {
    for run in 0..30 {
      for day in 1..=63 {
        var rng = random.stream(seed_for(dice, run), day)
        expect seen.add(rng.next())
      }
    }
  }
}

fn any_stalls(edit rng: random.Rng) -> Stalls {
  List.filled_by(rng.below(3), _ => any_stand(edit rng).stall)
}

// This goes through the days as a real game would, with each change saved as a plan on its morning.
fn final_scores(game: RealGame, changes: [Change], seed: Int) -> List<Int> {
  var market = Market(game.town, seed), plans = Map<Text, Stalls>()
  for i in 0..game.setup.selling_days {
    for change in changes.filter(it => it.from_day == i + 1) { plans[change.team] = change.stalls }
    stands = game.teams.flat_map(team => {
      (plans.get(team.name) else team.days[i]).map(stall => Stand { team: team.name, stall })
    })

    _ = market.play_day(game.town, stands)
  }

  for _ in 0..3 { _ = market.play_day(game.town, []) }
  game.teams.map(team => market.tally(team.name).score)
}

test "each run is the game that the teams would have played with those plans" (
  seed: Int,
  dice: Dice,
) {
  var rng = random.new(seed), changes = List<Change>()
  real = teams[..].map(name => {
    RealTeam { name, score: rng.below(30), days: List.filled_by(5, _ => any_stalls(edit rng)) }
  })

  for team in teams {
    for day in 1..=5 {
      if rng.below(5) == 0 { changes.push(change_of(team, day, any_stalls(edit rng))) }
    }
  }

  rng.shuffle(edit changes)
  setup = Setup { name: "Old Market", teams: ["red", "blue", "green"], selling_days: 5 }
  game = RealGame { setup, town: busy_town(edit rng), teams: real }
  replay = Replay { runs: 3, dice, changes }
  replay.check(game)
  results = replay.play(game).teams
  expect results.map(it => (it.team, it.actual)) == real.map(it => (it.name, it.score))
  for run in 0..3 {
    expect results.map(it => it.scores[run]) == final_scores(game, changes, seed_for(dice, run))
  }
}

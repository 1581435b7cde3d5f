// A finished game, played again with other luck, and perhaps with other stalls.
import error
import json { Json }
import ./district { Setup }
import ./market { Market }
import ./plan { Plan, Stall, Stalls }
import ./street { Stand }
import ./town { Town }

// A team's final score in the real game, and the stalls that it had on each selling day.
pub data RealTeam { name: Text, score: Int, days: List<List<Stall>> }

// All that a replay knows of the real game, which leaves out its dice. `teams` is in the setup's
// order.
pub data RealGame { setup: Setup, town: Town, teams: List<RealTeam> }

const max_runs = 30

pub type Runs = Int where 1 <= it <= max_runs
pub type Dice = Int where 0 <= it <= 1_000_000

// These are the team's stalls on each selling day from `from_day` until its next change.
pub data Change { team: Text, from_day: Int, stalls: Stalls }
pub type Changes = List<Change> where it.size <= 20, "must have up to 20 changes"

// What the supervisor asks for.
pub data Replay is Json { runs: Runs = 20, dice: Dice = 0, changes: Changes = [] }

// Fails with a 400 at the first change that doesn't fit the game.
pub fn Replay.check(self, game: RealGame) {
  for i, change in @changes {
    change.check(game, @changes[..i]) catch refusal {
      field = copy error.field_of(refusal)
      fail if field.is_empty() {
        refusal
      } else {
        error.with_field(refusal, "changes[{i}].{field}")
      }
    }
  }
}

fn Change.check(self, game: RealGame, earlier: [Change]) {
  if not game.setup.teams.any(team => team == @team) {
    fail error.with_field(error.bad_request("isn't one of this district's teams"), "team")
  }

  if not (1 <= @from_day <= game.setup.selling_days) {
    fail error.with_field(error.bad_request("isn't a selling day"), "from_day")
  }

  if earlier.any(other => other.team == @team and other.from_day == @from_day) {
    fail error.with_field(error.bad_request("is listed twice for this team"), "from_day")
  }

  Plan { stalls: @stalls }.check(game.town, game.setup.stall_hours)
}

// `day` is a selling day.
fn Replay.stalls_for(self, team: RealTeam, day: Int) -> List<Stall> {
  begun = @changes.filter(change => change.team == team.name and change.from_day <= day)
  match begun.max_by(change => change.from_day) {
    some(latest) => latest.stalls
    none => team.days[day - 1]
  }
}

fn Replay.stands_on(self, game: RealGame, day: Int) -> List<Stand> {
  var stands = List<Stand>()
  if not game.setup.sells_after(day - 1) { return stands }
  for team in game.teams {
    stands += @stalls_for(team, day).map(stall => Stand { team: team.name, stall })
  }

  stands
}

// `run` counts from 0. Its seed doesn't depend on how many runs were asked for.
fn seed_for(dice: Dice, run: Size) -> Int { dice * max_runs + run }

// Returns each team's final score.
fn Replay.play_run(self, game: RealGame, run: Size) -> List<Int> {
  var market = Market(game.town, seed_for(@dice, run))
  for day in 1..=game.setup.last_day() { _ = market.play_day(game.town, @stands_on(game, day)) }
  game.teams.map(team => market.tally(team.name).score)
}

pub data TeamResult { team: Text, actual: Int, scores: List<Int>, median: Int, firsts: Int }
pub data Results is Json { teams: List<TeamResult> }

pub fn Replay.play(self, game: RealGame) -> Results {
  runs = List.filled_by(@runs, run => @play_run(game, run))
  Results { teams: List.filled_by(game.teams.size, at => result_for(game.teams[at], at, runs)) }
}

// Each run has every team's score, and this team's is at `at`.
fn result_for(team: RealTeam, at: Size, runs: [List<Int>]) -> TeamResult {
  scores = runs.map(run => run[at])
  TeamResult {
    team: team.name,
    actual: team.score,
    scores,
    median: scores.sorted()[(scores.size - 1) / 2],
    firsts: runs.count(run => run.all(other => other <= run[at])),
  }
}

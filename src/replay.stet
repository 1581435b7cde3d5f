// A finished game, played again with other luck, and perhaps with other stalls.
import error
import json { Json }
import ./district { Setup }
import ./invalid
import ./market { Market }
import ./plan { Plan, Stall, Stalls }
import ./street { Stand }
import ./town { Town }

// A team's final score in the real game, and the stalls that it had on each selling day.
pub data RealTeam { name: Text, score: Int, days: List<List<Stall>> }

// All that a replay knows of the real game, which leaves out its dice. `teams` is in the setup's
// order.
pub data RealGame { setup: Setup, town: Town, teams: List<RealTeam> }

// No two teams share a name. That holds of any real game, since `Teams` requires it of a setup.
spec fn RealGame.has_each_team_once(self) -> Bool {
  every i in 0..@teams.size {
    every j in 0..i { @teams[i].name != @teams[j].name }
  }
}

const max_runs = 30

pub type Runs = Int where 1 <= it <= max_runs
pub type Dice = Int where 0 <= it <= 1_000_000

// These are the team's stalls on each selling day from `from_day` until its next change.
pub data Change { team: Text, from_day: Int, stalls: Stalls }
pub type Changes = List<Change> where it.size <= 20, "must have up to 20 changes"

// What the supervisor asks for.
pub data Replay is Json { runs: Runs = 20, dice: Dice = 0, changes: Changes = [] }

// Fails with a 400 at the first change that doesn't fit the game.
pub fn Replay.check(self, game: RealGame) {
  for i, change in @changes {
    change.check(game, @changes[..i]) catch refusal {
      field = copy error.field_of(refusal)
      fail if field.is_empty() {
        refusal
      } else {
        error.with_field(refusal, "changes[{i}].{field}")
      }
    }
  }
}

fn Change.check(self, game: RealGame, earlier: [Change]) {
  game.setup.check_team(@team)
  if not (1 <= @from_day <= game.setup.selling_days) {
    fail invalid.field("from_day", "isn't a selling day")
  }

  if earlier.any(other => other.team == @team and other.from_day == @from_day) {
    fail invalid.field("from_day", "is listed twice for this team")
  }

  Plan { stalls: @stalls }.check(game.town, game.setup.stall_hours)
}

spec fn Change.has_begun(self, team: Str, day: Int) -> Bool { @team == team and @from_day <= day }

// `day` is a selling day.
fn Replay.stalls_for(self, team: RealTeam, day: Int) -> List<Stall> {
  // They're the real stalls until the team's first change, and then those of its latest.
  claim if @changes.any(change => change.has_begun(team.name, day)) {
    any latest in @changes {
      latest.has_begun(team.name, day) and result == latest.stalls and every other in @changes {
        if other.has_begun(team.name, day) { other.from_day <= latest.from_day }
      }
    }
  } else {
    result == team.days[day - 1]
  }

  begun = @changes.filter(change => change.team == team.name and change.from_day <= day)
  match begun.max_by(change => change.from_day) {
    some(latest) => latest.stalls
    none => team.days[day - 1]
  }
}

fn Replay.stands_on(self, game: RealGame, day: Int) -> List<Stand> {
  claim if day > game.setup.selling_days { result.is_empty() }
  claim every stand in result { game.teams.any(team => team.name == stand.team) }
  claim if day <= game.setup.selling_days and game.has_each_team_once() {
    every team in game.teams {
      street.stalls_of(result, team.name) == @stalls_for(team, day)
    }
  }

  var stands = List<Stand>()
  if not game.setup.sells_after(day - 1) { return stands }
  for done, team in game.teams {
    invariant if game.has_each_team_once() {
      every i in 0..game.teams.size {
        own = street.stalls_of(stands, game.teams[i].name)
        if i < done { own == @stalls_for(game.teams[i], day) } else { own.size == 0 }
      }
    }

    stands += @stalls_for(team, day).map(stall => Stand { team: team.name, stall })
  }

  stands
}

// `run` counts from 0. Its seed doesn't depend on how many runs were asked for.
fn seed_for(dice: Dice, run: Size) -> Int { dice * max_runs + run }

pub proof fn each_run_has_its_own_seed(dice: Dice, run: Size, other_dice: Dice, other_run: Size) {
  require run < 30 and other_run < 30
  claim (seed_for(dice, run) == seed_for(other_dice, other_run))
    == (dice == other_dice and run == other_run)
}

// Returns each team's final score.
fn Replay.play_run(self, game: RealGame, run: Size) -> List<Int> {
  final = @play_days(game, run)
  game.teams.map(team => final.tally(team.name).score)
}

fn Replay.play_days(self, game: RealGame, run: Size) -> Market {
  // It plays every day as a real one is played, in the game's own town and with that day's stands.
  claim result.days_played == game.setup.selling_days + 3
  claim before Market.play_day(market, place, stands) {
    identical(place, game.town) and stands == @stands_on(game, market.days_played + 1)
  }

  var market = Market(game.town, seed_for(@dice, run))
  for played in 0..game.setup.last_day() {
    _ = market.play_day(game.town, @stands_on(game, played + 1))
  }

  market
}

pub data TeamResult { team: Text, actual: Int, scores: List<Int>, median: Int, firsts: Int }
pub data Results is Json { teams: List<TeamResult> }

pub fn Replay.play(self, game: RealGame) -> Results {
  runs = List.filled_by(@runs, run => @play_run(game, run))
  Results { teams: List.filled_by(game.teams.size, at => result_for(game.teams[at], at, runs)) }
}

// Each run has every team's score, and this team's is at `at`.
fn result_for(team: RealTeam, at: Size, runs: [List<Int>]) -> TeamResult {
  scores = runs.map(run => run[at])
  TeamResult {
    team: team.name,
    actual: team.score,
    scores,
    median: scores.sorted()[(scores.size - 1) / 2],
    firsts: runs.count(run => run.all(other => other <= run[at])),
  }
}

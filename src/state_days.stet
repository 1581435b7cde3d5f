// Playing a district's days, and reading what came of them.
part of state

pub fn State.days_played(self, by: Player) -> Size {
  @markets.read(by.district, row => row.days_played) else 0
}

fn State.market_of(self, id: Str) -> Market {
  @markets.get(id) else panic("a game that has started has a market")
}

// The caller names the day, so that a request that's sent twice can't play two.
pub fn State.play_day(edit self, by: Supervisor, day: Int, now: Moment) {
  @district_of(by.district).check_playing()
  next = @market_of(by.district).days_played + 1
  if day != next {
    fail error.conflict("the next day to play is {next}", code: "wrong_day")
  }

  @play_next_day(by.district, now)
}

// Plays each district's next day when its night comes, for as long as the server runs.
pub fn play_nights() {
  jobs.when_due(database, state => state.districts.times(it => it.nights), play_night)
}

fn play_night(edit state: State, edit tx: Tx, id: Str) {
  is_due = state.district_of(id).next_night is some(night) and night <= tx.now
  if not is_due { panic("`when_due` waits for the night") }
  state.play_next_day(id, tx.now)
}

// The day's reports are saved in the same change as the market that they describe.
fn State.play_next_day(edit self, id: Str, now: Moment) {
  row = @district_of(id)
  (place, before) = (@town_of(id), @market_of(id))
  stands = if row.setup.sells_after(before.days_played) { @stands(id) } else { [] }

  var after = copy before
  day = after.play_day(place, stands)
  played = Played { town: place, stands, before, after, day }
  for team in row.setup.teams {
    @reports.insert((id, team, after.days_played), played.report_for(team))
  }

  @districts.put(id, row.after_days(after.days_played, now))
  @markets.put(id, after)
}

spec fn State.planned(self, id: Str, team: Str) -> [Stall] {
  @plans.row((id, team))?.stalls else []
}

// Every stall in the district's plans, once and under its own team's name, and no others.
fn State.stands(self, id: Str) -> List<Stand> {
  claim every team: Text { street.stalls_of(result, team) == @planned(id, team) }

  plans = @plans.all().under(id).to_list()
  var stands = List<Stand>()
  for done, ((_, team), plan) in plans {
    invariant every name: Text {
      if any i in 0..done { plans[i].0.1 == name } {
        street.stalls_of(stands, name) == @planned(id, name)
      } else {
        street.stalls_of(stands, name).size == 0
      }
    }

    stands += plan.stalls.map(stall => Stand { team, stall })
  }

  stands
}

pub fn State.report(self, by: Team, day: Int) -> Report {
  error.found(@reports.get((by.district, by.name, day)))
}

// This fetches each day by its key, since privacy.stet couldn't follow a walk of the table.
pub fn State.reports(self, by: Team) -> List<Report> {
  days = List.filled_by(@markets.read(by.district, row => row.days_played) else 0, i => i + 1)
  days.map(day => @reports.get((by.district, by.name, day))).filter_map(it => it)
}

// A plan is gone once it's replaced, so each day's stalls are taken from that day's reports.
pub fn State.finished_game(self, by: Supervisor) -> RealGame {
  claim if succeeds {
    @districts.row(by.district) is some(row)
      and row.status is :finished
      and result.setup == row.setup
      and result.teams.map(team => team.name) == row.setup.teams
      and identical(@towns.row(by.district), some(result.town))
  }

  claim if succeeds {
    every team in result.teams {
      team.days.size == result.setup.selling_days and every i, stalls in team.days {
        @reports.row((by.district, team.name, i + 1)) is some(report)
          and stalls == report.stalls.map(it => it.stall)
      }
    }
  }

  row = @district_of(by.district)
  row.check_finished()
  final = @market_of(by.district)
  teams = row.setup.teams.map(name => {
    days = List.filled_by(row.setup.selling_days, i => @stalls_out(by.district, name, i + 1))
    RealTeam { name, score: final.tally(name).score, days }
  })

  RealGame { setup: row.setup, town: @town_of(by.district), teams }
}

fn State.stalls_out(self, id: Str, team: Str, day: Int) -> List<Stall> {
  @reports.read((id, team, day), report => report.stalls.map(it => it.stall))
    else panic("every team has a report of each day that was played")
}

pub fn State.ranking(self, by: Player) -> List<Placing> {
  claim if @districts.row(by.district) is some(row) {
    is_permutation(result.map(placing => placing.team), row.setup.teams)
      and if row.status is not :setting_up and @markets.row(by.district) is some(saved) {
        every placing in result { placing.score == saved.tally(placing.team).score }
      }
  }

  claim every placing in result {
    placing.rank == 1 + result.count(other => other.score > placing.score)
  }

  claim every i in 1..result.size { result[i - 1].score >= result[i].score }

  row = @district_of(by.district)
  if row.status is :setting_up { return customers.ranking([], row.setup.teams, 0) }
  latest = @market_of(by.district)
  customers.ranking(latest.records, row.setup.teams, latest.days_played)
}

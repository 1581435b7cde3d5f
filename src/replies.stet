// What the routes send, as functions of the stored data and the caller. privacy.stet answers each
// GET from here. A write that shows a district or a plan uses `view` or `with_etag` too.
import json { Json }
import server/http { SignedIn }
import ./access
import ./class_list { ClassList }
import ./customers { Placing, Tally }
import ./debrief { Debrief, Grouping }
import ./district { District, Seat, Setup, Status }
import ./invalid
import ./plan { Plan }
import ./report { Report }
import ./state { Membership, State }
import ./town { Footfall, Layout }

pub data DistrictView is Json {
  id: Text,
  setup: Setup,
  status: Status,
  days_played: Int,
  last_day: Int,
  next_night: Moment?,
}

pub fn view(state: State, member: Str, id: Str) -> DistrictView {
  by = access.player(state, member, id)
  District { setup, status, next_night, .. } = state.district(by)
  DistrictView {
    id,
    setup,
    status,
    days_played: state.days_played(by),
    last_day: setup.last_day(),
    next_night,
  }
}

pub data Districts is Json { districts: List<DistrictView> }

pub fn districts(state: State, caller: SignedIn<Text>) -> Districts {
  views = state.supervised_by(caller).map(id => {
    view(state, caller.id, id) catch _ { panic("a supervisor may see their own district") }
  })

  Districts { districts: views }
}

pub data MyTeams is Json { teams: List<Membership>, next: Text? }

pub fn my_teams(state: State, caller: SignedIn<Text>, cursor: Str) -> MyTeams {
  page = state.teams_of(caller, cursor)
  MyTeams { teams: page.items, next: page.next }
}

pub data Promoters is Json { promoters: List<Seat> }

pub fn promoters(state: State, member: Str, id: Str) -> Promoters {
  Promoters { promoters: state.promoters(access.player(state, member, id)) }
}

pub fn class_list(state: State, member: Str, id: Str) -> ClassList {
  state.class_list(access.supervisor(state, member, id))
}

pub fn layout(state: State, member: Str, id: Str) -> Layout {
  state.layout(access.supervisor(state, member, id))
}

pub data Corners is Json { corners: List<Footfall> }

pub fn corners(state: State, member: Str, id: Str) -> Corners {
  Corners { corners: state.footfall(access.player(state, member, id)) }
}

pub fn team_plan(state: State, member: Str, id: Str, team: Str) -> Plan {
  state.plan(access.team(state, member, id, team))
}

// A read and a save both send a plan this way.
pub fn with_etag(plan: Plan) -> http.Response {
  http.json_of(200, plan).header("etag", plan.etag())
}

pub data DaySummary { day: Int, sign_ups: Int, cancellations: Int, tally: Tally }
pub data History is Json { days: List<DaySummary> }

pub fn history(state: State, member: Str, id: Str, team: Str) -> History {
  History { days: state.reports(access.team(state, member, id, team)).map(summary) }
}

fn summary(report: Report) -> DaySummary {
  Report { day, sign_ups, cancellations, tally, .. } = report
  DaySummary { day, sign_ups: sign_ups.size, cancellations: cancellations.size, tally }
}

pub fn day_report(state: State, member: Str, id: Str, team: Str, day: Int) -> Report {
  state.report(access.team(state, member, id, team), day)
}

pub data DebriefQuery { through: Size? = none, by: Grouping = :stall }
pub DebriefQuery is http.Query { null_is_none = false }

// The query is read last, so that others are refused alike whatever they ask for.
pub fn debrief(
  state: State,
  member: Str,
  id: Str,
  team: Str,
  query: http.Later<DebriefQuery>,
) -> Debrief {
  reports = state.reports(access.team(state, member, id, team))
  asked = query.read()
  through = asked.through else reports.size
  if through > reports.size { fail invalid.field("through", "must be 0 to {reports.size}") }

  Debrief(reports[..through], asked.by)
}

pub data Scores is Json { days_played: Int, is_final: Bool, teams: List<Placing> }

pub fn scores(state: State, member: Str, id: Str) -> Scores {
  by = access.player(state, member, id)
  is_final = state.district(by).status is :finished
  Scores { days_played: state.days_played(by), is_final, teams: state.ranking(by) }
}

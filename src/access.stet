// Who may do what. The tables are private to state.stet, whose methods take one of the permissions
// below and find their rows by what it holds. Only this module can make a permission.
import error
import settings
import server/http
import server/members { Members }
import ./state { database, State }
import ./supervisor_key { SupervisorKey }

// The caller may set up a district.
pub check Founder {}

pub fn founder(request: http.Request) -> Founder {
  key = settings.Given<SupervisorKey>.get()
  if key.is_set() and not key.admits(request.header_bytes("supervisor-key")) {
    fail error.forbidden("setting up a district needs the supervisor key", code: "supervisor_key")
  }

  Founder {}
}

// The caller takes part in this district, as its supervisor or as a promoter.
pub check Player { pub readonly district: Text }

// Someone else's district gets 404, as if it didn't exist.
pub fn player(state: State, member: Str, district: Str) -> Player {
  claim succeeds
    == (state.is_supervisor(member, district) or state.team_of(member, district) is not none)
  claim if succeeds { result.district == district }

  if not state.is_supervisor(member, district) and state.team_of(member, district) is none {
    fail error.not_found()
  }

  Player { district }
}

// The caller supervises this district.
pub check Supervisor { pub readonly district: Text }

pub fn supervisor(state: State, member: Str, district: Str) -> Supervisor {
  claim succeeds == state.is_supervisor(member, district)
  claim if succeeds { result.district == district }

  _ = player(state, member, district)
  if not state.is_supervisor(member, district) {
    fail error.forbidden("only the supervisor may do that", code: "supervisor_only")
  }

  Supervisor { district }
}

// The caller may see this team's affairs and change its plan.
pub check Team { pub readonly district: Text, pub readonly name: Text }

// The supervisor may act for any team, as to coach it or to play a rival.
pub fn team(state: State, member: Str, district: Str, name: Str) -> Team {
  claim succeeds
    == (state.has_team(district, name)
      and (state.is_supervisor(member, district) or state.team_of(member, district) == name))
  claim if succeeds { result.district == district and result.name == name }

  teams = state.district(player(state, member, district)).setup.teams
  if not teams.any(each => each == name) { fail error.not_found() }
  if not state.is_supervisor(member, district) and state.team_of(member, district) != name {
    fail error.forbidden("that isn't your team", code: "other_team")
  }

  Team { district, name }
}

// The caller may take this promoter out of the district, whether or not they have a team.
pub check Removal { pub readonly district: Text, pub readonly promoter: Text }

// Anyone may give up their own place.
pub fn leaving(member: Str, district: Str) -> Removal {
  claim result.district == district and result.promoter == member

  Removal { district, promoter: member }
}

// Only the supervisor removes someone else. `promoter` is none if no account has the name that was
// given, and the refusal mustn't give that away.
pub fn dismissal(state: State, member: Str, district: Str, promoter: Text?) -> Removal {
  claim succeeds == (promoter is not none and state.is_supervisor(member, district))
  claim if succeeds { result.district == district and result.promoter == promoter }

  _ = supervisor(state, member, district)
  Removal { district, promoter: error.found(promoter) }
}

// `by_name` would miss anyone whose name is an email address, since this server confirms none.
pub fn member_named(accounts: Members, name: Str) -> Text? { accounts.any_by_name(name)?.id }

// An account keeps its name, so this can be asked before a change begins.
pub fn is_own_name(caller: http.SignedIn<Text>, name: Str) -> Bool {
  member_named(database.members(), name) == caller.id
}

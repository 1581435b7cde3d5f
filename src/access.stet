// Who may do what. The tables are private to state.stet, whose methods take one of the permissions
// below and find their rows by what it holds. Only this module can make a permission.
import error
import ./state { State }

// The caller supervises this district.
pub check Supervisor { pub readonly district: Text }

// Someone else's district gets 404, as if it didn't exist.
pub fn supervisor(state: State, member: Str, district: Str) -> Supervisor {
  claim succeeds == state.is_supervisor(member, district)
  claim if succeeds { result.district == district }

  if not state.is_supervisor(member, district) { fail error.not_found() }
  Supervisor { district }
}

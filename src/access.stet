// Who may do what. Handlers don't test the caller themselves.
import error
import ./state { Role, State }

// Fails unless the member may enter destinations.
pub fn permit_agent(state: State, member_id: Str) {
  claim succeeds == (state.roles.row(member_id) == some(Role.agent))

  if state.roles.get(member_id) is not some(:agent) { fail not_allowed() }
}

fn not_allowed() -> error.Error {
  error.forbidden("Your role can't do that.", code: "not_allowed")
}

// The stored data, and the rules that every change to it has to pass.
import json { Json }
import server/saved_state { Tx }
import server/store
import ./destination { Destination, Name, Steps }

// The library's role for the administrator, who hands out the roles below.
pub const admin_role = 1

// A nurse needs no role, since her rights come from the file that names her.
pub type Role = agent | verifier | compliance | employer
pub Role is Json

pub type State {
  pub roles: store.Table<Text, Role> = store.Table(),          // by member id
  pub destinations: store.Table<Text, Steps> = store.Table(),  // by name
}

pub State is store.Tables

pub const database = saved_state.Database<State>.new()

pub fn State.destination(self, name: Name) -> Destination? {
  Destination { name, steps: try @destinations.get(name) }
}

pub State is saved_state.Stored {
  keeps_members = true

  // Routes refuse with their own errors first. These rules are for the day that one forgets.
  fn rules(before: State, after: State, edit tx: Tx) {
    State { roles, destinations } = after  // A new table won't compile until it's listed here.

    by_admin = roles.all_changes(before.roles, (_, _, _) => tx.role >= admin_role)
    tx.guard_rule("only the administrator changes a role", by_admin)

    is_agent = before.roles.get(tx.user_id) is some(:agent)
    by_agent =
      destinations.all_changes(before.destinations, (_, _, new) => { is_agent and new is not none })
    tx.guard_rule("only an agent changes a destination, and none is removed", by_agent)
  }
}

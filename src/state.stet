// The stored data, and the rules that every change to it has to pass.
import json { Json }
import server/saved_state { Tx }
import server/store

// The library's role for the administrator, who hands out the roles below.
pub const admin_role = 1

// A nurse needs no role, since her rights come from the file that names her.
pub type Role = agent | verifier | compliance | employer
pub Role is Json

pub type State {
  pub roles: store.Table<Text, Role> = store.Table(),  // by member id
}

pub State is store.Tables

pub const database = saved_state.Database<State>.new()

pub State is saved_state.Stored {
  keeps_members = true

  // Routes refuse with their own errors first. These rules are for the day that one forgets.
  fn rules(before: State, after: State, edit tx: Tx) {
    State { roles } = after  // A new table won't compile until it's listed here.

    by_admin = roles.all_changes(before.roles, (_, _, _) => tx.role >= admin_role)
    tx.guard_rule("only the administrator changes a role", by_admin)
  }
}

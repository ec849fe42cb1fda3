// The stored data, and the rules that every change to it has to pass.
import json { Json }
import server/private_rows { Private }
import server/saved_state { Tx }
import server/store
import ./destination { Destination, Name, Steps }
import ./history { Entry }
import ./placement { Placement }

// The library's role for the administrator, who hands out the roles below.
pub const admin_role = 1

// A nurse needs no role, since her rights come from the file that names her.
pub type Role = agent | verifier | compliance | employer
pub Role is Json

// `party` finds the files of someone who isn't staff.
pub data FileIndexes { party: store.Index<Text> }

pub FileIndexes is store.Indexes<Text, Private<Placement>> {
  fn add_keys(edit self, _id: Text, stored: Private<Placement>) {
    file = stored.read_for_index(@party)
    @party.add(file.nurse.id)
    if file.terms.contract is some(contract) { @party.add(contract.employer.id) }
  }
}

pub type State {
  pub roles: store.Table<Text, Role> = store.Table(),          // by member id
  pub destinations: store.Table<Text, Steps> = store.Table(),  // by name
  pub files: store.Table<Text, Private<Placement>, store.InMemory, FileIndexes> = store.Table(),
  pub history: store.Table<(Text, Int), Private<Entry>> = store.Table(),  // by file and position
}

pub State is store.Tables

pub const database = saved_state.Database<State>.new()

pub fn State.destination(self, name: Name) -> Destination? {
  Destination { name, steps: try @destinations.get(name) }
}

// The file's destination as the agency has it today, which may be newer than the file's own copy.
pub fn State.current_rules(self, file: Placement) -> Destination {
  @destination(file.terms.destination.name) else panic("a destination is never removed")
}

pub State is saved_state.Stored {
  keeps_members = true

  // Routes refuse with their own errors first. These rules are for the day that one forgets.
  fn rules(before: State, after: State, edit tx: Tx) {
    // A new table won't compile until it's listed here.
    State { roles, destinations, files, history } = after

    by_admin = roles.all_changes(before.roles, (_, _, _) => tx.role >= admin_role)
    tx.guard_rule("only the administrator changes a role", by_admin)

    is_agent = before.roles.get(tx.user_id) is some(:agent)
    by_agent =
      destinations.all_changes(before.destinations, (_, _, new) => { is_agent and new is not none })
    tx.guard_rule("only an agent changes a destination, and none is removed", by_agent)

    stays_hers = files.all_changes(before.files, (_, was, now) => {
      match (contents(was), contents(now)) {
        (_, none) => false
        (none, _) => true
        (some(old_file), some(file)) => file.nurse == old_file.nurse and not old_file.is_withdrawn
      }
    })

    tx.guard_rule("a file stays with its nurse, and as she left it if she withdrew", stays_hers)

    withdrawn_by_nurse = files.all_changes(before.files, (_, _, now) => {
      if contents(now) is some(file) and file.is_withdrawn {
        file.nurse.id == tx.user_id
      } else {
        true
      }
    })

    tx.guard_rule("only its nurse withdraws a file", withdrawn_by_nurse)

    signed_in_person = files.all_changes(before.files, (_, was, now) => {
      file = contents(now) else return true
      file.signatures.all(signature => {
        signature.by.id == tx.user_id
          or (contents(was) is some(old_file) and old_file.signatures.has(signature))
      })
    })

    tx.guard_rule("nobody signs for someone else", signed_in_person)

    is_recorded = files.all_changes(before.files, (id, _, _) => {
      history.count_under(id) > before.history.count_under(id)
    })

    tx.guard_rule("each change to a file is in its history", is_recorded)
    tx.guard_rule("history isn't rewritten", history.all_old_rows(before.history, _ => false))
  }
}

// This is for the rules alone, as a claim in main.stet ensures.
fn contents(row: Private<Placement>?) -> read Placement? {
  stored = try row
  stored.read(private_rows.read_as(stored.owner))
}

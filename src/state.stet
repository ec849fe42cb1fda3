// The stored data, and the rules that every change to it has to pass.
import json { Json }
import server/private_rows { Private }
import server/saved_state { Tx }
import server/store
import ./destination { Destination, Name, Steps }
import ./document
import ./file_rules { Author }
import ./history { Entry }
import ./placement { Placement }

// The library's role for the administrator, who hands out the roles below.
pub const admin_role = 1

// A nurse needs no role, since her rights come from the file that names her.
pub type Role = agent | verifier | compliance | employer
pub Role is Json

// `party` finds the files of someone who isn't staff.
pub data FileIndexes { party: store.Index<Text> }

pub FileIndexes is store.Indexes<Text, Private<Placement>> {
  fn add_keys(edit self, _id: Text, stored: Private<Placement>) {
    file = stored.read_for_index(@party)
    @party.add(file.nurse.id)
    if file.terms.contract is some(contract) { @party.add(contract.employer.id) }
  }
}

pub type State {
  pub roles: store.Table<Text, Role> = store.Table(),          // by member id
  pub destinations: store.Table<Text, Steps> = store.Table(),  // by name
  pub files: store.Table<Text, Private<Placement>, store.InMemory, FileIndexes> = store.Table(),
  pub history: store.Table<(Text, Int), Private<Entry>> = store.Table(),  // by file and position
}

pub State is store.Tables

pub const database = saved_state.Database<State>.new()

pub fn State.destination(self, name: Name) -> Destination? {
  Destination { name, steps: try @destinations.get(name) }
}

// The file's destination as the agency has it today, which may be newer than the file's own copy.
pub fn State.current_rules(self, file: Placement) -> Destination {
  @destination(file.terms.destination.name) else panic("a destination is never removed")
}

// Who is making this change, and the role that they have before it.
pub fn State.author(self, tx: Tx) -> Author {
  claim result.id == tx.user_id and result.role == @roles.row(tx.user_id)

  Author { id: tx.user_id, role: @roles.get(tx.user_id) }
}

pub spec fn State.file(self, id: Str) -> Placement? { contents(@files.row(id)) }

pub State is saved_state.Stored {
  keeps_members = true

  // Routes refuse with their own errors first. These rules are for the day that one forgets.
  fn rules(before: State, after: State, edit tx: Tx) {
    // A new table won't compile until it's listed here.
    State { roles, destinations, files, history } = after

    by_admin = roles.all_changes(before.roles, (_, _, _) => tx.role >= admin_role)
    kept_by_admin = tx.keeps_rule("only the administrator changes a role", by_admin)
    proved require kept_by_admin

    author = before.author(tx)
    is_agent = author.role is some(:agent)
    by_agent =
      destinations.all_changes(before.destinations, (_, _, new) => { is_agent and new is not none })
    kept_by_agent =
      tx.keeps_rule("only an agent changes a destination, and none is removed", by_agent)
    proved require kept_by_agent

    stays_hers = files.all_changes(before.files, (_, _, now) => now is not none)
      and all_edits(before, after, (was, now) => file_rules.stays_hers(was, now))
    kept_stays_hers =
      tx.keeps_rule("a file stays with its nurse, and as she left it if she withdrew", stays_hers)
    proved require kept_stays_hers

    is_opened_fairly = files.all_changes(before.files, (_, was, now) => {
      if was is none and contents(now) is some(file) {
        file_rules.is_opened_fairly(file, author)
      } else {
        true
      }
    })

    kept_is_opened_fairly =
      tx.keeps_rule("only an agent opens a file, and it starts out blank", is_opened_fairly)
    proved require kept_is_opened_fairly

    by_nurse = all_edits(before, after, (_, now) => file_rules.is_withdrawn_by_nurse(now, author))
    kept_by_nurse = tx.keeps_rule("only its nurse withdraws a file", by_nurse)
    proved require kept_by_nurse

    prepared =
      all_edits(before, after, (was, now) => file_rules.is_prepared_by_agent(was, now, author))
    kept_prepared = tx.keeps_rule("only an agent prepares a file, and never her own", prepared)
    proved require kept_prepared

    attributed =
      all_edits(before, after, (was, now) => file_rules.names_its_recorders(was, now, author))
    kept_attributed =
      tx.keeps_rule("a document and its issue name whoever recorded them", attributed)
    proved require kept_attributed

    reuse = all_edits(before, after, (was, now) => {
      current = before.destinations.get(now.terms.destination.name)
      file_rules.takes_current_reusable(was, now, current)
    })

    kept_reuse = tx.keeps_rule("a new document is reusable just if its step is today", reuse)
    proved require kept_reuse

    reviewed =
      all_edits(before, after, (was, now) => file_rules.is_reviewed_by_verifier(was, now, author))
    kept_reviewed = tx.keeps_rule("only a verifier reviews a document, and never her own", reviewed)
    proved require kept_reviewed

    by_another =
      all_edits(before, after, (was, now) => file_rules.is_verified_by_another(was, now, author))
    kept_by_another = tx.keeps_rule("nobody verifies what she recorded", by_another)
    proved require kept_by_another

    records =
      all_edits(before, after, (was, now) => document.keeps_records(was.documents, now.documents))
    kept_records =
      tx.keeps_rule("no document is removed or redated, and no rejection is undone", records)
    proved require kept_records

    consent = all_edits(before, after, (was, now) => file_rules.needs_fresh_consent(was, now))
    kept_consent = tx.keeps_rule("new terms need every signature again", consent)
    proved require kept_consent

    in_person =
      all_edits(before, after, (was, now) => file_rules.is_signed_in_person(was, now, author))
    kept_in_person =
      tx.keeps_rule("nobody signs for someone else, or in a role that isn't theirs", in_person)
    proved require kept_in_person

    // Without these two, a nurse couldn't read her file or its history.
    has_destination = files.all_changes(before.files, (_, was, now) => {
      name = contents(now)?.terms.destination.name
      name == contents(was)?.terms.destination.name
        or (name is some(named) and destinations.has(named))
    })

    kept_has_destination =
      tx.keeps_rule("a file is for one of the agency's destinations", has_destination)
    proved require kept_has_destination

    is_hers = history.all_changes(before.history, ((id, _), _, entry) => {
      entry is some(added) and contents(files.get(id))?.nurse.id == added.owner
    })

    kept_is_hers = tx.keeps_rule("a file's history belongs to its nurse", is_hers)
    proved require kept_is_hers

    is_recorded = files.all_changes(before.files, (id, _, _) => {
      history.count_under(id) > before.history.count_under(id)
    })

    kept_is_recorded = tx.keeps_rule("each change to a file is in its history", is_recorded)
    proved require kept_is_recorded
    kept_history =
      tx.keeps_rule("history isn't rewritten", history.all_old_rows(before.history, _ => false))
    proved require kept_history
  }
}

// Whether `rule` holds of each file that was edited, as it was and as it is now.
inline fn all_edits(before: State, after: State, rule: fn(Placement, Placement) -> Bool) -> Bool {
  after.files.all_changes(before.files, (_, old_row, row) => {
    if contents(old_row) is some(was) and contents(row) is some(now) {
      rule(was, now)
    } else {
      true
    }
  })
}

// This is for the rules alone, as a claim in main.stet ensures.
fn contents(row: Private<Placement>?) -> read Placement? {
  stored = try row
  stored.read(private_rows.read_as(stored.owner))
}

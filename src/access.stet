// Who may do what. Handlers look inside a file only through this module, and don't test the caller
// themselves.
import error
import server/http
import server/private_rows { Private }
import server/saved_state { Tx }
import ./history { Entry }
import ./placement { Capacity, Placement }
import ./state { Role, State }
import ./terms { Person }

// Who is asking. The role is looked up for each request, so a change to it applies at once.
pub check Viewer { pub readonly id: Text, role: Role? }

pub fn viewer_for(state: State, caller: http.SignedIn<Text>) -> Viewer {
  Viewer { id: caller.id, role: state.roles.get(caller.id) }
}

pub fn writer_for(state: State, tx: Tx) -> Viewer {
  Viewer { id: tx.user_id, role: state.roles.get(tx.user_id) }
}

// Only an agent enters a destination or opens a file.
pub fn Viewer.permit_agent(self) {
  if @role is not some(:agent) { fail not_allowed() }
}

pub fn Viewer.is_staff(self) -> Bool { @role is some(:agent | :verifier | :compliance) }

// Returns none unless the member with this name is an employer.
pub fn employer_named(state: State, tx: Tx, name: Str) -> Person? {
  member = try tx.members.by_name(name)
  if state.roles.get(member.id) is not some(:employer) { return none }
  Person { id: member.id, name: member.name }
}

// The details are the documents, the plan and the history, which has other employers' offers.
pub type Action = read | read_details | prepare | review | sign | withdraw

table may(capacity: Capacity, action: Action) -> Bool {
  _         | :read         => true
  _         | :read_details => capacity is not :employer
  :agent    | :prepare      => true
  :verifier | :review       => true
  _         | :sign         => capacity is not :agent
  :nurse    | :withdraw     => true
  _         | _             => false
}

// A file, and the part that the viewer plays in it.
pub check Opened { pub readonly file: Placement, pub readonly capacity: Capacity }

pub fn Opened.may(self, action: Action) -> Bool { may(@capacity, action) }

spec fn nurse_of(stored: Private<Placement>) -> Text? {
  stored.read(private_rows.read_as(stored.owner))?.nurse.id
}

// Returns none if the viewer has no part in this file. On her own file a nurse is only its nurse,
// whatever role she has, so she can't clear it herself.
pub fn read_file(viewer: Viewer, stored: Private<Placement>) -> Opened? {
  claim if nurse_of(stored) == viewer.id { result?.capacity == some(Capacity.nurse) }
  claim if result is some(opened) {
    opened.file.nurse.id == viewer.id
      or viewer.role is some(:agent | :verifier | :compliance)
      or (viewer.role is some(:employer) and opened.file.terms.contract?.employer.id == viewer.id)
  }

  file = stored.read(private_rows.read_as(stored.owner)) else panic("an owner can read their row")
  if file.nurse.id == viewer.id { return Opened { file, capacity: :nurse } }

  capacity: Capacity = match try viewer.role {
    :agent => :agent
    :verifier => :verifier
    :compliance => :compliance
    :employer => if file.is_employer(viewer.id) { :employer } else { return none }
  }

  Opened { file, capacity }
}

// Someone with no part in the file gets 404, as if it didn't exist.
pub fn open(state: State, viewer: Viewer, id: Str, action: Action) -> Opened {
  // Neither a role nor the state of the file can keep a nurse from reading it or withdrawing.
  claim if state.files.get(id) is some(stored) and nurse_of(stored) == viewer.id {
    if action is :read | :read_details | :withdraw { succeeds }
  }

  claim if succeeds and action is :withdraw { result.file.nurse.id == viewer.id }
  claim if succeeds and action is :review {
    viewer.role is some(:verifier) and result.file.nurse.id != viewer.id
  }

  row = state.files.get(id) else fail error.not_found()
  opened = read_file(viewer, row) else fail error.not_found()
  if not opened.may(action) { fail not_allowed() }
  opened
}

// Returns none if the viewer may not see this entry, or it's from another nurse's file.
pub fn read_entry(opened: Opened, stored: Private<Entry>) -> Entry? {
  if not opened.may(:read_details) { return none }
  stored.read(private_rows.read_as(opened.file.nurse.id))
}

fn not_allowed() -> error.Error {
  error.forbidden("That isn't yours to do.", code: "not_allowed")
}

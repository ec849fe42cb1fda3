// Who may do what. Handlers look inside a file only through this module, and don't test the caller
// themselves.
import error
import server/http
import server/private_rows { Private }
import server/saved_state { Tx }
import ./history { Entry }
import ./placement { Capacity, Placement }
import ./state { Role, State }
import ./terms { Person }

// Who is asking. The role is looked up for each request, so a change to it applies at once.
pub check Viewer { pub readonly id: Text, role: Role? }

pub fn viewer_for(state: State, caller: http.SignedIn<Text>) -> Viewer {
  claim result.id == caller.id and result.role == state.roles.row(caller.id)

  Viewer { id: caller.id, role: state.roles.get(caller.id) }
}

pub fn writer_for(state: State, tx: Tx) -> Viewer {
  claim result.id == tx.user_id and result.role == state.roles.row(tx.user_id)

  Viewer { id: tx.user_id, role: state.roles.get(tx.user_id) }
}

// Only an agent enters a destination or opens a file.
pub fn Viewer.permit_agent(self) {
  claim succeeds == (@role is some(:agent))

  if @role is not some(:agent) { fail not_allowed() }
}

pub fn Viewer.is_staff(self) -> Bool { @role is some(:agent | :verifier | :compliance) }

// Returns none unless the member with this name is an employer.
pub fn employer_named(state: State, tx: Tx, name: Str) -> Person? {
  member = try tx.members.by_name(name)
  if state.roles.get(member.id) is not some(:employer) { return none }
  Person { id: member.id, name: member.name }
}

// The details are the documents, the plan and the history, which has other employers' offers.
pub type Action = read | read_details | prepare | review | sign | withdraw

table may(capacity: Capacity, action: Action) -> Bool {
  _         | :read         => true
  _         | :read_details => capacity is not :employer
  :agent    | :prepare      => true
  :verifier | :review       => true
  _         | :sign         => capacity is not :agent
  :nurse    | :withdraw     => true
  _         | _             => false
}

// A file, and the part that the viewer plays in it.
pub check Opened { pub readonly file: Placement, pub readonly capacity: Capacity }

pub fn Opened.may(self, action: Action) -> Bool { may(@capacity, action) }

// Once she withdraws, her employer learns nothing more of her documents.
pub fn Opened.sees_stages(self) -> Bool { @capacity is not :employer or not @file.is_withdrawn }

spec fn contents_of(stored: Private<Placement>) -> Placement? {
  stored.read(private_rows.read_as(stored.owner))
}

// Whether the viewer plays this part in the file.
pub spec fn Viewer.acts_as(self, capacity: Capacity, file: Placement) -> Bool {
  if file.nurse.id == @id { return capacity is :nurse }
  match capacity {
    :nurse => false
    :agent => @role is some(:agent)
    :verifier => @role is some(:verifier)
    :compliance => @role is some(:compliance)
    :employer => @role is some(:employer) and file.terms.contract?.employer.id == @id
  }
}

// Who may take each action. It's stated apart from `may`, so that a slip there can't change it.
pub spec fn Viewer.is_entitled_to(self, action: Action, file: Placement) -> Bool {
  is_nurse = @acts_as(:nurse, file)
  is_agent = @acts_as(:agent, file)
  is_officer = @acts_as(:verifier, file) or @acts_as(:compliance, file)
  match action {
    :read => is_nurse or is_agent or is_officer or @acts_as(:employer, file)
    :read_details => is_nurse or is_agent or is_officer
    :prepare => is_agent
    :review => @acts_as(:verifier, file)
    :sign => is_nurse or is_officer or @acts_as(:employer, file)
    :withdraw => is_nurse
  }
}

pub spec fn Viewer.has_right(self, state: State, id: Str, action: Action) -> Bool {
  state.file(id) is some(file) and @is_entitled_to(action, file)
}

// Returns none if the viewer has no part in this file. On her own file a nurse is only its nurse,
// whatever role she has, so she can't clear it herself.
pub fn read_file(viewer: Viewer, stored: Private<Placement>) -> Opened? {
  claim if contents_of(stored)?.nurse.id == viewer.id { result?.capacity == some(Capacity.nurse) }
  claim if result is some(opened) {
    opened.file.nurse.id == viewer.id
      or viewer.role is some(:agent | :verifier | :compliance)
      or (viewer.role is some(:employer) and opened.file.terms.contract?.employer.id == viewer.id)
  }

  file = stored.read(private_rows.read_as(stored.owner)) else panic("an owner can read their row")
  if file.nurse.id == viewer.id { return Opened { file, capacity: :nurse } }

  capacity: Capacity = match try viewer.role {
    :agent => :agent
    :verifier => :verifier
    :compliance => :compliance
    :employer => if file.is_employer(viewer.id) { :employer } else { return none }
  }

  Opened { file, capacity }
}

// Someone with no part in the file gets 404, as if it didn't exist.
pub fn open(state: State, viewer: Viewer, id: Str, action: Action) -> Opened {
  claim succeeds == viewer.has_right(state, id, action)
  claim if succeeds {
    identical(state.file(id), some(result.file)) and viewer.acts_as(result.capacity, result.file)
  }

  // An employer gets no details of any file but one in which they're the nurse.
  claim if succeeds and action is :read_details and viewer.role is some(:employer) {
    result.file.nurse.id == viewer.id
  }

  open_row(state.files.get(id), viewer, action)
}

fn open_row(row: Private<Placement>?, viewer: Viewer, action: Action) -> Opened {
  stored = row else fail error.not_found()
  opened = read_file(viewer, stored) else fail error.not_found()
  if not opened.may(action) { fail not_allowed() }
  opened
}

// Returns none if the viewer may not see this entry, or it's from another nurse's file.
pub fn read_entry(opened: Opened, stored: Private<Entry>) -> Entry? {
  claim (result is not none)
    == (opened.capacity is not :employer and stored.owner == opened.file.nurse.id)

  if not opened.may(:read_details) { return none }
  stored.read(private_rows.read_as(opened.file.nurse.id))
}

fn not_allowed() -> error.Error {
  error.forbidden("That isn't yours to do.", code: "not_allowed")
}

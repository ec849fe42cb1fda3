// Opening, reading and withdrawing a file.
import error
import json { Json }
import time { Date }
import server/http { Request, Response, SignedIn }
import server/private_rows { Private }
import server/saved_state { Tx }
import server/store
import server/verbs { Verbs }
import ../access { Opened, Viewer }
import ../days
import ../destination { Name }
import ../history { DestinationNamed, Entry }
import ../placement { Placement }
import ../state { database, State }
import ../terms { Person }
import ./changes
import ./paging { Page, Wanted }
import ./views { FileView, Summary }

pub fn add_routes(edit router: http.Router<Text>) {
  router.write("POST /files", create)
  router.read("GET /files", list)
  router.read("GET /files/:id", show)
  router.read("GET /files/:id/history", show_history)
  router.write("POST /files/:id/withdraw", withdraw)
}

data NewFile is Json { nurse: Text, destination: Name }

fn create(caller: SignedIn<Text>, request: Request, new: NewFile) -> Response {
  database.write(request, caller, (state, tx) => {
    access.writer_for(state, tx).permit_agent()
    nurse = error.check_field("nurse", tx.members.by_name(new.nurse), "has no account")
    destination = error.check_field("destination", state.destination(new.destination), "is unknown")
    id = tx.new_id()
    if state.files.has(id) { panic("the id is in use") }

    file = Placement(Person { id: nurse.id, name: nurse.name }, destination)
    named = DestinationNamed { destination: new.destination }
    changes.save(edit state, tx, id, file, changes.actor_in(tx, :agent), :opened(named))
    changes.reply(201, state, tx, id)
  })
}

fn list(caller: SignedIn<Text>, request: Request, wanted: Wanted) -> Page<Summary> {
  today = days.today(Clock.now())
  database.read(request, state => {
    viewer = access.viewer_for(state, caller)
    if viewer.is_staff() {
      summaries(state.files.all(), state, viewer, wanted, today)
    } else {
      summaries(state.files.all_with_key(it => it.party, viewer.id), state, viewer, wanted, today)
    }
  })
}

// A page of those of the rows that the viewer may read.
fn summaries<O: store.Order<Text, Private<Placement>, store.InMemory>>(
  take rows: store.Iter<Text, Private<Placement>, store.InMemory, O>,
  state: State,
  viewer: Viewer,
  wanted: Wanted,
  today: Date,
) -> Page<Summary> {
  require not rows.has_started

  Page.of(rows.page(wanted.from, wanted.limit, (id, stored) => {
    views.summary(state, id, (try access.read_file(viewer, stored)).file, today)
  }))
}

fn show(caller: SignedIn<Text>, request: Request, id: Str) -> FileView {
  today = days.today(Clock.now())
  database.read(request, state => file_for(state, access.viewer_for(state, caller), id, today))
}

pub fn file_for(state: State, viewer: Viewer, id: Str, today: Date) -> FileView {
  claim succeeds == viewer.has_right(state, id, :read)
  claim if succeeds {
    (result.documents is not none) == viewer.has_right(state, id, :read_details)
  }

  opened = access.open(state, viewer, id, :read)
  views.file_view(state.current_rules(opened.file), id, opened, today)
}

fn show_history(caller: SignedIn<Text>, request: Request, id: Str, wanted: Wanted) -> Page<Entry> {
  database.read(request, state => history_for(state, access.viewer_for(state, caller), id, wanted))
}

pub fn history_for(state: State, viewer: Viewer, id: Str, wanted: Wanted) -> Page<Entry> {
  claim if succeeds { viewer.has_right(state, id, :read_details) }

  history_page(state.history, id, access.open(state, viewer, id, :read_details), wanted)
}

fn history_page(
  history: store.Table<(Text, Int), Private<Entry>>,
  id: Str,
  opened: Opened,
  wanted: Wanted,
) -> Page<Entry> {
  entries = history.all().under(id)
  Page.of(entries.page(wanted.from, wanted.limit, (_, stored) => access.read_entry(opened, stored)))
}

fn withdraw(caller: SignedIn<Text>, request: Request, id: Str) -> Response {
  database.write(request, caller, (state, tx) => {
    tx.allow_when_full()
    save_withdrawal(edit state, edit tx, id)
  })
}

fn save_withdrawal(edit state: State, edit tx: Tx, id: Str) -> Response {
  // Its nurse can withdraw a file at any stage, and nobody else can.
  claim succeeds == ((old state).file(id)?.nurse.id == tx.user_id)
  claim if succeeds { state.file(id) is some(file) and file.is_withdrawn }

  changes.apply(edit state, edit tx, id, :withdraw, (file, _, _) => {
    file.withdraw()
    :withdrawn
  })
}

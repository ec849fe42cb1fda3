// Opening, reading and withdrawing a file.
import error
import json { Json }
import server/http { Request, Response, SignedIn }
import server/private_rows { Private }
import server/verbs { Verbs }
import ../access
import ../destination { Name }
import ../placement { Person, Placement }
import ../state { database }
import ./paging { Page, Wanted }
import ./views { FileView }

pub fn add_routes(edit router: http.Router<Text>) {
  router.write("POST /files", create)
  router.read("GET /files", list)
  router.read("GET /files/:id", show)
  router.write("POST /files/:id/withdraw", withdraw)
}

data NewFile is Json { nurse: Text, destination: Name }

fn create(caller: SignedIn<Text>, request: Request, new: NewFile) -> Response {
  database.write(request, caller, (state, tx) => {
    viewer = access.writer_for(state, tx)
    viewer.permit_agent()
    nurse = error.check_field("nurse", tx.members.by_name(new.nurse), "has no account")
    destination = error.check_field("destination", state.destination(new.destination), "is unknown")
    id = tx.new_id()
    file = Placement(Person { id: nurse.id, name: nurse.name }, destination)
    state.files.insert(id, Private(nurse.id, file))
    http.json_of(201, views.file_view(id, access.open(state, viewer, id, :read)))
  })
}

fn list(caller: SignedIn<Text>, request: Request, wanted: Wanted) -> Page<FileView> {
  database.read(request, state => {
    viewer = access.viewer_for(state, caller)
    if viewer.is_staff() {
      return Page.of(state.files.all().page(wanted.from, wanted.limit, (id, stored) => {
        views.file_view(id, try access.read_file(viewer, stored))
      }))
    }

    own = state.files.all_with_key(it => it.party, viewer.id)
    Page.of(own.page(wanted.from, wanted.limit, (id, stored) => {
      views.file_view(id, try access.read_file(viewer, stored))
    }))
  })
}

fn show(caller: SignedIn<Text>, request: Request, id: Str) -> FileView {
  database.read(request, state => {
    views.file_view(id, access.open(state, access.viewer_for(state, caller), id, :read))
  })
}

fn withdraw(caller: SignedIn<Text>, request: Request, id: Str) -> Response {
  database.write(request, caller, (state, tx) => {
    tx.allow_when_full()
    var opened = access.open(state, access.writer_for(state, tx), id, :withdraw)
    opened.file.withdraw()
    state.files.put(id, Private(opened.file.nurse.id, opened.file))
    http.json_of(200, views.file_view(id, opened))
  })
}

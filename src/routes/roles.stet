// The administrator's routes, which say who works for the agency and who is an employer.
import error
import json { Json }
import server/http { Request, Response, Staff }
import server/verbs { Verbs }
import ../state { database, Role }
import ./paging { Page, Wanted }

pub fn add_routes(edit router: http.Router<Text>) {
  router.read("GET /roles", list)
  router.write("PUT /roles/:name", appoint)
  router.write("DELETE /roles/:name", dismiss)
}

data NewRole is Json { role: Role }
data Appointment is Json { name: Text, role: Role }

fn list(_: Staff<Text>, request: Request, wanted: Wanted) -> Page<Appointment> {
  page = database.read(request, state => {
    state.roles.all().page(wanted.from, wanted.limit, (id, role) => (id, role))
  })

  members = database.members()
  items = page.items.map(((id, role)) => {
    member = members.get(id) else panic("an account is never removed")
    Appointment { name: member.name, role }
  })

  Page { items, next: page.next }
}

fn appoint(admin: Staff<Text>, request: Request, name: Str, new: NewRole) -> Response {
  database.write(request, admin, (state, tx) => {
    member = error.found(tx.members.by_name(name))
    state.roles.put(member.id, new.role)
    tx.withhold_stored_responses(member.id)  // They may have lost the right to see those.
    http.json_of(200, Appointment { name: member.name, role: new.role })
  })
}

// They keep their account, and with it any file in which they're the nurse.
fn dismiss(admin: Staff<Text>, request: Request, name: Str) -> Response {
  database.write(request, admin, (state, tx) => {
    member = error.found(tx.members.by_name(name))
    state.roles.remove(member.id)
    tx.withhold_stored_responses(member.id)
    http.empty(204)
  })
}

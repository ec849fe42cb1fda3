// The administrator's routes, which say who works for the agency and who is an employer.
import error
import json { Json }
import server/http { Request, Response, Staff }
import server/verbs { Verbs }
import ../state { database, Role }

pub fn add_routes(edit router: http.Router<Text>) { router.write("PUT /roles/:name", appoint) }

data NewRole is Json { role: Role }
data Appointment is Json { name: Text, role: Role }

fn appoint(admin: Staff<Text>, request: Request, name: Str, new: NewRole) -> Response {
  database.write(request, admin, (state, tx) => {
    member = error.found(tx.members.by_name(name))
    state.roles.put(member.id, new.role)
    tx.withhold_stored_responses(member.id)  // They may have lost the right to see those.
    http.json_of(200, Appointment { name: member.name, role: new.role })
  })
}

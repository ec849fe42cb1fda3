// Agents enter each destination's steps, and anyone who is signed in may read them.
import error
import json { Json }
import server/http { Request, Response, SignedIn }
import server/verbs { Verbs }
import ../access
import ../destination { Destination, Name, Steps }
import ../state { database }
import ./paging { Page, Wanted }

pub fn add_routes(edit router: http.Router<Text>) {
  router.read("GET /destinations", list)
  router.read("GET /destinations/:name", show)

  // allow(mass-assignment): the agent sets every field of a step.
  router.write("PUT /destinations/:name", enter)
}

fn list(_: SignedIn<Text>, request: Request, wanted: Wanted) -> Page<Text> {
  database.read(request, state => {
    Page.of(state.destinations.all().page<Text>(wanted.from, wanted.limit, (name, _) => name))
  })
}

fn show(_: SignedIn<Text>, request: Request, name: Name) -> Destination {
  database.read(request, state => error.found(state.destination(name)))
}

data NewSteps is Json { steps: Steps }

fn enter(caller: SignedIn<Text>, request: Request, name: Name, new: NewSteps) -> Response {
  database.write(request, caller, (state, tx) => {
    access.writer_for(state, tx).permit_agent()
    state.destinations.put(name, new.steps)
    http.json_of(200, Destination { name, steps: new.steps })
  })
}

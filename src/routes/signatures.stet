// The verifier, the employer and the compliance officer sign, and then the nurse approves.
import json { Json }
import server/http { Request, Response, SignedIn }
import server/verbs { Verbs }
import ../access
import ../placement { Signature }
import ../state { database }
import ./changes

pub fn add_routes(edit router: http.Router<Text>) { router.write("POST /files/:id/sign", sign) }

// The signer names the revision that they read, so that a later one can't be slipped past them.
data Seen is Json { revision: Int }

fn sign(caller: SignedIn<Text>, request: Request, id: Str, seen: Seen) -> Response {
  database.write(request, caller, (state, tx) => {
    rules = state.current_rules(access.open(state, access.writer_for(state, tx), id, :sign).file)
    changes.apply(edit state, tx, id, :sign, (file, actor) => {
      signature = Signature { by: actor.person, capacity: actor.capacity, revision: seen.revision }
      file.sign(signature, rules, actor.today)
      :signed
    })
  })
}

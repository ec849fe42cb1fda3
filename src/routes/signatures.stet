// The verifier, the employer and the compliance officer sign, and then the nurse approves.
import error
import json { Json }
import server/http { Request, Response, SignedIn }
import server/saved_state { Tx }
import server/verbs { Verbs }
import ../access
import ../days
import ../placement { Capacity, Signature }
import ../state { database, State }
import ./changes

pub fn add_routes(edit router: http.Router<Text>) { router.write("POST /files/:id/sign", sign) }

// The signer names the revision that they read, so that a later one can't be slipped past them.
data Seen is Json { revision: Int }

fn sign(caller: SignedIn<Text>, request: Request, id: Str, seen: Seen) -> Response {
  response = database.write(
    request,
    caller,
    (state, tx) => save_signature(edit state, edit tx, id, seen.revision),
  )

  // A withdrawal that an older build saved didn't withhold the employer's first reply.
  if response.is_repeat {
    sees_stages = database.read(request, state => {
      access.open(state, access.viewer_for(state, caller), id, :read).sees_stages()
    })

    if not sees_stages {
      fail error.conflict("That was already done.", code: "already_done")
    }
  }

  response
}

// The file lacks nothing, and it's this caller's turn.
spec fn is_due(state: State, tx: Tx, id: Str, revision: Int) -> Bool {
  state.file(id) is some(file)
    and state.destination(file.terms.destination.name) is some(rules)
    and file.can_be_signed(revision, rules, days.today(tx.now))
    and any capacity: Capacity {
      access.writer_for(state, tx).acts_as(capacity, file) and file.awaits(tx.user_id, capacity)
    }
}

fn save_signature(edit state: State, edit tx: Tx, id: Str, revision: Int) -> Response {
  // A signature is accepted just when it's due, and is then added to the stored file.
  claim succeeds == is_due(old state, old tx, id, revision)
  claim if succeeds {
    (old state).file(id) is some(was)
      and state.file(id) is some(now)
      and now.signatures.size == was.signatures.size + 1
      and now.signatures[was.signatures.size].by.id == tx.user_id
  }

  changes.apply(edit state, edit tx, id, :sign, (file, actor, stored) => {
    rules = stored.current_rules(file)
    signature = Signature { by: actor.person, capacity: actor.capacity, revision }
    file.sign(signature, rules, actor.today)
    :signed
  })
}

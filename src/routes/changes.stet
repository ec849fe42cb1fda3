// The one way in which routes change a file.
import error
import time { Date }
import server/http { Response }
import server/private_rows { Private }
import server/saved_state { Tx }
import ../access { Action }
import ../days
import ../file_rules
import ../history { Entry, Event }
import ../placement { Capacity, Placement, Refusal }
import ../state { State }
import ../terms { Person }
import ./views

// Who is making a change, and on what day.
pub data Actor { person: Person, capacity: Capacity, today: Date }

// Checks that the caller may take this action, applies `change`, and replies with the file. A
// request that leaves the file as it was adds nothing to its history. `change` is also given the
// state, to look things up in.
pub fn apply(
  edit state: State,
  edit tx: Tx,
  id: Str,
  action: Action,
  change: fn(edit Placement, Actor, State) -> Event fails Refusal | error.Error,
) -> Response {
  opened = access.open(state, access.writer_for(state, tx), id, action)
  actor = actor_in(tx, opened.capacity)
  var file = copy opened.file
  event = change(edit file, actor, state) catch Refusal(refusal) {
    fail error.new(refusal.status, refusal.message, code: "{refusal}")
  }

  if file != opened.file { save(edit state, tx, id, file, actor, event) }

  // A repeated request gets its first reply, which would show the file to a former employer, or the
  // stages to one whose nurse has just withdrawn.
  if opened.file.terms.contract is some(contract) {
    has_withdrawn = file.is_withdrawn and not opened.file.is_withdrawn
    if has_withdrawn or not file.is_employer(contract.employer.id) {
      tx.withhold_stored_responses(contract.employer.id)
    }
  }

  reply(200, state, tx, id)
}

pub fn actor_in(tx: Tx, capacity: Capacity) -> Actor {
  member = tx.members.get(tx.user_id) else panic("a signed-in caller is a member")
  Actor {
    person: Person { id: tx.user_id, name: member.name },
    capacity,
    today: days.today(tx.now),
  }
}

pub inline fn save(
  edit state: State,
  tx: Tx,
  id: Str,
  file: Placement,
  actor: Actor,
  event: Event,
) {
  proved require file_rules.is_fair(
    state.file(id),
    file,
    state.author(tx),
    state.destinations.row(file.terms.destination.name),
  )
  claim identical(state.file(id), some(file))

  entry = Entry {
    at: tx.now,
    by: actor.person.name,
    capacity: actor.capacity,
    revision: file.revision,
    event,
  }

  state.history.insert((id, state.history.count_under(id)), Private(file.nurse.id, entry))
  state.files.put(id, Private(file.nurse.id, file))
}

pub fn reply(status: u16, state: State, tx: Tx, id: Str) -> Response {
  // A refusal here would undo the change.
  claim if state.file(id)?.nurse.id == tx.user_id { succeeds }
  claim if access.writer_for(state, tx).has_right(state, id, :read) { succeeds }

  opened = access.open(state, access.writer_for(state, tx), id, :read)
  http.json_of(
    status,
    views.file_view(state.current_rules(opened.file), id, opened, days.today(tx.now)),
  )
}

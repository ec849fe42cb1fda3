// These tests break each rule in `State.rules` on purpose. The routes never do, so nothing else
// would notice if a rule were weakened or removed.
import ./days
import ./destination { Step }
import ./document { Issue }
import ./placement { Signature }
import ./terms { Contract, Pay, Person, Window }

const steps: Steps = [Step { document: "visa", processing_days: 1, reusable: false }]

fn is_allowed(before: State, user_id: Str, make_edit: fn(edit State)) -> Bool {
  var after = copy before, tx = saved_state.fake_tx(user_id, Moment.epoch())
  make_edit(edit after)
  saved_state.run_rules(before, after, edit tx)
  tx.broken_rule is none
}

test "a member can't give themselves a role" {
  expect not is_allowed(State {}, "ana", state => state.roles.put("ana", :agent))
}

test "only an agent changes a destination, and none is removed" {
  var before = State {}
  before.roles.put("agnes", :agent)
  before.roles.put("vera", :verifier)
  before.destinations.put("uk", steps)
  expect is_allowed(before, "agnes", state => state.destinations.put("us", steps))
  expect not is_allowed(before, "vera", state => state.destinations.put("us", steps))
  expect not is_allowed(before, "agnes", state => state.destinations.remove("uk"))
}

fn file_of(nurse: Str) -> Placement {
  Placement(Person { id: nurse, name: nurse }, Destination { name: "uk", steps })
}

fn save(edit state: State, file: Placement) {
  entry = Entry {
    at: Moment.epoch(),
    by: "someone",
    capacity: :agent,
    revision: 1,
    event: :withdrawn,
  }

  state.history.insert(("f", state.history.size()), Private(file.nurse.id, entry))
  state.files.put("f", Private(file.nurse.id, file))
}

fn state_with(file: Placement) -> State {
  var state = State {}
  save(edit state, file)
  state
}

test "a file stays with its nurse" {
  before = state_with(file_of("ana"))
  expect is_allowed(State {}, "agnes", state => save(edit state, file_of("ana")))
  expect not is_allowed(before, "agnes", state => save(edit state, file_of("bea")))
  expect not is_allowed(before, "agnes", state => {
    save(edit state, file_of("ana"))
    state.files.remove("f")
  })
}

test "only its nurse withdraws a file, and nobody undoes that" {
  var withdrawn = file_of("ana")
  withdrawn.withdraw()
  expect is_allowed(state_with(file_of("ana")), "ana", state => save(edit state, withdrawn))
  expect not is_allowed(state_with(file_of("ana")), "agnes", state => save(edit state, withdrawn))
  expect not is_allowed(state_with(withdrawn), "ana", state => save(edit state, file_of("ana")))
}

test "each change to a file is in its history, which isn't rewritten" {
  unrecorded = Private("ana", file_of("ana"))
  expect not is_allowed(State {}, "agnes", state => state.files.put("f", unrecorded))
  expect not is_allowed(state_with(file_of("ana")), "ana", state => state.history.remove(("f", 0)))
}

test "nobody signs for someone else" {
  (today, rules) = (days.today(Moment.epoch()), Destination { name: "uk", steps })
  pay = Pay { amount: 1, currency: "GBP", per: :hour }
  var file = file_of("ana")
  number = file.record_application("visa", today, today)
  file.record_issue(number, Issue { issued_on: today }, today)
  file.verify(number)
  file.set_contract(Contract {
    employer: Person { id: "emma", name: "emma" },
    pay,
    workplace: "Leeds",
    months: 1,
  })

  file.book_departure(Window { first_day: today, last_day: today }, today)
  before = state_with(file)

  vera = Person { id: "vera", name: "vera" }
  file.sign(Signature { by: vera, capacity: :verifier, revision: file.revision }, rules, today)
  expect is_allowed(before, "vera", state => save(edit state, file))
  expect not is_allowed(before, "agnes", state => save(edit state, file))
}

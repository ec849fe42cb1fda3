// These tests break each rule in `State.rules` on purpose. The routes never do, so nothing else
// would notice if a rule were weakened or removed.
import ./days
import ./destination { Step }
import ./document { Issue, Review }
import ./placement { Capacity, Signature }
import ./terms { Contract, Pay, Person, Window }

const steps: Steps = [Step { document: "visa", processing_days: 1, reusable: false }]

const uk = Destination { name: "uk", steps }

const today = days.today(Moment.epoch())

fn is_allowed(before: State, user_id: Str, make_edit: fn(edit State)) -> Bool {
  var after = copy before, tx = saved_state.fake_tx(user_id, Moment.epoch())
  make_edit(edit after)
  saved_state.run_rules(before, after, edit tx)
  tx.broken_rule is none
}

test "a member can't give themselves a role" {
  expect not is_allowed(State {}, "ana", state => state.roles.put("ana", :agent))
}

test "only an agent changes a destination, and none is removed" {
  var before = State {}
  before.roles.put("agnes", :agent)
  before.roles.put("vera", :verifier)
  before.destinations.put("uk", steps)
  expect is_allowed(before, "agnes", state => state.destinations.put("us", steps))
  expect not is_allowed(before, "vera", state => state.destinations.put("us", steps))
  expect not is_allowed(before, "agnes", state => state.destinations.remove("uk"))
}

fn file_of(nurse: Str) -> Placement { Placement(Person { id: nurse, name: nurse }, uk) }

const entry = Entry {
  at: Moment.epoch(),
  by: "someone",
  capacity: :agent,
  revision: 1,
  event: :withdrawn,
}

fn save(edit state: State, file: Placement) {
  state.history.insert(("f", state.history.size()), Private(file.nurse.id, entry))
  state.files.put("f", Private(file.nurse.id, file))
}

const roles: List<(Text, Role)> = [
  ("agnes", :agent),
  ("vera", :verifier),
  ("emma", :employer),
  ("cora", :compliance),
]

fn agency() -> State {
  var state = State {}
  for (name, role) in roles { state.roles.put(name, role) }
  for name in ["uk", "us"] { state.destinations.put(name, steps) }
  state
}

fn state_with(file: Placement) -> State {
  var state = agency()
  save(edit state, file)
  state
}

// Which of the staff, the employer and the nurse may save `now` in place of `was`.
fn who_may_save(was: Placement?, now: Placement) -> Text {
  before = if was is some(file) { state_with(file) } else { agency() }
  ["agnes", "vera", "emma", "cora", "ana"]
    .filter(name => is_allowed(before, name, state => save(edit state, now)))
    .join(" ")
}

test "a file stays with its nurse" {
  before = state_with(file_of("ana"))
  expect is_allowed(agency(), "agnes", state => save(edit state, file_of("ana")))
  expect not is_allowed(before, "agnes", state => save(edit state, file_of("bea")))
  expect not is_allowed(before, "agnes", state => {
    save(edit state, file_of("ana"))
    state.files.remove("f")
  })
}

test "only its nurse withdraws a file, and nobody undoes that" {
  var withdrawn = file_of("ana")
  withdrawn.withdraw()
  expect is_allowed(state_with(file_of("ana")), "ana", state => save(edit state, withdrawn))
  expect not is_allowed(state_with(file_of("ana")), "agnes", state => save(edit state, withdrawn))
  expect not is_allowed(state_with(withdrawn), "ana", state => save(edit state, file_of("ana")))
}

test "each change to a file is in its history, which isn't rewritten" {
  unrecorded = Private("ana", file_of("ana"))
  expect not is_allowed(agency(), "agnes", state => state.files.put("f", unrecorded))
  expect not is_allowed(state_with(file_of("ana")), "ana", state => state.history.remove(("f", 0)))
}

const contract = Contract {
  employer: Person { id: "emma", name: "emma" },
  pay: Pay { amount: 1, currency: "GBP", per: :hour },
  workplace: "Leeds",
  months: 1,
}

const signers: List<(Text, Capacity)> = [
  ("vera", :verifier),
  ("emma", :employer),
  ("cora", :compliance),
  ("ana", :nurse),
]

// Ana's file, with all that it needs and this many signatures.
fn signed_file(count: Int, terms: Contract = contract) -> Placement {
  var file = file_of("ana")
  number = file.record_application("visa", today, "agnes", uk, today)
  file.record_issue(number, Issue { issued_on: today, recorded_by: "agnes" }, today)
  file.verify(number, "vera", today)
  file.set_contract(terms)
  file.book_departure(Window { first_day: today, last_day: today }, today)
  for (name, capacity) in signers[..count] {
    signature = Signature { by: Person { id: name, name }, capacity, revision: file.revision }
    file.sign(signature, uk, today)
  }

  file
}

test "only an agent opens a file, and it starts out blank" {
  expect who_may_save(none, file_of("ana")) == "agnes"

  var file = file_of("ana")
  match each(0..4) {
    0 => file.set_contract(contract)
    1 => file.book_departure(Window { first_day: today, last_day: today }, today)
    2 => _ = file.record_application("visa", today, "agnes", uk, today)
    else => file.withdraw()
  }

  expect who_may_save(none, file) == ""
}

test "nobody signs for someone else" {
  turn = each(0..4)
  expect who_may_save(signed_file(turn), signed_file(turn + 1)) == signers[turn].0
  expect who_may_save(signed_file(0), signed_file(2)) == ""
}

test "a signer has to hold the role that they sign in" {
  (turn, role) = (each(0..3), each(Role.all))
  (name, capacity) = signers[turn]
  var before = state_with(signed_file(turn))
  before.roles.put(name, role)
  expect is_allowed(before, name, state => save(edit state, signed_file(turn + 1)))
    == (role.name == capacity.name)

  before.roles.remove(name)
  expect not is_allowed(before, name, state => save(edit state, signed_file(turn + 1)))
}

test "only an agent prepares a file, and never her own" {
  var was = file_of("ana")
  _ = was.record_application("visa", today, "agnes", uk, today)
  var now = copy was
  match each(0..5) {
    0 => now.set_destination(Destination { name: "us", steps })
    1 => now.set_contract(contract)
    2 => now.book_departure(Window { first_day: today, last_day: today }, today)
    3 => _ = now.record_application("visa", today, "agnes", uk, today)
    else => now.record_issue(1, Issue { issued_on: today, recorded_by: "agnes" }, today)
  }

  expect who_may_save(was, now) == "agnes"

  var before = state_with(was)
  before.roles.put("ana", :agent)
  expect not is_allowed(before, "ana", state => save(edit state, now))
}

// Ana's file, with a visa that has these dates and this review.
fn file_with(applied: Int, issued: Int?, review: Review = :pending) -> Placement {
  var file = file_of("ana")
  _ = file.record_application("visa", days.date_of(applied), "agnes", uk, today)
  if issued is some(day) {
    file.record_issue(1, Issue { issued_on: days.date_of(day), recorded_by: "agnes" }, today)
  }

  match review {
    :pending => {}
    :verified => file.verify(1, "vera", today)
    :rejected => file.reject(1, today)
  }

  file
}

// Ana's file, with a visa and its issue that are in these names.
fn recorded_by(application: Str, issue: Text?) -> Placement {
  var file = file_of("ana")
  _ = file.record_application("visa", today, application, uk, today)
  file.record_issue(1, Issue { issued_on: today, recorded_by: issue }, today)
  file
}

test "a document and its issue name whoever recorded them, for good" {
  var applied = file_of("ana")
  _ = applied.record_application("visa", today, "agnes", uk, today)
  was = each(file_of("ana"), applied)
  expect who_may_save(was, recorded_by("agnes", "agnes")) == "agnes"

  false_names = [
    recorded_by("alma", "agnes"),
    recorded_by("agnes", "alma"),
    recorded_by("agnes", none),
  ]
  for now in false_names {
    expect who_may_save(was, now) == "" and who_may_save(recorded_by("agnes", "agnes"), now) == ""
  }
}

test "a new document is reusable just if its step is today, or else in the file" {
  (document, reusable) = (each("visa", "permit"), each(true, false))
  var before = state_with(file_of("ana"))
  before.destinations.put("uk", [Step { document, processing_days: 1, reusable }])

  for taken in [true, false] {
    var now = file_of("ana")
    rules = Destination { name: "uk", steps: [Step { ..steps[0], reusable: taken }] }
    _ = now.record_application("visa", today, "agnes", rules, today)
    expect is_allowed(before, "agnes", state => save(edit state, now))
      == (taken == (document == "visa" and reusable))
  }
}

test "only a verifier reviews a document, and never her own" {
  (was, now) = (file_with(-9, -5), file_with(-9, -5, each(:verified, :rejected)))
  expect who_may_save(was, now) == "vera"
  expect who_may_save(file_of("ana"), now) == ""

  var before = state_with(was)
  before.roles.put("ana", :verifier)
  expect not is_allowed(before, "ana", state => save(edit state, now))
}

test "nobody verifies what she recorded, though she may reject it" {
  (application, issue) = (each("agnes", "vera"), each("agnes", "vera"))
  was = recorded_by(application, issue)
  var verified = copy was, rejected = copy was
  verified.verify(1, "someone else", today)
  rejected.reject(1, today)
  expect who_may_save(was, verified)
    == if application == "vera" or issue == "vera" { "" } else { "vera" }
  expect who_may_save(was, rejected) == "vera"
}

test "no document is removed or redated, and no review is undone" {
  (was, now) = each(
    (file_with(-9, none), file_of("ana")),
    (file_with(-9, none), file_with(-8, none)),
    (file_with(-9, -5), file_with(-9, -4)),
    (file_with(-9, -5), file_with(-9, none)),
    (file_with(-9, -5, :verified), file_with(-9, -5)),
    (file_with(-9, -5, :rejected), file_with(-9, -5, :verified)),
    (file_with(-9, none, :rejected), file_with(-9, -5, :rejected)),
  )
  expect who_may_save(was, now) == ""
}

test "new terms need every signature again, under a new revision" {
  longer = Contract { ..contract, months: 2 }
  var changed = signed_file(4)
  changed.set_contract(longer)
  expect who_may_save(signed_file(4), changed) == "agnes"
  expect who_may_save(changed, signed_file(0)) == ""

  // This file has the same revision and signatures as the real one, and another contract.
  expect who_may_save(signed_file(4), signed_file(4, longer)) == ""
  expect who_may_save(signed_file(0), signed_file(0, longer)) == ""
}

test "a file is for one of the agency's destinations" {
  var moved = file_of("ana")
  moved.set_destination(Destination { name: "atlantis", steps })
  expect who_may_save(none, moved) == "" and who_may_save(file_of("ana"), moved) == ""
}

test "a file's history belongs to its nurse" {
  before = state_with(file_of("ana"))
  expect is_allowed(before, "agnes", state => state.history.insert(("f", 1), Private("ana", entry)))
  expect not is_allowed(
    before,
    "agnes",
    state => state.history.insert(("f", 1), Private("bea", entry)),
  )
  expect not is_allowed(
    before,
    "agnes",
    state => state.history.insert(("g", 0), Private("ana", entry)),
  )
}

// These tests break each rule in `State.rules` on purpose. The routes never do, so nothing else
// would notice if a rule were weakened or removed.
import ./destination { Step }

fn is_allowed(before: State, user_id: Str, make_edit: fn(edit State)) -> Bool {
  var after = copy before, tx = saved_state.fake_tx(user_id, Moment.epoch())
  make_edit(edit after)
  saved_state.run_rules(before, after, edit tx)
  tx.broken_rule is none
}

test "a member can't give themselves a role" {
  expect not is_allowed(State {}, "ana", state => state.roles.put("ana", :agent))
}

test "only an agent changes a destination, and none is removed" {
  steps: Steps = [Step { document: "visa", processing_days: 1, reusable: false }]
  var before = State {}
  before.roles.put("agnes", :agent)
  before.roles.put("vera", :verifier)
  before.destinations.put("uk", steps)
  expect is_allowed(before, "agnes", state => state.destinations.put("us", steps))
  expect not is_allowed(before, "vera", state => state.destinations.put("us", steps))
  expect not is_allowed(before, "agnes", state => state.destinations.remove("uk"))
}

// These tests break each rule in `State.rules` on purpose. The mutations never do, so nothing else
// would notice if a rule were weakened or removed.

fn sample_state() -> State {
  var sample = State {}
  sample.agents.insert("otter", Agent { name: "Otter Tours" })
  sample
}

// Returns whether the rules let `user_id` make this edit. Mia is the manager.
fn is_allowed(user_id: Str, make_edit: fn(edit State)) -> Bool {
  role = if user_id == "mia" { Role.manager } else { Role.guest }
  before = sample_state()
  var after = copy before, tx = saved_state.fake_tx(user_id, Moment.epoch(), role.rank())
  make_edit(edit after)
  saved_state.run_rules(before, after, edit tx)
  tx.broken_rule is none
}

test "only a manager can set someone else's name" {
  expect is_allowed(each("ann", "mia"), db => db.names.put("ann", "Ann"))
  expect not is_allowed("bo", db => db.names.put("ann", "Ann"))
}

test "only a manager changes the agents, and none is removed" {
  id = each("otter", "new")
  expect is_allowed("mia", db => db.agents.put(id, Agent { name: "Heron Travel" }))
  expect not is_allowed("ann", db => db.agents.put(id, Agent { name: "Heron Travel" }))
  expect not is_allowed("mia", db => db.agents.remove("otter"))
}

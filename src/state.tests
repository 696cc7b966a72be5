// These tests break each rule in `State.rules` on purpose. The mutations never do, so nothing else
// would notice if a rule were weakened or removed.

import ../share/answers { Answer }

// Ann has a trip at each stage, whose id is that stage's name.
fn sample_state() -> State {
  var sample = State {}
  sample.agents.insert("otter", Agent { name: "Otter Tours" })
  for stage in Stage.all {
    sample.trips.insert(stage.name, anns_trip(stage))
    sample.expectations.insert(stage.name, rated("ann", 5))
  }

  sample.reviews.insert("reviewed", rated("ann", 2))
  sample
}

fn anns_trip(stage: Stage) -> Trip {
  Trip { guest_id: "ann", arrives_on: march(9), seller: :unlisted("Otter"), stage }
}

fn march(day: Int) -> time.Date { time.Date.of(2027, 3, day) else never }

fn rated(owner: Str, rating: answers.Rating) -> Private<Survey> {
  Private(owner, Survey { answers: Answers { food: Answer { rating } }, sent_at: Moment.epoch() })
}

fn set_stage(edit db: State, id: Str, stage: Stage) { db.trips.put(id, anns_trip(stage)) }

fn set_seller(edit db: State, stage: Stage, seller: Seller) {
  db.trips.put(stage.name, Trip { ..anns_trip(stage), seller })
}

fn review(edit db: State, id: Str, author: Str) {
  set_stage(edit db, id, :reviewed)
  db.reviews.put(id, rated(author, 3))
}

// Returns whether the rules let `user_id` make this edit. Mia is the manager.
fn is_allowed(user_id: Str, make_edit: fn(edit State)) -> Bool {
  is_allowed_from(sample_state(), user_id, make_edit)
}

fn is_allowed_from(before: State, user_id: Str, make_edit: fn(edit State)) -> Bool {
  role = if user_id == "mia" { Role.manager } else { Role.guest }
  var after = copy before, tx = saved_state.fake_tx(user_id, Moment.epoch(), role.rank())
  make_edit(edit after)
  saved_state.run_rules(before, after, edit tx)
  tx.broken_rule is none
}

test "only a manager can set someone else's name" {
  expect is_allowed(each("ann", "mia"), db => db.names.put("ann", "Ann"))
  expect not is_allowed("bo", db => db.names.put("ann", "Ann"))
}

test "only a manager changes the agents, and none is removed" {
  id = each("otter", "new")
  expect is_allowed("mia", db => db.agents.put(id, Agent { name: "Heron Travel" }))
  expect not is_allowed("ann", db => db.agents.put(id, Agent { name: "Heron Travel" }))
  expect not is_allowed("mia", db => db.agents.remove("otter"))
}

test "a trip only names an agent who's on the list" {
  stage = each(Stage.all)
  expect is_allowed("mia", db => set_seller(edit db, stage, :agent("otter")))
  expect not is_allowed("mia", db => set_seller(edit db, stage, :agent("made-up")))
}

test "a trip stays its guest's, and no other guest changes it" {
  expect is_allowed(each("ann", "mia"), db => set_stage(edit db, "new", :upcoming))
  expect not is_allowed("bo", db => set_stage(edit db, "new", :upcoming))
  expect not is_allowed("bo", db => set_seller(edit db, :upcoming, :direct))
  expect not is_allowed("bo", db => db.remove_trip("upcoming"))

  taken = Trip { ..anns_trip(:upcoming), guest_id: "bo" }
  expect not is_allowed(each("ann", "bo", "mia"), db => db.trips.put("upcoming", taken))
}

test "only a manager marks an arrival, and nobody undoes one" {
  expect is_allowed("mia", db => set_stage(edit db, "upcoming", :arrived))
  expect not is_allowed("ann", db => set_stage(edit db, "upcoming", :arrived))

  (anyone, id) = (each("ann", "mia"), each("arrived", "reviewed"))
  expect not is_allowed(anyone, db => set_stage(edit db, "new", :arrived))
  expect not is_allowed(anyone, db => set_stage(edit db, id, :upcoming))
  expect not is_allowed(anyone, db => db.trips.remove(id))
  expect not is_allowed(anyone, db => db.remove_trip(id))
}

test "a trip doesn't count as reviewed, and so unseal, without a review" {
  expect not is_allowed(each("ann", "mia"), db => set_stage(edit db, "arrived", :reviewed))
}

test "after arrival, a trip keeps its agent and its date" {
  stage = each(Stage.arrived, Stage.reviewed)
  expect is_allowed("ann", db => set_seller(edit db, :upcoming, :direct))
  expect is_allowed("mia", db => set_seller(edit db, stage, :agent("otter")))
  expect not is_allowed("ann", db => set_seller(edit db, stage, :agent("otter")))
  expect not is_allowed(each("ann", "mia"), db => set_seller(edit db, stage, :direct))

  moved = Trip { ..anns_trip(stage), arrives_on: march(10) }
  expect not is_allowed("mia", db => db.trips.put(stage.name, moved))
}

test "once an arrived trip counts for a seller, it does so for good" {
  stage = each(Stage.all)
  var before = sample_state()
  before.agents.insert("heron", Agent { name: "Heron Travel" })
  set_seller(edit before, stage, :unlisted("otter tours"))
  (renamed, may_move) = (Agent { name: "Otter Tours Ltd" }, stage is :upcoming)

  expect is_allowed_from(before, "mia", db => set_seller(edit db, stage, :agent("heron")))
    == may_move
  expect is_allowed_from(before, "mia", db => db.agents.put("otter", renamed)) == may_move
  expect may_move == is_allowed_from(before, "mia", db => {
    db.agents.put("otter", renamed)
    db.agents.put("heron", Agent { name: "Otter Tours" })
  })

  expect is_allowed_from(before, "mia", db => {
    set_seller(edit db, stage, :agent("otter"))
    db.agents.put("otter", renamed)
  })
}

test "after arrival, expectations never change" {
  id = each("arrived", "reviewed")
  expect is_allowed("ann", db => db.expectations.put("upcoming", rated("ann", 1)))
  expect not is_allowed("ann", db => db.expectations.put(id, rated("ann", 1)))
  expect not is_allowed(each("ann", "mia"), db => db.expectations.remove(id))
}

test "only its guest writes a trip's expectations, and they only go with the trip" {
  other = each("bo", "mia")
  expect not is_allowed(other, db => db.expectations.put("upcoming", rated(each("ann", "bo"), 1)))
  expect not is_allowed(other, db => db.expectations.remove("upcoming"))
  expect is_allowed("mia", db => {
    db.trips.remove("upcoming")
    db.expectations.remove("upcoming")
  })
}

test "a trip that's removed takes its expectations with it" {
  anyone = each("ann", "mia")
  expect is_allowed(anyone, db => db.remove_trip("upcoming"))
  expect not is_allowed(anyone, db => db.trips.remove("upcoming"))
}

test "only its guest reviews a trip, after arrival and for good" {
  expect is_allowed("ann", db => review(edit db, "arrived", "ann"))
  expect not is_allowed(each("bo", "mia"), db => review(edit db, "arrived", "ann"))
  expect not is_allowed("ann", db => review(edit db, each("upcoming", "reviewed"), "ann"))
  expect not is_allowed("ann", db => db.reviews.put(each("upcoming", "arrived"), rated("ann", 3)))
  expect not is_allowed(each("ann", "mia"), db => db.reviews.remove("reviewed"))
}

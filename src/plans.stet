// What a guest tells the lodge before they travel, and may change until they arrive.
import calls { Edit }
import time
import server/backend { Tx, User }
import ../share/answers { Answers }
import ../share/lodge_time { lodge_date }
import ../share/sellers { Seller }
import ./access
import ./state { State, Survey, Trip }

pub data Plan { arrives_on: time.Date, seller: Seller? = none, expected: Answers = Answers {} }

pub data AgentChoice { key id: Text, name: Text }

// An agent who's no longer offered stays on the list of a guest who has already chosen them.
export query agent_choices(user: User, db: State) -> List<AgentChoice> {
  trips = access.own_trips(db, user)
  chosen = trips.first_where(((_, trip)) => trip.stage is :upcoming)?.1.seller
  db.agents
    .all_by(it => it.name)
    .to_list()
    .filter(((id, agent)) => agent.is_offered or chosen == some(:agent(id)))
    .map(((id, agent)) => AgentChoice { id, name: agent.name })
}

// Adds a trip, and returns its id.
export mutation start(user: User, edit db: State, edit tx: Tx, plan: Plan) -> Text {
  claim if succeeds { is_saved(db, result, plan) }

  access.check_may_travel(user)
  if db.upcoming_trip_of(user.id) is not none {
    fail calls.invalid("You already have a trip coming up. You can change that one instead.")
  }

  check_plan(db, plan, none, lodge_date(tx.now))
  id = tx.new_id()
  db.trips.insert(id, Trip {
    guest_id: tx.user_id,
    arrives_on: plan.arrives_on,
    seller: plan.seller,
  })

  db.save_expectations(id, tx.user_id, Survey { answers: plan.expected, sent_at: tx.now })
  id
}

export mutation revise(
  user: User,
  edit db: State,
  edit tx: Tx,
  id: Text,
  change: Edit<Plan>,
) -> Plan {
  // What's saved is what the guest made of their plan.
  claim if succeeds { is_saved(db, id, result) }
  claim if succeeds {
    any Edit<Plan>.over(sent, _) returned typed { sent == change and typed == result }
  }

  // This comes first, since `over` would tell a guest whether they had guessed sealed answers.
  trip = own_upcoming_trip(db, tx.user_id, id)
  plan = change.over(saved_plan(db, user, id, trip))
  check_plan(db, plan, trip, lodge_date(tx.now))
  db.trips.put(id, Trip { ..trip, arrives_on: plan.arrives_on, seller: plan.seller })
  db.save_expectations(id, tx.user_id, Survey { answers: plan.expected, sent_at: tx.now })
  plan
}

spec fn is_saved(db: State, id: Str, plan: Plan) -> Bool {
  access.answers_in(db.expectations.row(id)) == some(plan.expected)
    and db.trips.row(id) is some(trip)
    and trip.seller == plan.seller
    and trip.arrives_on == plan.arrives_on
}

export mutation cancel(edit db: State, edit tx: Tx, id: Text) {
  _ = own_upcoming_trip(db, tx.user_id, id)
  db.remove_trip(id)
}

pub fn saved_plan(db: State, user: User, id: Str, trip: Trip) -> Plan {
  expected = access.expectations(db, user, id) else Answers {}
  Plan { arrives_on: trip.arrives_on, seller: trip.seller, expected }
}

fn own_upcoming_trip(db: State, user_id: Str, id: Str) -> Trip {
  trip = access.own_trip(db, user_id, id)
  if trip.stage is not :upcoming {
    fail calls.invalid("The lodge has marked you as arrived, so your expectations are locked.")
  }

  trip
}

// What's already saved isn't tested again, so a guest whose boat is a day late can still edit.
fn check_plan(db: State, plan: Plan, saved: Trip?, today: time.Date) {
  if plan.arrives_on != saved?.arrives_on { check_arrival_date(plan.arrives_on, today) }

  seller = plan.seller else fail calls.invalid("Say who sold you the trip.", field: "seller")
  if seller is :agent(id)
      and plan.seller != saved?.seller
      and db.agents.get(id)?.is_offered != true {
    fail calls.invalid("That agent isn't on the lodge's list. Choose again.", field: "seller")
  }

  if not plan.expected.has_rating() { fail calls.invalid("Rate at least one subject.") }
}

pub fn check_arrival_date(date: time.Date, today: time.Date) {
  if date < today {
    fail calls.invalid("That day has already passed.", field: "arrives_on")
  }

  if date.year > today.year + 3 {
    fail calls.invalid("That's years away. Check the date.", field: "arrives_on")
  }
}

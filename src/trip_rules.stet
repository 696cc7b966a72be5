// What may happen to one trip, or to its answers, in one change. A row is none before it's added
// and after it's removed. `State.rules` applies these to every row that changes.
import unicode
import server/saved_state { Tx }
import ./agents { seller_of }
import ./roles { Role }
import ./state { Agent, State, Trip }

pub fn is_by_manager(tx: Tx) -> Bool { tx.role >= Role.manager.rank() }

pub fn keeps_guest(old_trip: Trip?, new_trip: Trip?, tx: Tx) -> Bool {
  match (old_trip?.guest_id, new_trip?.guest_id) {
    (some(was), some(now)) => was == now and (is_by_manager(tx) or now == tx.user_id)
    (some(guest_id), none) | (none, some(guest_id)) => is_by_manager(tx) or guest_id == tx.user_id
    (none, none) => true
  }
}

pub fn is_in_order(old_trip: Trip?, new_trip: Trip?, has_review: Bool, tx: Tx) -> Bool {
  match (old_trip?.stage, new_trip?.stage) {
    (none, some(:upcoming)) | (some(:upcoming), none) => true
    (some(:upcoming), some(:arrived)) => is_by_manager(tx)
    (some(:arrived), some(:reviewed)) => has_review
    (old_stage, new_stage) => old_stage == new_stage
  }
}

// The arrival itself sets the date, and a manager may later say which agent a typed name meant.
pub fn stays_settled(old_trip: Trip?, new_trip: Trip?, tx: Tx) -> Bool {
  was = old_trip else return true
  now = new_trip else return was.stage is :upcoming
  is_assigned = was.seller is some(:unlisted(_)) and now.seller is some(:agent(_))
  keeps_seller = now.seller == was.seller or (is_assigned and is_by_manager(tx))
  keeps_date = was.stage is :upcoming or now.arrives_on == was.arrives_on
  now.stage is :upcoming or (keeps_seller and keeps_date)
}

// Whom a trip counts for depends on the list of agents too, since a typed name may be on it.
pub fn keeps_counting(before: State, after: State, trip_id: Str) -> Bool {
  was = before.trips.get(trip_id) else return true
  counted_for = seller_of(before, was)
  if was.stage is :upcoming or counted_for is none | some(:unlisted(_)) { return true }
  after.trips.get(trip_id) is some(now) and seller_of(after, now) == counted_for
}

// A change to an agent can move trips whose own rows stay as they are.
pub fn keeps_typed_trips(before: State, after: State, old_agent: Agent?) -> Bool {
  name = unicode.name_key(old_agent?.name else return true)
  trip_ids = before.trips.all_with_key(it => it.unlisted_name, name).keys()
  trip_ids.all(id => keeps_counting(before, after, id))
}

// The rule only applies those two to the rows that changed, and that misses no trip.
pub proof fn every_trip_keeps_counting(before: State, after: State, trip_id: Text) {
  require after.trips.row(trip_id) == before.trips.row(trip_id)
    or keeps_counting(before, after, trip_id)
  require every id, agent in before.agents.contents() {
    after.agents.row(id) == some(agent) or keeps_typed_trips(before, after, agent)
  }

  claim keeps_counting(before, after, trip_id)

  trip = before.trips.row(trip_id) else return
  if after.trips.row(trip_id) != some(trip) { return }
  some(:unlisted(name)) = trip.seller else return
  some(:agent(id)) = seller_of(before, trip) else return
  if after.agents.row(id) == before.agents.row(id) {
    prove seller_of(after, trip) == some(:agent(id))
  } else {
    prove keeps_typed_trips(before, after, before.agents.row(id))
  }
}

pub fn has_arrived(db: State, trip_id: Str) -> Bool {
  db.trips.get(trip_id) is some(trip) and trip.stage is not :upcoming
}

pub fn is_by_guest(db: State, trip_id: Str, tx: Tx) -> Bool {
  db.trips.get(trip_id) is some(trip) and trip.guest_id == tx.user_id
}

pub fn becomes_reviewed(before: State, after: State, trip_id: Str) -> Bool {
  before.trips.get(trip_id)?.stage == :arrived and after.trips.get(trip_id)?.stage == :reviewed
}

// Who may see and do what. Queries and mutations get their rows from these functions, and don't
// test the user themselves. One that takes `Staff` is for managers, since only they can get one.
import calls
import server/backend { Staff, User }
import server/private_rows { Private }
import ../share/answers { Answers, Comparison }
import ../share/stages { Stage }
import ./roles { Role }
import ./state { Agent, State, Survey, Trip }

pub fn is_manager(user: User) -> Bool { user.role >= Role.manager.rank() }

pub fn agent(db: State, _manager: Staff, id: Str) -> Agent {
  db.agents.get(id) else fail calls.not_found("That agent isn't on the list.")
}

// ## Trips

pub fn check_may_travel(user: User) {
  if is_manager(user) { fail calls.forbidden("Managers don't rate their own lodge.") }
}

pub fn own_trips(db: State, user: User) -> List<(Text, Trip)> {
  db.trips.all_with_key(it => it.guest, user.id).to_list()
}

// Someone else's trip is refused just as a missing one is, so that a stranger learns nothing.
pub fn own_trip(db: State, user_id: Str, id: Str) -> Trip {
  if db.trips.get(id) is some(trip) and trip.guest_id == user_id { return trip }
  fail calls.not_found("That trip isn't here. It may have been canceled.")
}

pub fn any_trip(db: State, _manager: Staff, id: Str) -> Trip {
  db.trips.get(id) else fail calls.not_found("That trip has been removed.")
}

pub fn trips_at(db: State, _manager: Staff, stage: Stage) -> List<(Text, Trip)> {
  claim every row in result { db.trips.row(row.0) == some(row.1) and row.1.stage == stage }
  claim every id, trip in db.trips.contents() {
    if trip.stage == stage { result.has((id, trip)) }
  }

  db.trips.all_with_key(it => it.stage, stage.name).to_list()
}

pub fn unlisted_trips(db: State, _manager: Staff) -> List<(Text, Trip)> {
  db.trips.all_by(it => it.unlisted_name).to_list()
}

pub fn count_at(db: State, _manager: Staff, stage: Stage) -> Int {
  db.trips.count_by(it => it.stage, stage.name)
}

// ## Answers

// The first row that matches wins.
table may_read_answers(stage: Stage, is_own: Bool, is_manager: Bool) -> Bool {
  :upcoming | true | _    => true
  :reviewed | true | _    => true
  :reviewed | _    | true => true
  _         | _    | _    => false
}

fn may_read(db: State, user: User, trip_id: Str) -> Bool {
  db.trips.get(trip_id) is some(trip)
    and may_read_answers(trip.stage, trip.guest_id == user.id, is_manager(user))
}

// Returns none if the guest gave no expectations, or if this user may not see them now.
pub fn expectations(db: State, user: User, trip_id: Str) -> Answers? {
  spec trip = db.trips.row(trip_id)
  spec is_own = trip?.guest_id == user.id

  // They're sealed from the arrival until the review, whoever asks.
  claim if trip?.stage == :arrived { result is none }
  claim if result is not none { is_own or (user.role >= 1 and trip?.stage == :reviewed) }

  // Otherwise their guest can read them, and after the review so can a manager.
  claim if (is_own and trip?.stage != :arrived) or (user.role >= 1 and trip?.stage == :reviewed) {
    (result is not none) == db.expectations.has(trip_id)
  }

  // They're the ones that were saved for this trip.
  claim if result is not none { result == answers_in(db.expectations.row(trip_id)) }

  if not may_read(db, user, trip_id) { return none }
  stored = try db.expectations.get(trip_id)
  stored.read(private_rows.read_as(stored.owner))?.answers
}

// Returns both sets of answers, or none until the trip is reviewed or if this user may not see it.
pub fn comparison(db: State, user: User, trip_id: Str) -> Comparison? {
  spec trip = db.trips.row(trip_id)
  spec is_entitled = trip?.guest_id == user.id or user.role >= 1
  claim (result is not none)
    == (is_entitled and trip?.stage == :reviewed and db.reviews.has(trip_id))

  // Each side is what was saved for this trip, and a guest who gave no expectations has blank ones.
  claim if result is some(both) { is_saved_pair(db, trip_id, both) }

  if db.trips.get(trip_id)?.stage != :reviewed or not may_read(db, user, trip_id) { return none }
  stored = try db.reviews.get(trip_id)
  review = try stored.read(private_rows.read_as(stored.owner))
  Comparison { expected: expectations(db, user, trip_id) else Answers {}, found: review.answers }
}

// What a saved form says, whoever may see it. Only claims can call these two.
pub spec fn answers_in(row: Private<Survey>?) -> Answers? {
  stored = try row
  stored.read(private_rows.read_as(stored.owner))?.answers
}

pub spec fn is_saved_pair(db: State, trip_id: Str, both: Comparison) -> Bool {
  both.expected == (answers_in(db.expectations.row(trip_id)) else Answers {})
    and some(both.found) == answers_in(db.reviews.row(trip_id))
}

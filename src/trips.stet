// A guest's own trips, with as much of each as they may see at its stage, and their reviews.
import calls
import time
import server/backend { Tx, User }
import server/private_rows { Private }
import ../share/answers { Answers, Comparison }
import ./access
import ./plans { Plan }
import ./state { State, Survey, Trip }

pub type Progress = upcoming(Plan) | arrived | reviewed(Comparison)

pub data OwnTrip { key id: Text, arrives_on: time.Date, has_expectations: Bool, progress: Progress }

// The newest is first.
export query mine(user: User, db: State) -> List<OwnTrip> {
  access.own_trips(db, user).reversed().map(((id, trip)) => OwnTrip {
    id,
    arrives_on: trip.arrives_on,
    has_expectations: db.expectations.has(id),
    progress: progress(db, user, id, trip),
  })
}

fn progress(db: State, user: User, id: Str, trip: Trip) -> Progress {
  if trip.stage is :upcoming { return :upcoming(plans.saved_plan(db, user, id, trip)) }
  if access.comparison(db, user, id) is some(comparison) { :reviewed(comparison) } else { :arrived }
}

// A review is final, since the guest sees their expectations as soon as it's sent.
export mutation review(edit db: State, edit tx: Tx, id: Text, found: Answers) {
  trip = access.own_trip(db, tx.user_id, id)
  if trip.stage is :upcoming {
    fail calls.invalid("You can send your review once the lodge has marked you as arrived.")
  }

  if trip.stage is :reviewed {
    fail calls.invalid("You've already reviewed this trip, and a review can't be changed.")
  }

  if not found.has_rating() { fail calls.invalid("Rate at least one subject.") }
  db.reviews.insert(id, Private(tx.user_id, Survey { answers: found, sent_at: tx.now }))
  db.trips.put(id, Trip { ..trip, stage: :reviewed })
}

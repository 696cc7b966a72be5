// A guest's own trips, with as much of each as they may see at its stage, and their reviews.
import calls
import time
import server/backend { Tx, User }
import ../share/answers { Answers, Comparison }
import ./access
import ./plans { Plan }
import ./state { State, Survey, Trip }

pub type Progress = upcoming(Plan) | arrived | reviewed(Comparison)

pub data OwnTrip { key id: Text, arrives_on: time.Date, has_expectations: Bool, progress: Progress }

// The newest is first.
export query mine(user: User, db: State) -> List<OwnTrip> {
  // Each is this user's own, with the answers that were saved for it.
  claim succeeds and every own in result {
    db.trips.row(own.id)?.guest_id == user.id and is_as_saved(db, own.id, own.progress)
  }

  // None of theirs is left out.
  claim succeeds and every id, trip in db.trips.contents() {
    if trip.guest_id == user.id {
      any own in result { own.id == id }
    }
  }

  access.own_trips(db, user).reversed().map(((id, trip)) => OwnTrip {
    id,
    arrives_on: trip.arrives_on,
    has_expectations: db.expectations.has(id),
    progress: progress(db, user, id, trip),
  })
}

spec fn is_as_saved(db: State, id: Str, shown: Progress) -> Bool {
  stage = db.trips.row(id)?.stage
  match shown {
    :upcoming(plan) => stage == :upcoming
      and plan.expected == (access.answers_in(db.expectations.row(id)) else Answers {})
    :arrived => stage == :arrived or (stage == :reviewed and not db.reviews.has(id))
    :reviewed(both) => stage == :reviewed and access.is_saved_pair(db, id, both)
  }
}

fn progress(db: State, user: User, id: Str, trip: Trip) -> Progress {
  if trip.stage is :upcoming { return :upcoming(plans.saved_plan(db, user, id, trip)) }
  if access.comparison(db, user, id) is some(comparison) { :reviewed(comparison) } else { :arrived }
}

// A review is final, since the guest sees their expectations as soon as it's sent.
export mutation review(edit db: State, edit tx: Tx, id: Text, found: Answers) {
  // Its guest's review of a trip that awaits one is accepted, and is saved just as it was sent.
  spec was = (old db).trips.row(id)
  claim succeeds == (was?.guest_id == tx.user_id and was?.stage == :arrived and found.has_rating())
  claim if succeeds { access.answers_in(db.reviews.row(id)) == some(found) }

  trip = access.own_trip(db, tx.user_id, id)
  if trip.stage is :upcoming {
    fail calls.invalid("You can send your review once the lodge has marked you as arrived.")
  }

  if trip.stage is :reviewed {
    fail calls.invalid("You've already reviewed this trip, and a review can't be changed.")
  }

  if not found.has_rating() { fail calls.invalid("Rate at least one subject.") }
  if db.reviews.has(id) { panic("only a reviewed trip has a review") }
  db.save_review(id, tx.user_id, Survey { answers: found, sent_at: tx.now })
  db.trips.put(id, Trip { ..trip, stage: :reviewed })
}

// A guest's own trips, with as much of each as they may see at its stage.
import time
import server/backend { User }
import ./access
import ./plans { Plan }
import ./state { State, Trip }

pub type Progress = upcoming(Plan) | arrived

pub data OwnTrip { key id: Text, arrives_on: time.Date, progress: Progress }

// The newest is first.
export query mine(user: User, db: State) -> List<OwnTrip> {
  access.own_trips(db, user).reversed().map(((id, trip)) => OwnTrip {
    id,
    arrives_on: trip.arrives_on,
    progress: progress(db, user, id, trip),
  })
}

fn progress(db: State, user: User, id: Str, trip: Trip) -> Progress {
  match trip.stage {
    :upcoming => :upcoming(plans.saved_plan(db, user, id, trip))
    else => :arrived
  }
}

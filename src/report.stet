// The managers' reports. They're made only from reviewed trips, so they show nothing that's sealed.
import server/backend { Now, Staff, User }
import ../share/answers { Subject }
import ../share/lodge_time { lodge_date }
import ../share/periods { Period }
import ../share/sellers { unlisted_id }
import ./access
import ./account
import ./agents
import ./gaps { Response, SubjectGaps }
import ./state { State }

pub data Overview { review_count: Int, subjects: List<SubjectGaps> }

export query overview(manager: Staff, db: State, now: Now, period: Period) -> Overview {
  responses = responses_in(db, manager, period, now)
  Overview {
    review_count: responses.size,
    subjects: Subject.all.map(subject => gaps.summarize(responses, subject)),
  }
}

// The earliest arrival is first.
pub fn responses_in(db: State, manager: Staff, period: Period, now: Moment) -> List<Response> {
  var responses = List<Response>()
  for (id, trip) in access.trips_at(db, manager, :reviewed) {
    if not period.includes(trip.arrives_on, lodge_date(now)) { continue }
    responses.push(Response {
      trip_id: id,
      guest: account.name_of(db, trip.guest_id),
      arrived_on: trip.arrives_on,
      group_id: trip.seller?.group_id() else unlisted_id,
      sold_by: agents.sold_by(db, trip),
      comparison: access.comparison(db, User.of_staff(manager), id)
        else panic("a reviewed trip has a review"),
    })
  }

  responses.sort_by(response => response.arrived_on)
  responses
}

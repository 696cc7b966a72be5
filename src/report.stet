// The managers' reports. They're made only from reviewed trips, so they show nothing that's sealed.
import time
import unicode
import server/backend { Now, Staff, User }
import ../share/answers { Subject }
import ../share/lodge_time { lodge_date }
import ../share/periods { Period }
import ../share/sellers { unlisted_id }
import ./access
import ./account
import ./agents
import ./gaps { Response, SubjectGaps }
import ./state { State, Trip }

// `unassigned_count` is how many of the reviews have a typed name that counts for no agent yet.
pub data Overview { review_count: Int, unassigned_count: Int, subjects: List<SubjectGaps> }

export query overview(manager: Staff, db: State, now: Now, period: Period) -> Overview {
  spec all = responses_in(db, manager, period, now)
  claim if succeeds {
    result.review_count == all.size and result.subjects.size == 4
  }

  claim if succeeds {
    every i, summary in result.subjects { gaps.is_summary_of(summary, all, Subject.all[i]) }
  }

  responses = responses_in(db, manager, period, now)
  Overview {
    review_count: responses.size,
    unassigned_count: responses.count(it => it.source() is :typed(_)),
    subjects: Subject.all.map(subject => gaps.summarize(responses, subject)),
  }
}

// The earliest arrival is first.
pub fn responses_in(db: State, manager: Staff, period: Period, now: Moment) -> List<Response> {
  spec today = lodge_date(now)

  // Each is a reviewed trip of this period, with its own two forms, its own day and its own seller.
  claim every response in result {
    db.trips.row(response.trip_id) is some(trip)
      and trip.stage is :reviewed
      and period.includes(trip.arrives_on, today)
      and access.is_saved_pair(db, response.trip_id, response.comparison)
      and response.guest_id == trip.guest_id
      and response.arrived_on == trip.arrives_on
      and is_under_own_seller(db, response, trip)
  }

  // An agent's guests are never split between two groups, however they gave that agent's name.
  claim every response in result {
    every id, agent in db.agents.contents() {
      if db.trips.row(response.trip_id)?.seller is some(:unlisted(name))
          and unicode.name_key(name) == unicode.name_key(agent.name) {
        response.group_id == id
      }
    }
  }

  // None is left out, or counted twice.
  claim every id, trip in db.trips.contents() {
    if trip.stage is :reviewed and period.includes(trip.arrives_on, today) {
      any response in result { response.trip_id == id }
    }
  }

  claim result.all_distinct(response => response.trip_id)
  claim every i in 1..result.size { result[i - 1].arrived_on <= result[i].arrived_on }

  trips_in(db, manager, period, lodge_date(now)).map(((id, trip)) => Response {
    trip_id: id,
    guest_id: trip.guest_id,
    guest: account.name_of(db, trip.guest_id),
    arrived_on: trip.arrives_on,
    group_id: agents.seller_of(db, trip)?.group_id() else unlisted_id,
    typed_name: if trip.seller is some(:unlisted(name)) { unicode.name_key(name) } else { none },
    sold_by: agents.sold_by(db, trip),
    comparison: access.comparison(db, User.of_staff(manager), id)
      else panic("a reviewed trip has a review"),
  })
}

spec fn is_under_own_seller(db: State, response: Response, trip: Trip) -> Bool {
  match trip.seller {
    some(:agent(id)) => response.group_id == id and db.agents.row(id)?.name == response.sold_by
    some(:direct) => response.group_id == "direct" and response.sold_by == "Direct bookings"
    some(:unlisted(name)) => response.typed_name == unicode.name_key(name)
      and (response.group_id == "unlisted"
        or (db.agents.row(response.group_id) is some(agent)
          and unicode.name_key(agent.name) == response.typed_name
          and agent.name == response.sold_by))
    none => response.group_id == "unlisted" and response.typed_name is none
  }
}

fn trips_in(db: State, manager: Staff, period: Period, today: time.Date) -> List<(Text, Trip)> {
  claim every row in result {
    db.trips.row(row.0) == some(row.1)
      and row.1.stage is :reviewed
      and period.includes(row.1.arrives_on, today)
  }

  claim every id, trip in db.trips.contents() {
    if trip.stage is :reviewed and period.includes(trip.arrives_on, today) {
      any row in result { row.0 == id }
    }
  }

  claim result.all_distinct(row => row.0)
  claim every i in 1..result.size { result[i - 1].1.arrives_on <= result[i].1.arrives_on }

  var trips = access.trips_at(db, manager, :reviewed)
  trips.retain(((_, trip)) => period.includes(trip.arrives_on, today))
  trips.sort_by(((_, trip)) => trip.arrives_on)
  trips
}

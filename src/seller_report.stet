// One seller's guests beside everyone else's: a page for the managers, and a sheet for the agent.
import calls
import time
import server/backend { Now, Staff }
import ../share/answers { Comparison, Subject }
import ../share/lodge_time { lodge_date }
import ../share/periods { Period }
import ../share/sellers { direct_id }
import ../share/tally { Tally }
import ./counting { head_count }
import ./gaps { Response, is_tally_of, tally_where }
import ./report
import ./state { State }

pub data Sides { key subject: Subject, own: Tally, others: Tally }
pub data NotedTrip { key trip_id: Text, guest: Text, arrived_on: time.Date, comparison: Comparison }

// `noted` is one page, newest first.
pub data SellerReport {
  name: Text,
  has_reviews: Bool,
  subjects: List<Sides>,
  noted: List<NotedTrip>,
  has_older_notes: Bool,
}

// This leaves the lodge, so it has no place for a guest's name, note or date, or for another agent.
// A side with too few guests has an empty tally.
pub data Sheet { name: Text, today: time.Date, has_reviews: Bool, subjects: List<Sides> }

const trips_per_page = 50

// `id` is an agent's, or `direct_id`. `page` starts at 0.
export query read(
  manager: Staff,
  db: State,
  now: Now,
  id: Text,
  period: Period,
  page: u16,
) -> SellerReport {
  spec all = report.responses_in(db, manager, period, now)
  claim if succeeds {
    result.subjects.size == 4
      and every i, sides in result.subjects { are_sides_of(sides, all, Subject.all[i], id) }
  }

  report_on(name_of(db, id), report.responses_in(db, manager, period, now), id, page)
}

export query sheet(manager: Staff, db: State, now: Now, id: Text, period: Period) -> Sheet {
  spec all = report.responses_in(db, manager, period, now)
  claim if succeeds {
    result.subjects.size == 4
      and every i, sides in result.subjects { are_discreet(sides, all, Subject.all[i], id) }
  }

  // Its only text is this seller's own name, and its only date is today's.
  claim if succeeds {
    if id == "direct" {
      result.name == "Direct bookings"
    } else {
      db.agents.row(id)?.name == result.name
    }
  }

  claim if succeeds { result.today == lodge_date(now) }

  sheet_on(name_of(db, id), report.responses_in(db, manager, period, now), id, lodge_date(now))
}

fn name_of(db: State, id: Str) -> Text {
  if id == direct_id { return "Direct bookings" }
  db.agents.get(id)?.name else fail calls.not_found("That seller wasn't found.")
}

fn report_on(name: Text, take responses: List<Response>, id: Str, page: u16) -> SellerReport {
  has_reviews = responses.any(it => it.group_id == id)
  subjects = Subject.all.map(subject => sides_of(responses, subject, id))

  // This narrows the list in place, since one seller may have most of the lodge's notes.
  var noted = responses
  noted.retain(it => it.group_id == id and Subject.all.any(about => it.comparison.has_note(about)))
  noted.reverse()
  from = min(Int(page) * trips_per_page, noted.size)
  to = min(from + trips_per_page, noted.size)
  SellerReport {
    name,
    has_reviews,
    subjects,
    noted: noted[from..to].map(it => NotedTrip {
      trip_id: it.trip_id,
      guest: it.guest,
      arrived_on: it.arrived_on,
      comparison: it.comparison,
    }),
    has_older_notes: to < noted.size,
  }
}

fn sheet_on(name: Text, responses: [Response], id: Str, today: time.Date) -> Sheet {
  subjects = Subject.all.map(subject => discreet_sides_of(responses, subject, id))
  Sheet { name, today, has_reviews: responses.any(it => it.group_id == id), subjects }
}

fn sides_of(responses: [Response], subject: Subject, id: Str) -> Sides {
  claim are_sides_of(result, responses, subject, id)

  Sides {
    subject,
    own: tally_where(responses, subject, it => it.group_id == id),
    others: tally_where(responses, subject, it => it.group_id != id),
  }
}

fn discreet_sides_of(responses: [Response], subject: Subject, id: Str) -> Sides {
  claim are_discreet(result, responses, subject, id)

  var sides = sides_of(responses, subject, id)
  if not sides.own.has_enough() { sides.own = Tally {} }
  if not sides.others.has_enough() { sides.others = Tally {} }
  sides
}

spec fn are_sides_of(sides: Sides, all: [Response], subject: Subject, id: Str) -> Bool {
  sides.subject == subject
    and is_tally_of(sides.own, all.filter(it => it.group_id == id), subject)
    and is_tally_of(sides.others, all.filter(it => it.group_id != id), subject)
}

spec fn are_discreet(sides: Sides, all: [Response], subject: Subject, id: Str) -> Bool {
  sides.subject == subject
    and is_discreet(sides.own, all.filter(it => it.group_id == id), subject)
    and is_discreet(sides.others, all.filter(it => it.group_id != id), subject)
}

// Fewer than three people leave no trace, and any more have their true figures.
spec fn is_discreet(shown: Tally, trips: [Response], subject: Subject) -> Bool {
  people = head_count(trips.filter(it => gaps.is_rated_twice(it, subject)))
  if people < 3 { shown == Tally {} } else { is_tally_of(shown, trips, subject) }
}

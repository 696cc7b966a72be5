// A closer look at one subject: how its gap has moved, and what guests wrote about it.
import time
import server/backend { Now, Staff }
import ../share/answers { Answer, Subject }
import ../share/periods { Period }
import ../share/tally { Tally }
import ./gaps { Response, SubjectGaps }
import ./report
import ./state { State }

pub data Month { key first_day: time.Date, tally: Tally }

pub data Remark {
  key trip_id: Text,
  guest: Text,
  arrived_on: time.Date,
  sold_by: Text,
  expected: Answer,
  found: Answer,
  gap: Int?,
}

// `remarks` is one page, newest first.
pub data SubjectReport {
  gaps: SubjectGaps,
  months: List<Month>,
  remarks: List<Remark>,
  has_older_remarks: Bool,
}

const months_shown = 12
const remarks_per_page = 12

// `seller` is a group's id, and narrows the months and the remarks. `page` starts at 0.
export query read(
  manager: Staff,
  db: State,
  now: Now,
  subject: Subject,
  period: Period,
  seller: Text?,
  page: u16,
) -> SubjectReport {
  var responses = report.responses_in(db, manager, period, now)
  summary = gaps.summarize(responses, subject)
  responses.retain(response => seller is none or response.group_id == seller)

  remarks = responses.reversed().filter_map(response => remark_in(response, subject))
  from = min(Int(page) * remarks_per_page, remarks.size)
  to = min(from + remarks_per_page, remarks.size)
  SubjectReport {
    gaps: summary,
    months: by_month(responses, subject),
    remarks: remarks[from..to],
    has_older_remarks: to < remarks.size,
  }
}

// Ends with the month of the latest arrival. A month with no guests keeps its place.
fn by_month(responses: [Response], subject: Subject) -> List<Month> {
  first = (responses.first() else return []).arrived_on.with_day(1)
  last = (responses.last() else return []).arrived_on.with_day(1)
  count = min(first.months_until(last) + 1, months_shown)
  var months = List.filled_by(count, i => Month {
    first_day: last.plus_months(i + 1 - count) else panic("it's between two dates"),
    tally: Tally {},
  })

  for response in responses {
    i = months.find_where(month => month.first_day == response.arrived_on.with_day(1)) else continue
    months[i].tally = months[i].tally.plus(gaps.pair_in(response.comparison, subject))
  }

  months
}

// Returns none if the guest wrote nothing about the subject.
fn remark_in(response: Response, subject: Subject) -> Remark? {
  expected = response.comparison.expected.about(subject)
  found = response.comparison.found.about(subject)
  if expected.note.is_blank() and found.note.is_blank() { return none }
  Remark {
    trip_id: response.trip_id,
    guest: response.guest,
    arrived_on: response.arrived_on,
    sold_by: response.sold_by,
    expected,
    found,
    gap: response.comparison.gap(subject),
  }
}

// A closer look at one subject: how its gap has moved, and what guests wrote about it.
import time
import server/backend { Now, Staff }
import ../share/answers { Answer, Subject, is_gap }
import ../share/periods { Period }
import ../share/tally { Tally }
import ./gaps { Response, SubjectGaps }
import ./report
import ./state { State }

pub data Month { key first_day: time.Date, tally: Tally }

pub data Remark {
  key trip_id: Text,
  guest: Text,
  arrived_on: time.Date,
  sold_by: Text,
  expected: Answer,
  found: Answer,
  gap: Int?,
}

// `remarks` is one page, newest first.
pub data SubjectReport {
  gaps: SubjectGaps,
  months: List<Month>,
  remarks: List<Remark>,
  has_older_remarks: Bool,
}

const months_shown = 12
const remarks_per_page = 12

// `seller` is a group's id, and narrows the months and the remarks. `page` starts at 0.
export query read(
  manager: Staff,
  db: State,
  now: Now,
  subject: Subject,
  period: Period,
  seller: Text?,
  page: u16,
) -> SubjectReport {
  spec responses = report.responses_in(db, manager, period, now)
  claim if succeeds { is_report_on(result, responses, subject, seller) }

  report_on(report.responses_in(db, manager, period, now), subject, seller, page)
}

// The groups are of all the responses, and the months and the remarks are of the chosen seller's.
spec fn is_report_on(
  shown: SubjectReport,
  responses: [Response],
  subject: Subject,
  seller: Text?,
) -> Bool {
  chosen = responses.filter(it => seller is none or it.group_id == seller)
  gaps.is_summary_of(shown.gaps, responses, subject)
    and every month in shown.months { is_month_of(month, chosen, subject) }
    and every remark in shown.remarks {
      any response in chosen { is_remark_of(remark, response, subject) }
    }
}

fn report_on(
  take responses: List<Response>,
  subject: Subject,
  seller: Text?,
  page: u16,
) -> SubjectReport {
  claim is_report_on(result, old responses, subject, seller)

  summary = gaps.summarize(responses, subject)
  responses.retain(response => seller is none or response.group_id == seller)

  remarks = responses.reversed().filter_map(response => remark_in(response, subject))
  from = min(Int(page) * remarks_per_page, remarks.size)
  to = min(from + remarks_per_page, remarks.size)
  SubjectReport {
    gaps: summary,
    months: by_month(responses, subject),
    remarks: remarks[from..to],
    has_older_remarks: to < remarks.size,
  }
}

// Ends with the month of the latest arrival. A month with no guests keeps its place.
fn by_month(responses: [Response], subject: Subject) -> List<Month> {
  claim every month in result { is_month_of(month, responses, subject) }

  first = (responses.first() else return []).arrived_on.with_day(1)
  last = (responses.last() else return []).arrived_on.with_day(1)
  count = min(first.months_until(last) + 1, months_shown)
  List.filled_by(count, i => {
    month_from(
      last.plus_months(i + 1 - count) else panic("it's between two dates"),
      responses,
      subject,
    )
  })
}

fn month_from(first_day: time.Date, responses: [Response], subject: Subject) -> Month {
  claim result.first_day == first_day and is_month_of(result, responses, subject)

  tally = gaps.tally_where(responses, subject, it => {
    it.arrived_on.year == first_day.year and it.arrived_on.month == first_day.month
  })

  Month { first_day, tally }
}

// A month counts each guest who arrived in it and rated the subject both times, and nobody else.
spec fn is_month_of(month: Month, responses: [Response], subject: Subject) -> Bool {
  arrivals = responses.filter(it => {
    it.arrived_on.year == month.first_day.year and it.arrived_on.month == month.first_day.month
  })

  gaps.is_tally_of(month.tally, arrivals, subject)
}

// Returns none if the guest wrote nothing about the subject.
fn remark_in(response: Response, subject: Subject) -> Remark? {
  claim (result is none)
    == (response.comparison.expected.about(subject).note.is_blank()
      and response.comparison.found.about(subject).note.is_blank())
  claim if result is some(remark) { is_remark_of(remark, response, subject) }

  expected = response.comparison.expected.about(subject)
  found = response.comparison.found.about(subject)
  if expected.note.is_blank() and found.note.is_blank() { return none }
  Remark {
    trip_id: response.trip_id,
    guest: response.guest,
    arrived_on: response.arrived_on,
    sold_by: response.sold_by,
    expected,
    found,
    gap: response.comparison.gap(subject),
  }
}

spec fn is_remark_of(remark: Remark, response: Response, subject: Subject) -> Bool {
  remark.trip_id == response.trip_id
    and remark.expected == response.comparison.expected.about(subject)
    and remark.found == response.comparison.found.about(subject)
    and is_gap(remark.gap, before: remark.expected, after: remark.found)
}

// Every review as a CSV file, for managers who want to ask their own questions.
import csv
import server/backend { Staff }
import server/http { Request }
import server/sheets
import server/verbs { Verbs }
import ../share/answers { Subject }
import ./gaps { Response }
import ./report
import ./state { database, State }

pub fn add_download(edit router: backend.Router) {
  router.read("GET /reviews.csv", (manager: Staff, request: Request) => {
    now = Clock.now()
    database.read(request, db => sheets.download("reviews.csv", all_reviews(db, manager, now)))
  })
}

pub fn all_reviews(db: State, manager: Staff, now: Moment) -> csv.Writer {
  sheet_of(report.responses_in(db, manager, :ever, now))
}

// There's a row for each subject of each trip. A gap is blank unless both ratings are there.
fn sheet_of(responses: [Response]) -> csv.Writer {
  // Names and notes are words, or a spreadsheet would take a note such as "2/10" for a date.
  var sheet = csv.Writer.for_people(',', [
    :words, :general, :words, :general, :general, :general, :general, :words, :words,
  ])
  sheet.write_row([
    "Guest", "Arrived", "Sold by", "Subject", "Expected", "Found", "Gap", "Note before",
    "Note after",
  ])
  for response in responses {
    for subject in Subject.all { sheet.write_row(row_for(response, subject)) }
  }

  sheet
}

fn row_for(response: Response, subject: Subject) -> List<Text> {
  // Each cell is under its own heading.
  spec before = response.comparison.expected.about(subject).rating
  spec after = response.comparison.found.about(subject).rating
  claim result.size == 9 and result[3] == subject.label
  claim result[0] == response.guest
    and result[1] == "{response.arrived_on}"
    and result[2] == response.sold_by
  claim result[7] == response.comparison.expected.about(subject).note
  claim result[8] == response.comparison.found.about(subject).note
  claim if before is some(rating) { result[4] == "{rating}" } else { result[4] == "" }
  claim if after is some(rating) { result[5] == "{rating}" } else { result[5] == "" }
  claim if before is some(from) and after is some(to) {
    result[6] == "{to - from}"
  } else {
    result[6] == ""
  }

  expected = response.comparison.expected.about(subject)
  found = response.comparison.found.about(subject)
  [
    response.guest,
    "{response.arrived_on}",
    response.sold_by,
    subject.label,
    cell(expected.rating),
    cell(found.rating),
    cell(response.comparison.gap(subject)),
    expected.note,
    found.note,
  ]
}

fn cell(number: Int?) -> Text {
  if number is some(value) { "{value}" } else { "" }
}

import ../share/answers { Answer, Answers, Rating }
import ./plans { march }

pub type Who = heron | otter | unlisted

pub fn on_food(who: Who, expected: Rating?, found: Rating?) -> Response {
  comparison = Comparison {
    expected: Answers { food: Answer { rating: expected }, boat: Answer { rating: 5 } },
    found: Answers { food: Answer { rating: found }, rooms: Answer { rating: 1 } },
  }

  (group_id, typed_name, sold_by) = (who.name, "", who.name)
  Response {
    trip_id: "",
    guest_id: "",
    guest: "",
    arrived_on: march(1),
    group_id,
    typed_name,
    sold_by,
    comparison,
  }
}

test "one guest's expectation is never set against another's review" {
  gaps = summarize([on_food(:otter, 5, none), on_food(:otter, none, 1)], each(Subject.all))
  expect gaps.everyone == Tally {} and gaps.everyone.gap() is none and gaps.verdict is :too_few
}

test "a rating without its pair changes nothing" (
  rows: List<(Who, Rating?, Rating?)>,
  rating: Rating,
) {
  responses = rows.map(((who, expected, found)) => on_food(who, expected, found))
  halves = rows.flat_map(((who, _, _)) => [on_food(who, rating, none), on_food(who, none, rating)])
  expect summarize(responses + halves, :food) == summarize(responses, :food)
}

test "every pair is counted once, under its own seller" (rows: List<(Who, Rating, Rating)>) {
  gaps = summarize(rows.map(((who, expected, found)) => on_food(who, expected, found)), :food)
  expect gaps.everyone.pairs == rows.size
  expect gaps.everyone
    == Tally { ..verdict.total(gaps.groups, gaps.unlisted), guests: min(rows.size, 1) }
  expect gaps.everyone.found - gaps.everyone.expected == rows.sum(row => Int(row.2) - row.1)
  expect gaps.unlisted.pairs == rows.count(row => row.0 is :unlisted)
  for group in gaps.groups {
    expect group.tally.found == rows.filter(row => row.0.name == group.id).sum(row => Int(row.2))
  }
}

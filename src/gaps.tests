import ../share/answers { Answer, Answers, Rating }
import ./plans { march }

// Ibis and Toucan are typed names, and `unlisted` gave no name.
pub type Who = heron | otter | direct | ibis | toucan | unlisted

pub fn Who.is_seller(self) -> Bool { self is :heron | :otter | :direct }

pub fn Who.typed_name(self) -> Text? {
  if self is :ibis | :toucan { Text(@name) } else { none }
}

pub fn on_food(who: Who, expected: Rating?, found: Rating?) -> Response {
  comparison = Comparison {
    expected: Answers { food: Answer { rating: expected }, boat: Answer { rating: 5 } },
    found: Answers { food: Answer { rating: found }, rooms: Answer { rating: 1 } },
  }

  (group_id, typed_name, sold_by) =
    (if who.is_seller() { who.name } else { unlisted_id }, who.typed_name(), who.name)
  Response {
    trip_id: "",
    guest_id: "",
    guest: "",
    arrived_on: march(1),
    group_id,
    typed_name,
    sold_by,
    comparison,
  }
}

pub type Family = silva | souza | lima | costa
pub type PartySize = Int where 1 <= it <= 24

// The first `size` members of a family travel together, and give the same ratings.
pub data Stay { who: Who, family: Family, size: PartySize, expected: Rating, found: Rating? }

pub fn responses_for(stays: [Stay]) -> List<Response> {
  stays.flat_map(stay => List.filled_by(stay.size, number => Response {
    ..on_food(stay.who, stay.expected, stay.found),
    guest_id: "{stay.family.name}{number}",
  }))
}

test "one guest's expectation is never set against another's review" {
  gaps = summarize([on_food(:otter, 5, none), on_food(:otter, none, 1)], each(Subject.all))
  expect gaps.everyone == Tally {} and gaps.everyone.gap() is none and gaps.verdict is :too_few
}

test "a rating without its pair changes nothing" (
  rows: List<(Who, Rating?, Rating?)>,
  rating: Rating,
) {
  responses = rows.map(((who, expected, found)) => on_food(who, expected, found))
  halves = rows.flat_map(((who, _, _)) => [on_food(who, rating, none), on_food(who, none, rating)])
  expect summarize(responses + halves, :food) == summarize(responses, :food)
}

test "every pair is counted once, under its own seller" (rows: List<(Who, Rating, Rating)>) {
  gaps = summarize(rows.map(((who, expected, found)) => on_food(who, expected, found)), :food)
  parts = gaps.groups.map(group => group.tally) + [gaps.unlisted]
  expect gaps.everyone.pairs == rows.size
  expect gaps.everyone == Tally {
    guests: min(rows.size, 1),  // One person took all these trips.
    pairs: parts.sum(it => it.pairs),
    expected: parts.sum(it => it.expected),
    found: parts.sum(it => it.found),
  }

  expect gaps.everyone.found - gaps.everyone.expected == rows.sum(row => Int(row.2) - row.1)
  expect gaps.unlisted.pairs == rows.count(row => not row.0.is_seller())
  for group in gaps.groups {
    expect group.tally.found == rows.filter(row => row.0.name == group.id).sum(row => Int(row.2))
  }
}

// What it means to count trips and people, for the claims to hold the code to. None of this runs.
import ../share/answers { Subject }
import ../share/tally { Tally }
import ./gaps { Response, Source, is_rated_twice, pair_in }

// A Tally whose numbers can't overflow.
pub spec data Totals { guests: Int, pairs: Int, expected: Int, found: Int }

pub spec fn exact(tally: Tally) -> Totals {
  Totals { guests: tally.guests, pairs: tally.pairs, expected: tally.expected, found: tally.found }
}

pub spec fn totals_of(trips: [Response], subject: Subject) -> Totals {
  paired = trips.filter(it => is_rated_twice(it, subject))
  Totals {
    guests: head_count(paired),
    pairs: paired.size,
    expected: paired.sum(it => it.comparison.expected.about(subject).rating else 0),
    found: paired.sum(it => it.comparison.found.about(subject).rating else 0),
  }
}

pub spec fn totals_through(all: [Response], subject: Subject, source: Source) -> Totals {
  totals_of(all.filter(it => it.source() == source), subject)
}

pub spec fn totals_besides(all: [Response], subject: Subject, source: Source) -> Totals {
  totals_of(all.filter(it => it.source() != source), subject)
}

// A trip adds a person unless they took an earlier one.
pub spec fn head_count(trips: [Response]) -> Int {
  if trips.size == 0 { return 0 }
  earlier = trips[..trips.size - 1]
  is_back = any it in earlier { it.guest_id == trips[trips.size - 1].guest_id }
  head_count(earlier) + Int(not is_back)
}

// What the response at `done` adds to a tally of those before it.
pub proof fn one_more(
  responses: [Response],
  done: Int,
  subject: Subject,
  is_wanted: fn(Response) -> Bool,
  before: Totals,
  after: Totals,
) {
  require 0 <= done < responses.size
  require before == totals_of(responses[..done].filter(is_wanted), subject)

  spec next = responses[done]
  spec is_back = any it in responses[..done] {
    is_wanted(it) and is_pair_by(it, next.guest_id, subject)
  }

  require if is_wanted(next) and is_rated_twice(next, subject) {
    grows(before, after, pair_in(next.comparison, subject), is_back)
  } else {
    after == before
  }

  claim after == totals_of(responses[..done + 1].filter(is_wanted), subject)

  was = responses[..done].filter(is_wanted).filter(it => is_rated_twice(it, subject))
  now = responses[..done + 1].filter(is_wanted).filter(it => is_rated_twice(it, subject))
  if is_wanted(next) and is_rated_twice(next, subject) {
    prove identical(now, was + [next])
    prove identical(now[..now.size - 1], was)
    is_among_pairs(responses[..done], subject, is_wanted, next.guest_id)
    prove is_back == any it in was { it.guest_id == next.guest_id }
    prove head_count(now) == head_count(was) + Int(not is_back)
  } else {
    prove identical(now, was)
  }
}

pub spec fn grows(before: Totals, after: Totals, pair: Tally, is_back: Bool) -> Bool {
  after.guests == before.guests + Int(not is_back)
    and after.pairs == before.pairs + pair.pairs
    and after.expected == before.expected + pair.expected
    and after.found == before.found + pair.found
}

pub spec fn is_pair_by(response: Response, guest_id: Text, subject: Subject) -> Bool {
  response.guest_id == guest_id and is_rated_twice(response, subject)
}

proof fn is_among_pairs(
  trips: [Response],
  subject: Subject,
  is_wanted: fn(Response) -> Bool,
  id: Text,
) {
  spec wanted = trips.filter(is_wanted)
  spec paired = wanted.filter(it => is_rated_twice(it, subject))
  claim (any it in trips { is_wanted(it) and is_pair_by(it, id, subject) })
    == any it in paired { it.guest_id == id }
}

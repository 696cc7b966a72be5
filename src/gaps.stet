// Works out the gaps from a list of reviewed trips. Nothing here reads the store.
import time
import extra/text_order
import ../share/answers { Comparison, Subject }
import ../share/sellers { unlisted_id }
import ../share/tally { Tally }
import ../share/verdict { Group, Verdict }

// One reviewed trip.
pub data Response {
  trip_id: Text,
  guest: Text,
  arrived_on: time.Date,
  group_id: Text,
  sold_by: Text,
  comparison: Comparison,
}

// `groups` is in the order of their names, and has the same sellers for every subject.
pub data SubjectGaps {
  key subject: Subject,
  everyone: Tally,
  groups: List<Group>,
  unlisted: Tally,
  verdict: Verdict,
}

pub fn summarize(responses: [Response], subject: Subject) -> SubjectGaps {
  groups = sellers_in(responses)
    .map(((id, name)) => Group { id, name, tally: tally_for(responses, subject, id) })

  unlisted = tally_for(responses, subject, unlisted_id)
  everyone = verdict.total(groups, unlisted)
  SubjectGaps { subject, everyone, unlisted, verdict: verdict.judge(groups, unlisted), groups }
}

// Returns each one's id and name.
fn sellers_in(responses: [Response]) -> List<(Text, Text)> {
  var names = Map.of(responses, response => (response.group_id, response.sold_by))
  _ = names.swap_remove(unlisted_id)
  var sellers = names.map((id, name) => (id, name))
  text_order.sort_by(edit sellers, ((_, name)) => name)
  sellers
}

pub fn tally_for(responses: [Response], subject: Subject, group_id: Str) -> Tally {
  claim is_tally_of(result, responses.filter(it => it.group_id == group_id), subject)

  var tally = Tally {}
  for response in responses {
    if response.group_id == group_id { tally = tally.plus(pair_in(response.comparison, subject)) }
  }

  tally
}

// Returns a tally of one pair, or an empty one if either rating is missing.
pub fn pair_in(comparison: Comparison, subject: Subject) -> Tally {
  expected = comparison.expected.about(subject).rating else return Tally {}
  found = comparison.found.about(subject).rating else return Tally {}
  Tally { pairs: 1, expected, found }
}

// It counts each of these guests who rated the subject both times, and nobody else.
pub spec fn is_tally_of(tally: Tally, responses: [Response], subject: Subject) -> Bool {
  paired = responses.filter(it => is_rated_twice(it, subject))
  tally.pairs == paired.size
    and tally.expected == paired.sum(it => it.comparison.expected.about(subject).rating else 0)
    and tally.found == paired.sum(it => it.comparison.found.about(subject).rating else 0)
}

spec fn is_rated_twice(response: Response, subject: Subject) -> Bool {
  response.comparison.expected.about(subject).rating is not none
    and response.comparison.found.about(subject).rating is not none
}

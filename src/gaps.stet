// Works out the gaps from a list of reviewed trips. Nothing here reads the store.
import time
import extra/text_order
import ../share/answers { Comparison, Subject }
import ../share/sellers { unlisted_id }
import ../share/tally { Tally }
import ../share/verdict { Group, Verdict }

// One reviewed trip. `typed_name` tells the unlisted agents apart, and is none if none was typed.
pub data Response {
  trip_id: Text,
  guest_id: Text,
  guest: Text,
  arrived_on: time.Date,
  group_id: Text,
  typed_name: Text?,
  sold_by: Text,
  comparison: Comparison,
}

// Whom a guest came through. A seller is a listed agent, or direct bookings, and has a group's id.
pub type Source = seller(Text) | typed(Text) | unknown

pub fn Response.source(self) -> Source {
  if @group_id != unlisted_id { return :seller(@group_id) }
  :typed(@typed_name else return :unknown)
}

// `groups` is in the order of their names, and has the same sellers for every subject.
pub data SubjectGaps {
  key subject: Subject,
  everyone: Tally,
  groups: List<Group>,
  unlisted: Tally,
  verdict: Verdict,
}

pub fn summarize(responses: [Response], subject: Subject) -> SubjectGaps {
  claim is_summary_of(result, responses, subject)

  groups = sellers_in(responses)
    .map(((id, name)) => Group { id, name, tally: tally_for(responses, subject, id) })

  unlisted = tally_for(responses, subject, unlisted_id)
  everyone = tally_where(responses, subject, _ => true)
  judged = verdict.judge(groups, unlisted)
  prove every response in responses {
    response.group_id == unlisted_id or is_fair_to(response, judged, responses, subject)
  } by {
    groups_are_heard(response, groups, unlisted, responses, subject)
  }

  // A typed name may be a misspelling, so its guests can only hold a verdict back.
  shown: Verdict = if is_disputed(judged, responses, subject) { :mixed } else { judged }
  SubjectGaps { subject, everyone, groups, unlisted, verdict: shown }
}

// Each seller has one group, with their name and just their own guests. The verdict is the one on
// those groups, unless that would be unfair to someone.
pub spec fn is_summary_of(gaps: SubjectGaps, responses: [Response], subject: Subject) -> Bool {
  judged = verdict.judge(gaps.groups, gaps.unlisted)
  is_fair = every response in responses { is_fair_to(response, judged, responses, subject) }
  gaps.subject == subject
    and is_tally_of(gaps.everyone, responses, subject)
    and is_tally_of(gaps.unlisted, responses.filter(it => it.group_id == unlisted_id), subject)
    and every group in gaps.groups {
      group.id != unlisted_id
        and any response in responses {
          response.group_id == group.id and response.sold_by == group.name
        }
        and is_tally_of(group.tally, responses.filter(it => it.group_id == group.id), subject)
    }
    and every response in responses {
      response.group_id == unlisted_id or any group in gaps.groups { group.id == response.group_id }
    }
    and gaps.groups.all_distinct(group => group.id)
    and gaps.verdict == if is_fair { judged } else { :mixed }
}

// Rule 9, for the seller of this response, whether they were chosen or typed. Their guests are
// found in the reviews themselves, so it makes no difference how a report groups them.
spec fn is_fair_to(
  response: Response,
  judged: Verdict,
  responses: [Response],
  subject: Subject,
) -> Bool {
  is_let_down = are_let_down_by(responses.filter(it => has_same_seller(it, response)), subject)
  match judged {
    :lodge => is_let_down != false
    :oversold(accused) => is_let_down != true or response.group_id == accused.id
    :fine => is_let_down != true
    else => true
  }
}

spec fn has_same_seller(one: Response, other: Response) -> Bool {
  one.group_id == other.group_id
    and (one.group_id != unlisted_id or one.typed_name == other.typed_name)
}

// Whether they're let down, or none if fewer than three rated the subject both times.
spec fn are_let_down_by(guests: [Response], subject: Subject) -> Bool? {
  paired = guests.filter(it => is_rated_twice(it, subject))
  expected = paired.sum(it => it.comparison.expected.about(subject).rating else 0)
  found = paired.sum(it => it.comparison.found.about(subject).rating else 0)
  if paired.size < 3 { none } else { 100 * (expected - found) >= 45 * paired.size }
}

// `judge` is already fair to every seller who has a group.
proof fn groups_are_heard(
  response: Response,
  groups: [Group],
  unlisted: Tally,
  responses: [Response],
  subject: Subject,
) {
  require every group in groups {
    is_tally_of(group.tally, responses.filter(it => it.group_id == group.id), subject)
  }

  require response.group_id == unlisted_id or any group in groups { group.id == response.group_id }
  claim response.group_id == unlisted_id
    or is_fair_to(response, verdict.judge(groups, unlisted), responses, subject)

  if response.group_id == unlisted_id { return }
  own = groups.first_where(group => group.id == response.group_id) else return
  guests = responses.filter(it => has_same_seller(it, response))
  filter_same(responses, it => has_same_seller(it, response), it => it.group_id == own.id)
  prove groups.has(own) and is_tally_of(own.tally, guests, subject)
  prove are_let_down_by(guests, subject)
    == if own.tally.pairs < 3 { none } else { some(own.tally.is_let_down()) }
}

// Whether the guests who typed some one name say otherwise.
fn is_disputed(judged: Verdict, responses: [Response], subject: Subject) -> Bool {
  proved require judged is not :oversold(accused) or accused.id != unlisted_id
  claim result == any response in responses {
    response.group_id == unlisted_id and not is_fair_to(response, judged, responses, subject)
  }

  tallies = typed_tallies(responses, subject)
  prove every response in responses {
    if response.group_id == unlisted_id {
      is_tally_of(
        tallies.get(response.typed_name else "") else Tally {},
        responses.filter(it => has_same_seller(it, response)),
        subject,
      )
    }
  } by {
    if response.group_id == unlisted_id {
      filter_same(
        responses,
        it => has_same_seller(it, response),
        it => it.group_id == unlisted_id and it.typed_name == response.typed_name,
      )
    }
  }

  tallies.any((_, tally) => judged.is_disputed_by(tally))
}

// Returns each one's id and name.
fn sellers_in(responses: [Response]) -> List<(Text, Text)> {
  claim result.all_distinct(it => it.0)
  claim every seller in result { seller.0 != unlisted_id }
  claim every seller in result {
    any response in responses {
      response.group_id == seller.0 and response.sold_by == seller.1
    }
  }

  claim every response in responses {
    response.group_id == unlisted_id or any seller in result { seller.0 == response.group_id }
  }

  var names = Map.of(responses, response => (response.group_id, response.sold_by))
  _ = names.swap_remove(unlisted_id)
  var sellers = names.map((id, name) => (id, name))
  text_order.sort_by(edit sellers, ((_, name)) => name)
  sellers
}

// Returns a tally for each name that guests typed.
fn typed_tallies(responses: [Response], subject: Subject) -> Map<Text, Tally> {
  claim are_typed_tallies(result, responses, subject)

  var tallies = Map<Text, Tally>()
  for done, response in responses {
    invariant are_typed_tallies(tallies, responses[..done], subject)

    if response.group_id != unlisted_id { continue }
    name = response.typed_name else continue
    so_far = tallies.get(name) else Tally {}
    tallies[name] = so_far.plus(pair_in(response.comparison, subject))
  }

  tallies
}

spec fn are_typed_tallies(
  tallies: Map<Text, Tally>,
  responses: [Response],
  subject: Subject,
) -> Bool {
  every name: Text {
    theirs = responses.filter(it => it.group_id == unlisted_id and it.typed_name == name)
    is_tally_of(tallies.get(name) else Tally {}, theirs, subject)
      and tallies.has(name)
        == any it in responses { it.group_id == unlisted_id and it.typed_name == name }
  }
}

fn tally_for(responses: [Response], subject: Subject, group_id: Str) -> Tally {
  claim is_tally_of(result, responses.filter(it => it.group_id == group_id), subject)

  tally_where(responses, subject, response => response.group_id == group_id)
}

pub fn tally_where(
  responses: [Response],
  subject: Subject,
  is_wanted: fn(Response) -> Bool,
) -> Tally {
  claim is_tally_of(result, responses.filter(is_wanted), subject)

  var tally = Tally {}, seen = Set<Text>()
  for done, response in responses {
    invariant is_tally_of(tally, responses[..done].filter(is_wanted), subject)

    if not is_wanted(response) { continue }
    pair = pair_in(response.comparison, subject)
    tally = tally.plus(pair)
    if pair.pairs > 0 and seen.add(response.guest_id) { tally.guests += 1 }
  }

  tally
}

// Returns a tally of one pair, or an empty one if either rating is missing.
pub fn pair_in(comparison: Comparison, subject: Subject) -> Tally {
  expected = comparison.expected.about(subject).rating else return Tally {}
  found = comparison.found.about(subject).rating else return Tally {}
  Tally { pairs: 1, expected, found }
}

// It counts each of these guests who rated the subject both times, and nobody else.
pub spec fn is_tally_of(tally: Tally, responses: [Response], subject: Subject) -> Bool {
  paired = responses.filter(it => is_rated_twice(it, subject))
  tally.pairs == paired.size
    and tally.expected == paired.sum(it => it.comparison.expected.about(subject).rating else 0)
    and tally.found == paired.sum(it => it.comparison.found.about(subject).rating else 0)
}

spec fn is_rated_twice(response: Response, subject: Subject) -> Bool {
  response.comparison.expected.about(subject).rating is not none
    and response.comparison.found.about(subject).rating is not none
}

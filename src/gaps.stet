// Works out the gaps from a list of reviewed trips. Nothing here reads the store.
import time
import extra/text_order
import ../share/answers { Comparison, Subject }
import ../share/sellers { unlisted_id }
import ../share/tally { Tally }
import ../share/verdict { Group, Oversold, Verdict }
import ./breakdown { Breakdown }
import ./counting { exact, head_count, is_pair_by, one_more }
import ./judging { is_named, judge }
import ./verdict_rules { is_accused, is_verdict_on }

// One reviewed trip. `typed_name` tells the unlisted agents apart, and is none if none was typed.
pub data Response {
  trip_id: Text,
  guest_id: Text,
  guest: Text,
  arrived_on: time.Date,
  group_id: Text,
  typed_name: Text?,
  sold_by: Text,
  comparison: Comparison,
}

// Whom a guest came through. A seller is a listed agent, or direct bookings, and has a group's id.
pub type Source = seller(Text) | typed(Text) | unknown

pub fn Response.source(self) -> Source {
  if @group_id != unlisted_id { return :seller(@group_id) }
  :typed(@typed_name else return :unknown)
}

// `groups` is in the order of their names, and has the same sellers for every subject.
pub data SubjectGaps {
  key subject: Subject,
  everyone: Tally,
  groups: List<Group>,
  unlisted: Tally,
  verdict: Verdict,
  oversold: List<Oversold>,
}

pub fn summarize(responses: [Response], subject: Subject) -> SubjectGaps {
  claim is_summary_of(result, responses, subject)

  counted = Breakdown(responses, subject, _ => true)
  proof filter_all(responses, _ => true)
  groups =
    sellers_in(responses).map(((id, name)) => Group { id, name, tally: counted.only(:seller(id)) })

  prove every group in groups {
    is_tally_of(group.tally, responses.filter(it => it.group_id == group.id), subject)
  } by {
    filter_same(responses, it => it.group_id == group.id, it => it.source() == :seller(group.id))
    prove exact(counted.only(:seller(group.id)))
      == counting.totals_through(responses, subject, :seller(group.id))
  }

  oversold = oversold_among(groups, counted, responses, subject)
  SubjectGaps {
    subject,
    everyone: counted.everyone,
    groups,
    unlisted: tally_for(responses, subject, unlisted_id),
    verdict: judge(counted, responses, subject),
    oversold,
  }
}

// Each seller has one group, with their name and just their own guests.
pub spec fn is_summary_of(gaps: SubjectGaps, responses: [Response], subject: Subject) -> Bool {
  gaps.subject == subject
    and is_tally_of(gaps.everyone, responses, subject)
    and is_tally_of(gaps.unlisted, responses.filter(it => it.group_id == unlisted_id), subject)
    and every group in gaps.groups {
      group.id != unlisted_id
        and any response in responses {
          response.group_id == group.id and response.sold_by == group.name
        }
        and is_tally_of(group.tally, responses.filter(it => it.group_id == group.id), subject)
    }
    and every response in responses {
      response.group_id == unlisted_id or any group in gaps.groups { group.id == response.group_id }
    }
    and gaps.groups.all_distinct(group => group.id)
    and is_verdict_on(gaps.verdict, responses, subject)
    and names_the_accused(gaps.oversold, gaps.groups, responses, subject)
}

fn oversold_among(
  groups: [Group],
  counted: Breakdown,
  all: [Response],
  subject: Subject,
) -> List<Oversold> {
  proved require breakdown.is_breakdown_of(counted, all, subject)
  claim names_the_accused(result, groups, all, subject)

  var named = List<Oversold>()
  for done, seller in groups {
    invariant names_the_accused(named, groups[..done], all, subject)

    is_suspect = is_named(counted, :seller(seller.id))
    prove is_suspect == is_accused(all, subject, :seller(seller.id))
    if is_suspect {
      named.push(Oversold { seller, others: counted.without(:seller(seller.id)) })
    }
  }

  named
}

spec fn names_the_accused(
  named: [Oversold],
  groups: [Group],
  all: [Response],
  subject: Subject,
) -> Bool {
  named.map(it => it.seller) == groups.filter(it => is_accused(all, subject, :seller(it.id)))
    and every it in named {
      exact(it.others) == counting.totals_besides(all, subject, :seller(it.seller.id))
    }
}

// Returns each one's id and name.
fn sellers_in(responses: [Response]) -> List<(Text, Text)> {
  claim result.all_distinct(it => it.0)
  claim every seller in result { seller.0 != unlisted_id }
  claim every seller in result {
    any response in responses {
      response.group_id == seller.0 and response.sold_by == seller.1
    }
  }

  claim every response in responses {
    response.group_id == unlisted_id or any seller in result { seller.0 == response.group_id }
  }

  var names = Map.of(responses, response => (response.group_id, response.sold_by))
  _ = names.swap_remove(unlisted_id)
  prove every response in responses {
    response.group_id == unlisted_id or names.has(response.group_id)
  }

  var sellers = names.map((id, name) => (id, name))
  prove every id, _ in names {
    any seller in sellers { seller.0 == id }
  }

  text_order.sort_by(edit sellers, ((_, name)) => name)
  sellers
}

fn tally_for(responses: [Response], subject: Subject, group_id: Str) -> Tally {
  claim is_tally_of(result, responses.filter(it => it.group_id == group_id), subject)

  tally_where(responses, subject, response => response.group_id == group_id)
}

pub fn tally_where(
  responses: [Response],
  subject: Subject,
  is_wanted: fn(Response) -> Bool,
) -> Tally {
  claim is_tally_of(result, responses.filter(is_wanted), subject)

  var tally = Tally {}, seen = Set<Text>()
  for done, response in responses {
    invariant is_tally_of(tally, responses[..done].filter(is_wanted), subject)
    invariant every id: Text {
      seen.has(id) == any it in responses[..done] { is_wanted(it) and is_pair_by(it, id, subject) }
    }

    spec before = tally
    pair = pair_in(response.comparison, subject)
    if is_wanted(response) and pair.pairs > 0 {
      is_new = seen.add(response.guest_id)
      tally = tally.plus(Tally { ..pair, guests: Int(is_new) })
    }

    proof one_more(responses, done, subject, is_wanted, exact(before), exact(tally))
  }

  tally
}

// Returns a tally of one pair, or an empty one if either rating is missing.
pub fn pair_in(comparison: Comparison, subject: Subject) -> Tally {
  expected = comparison.expected.about(subject).rating else return Tally {}
  found = comparison.found.about(subject).rating else return Tally {}
  Tally { pairs: 1, expected, found }
}

// It counts each of these guests who rated the subject both times, and nobody else.
pub spec fn is_tally_of(tally: Tally, responses: [Response], subject: Subject) -> Bool {
  paired = responses.filter(it => is_rated_twice(it, subject))
  tally.pairs == paired.size
    and tally.guests == head_count(paired)
    and tally.expected == paired.sum(it => it.comparison.expected.about(subject).rating else 0)
    and tally.found == paired.sum(it => it.comparison.found.about(subject).rating else 0)
}

pub spec fn is_rated_twice(response: Response, subject: Subject) -> Bool {
  response.comparison.expected.about(subject).rating is not none
    and response.comparison.found.about(subject).rating is not none
}

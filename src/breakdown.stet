// Sets each seller's and typed name's guests beside everyone else, in one pass over the reviews.
import ../share/answers { Subject }
import ../share/tally { Tally }
import ./counting {
  Totals, exact, grows, is_pair_by, one_more, totals_besides, totals_of, totals_through,
}
import ./gaps { Response, Source, pair_in }

pub type Breakdown {
  pub readonly everyone: Tally = Tally {},
  own: Map<Source, Tally> = Map(),

  // How many people came through each source and no other. Anyone else is still a guest when that
  // source's trips are left out.
  loyal: Map<Source, Int> = Map(),
}

// It picks the wanted reviews as it goes, since a filtered list would be a copy of all their notes.
pub fn Breakdown.new(
  responses: [Response],
  subject: Subject,
  is_wanted: fn(Response) -> Bool,
) -> Breakdown {
  claim is_breakdown_of(result, responses.filter(is_wanted), subject)

  var counted = Breakdown {}, sources_by_guest = Map<Text, List<Source>>()
  spec var trips = List<Response>()
  for done, response in responses {
    invariant identical(trips, responses[..done].filter(is_wanted))
    invariant is_breakdown_of(counted, trips, subject)
    invariant every _, sources in sources_by_guest { sources.all_distinct(it => it) }
    invariant every id: Text {
      every one: Source {
        (sources_by_guest.get(id) is some(sources) and sources.has(one))
          == came_through(one, id, trips, subject)
      }
    }

    if not is_wanted(response) { continue }
    spec before = counted
    spec last = trips.size
    spec was = trips
    spec trips += [response]
    prove identical(trips[..last], was[..])
    prove identical(trips[..last + 1], trips[..])
    pair = pair_in(response.comparison, subject)
    if pair.pairs > 0 {
      source = response.source()
      edit earlier = sources_by_guest.get_or_insert(response.guest_id, [])
      proof other_sources(earlier, trips[..last], subject, response.guest_id)
      counted.add(pair, source, earlier)
      if not earlier.has(source) { earlier.push(source) }
    }

    proof filter_all(trips[..last], _ => true)
    proof filter_all(trips, _ => true)
    proof one_more(trips, last, subject, _ => true, exact(before.everyone), exact(counted.everyone))
    prove every one: Source {
      exact(counted.only(one)) == totals_through(trips, subject, one)
    } by {
      one_more(
        trips,
        last,
        subject,
        it => it.source() == one,
        exact(before.only(one)),
        exact(counted.only(one)),
      )
    }

    prove every one: Source { rest(counted, one) == totals_besides(trips, subject, one) } by {
      one_more(
        trips,
        last,
        subject,
        it => it.source() != one,
        rest(before, one),
        rest(counted, one),
      )
    }
  }

  counted
}

pub spec fn is_breakdown_of(counted: Breakdown, all: [Response], subject: Subject) -> Bool {
  exact(counted.everyone) == totals_of(all, subject)
    and every one: Source {
      exact(counted.only(one)) == totals_through(all, subject, one)
    }
    and every one: Source { rest(counted, one) == totals_besides(all, subject, one) }
}

spec fn rest(counted: Breakdown, source: Source) -> Totals {
  own = counted.only(source)
  Totals {
    guests: counted.everyone.guests - (counted.loyal.get(source) else 0),
    pairs: counted.everyone.pairs - own.pairs,
    expected: counted.everyone.expected - own.expected,
    found: counted.everyone.found - own.found,
  }
}

spec fn came_through(source: Source, id: Text, trips: [Response], subject: Subject) -> Bool {
  any it in trips { it.source() == source and is_pair_by(it, id, subject) }
}

proof fn other_sources(earlier: [Source], trips: [Response], subject: Subject, id: Text) {
  require every one: Source { earlier.has(one) == came_through(one, id, trips, subject) }
  claim (earlier.size > 0) == any it in trips { is_pair_by(it, id, subject) }
  claim every one: Source {
    (any other in earlier { other != one })
      == any it in trips { it.source() != one and is_pair_by(it, id, subject) }
  }

  prove every other in earlier {
    earlier.has(other) and came_through(other, id, trips, subject)
  }

  prove every it in trips {
    if is_pair_by(it, id, subject) { earlier.has(it.source()) }
  }
}

// `earlier` has the different sources that this guest has already been counted under.
fn Breakdown.add(edit self, pair: Tally, source: Source, earlier: [Source]) {
  proved require earlier.all_distinct(it => it)
  claim grows(exact(old @everyone), exact(@everyone), pair, earlier.size > 0)
  claim every one: Source {
    if one == source {
      grows(exact((old self).only(one)), exact(@only(one)), pair, earlier.has(one))
    } else {
      @only(one) == (old self).only(one)
    }
  }

  claim every one: Source {
    if one != source {
      grows(rest(old self, one), rest(self, one), pair, any other in earlier { other != one })
    } else {
      rest(self, one) == rest(old self, one)
    }
  }

  @everyone = @everyone.plus(Tally { ..pair, guests: Int(earlier.is_empty()) })
  @own[source] = @only(source).plus(Tally { ..pair, guests: Int(not earlier.has(source)) })
  if earlier.is_empty() { @loyal.get_or_insert(source, 0) += 1 }
  if earlier is [first] and first != source { @loyal.get_or_insert(first, 0) -= 1 }
}

pub fn Breakdown.only(self, source: Source) -> Tally { @own.get(source) else Tally {} }

pub fn Breakdown.without(self, source: Source) -> Tally {
  claim exact(result) == rest(self, source)

  own = @only(source)
  Tally {
    guests: @everyone.guests - (@loyal.get(source) else 0),
    pairs: @everyone.pairs - own.pairs,
    expected: @everyone.expected - own.expected,
    found: @everyone.found - own.found,
  }
}

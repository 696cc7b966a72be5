// Sets each seller's and typed name's guests beside everyone else, in one pass over the reviews.
import ../share/answers { Subject }
import ../share/tally { Tally }
import ./gaps { Response, Source, pair_in }

pub type Breakdown {
  pub readonly everyone: Tally = Tally {},
  own: Map<Source, Tally> = Map(),

  // How many people came through each source and no other. Anyone else is still a guest when that
  // source's trips are left out.
  loyal: Map<Source, Int> = Map(),
}

pub fn Breakdown.new(responses: [Response], subject: Subject) -> Breakdown {
  var counted = Breakdown {}, sources_by_guest = Map<Text, List<Source>>()
  for response in responses {
    pair = pair_in(response.comparison, subject)
    if pair.pairs == 0 { continue }
    source = response.source()
    edit earlier = sources_by_guest.get_or_insert(response.guest_id, [])
    counted.add(pair, source, earlier)
    if not earlier.has(source) { earlier.push(source) }
  }

  counted
}

// `earlier` has the different sources that this guest has already been counted under.
fn Breakdown.add(edit self, pair: Tally, source: Source, earlier: [Source]) {
  @everyone = @everyone.plus(Tally { ..pair, guests: Int(earlier.is_empty()) })
  @own[source] = @only(source).plus(Tally { ..pair, guests: Int(not earlier.has(source)) })
  if earlier.is_empty() { @loyal.get_or_insert(source, 0) += 1 }
  if earlier is [first] and first != source { @loyal.get_or_insert(first, 0) -= 1 }
}

pub fn Breakdown.only(self, source: Source) -> Tally { @own.get(source) else Tally {} }

pub fn Breakdown.without(self, source: Source) -> Tally {
  own = @only(source)
  Tally {
    guests: @everyone.guests - (@loyal.get(source) else 0),
    pairs: @everyone.pairs - own.pairs,
    expected: @everyone.expected - own.expected,
    found: @everyone.found - own.found,
  }
}

// Chooses a subject's verdict.
import ../share/answers { Subject }
import ../share/verdict { Verdict, is_oversold, many_guests, speaks_for_lodge }
import ./breakdown { Breakdown, is_breakdown_of }
import ./counting { totals_besides, totals_of }
import ./gaps { Response, Source, tally_where }
import ./verdict_rules { is_accused, is_down, is_fine, is_lodges_fault, is_spared, is_verdict_on }

pub fn judge(counted: Breakdown, all: [Response], subject: Subject) -> Verdict {
  proved require is_breakdown_of(counted, all, subject)
  claim is_verdict_on(result, all, subject)

  sources = sources_in(all)
  if not counted.everyone.has_enough() { return :too_few }
  if blames_lodge(counted, sources, all, subject) { return :lodge }
  names_someone = sources.any(source => is_named(counted, source))
  prove names_someone == any it in all { is_accused(all, subject, it.source()) }
  if names_someone { return :oversold }
  pleases = lives_up(counted, sources)
  prove pleases == is_fine(all, subject)
  if pleases { return :fine }
  if has_two_large_sellers(counted, sources) { :mixed } else { :unclear }
}

fn sources_in(all: [Response]) -> List<Source> {
  claim are_sources_of(result, all)

  Set.of(all.map(it => it.source())).keys()
}

spec fn are_sources_of(sources: [Source], all: [Response]) -> Bool {
  every it in all {
    any source in sources { it.source() == source }
  }
    and every source in sources {
      any it in all { it.source() == source }
    }
}

pub fn is_named(counted: Breakdown, source: Source) -> Bool {
  source is :seller(_) and is_oversold(counted.only(source), counted.without(source))
}

fn blames_lodge(counted: Breakdown, sources: [Source], all: [Response], subject: Subject) -> Bool {
  proved require is_breakdown_of(counted, all, subject) and are_sources_of(sources, all)
  claim result == is_lodges_fault(all, subject)

  if not counted.everyone.is_clearly_let_down() { return false }
  is_doubted = is_held_back(counted, sources)
  prove is_doubted == is_spared(all, subject)
  if is_doubted { return false }

  holds_without_named(counted, sources, all, subject) and holds_without_each(sources, all, subject)
}

// These two leave out typed names. One may be a misspelling of a seller's, so its guests can't be
// the second opinion.
fn holds_without_named(
  counted: Breakdown,
  sources: [Source],
  all: [Response],
  subject: Subject,
) -> Bool {
  proved require is_breakdown_of(counted, all, subject) and are_sources_of(sources, all)
  spec sold = all.filter(it => it.source() is :seller(_))
  claim result
    == is_down(totals_of(sold.filter(it => not is_accused(all, subject, it.source())), subject))

  named = Set.of(sources.filter(it => is_named(counted, it)))
  prove every it in all {
    named.has(it.source()) == is_accused(all, subject, it.source())
  }

  proof filter_same(
    sold,
    it => not named.has(it.source()),
    it => not is_accused(all, subject, it.source()),
  )
  proof filter_both(all, it => it.source() is :seller(_), it => not named.has(it.source()))
  rest = tally_where(all, subject, it => it.source() is :seller(_) and not named.has(it.source()))
  rest.is_clearly_let_down()
}

proof fn filter_both(trips: [Response], first: fn(Response) -> Bool, second: fn(Response) -> Bool) {
  claim identical(trips.filter(first).filter(second), trips.filter(it => first(it) and second(it)))

  if trips.size > 0 { filter_both(trips[..trips.size - 1], first, second) }
}

fn holds_without_each(sources: [Source], all: [Response], subject: Subject) -> Bool {
  spec sold = all.filter(it => it.source() is :seller(_))
  claim result == every it in sources {
    it is not :seller(_) or is_down(totals_besides(sold, subject, it))
  }

  by_seller = Breakdown(all, subject, it => it.source() is :seller(_))
  sources.all(it => it is not :seller(_) or by_seller.without(it).is_clearly_let_down())
}

fn is_held_back(counted: Breakdown, sources: [Source]) -> Bool {
  sources.any(it => it is not :unknown and speaks_for_lodge(counted.only(it), counted.without(it)))
}

fn lives_up(counted: Breakdown, sources: [Source]) -> Bool {
  not counted.everyone.falls_short()
    and sources.all(it => it is :unknown or not counted.only(it).is_clearly_let_down())
}

fn has_two_large_sellers(counted: Breakdown, sources: [Source]) -> Bool {
  large = sources.filter(it => it is :seller(_) and counted.only(it).guests >= many_guests)
  large.size >= 2
}

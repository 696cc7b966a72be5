// Chooses a subject's verdict.
import ../share/answers { Subject }
import ../share/verdict { Verdict, is_oversold, many_guests, speaks_for_lodge }
import ./breakdown { Breakdown }
import ./gaps { Response, Source, tally_where }

pub fn judge(counted: Breakdown, responses: [Response], subject: Subject) -> Verdict {
  sources = Set.of(responses.map(it => it.source())).into_list()
  if not counted.everyone.has_enough() { return :too_few }
  if blames_lodge(counted, sources, responses, subject) { return :lodge }
  if sources.any(source => is_named(counted, source)) { return :oversold }
  if lives_up(counted, sources) { return :fine }
  if has_two_large_sellers(counted, sources) { :mixed } else { :unclear }
}

pub fn is_named(counted: Breakdown, source: Source) -> Bool {
  source is :seller(_) and is_oversold(counted.only(source), counted.without(source))
}

fn blames_lodge(
  counted: Breakdown,
  sources: [Source],
  responses: [Response],
  subject: Subject,
) -> Bool {
  if not counted.everyone.is_clearly_let_down() or is_held_back(counted, sources) { return false }

  // A typed name may be a misspelling of a seller's, so its guests can't be the second opinion.
  sold = responses.filter(it => it.source() is :seller(_))
  by_seller = Breakdown(sold, subject)
  tally_where(sold, subject, it => not is_named(counted, it.source())).is_clearly_let_down()
    and sources.all(it => it is not :seller(_) or by_seller.without(it).is_clearly_let_down())
}

fn is_held_back(counted: Breakdown, sources: [Source]) -> Bool {
  sources.any(it => it is not :unknown and speaks_for_lodge(counted.only(it), counted.without(it)))
}

fn lives_up(counted: Breakdown, sources: [Source]) -> Bool {
  not counted.everyone.falls_short()
    and sources.all(it => it is :unknown or not counted.only(it).is_clearly_let_down())
}

fn has_two_large_sellers(counted: Breakdown, sources: [Source]) -> Bool {
  large = sources.filter(it => it is :seller(_) and counted.only(it).guests >= many_guests)
  large.size >= 2
}

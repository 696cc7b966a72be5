// The verdicts' rules, said of the reviews themselves, for the claims to hold judging.stet to.
import ../share/answers { Subject }
import ../share/tally { in_tenths, reaches_bar }
import ../share/verdict { Verdict }
import ./counting { Totals, totals_besides, totals_of, totals_through }
import ./gaps { Response, Source }

pub spec fn is_verdict_on(given: Verdict, all: [Response], subject: Subject) -> Bool {
  if totals_of(all, subject).guests < 3 { return given is :too_few }
  if is_lodges_fault(all, subject) { return given is :lodge }
  if any it in all { is_accused(all, subject, it.source()) } { return given is :oversold }
  if is_fine(all, subject) { given is :fine } else { given is :mixed | :unclear }
}

pub spec fn is_accused(all: [Response], subject: Subject, source: Source) -> Bool {
  own = totals_through(all, subject, source)
  source is :seller(_) and is_down(own) and is_below(own, totals_besides(all, subject, source))
}

pub spec fn is_lodges_fault(all: [Response], subject: Subject) -> Bool {
  sold = all.filter(it => it.source() is :seller(_))
  is_down(totals_of(all, subject))
    and is_down(totals_of(sold.filter(it => not is_accused(all, subject, it.source())), subject))
    and every it in all {
      it.source() is not :seller(_) or is_down(totals_besides(sold, subject, it.source()))
    }
    and not is_spared(all, subject)
}

pub spec fn is_spared(all: [Response], subject: Subject) -> Bool {
  any it in all {
    own = totals_through(all, subject, it.source())
    it.source() is not :unknown
      and not is_short(own)
      and is_below(totals_besides(all, subject, it.source()), own)
  }
}

pub spec fn is_fine(all: [Response], subject: Subject) -> Bool {
  not is_short(totals_of(all, subject)) and every it in all {
    it.source() is :unknown or not is_down(totals_through(all, subject, it.source()))
  }
}

pub spec fn is_down(side: Totals) -> Bool {
  side.guests >= 3
    and in_tenths(side.found - side.expected, side.pairs) is some(shown)
    and reaches_bar(-shown, side.guests)
}

spec fn is_below(worse: Totals, better: Totals) -> Bool {
  min(worse.guests, better.guests) >= 3
    and in_tenths(worse.found - worse.expected, worse.pairs) is some(low)
    and in_tenths(better.found - better.expected, better.pairs) is some(high)
    and reaches_bar(high - low, min(worse.guests, better.guests))
}

spec fn is_short(side: Totals) -> Bool {
  in_tenths(side.found - side.expected, side.pairs) is some(shown) and shown <= -5
}

// However unhappy they are, and whatever names others typed, one seller's guests aren't enough.
pub proof fn one_seller_never_blames_the_lodge(all: [Response], subject: Subject, id: Text) {
  require every it in all { it.source() is not :seller(_) or it.source() == :seller(id) }
  claim not is_lodges_fault(all, subject)

  sold = all.filter(it => it.source() is :seller(_))
  filter_none(sold, it => it.source() != :seller(id))
  prove not is_down(totals_besides(sold, subject, :seller(id)))
}

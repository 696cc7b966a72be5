// Puts a subject's verdict into words.
import locale
import ../../share/sellers { direct_id }
import ../../share/tally { Tally, enough_guests, score_text }
import ../../share/verdict { Group, Oversold, Verdict, expected_more }
import ../../src/gaps { SubjectGaps }

table heading(verdict: Verdict) -> (Str, Literal) {
  :too_few  => ("Too few reviews", "muted")
  :fine     => ("Lives up to it", "success")
  :unclear  => ("Too early to say why", "muted")
  :lodge    => ("Work at the lodge", "danger")
  :oversold => ("Likely oversold", "warning")
  :mixed    => ("Mixed", "hue-1")
}

pub view VerdictBadges(gaps: SubjectGaps) {
  <Badge verdict={gaps.verdict}/>
  if gaps.verdict is :lodge and not gaps.oversold.is_empty() { <Badge verdict={:oversold}/> }
}

view Badge(verdict: Verdict) {
  <span class="badge verdict {heading(verdict).1}">{heading(verdict).0}</span>
}

pub fn explanation(gaps: SubjectGaps) -> Text {
  noun = gaps.subject.noun
  named = gaps.oversold.map(oversold_text)
  match gaps.verdict {
    :too_few => "It takes {enough_guests} guests who rated {noun} both times."
    :fine => "On the whole, guests find {noun} about as good as they expected, or better."
    :unclear => "It falls short for some guests, but it takes more reviews to tell why."
    :lodge =>
      (["Guests are clearly let down by {noun}, and no one seller explains it."] + named).join(" ")
    :oversold => named.join(" ")
    :mixed => mixed_text(gaps.groups.filter(group => group.tally.is_clearly_let_down()))
  }
}

fn oversold_text(oversold: Oversold) -> Text {
  Oversold { seller, others } = oversold
  (theirs, usual) = (seller.tally.average_expected(), others.average_expected())
  who: Text = if seller.id == direct_id { "who booked directly" } else { "of {seller.name}" }
  figures = "They expected {score_text(theirs)}, where other guests expected {score_text(usual)}"
  advice = if expected_more(seller.tally, others) {
    ""
  } else {
    ", so also check what they were given"
  }

  "Guests {who} are clearly more let down than the rest. {figures}{advice}."
}

fn mixed_text(let_down: [Group]) -> Text {
  who: Text = if let_down.is_empty() {
    "some guests"
  } else {
    locale.list(let_down.map(group => group.name))
  }

  "It falls short for {who}, but that doesn't clearly point to the lodge or to a seller."
}

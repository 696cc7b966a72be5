// Puts a subject's verdict into words.
import locale
import ../../share/sellers { direct_id }
import ../../share/tally { Tally, enough_pairs, half_a_point, score_text }
import ../../share/verdict { Group, Verdict }
import ../../src/gaps { SubjectGaps }

table heading(verdict: Verdict) -> (Str, Literal) {
  :too_few     => ("Too few reviews", "muted")
  :fine        => ("Lives up to it", "success")
  :unclear     => ("Too early to say why", "muted")
  :lodge       => ("Work at the lodge", "danger")
  :oversold(_) => ("Likely oversold", "warning")
  :mixed       => ("Mixed", "hue-1")
}

pub view VerdictBadge(verdict: Verdict) {
  <span class="badge verdict {heading(verdict).1}">{heading(verdict).0}</span>
}

pub fn explanation(gaps: SubjectGaps) -> Text {
  noun = gaps.subject.noun
  match gaps.verdict {
    :too_few => "It takes {enough_pairs} guests who rated {noun} both times."
    :fine => "Guests find {noun} about as good as they expected, or better."
    :unclear => "Some guests are let down, but too few came through different agents to compare."
    :lodge => "Guests are let down by {noun}, whoever sold them the trip."
    :oversold(group) => oversold_text(group, gaps.everyone.without(group.tally))
    :mixed => mixed_text(gaps.groups.filter(group => group.tally.is_let_down()))
  }
}

// An agent's guests can also be let down because they get less, as when they're given worse rooms.
fn oversold_text(group: Group, others: Tally) -> Text {
  (theirs, usual) = (group.tally.average_expected(), others.average_expected())
  who: Text = if group.id == direct_id { "who booked directly" } else { "of {group.name}" }
  detail: Text = if (theirs else 0) - (usual else 0) >= half_a_point {
    "They expected {score_text(theirs)}, where other guests expected {score_text(usual)}."
  } else {
    "They expected little more than others did, so also check what they were given."
  }

  "Only guests {who} are let down. {detail}"
}

fn mixed_text(let_down: [Group]) -> Text {
  if let_down.is_empty() {
    return "Only guests of small or unlisted agents are let down."
  }

  names = locale.list(let_down.map(group => group.name))
  "It falls short for {names}, but not for everyone, and no single agent stands out."
}

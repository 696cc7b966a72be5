// What one subject's gaps suggest: work at the lodge, or an agent who oversells.
import ./tally { Tally, half_a_point, in_tenths }

// The guests of one agent, or those who booked directly.
pub data Group { key id: Text, name: Text, tally: Tally }

pub type Verdict =
  | too_few
  | fine
  | unclear  // Guests are let down, but there aren't two groups to compare.
  | lodge
  | oversold(Group)
  | mixed  // Some groups are let down, and no single one stands out.

// `unlisted` is the guests of every agent who isn't on the list. They can't be blamed as one, but
// together with the groups that are too small, they make one more group to compare.
pub fn judge(groups: [Group], unlisted: Tally) -> Verdict {
  spec large = groups.count(group => group.tally.pairs >= 3)
  spec unhappy = groups.count(group => group.tally.is_let_down())
  spec others = the_rest(groups, unlisted)

  // The lodge is blamed exactly when there are two or more groups, and all are let down.
  claim (result is :lodge)
    == (unhappy == large
      and if others.pairs >= 3 { large >= 1 and others.is_let_down() } else { large >= 2 })

  // An agent is blamed exactly when only their guests are let down, and by clearly more.
  claim (result is :oversold(_))
    == (unhappy == 1
      and not others.is_let_down()
      and (large >= 2 or others.pairs >= 3)
      and any group in groups {
        group.tally.is_let_down() and is_clearly_worse(group.tally, total(groups, unlisted))
      })

  // There are too few exactly when there's no group, and it's fine when nobody counts as let down.
  spec has_group = large >= 1 or others.pairs >= 3
  claim (result is :too_few) == not has_group
  claim (result is :fine)
    == (has_group
      and unhappy == 0
      and not others.is_let_down()
      and not total(groups, unlisted).is_let_down())

  // Nobody is sent to mend what pleases some agent's guests.
  claim if result is :lodge {
    every group in groups {
      group.tally.pairs < 3
        or (group.tally.is_let_down() and group.tally.found < group.tally.expected)
    }
  }

  // No agent is accused on a review or two, or of what lets down another's guests too.
  claim if result is :oversold(accused) {
    groups.has(accused)
      and accused.tally.pairs >= 3
      and accused.tally.found < accused.tally.expected
      and every group in groups { group == accused or not group.tally.is_let_down() }
  }

  // Nor is one accused when everyone else fared about as badly. Before any rounding, their guests'
  // average is worse than the others' by at least 0.4.
  claim if result is :oversold(accused) { is_truly_worse(accused.tally, total(groups, unlisted)) }

  // No disappointment is reported as fine.
  claim if result is :fine {
    every group in groups { not group.tally.is_let_down() }
      and not total(groups, unlisted).is_let_down()
  }

  (everyone, rest) = (total(groups, unlisted), the_rest(groups, unlisted))
  let_down = groups.filter(group => group.tally.is_let_down())
  compared_count = groups.count(group => group.tally.has_enough()) + one_if(rest.has_enough())
  let_down_count = let_down.size + one_if(rest.is_let_down())

  if compared_count == 0 { return :too_few }
  if let_down_count == 0 {
    return if everyone.is_let_down() { :unclear } else { :fine }
  }

  if compared_count == 1 { return :unclear }
  if let_down_count == compared_count { return :lodge }
  if let_down_count == 1 and let_down is [only] and stands_out(only.tally, everyone) {
    return :oversold(only)
  }

  :mixed
}

// Whether the guests of one more agent, who has no group, say otherwise.
pub fn Verdict.is_disputed_by(self, guests: Tally) -> Bool {
  match self {
    :lodge => guests.has_enough() and not guests.is_let_down()
    :oversold(_) | :fine => guests.is_let_down()
    :too_few | :unclear | :mixed => false
  }
}

// Their gap, as it's shown, is at least 0.5 worse than everyone else's together.
spec fn is_clearly_worse(own: Tally, all: Tally) -> Bool {
  own_points = own.found - own.expected
  in_tenths(own_points, own.pairs) is some(own_gap)
    and in_tenths(all.found - all.expected - own_points, all.pairs - own.pairs) is some(others_gap)
    and others_gap - own_gap >= 5
}

// The two averages are compared by multiplying across, so nothing is rounded.
spec fn is_truly_worse(own: Tally, all: Tally) -> Bool {
  (own_points, other_pairs) = (own.found - own.expected, all.pairs - own.pairs)
  other_points = all.found - all.expected - own_points
  other_pairs > 0
    and 10 * (other_points * own.pairs - own_points * other_pairs) >= 4 * own.pairs * other_pairs
}

fn one_if(condition: Bool) -> Int {
  if condition { 1 } else { 0 }
}

// Without this, an agent at −0.5 would be accused while all the others stood at −0.4.
fn stands_out(part: Tally, everyone: Tally) -> Bool {
  claim result == is_clearly_worse(part, everyone)
  claim if result { is_truly_worse(part, everyone) }

  others = everyone.without(part)
  own_gap = part.gap() else return false
  others_gap = others.gap() else return false

  // Rounding moves each gap by at most half a tenth.
  prove 20 * (part.found - part.expected) * others.pairs
    <= (2 * own_gap + 1) * part.pairs * others.pairs
  prove 20 * (others.found - others.expected) * part.pairs
    >= (2 * others_gap - 1) * part.pairs * others.pairs
  own_gap <= others_gap - half_a_point
}

pub fn total(groups: [Group], unlisted: Tally) -> Tally {
  claim result.pairs == unlisted.pairs + groups.sum(it => it.tally.pairs)
  claim result.expected == unlisted.expected + groups.sum(it => it.tally.expected)
  claim result.found == unlisted.found + groups.sum(it => it.tally.found)

  unlisted.plus(Tally {
    pairs: groups.sum(group => group.tally.pairs),
    expected: groups.sum(group => group.tally.expected),
    found: groups.sum(group => group.tally.found),
  })
}

fn the_rest(groups: [Group], unlisted: Tally) -> Tally {
  spec small = groups.filter(it => it.tally.pairs < 3)
  claim result.pairs == unlisted.pairs + small.sum(it => it.tally.pairs)
  claim result.expected == unlisted.expected + small.sum(it => it.tally.expected)
  claim result.found == unlisted.found + small.sum(it => it.tally.found)

  total(groups.filter(group => not group.tally.has_enough()), unlisted)
}

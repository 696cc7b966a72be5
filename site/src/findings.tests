import messages

with Intl = messages.English {}

// Three guests, who all gave these two ratings.
fn group(id: Text, expected: Int, found: Int) -> Group {
  Group {
    id,
    name: id,
    tally: Tally { guests: 3, pairs: 3, expected: 3 * expected, found: 3 * found },
  }
}

fn finding(verdict: Verdict, groups: List<Group> = [], oversold: List<Oversold> = []) -> Text {
  (everyone, unlisted) = (Tally {}, Tally {})
  explanation(SubjectGaps { subject: :rooms, everyone, groups, unlisted, verdict, oversold })
}

// What the card says of a seller who's named with these figures.
pub fn naming(own: Tally, others: Tally) -> Text {
  oversold_text(Oversold { seller: Group { id: "otter", name: "Otter", tally: own }, others })
}

test "the lodge's own promises can be the ones that oversell" {
  direct = Oversold { seller: group("direct", 5, 3), others: group("Heron", 3, 3).tally }
  expect finding(:oversold, oversold: [direct])
    == "Guests who booked directly are clearly more let down than the rest. They expected 5.0, where other guests expected 3.0."
}

test "an agent whose guests expected no more than others gets the benefit of the doubt" {
  otter = Oversold { seller: group("Otter", 4, 2), others: group("Heron", 4, 4).tally }
  expect finding(each(Verdict.oversold, Verdict.lodge), oversold: [otter])
    .ends_with("also check what they were given.")
}

test "a mixed finding names just those who are clearly let down" {
  expect finding(:mixed, groups: [group("Heron", 4, 2), group("Ibis", 4, 3), group("Otter", 4, 1)])
    .starts_with("It falls short for Heron and Otter, but")
  expect finding(:mixed, groups: [group("Heron", 4, 4)])
    == "It falls short for some guests, but that doesn't clearly point to the lodge or to a seller."
}

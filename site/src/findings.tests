import messages
import ../../share/verdict

with Intl = messages.English {}

// Each group is its id, and the rating that its three guests expected and found.
fn finding(ratings: [(Text, Int, Int)], unlisted: Tally = Tally {}) -> Text {
  groups = ratings.map(((id, expected, found)) => {
    Group { id, name: id, tally: Tally { pairs: 3, expected: 3 * expected, found: 3 * found } }
  })

  (everyone, judged) = (verdict.total(groups, unlisted), verdict.judge(groups, unlisted))
  explanation(SubjectGaps { subject: :rooms, everyone, groups, unlisted, verdict: judged })
}

test "the lodge's own promises can be the ones that oversell" {
  expect finding([("direct", 5, 3), ("Heron", 3, 3)])
    == "Only guests who booked directly are let down. They expected 5.0, where other guests expected 3.0."
}

test "an agent whose guests expected no more than others gets the benefit of the doubt" {
  expect finding([("Otter", 4, 2), ("Heron", 4, 4)]).ends_with("also check what they were given.")
}

test "a mixed finding names just those who are let down" {
  expect finding([("Heron", 4, 2), ("Ibis", 4, 4), ("Otter", 4, 3)])
    .starts_with("It falls short for Heron and Otter, but not for everyone")
  expect finding([("Heron", 4, 4)], unlisted: Tally { pairs: 3, expected: 15, found: 3 })
    == "Only guests of small or unlisted agents are let down."
}

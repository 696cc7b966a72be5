// `shortfall` is the points by which the whole group was let down.
fn guests(pairs: Int, shortfall: Int) -> Tally {
  Tally { pairs, expected: 4 * pairs, found: 4 * pairs - shortfall }
}

// Each group is its pairs and its shortfall, and is named by its position.
fn verdict_on(sizes: [(Int, Int)], unlisted: Tally = Tally {}) -> Text {
  groups = List.filled_by(sizes.size, i => {
    Group { id: "{i}", name: "{i}", tally: guests(sizes[i].0, sizes[i].1) }
  })

  match judge(groups, unlisted) {
    :too_few => "too few"
    :fine => "fine"
    :unclear => "unclear"
    :lodge => "lodge"
    :oversold(group) => "oversold by {group.name}"
    :mixed => "mixed"
  }
}

test "a subject that disappoints everyone is the lodge's, and one agent's is oversold" {
  expect verdict_on([(3, 3), (4, 2), (10, 20)]) == "lodge"
  expect verdict_on([(3, 0), (4, 6), (10, -2)]) == "oversold by 1"
  expect verdict_on([(3, 3), (4, 6), (10, -2)]) == "mixed"
  expect verdict_on([(3, 1), (10, 4)]) == "fine"
}

test "nobody is blamed on too little" {
  expect verdict_on([]) == "too few"
  expect verdict_on([(2, 6)]) == "too few"
  expect verdict_on([(30, 60)]) == "unclear"
  expect verdict_on([(30, 60), (2, 0)]) == "unclear"
  expect verdict_on([(3, 0), (2, 6)]) == "unclear"
  expect verdict_on([(1, 2), (1, 2), (1, 2)]) == "unclear"
}

test "small and unlisted agents are compared as one group, which is never accused" {
  expect verdict_on([(5, 5), (2, 0)], unlisted: guests(1, 0)) == "oversold by 0"
  expect verdict_on([(5, 5), (2, 2)], unlisted: guests(1, 1)) == "lodge"
  expect verdict_on([(5, 5), (5, 5), (2, 0), (2, 0)]) == "mixed"
  expect verdict_on([(5, 0)], unlisted: guests(9, 18)) == "mixed"
}

test "an agent is only accused when half a point worse than everyone else" {
  expect verdict_on([(10, 5), (10, 4)]) == "mixed"
  expect verdict_on([(10, 8), (10, 4)]) == "mixed"
  expect verdict_on([(10, 9), (10, 4)]) == "oversold by 0"
}

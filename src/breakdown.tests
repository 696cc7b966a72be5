import ./gaps { Stay, responses_for, tally_where }

test "one pass agrees with counting each side afresh, however people come back" (
  stays: List<Stay>,
) {
  (all, left_out) = (responses_for(stays), each("nobody", "otter"))
  counted = Breakdown(all, :food, it => it.group_id != left_out)
  responses = all.filter(it => it.group_id != left_out)
  expect counted.everyone == tally_where(responses, :food, _ => true)
  for source in Set.of(responses.map(it => it.source()) + [Source.seller("nobody")]) {
    expect counted.only(source) == tally_where(responses, :food, it => it.source() == source)
    expect counted.without(source) == tally_where(responses, :food, it => it.source() != source)
  }
}

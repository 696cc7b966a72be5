import ./gaps { Stay, responses_for, tally_where }

test "one pass agrees with counting each side afresh, however people come back" (
  stays: List<Stay>,
) {
  responses = responses_for(stays)
  counted = Breakdown(responses, :food)
  expect counted.everyone == tally_where(responses, :food, _ => true)
  for source in Set.of(responses.map(it => it.source()) + [Source.seller("nobody")]) {
    expect counted.only(source) == tally_where(responses, :food, it => it.source() == source)
    expect counted.without(source) == tally_where(responses, :food, it => it.source() != source)
  }
}

// Guests who each expected 5, and found `gap` points more.
fn side(guests: Int, gap: Int) -> Tally {
  Tally { guests, pairs: guests, expected: 5 * guests, found: (5 + gap) * guests }
}

fn on_food(own: Tally, others: Tally, reader: Reader) -> Text {
  sentence(Sides { subject: :food, own, others }, reader)
}

test "a seller is only said to oversell when both sides reach the bar" {
  expect standing(side(2, -4), side(9, 0)) is :too_few
  expect standing(side(9, 0), side(9, -2)) is :fine
  expect standing(side(8, -1), side(9, 0)) is :maybe
  expect standing(side(9, -4), side(2, 0)) is :alone
  expect standing(side(9, -1), side(8, 0)) is :shared
  expect standing(side(9, -1), side(9, 0)) is :oversold
}

test "a sentence gives the bar for the seller's own guests" {
  expect on_food(side(8, -1), side(36, 0), each(Reader.all))
    .ends_with("chance; with 8 guests, a shortfall counts from 1.1.")
  expect on_food(side(2, -4), side(36, 0), :manager)
    == "There are too few guests to say anything; it takes at least three, and then a shortfall of 1.8."
}

test "the agent's sentence says nothing of a side with too few guests" {
  few = side(each(1, 2), each(0, -4))
  expect on_food(few, side(9, 0), :agent) == on_food(Tally {}, side(9, 0), :agent)
  expect on_food(side(9, -2), few, :agent) == on_food(side(9, -2), Tally {}, :agent)
}

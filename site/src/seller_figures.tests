import ./findings

// Guests who each expected 5, and found `gap` points more.
fn side(guests: Int, gap: Int) -> Tally {
  Tally { guests, pairs: guests, expected: 5 * guests, found: (5 + gap) * guests }
}

fn on_food(own: Tally, others: Tally, reader: Reader) -> Text {
  sentence(Sides { subject: :food, own, others }, reader)
}

test "a seller is only said to oversell when both sides reach the bar" {
  expect standing(side(2, -4), side(9, 0)) is :too_few
  expect standing(side(9, 0), side(9, -2)) is :fine
  expect standing(side(8, -1), side(9, 0)) is :maybe
  expect standing(side(9, -4), side(2, 0)) is :alone
  expect standing(side(9, -1), side(8, 0)) is :shared
  expect standing(side(9, -1), side(9, 0)) is :worse_off
  expect standing(side(9, -1), Tally { ..side(9, 0), expected: 36, found: 36 }) is :oversold
}

test "a sentence gives the bar for the seller's own guests" {
  expect on_food(side(8, -1), side(36, 0), each(Reader.all))
    .ends_with("chance; with 8 guests, a shortfall counts from 1.1.")
  expect on_food(side(2, -4), side(36, 0), :manager)
    == "There are too few guests to say anything; it takes at least three, and then a shortfall of 1.8."
}

test "the agent's sentence says nothing of a side with too few guests" {
  few = side(each(1, 2), each(0, -4))
  expect on_food(few, side(9, 0), :agent) == on_food(Tally {}, side(9, 0), :agent)
  expect on_food(side(9, -2), few, :agent) == on_food(side(9, -2), Tally {}, :agent)
}

// An average as the manager reads it, in tenths.
fn as_shown(tally: Tally) -> Int {
  score_text(tally.average_expected()).replace(".", "").to_int() else panic("it has a figure")
}

test "whatever each side expected, all three sentences about a named seller agree with the figures" {
  for (guests, other_guests) in [(3, 3), (7, 12), (20, 9)] {
    for expected in 3 * guests..=5 * guests {
      for others_expected in other_guests..=5 * other_guests {
        own = Tally { guests, pairs: guests, expected, found: guests }
        others = Tally {
          guests: other_guests,
          pairs: other_guests,
          expected: others_expected,
          found: 5 * other_guests,
        }

        expect is_oversold(own, others)
        card = findings.naming(own, others)
        (page, sheet) = (on_food(own, others, :manager), on_food(own, others, :agent))
        (theirs, usual) =
          (score_text(own.average_expected()), score_text(others.average_expected()))
        expect card.contains("They expected {theirs}, where other guests expected {usual}")

        hoped_for_more = as_shown(own) >= as_shown(others) + 5
        expect sheet.contains("described") == hoped_for_more
        expect sheet.contains("the lodge will look into what they were given") != hoped_for_more
        for text in [card, page] {
          expect text.contains("check what they were given") != hoped_for_more
        }
      }
    }
  }
}

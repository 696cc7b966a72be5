// What one subject's gaps suggest: work at the lodge, or sellers who oversell.
import ./tally { Tally, half_a_point }

// The guests of one agent, or those who booked directly.
pub data Group { key id: Text, name: Text, tally: Tally }

// A seller who is likely to oversell, and everyone else's guests.
pub data Oversold { seller: Group, others: Tally }

// Sellers can be named beside `lodge` too. `unclear` and `mixed` are what's left, with few guests
// and with many.
pub type Verdict = too_few | fine | unclear | lodge | oversold | mixed

// With this many guests for each of two sellers, it's no longer early.
pub const many_guests = 20

pub fn is_oversold(own: Tally, others: Tally) -> Bool {
  own.is_clearly_let_down() and own.is_clearly_worse_than(others)
}

// A named seller's guests can also be let down because they get less, as when they're given worse
// rooms. So only this points to how the trip was described. It goes by the figures that are shown.
pub fn expected_more(own: Tally, others: Tally) -> Bool {
  own.average_expected() is some(theirs)
    and others.average_expected() is some(usual)
    and theirs - usual >= half_a_point
}

// These guests show that the lodge can please, so it isn't blamed.
pub fn speaks_for_lodge(own: Tally, others: Tally) -> Bool {
  not own.falls_short() and others.is_clearly_worse_than(own)
}

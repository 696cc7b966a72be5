// What one subject's gaps suggest: work at the lodge, or sellers who oversell.
import ./tally { Tally }

// The guests of one agent, or those who booked directly.
pub data Group { key id: Text, name: Text, tally: Tally }

// A seller who is likely to oversell, and everyone else's guests.
pub data Oversold { seller: Group, others: Tally }

// Sellers can be named beside `lodge` too. `unclear` and `mixed` are what's left, with few guests
// and with many.
pub type Verdict = too_few | fine | unclear | lodge | oversold | mixed

// With this many guests for each of two sellers, it's no longer early.
pub const many_guests = 20

pub fn is_oversold(own: Tally, others: Tally) -> Bool {
  own.is_clearly_let_down() and own.is_clearly_worse_than(others)
}

// These guests show that the lodge can please, so it isn't blamed.
pub fn speaks_for_lodge(own: Tally, others: Tally) -> Bool {
  not own.falls_short() and others.is_clearly_worse_than(own)
}

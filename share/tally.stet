// The totals behind a gap. Averages are in whole tenths of a point, so that the figure on the
// screen is exactly the one that's judged.

// Fewer guests than this could be one bad day, or one family.
pub const enough_guests = 3

// An average gap of half a point counts as a disappointment.
pub const half_a_point = 5

// A pair is one guest's two ratings of one subject. `expected` and `found` are the pairs' sums.
// `guests` counts people, so one who came twice has two pairs, and counts once.
pub data Tally { guests: Int = 0, pairs: Int = 0, expected: Int = 0, found: Int = 0 }

pub fn Tally.plus(self, other: Tally) -> Tally {
  Tally {
    guests: @guests + other.guests,
    pairs: @pairs + other.pairs,
    expected: @expected + other.expected,
    found: @found + other.found,
  }
}

pub fn Tally.average_expected(self) -> Int? {
  claim result == in_tenths(@expected, @pairs)

  average(@expected, @pairs)
}

pub fn Tally.average_found(self) -> Int? {
  claim result == in_tenths(@found, @pairs)

  average(@found, @pairs)
}

pub fn Tally.gap(self) -> Int? {
  claim result == in_tenths(@found - @expected, @pairs)

  average(@found - @expected, @pairs)
}

pub fn Tally.has_enough(self) -> Bool { @guests >= enough_guests }

// The least gap among this many guests that isn't put down to chance. It's 3 divided by the square
// root of their number, rounded up to a tenth, and at least 0.5.
pub fn bar_for(guests: Int) -> Int {
  require guests > 0
  claim every size: Int { (size >= result) == reaches_bar(size, guests) }

  var tenths = half_a_point
  while tenths * tenths * guests < 30 * 30 { tenths += 1 }

  tenths
}

// Squaring `tenths / 10 >= 3 / √guests` leaves nothing to round.
pub spec fn reaches_bar(tenths: Int, guests: Int) -> Bool {
  tenths >= 5 and tenths * tenths * guests >= 900
}

expect [3, 4, 8, 9, 25, 35, 36, 20_000].map(bar_for) == [18, 15, 11, 10, 6, 6, 5, 5]

pub fn Tally.is_clearly_let_down(self) -> Bool {
  claim result
    == (@guests >= 3
      and in_tenths(@found - @expected, @pairs) is some(shown)
      and reaches_bar(-shown, @guests))

  @has_enough() and @gap() is some(gap) and gap <= -bar_for(@guests)
}

pub fn Tally.is_clearly_worse_than(self, other: Tally) -> Bool {
  claim result
    == (min(@guests, other.guests) >= 3
      and in_tenths(@found - @expected, @pairs) is some(low)
      and in_tenths(other.found - other.expected, other.pairs) is some(high)
      and reaches_bar(high - low, min(@guests, other.guests)))

  fewer = min(@guests, other.guests)
  fewer >= enough_guests
    and @gap() is some(own_gap)
    and other.gap() is some(other_gap)
    and other_gap - own_gap >= bar_for(fewer)
}

// They're at −0.5 or worse, but that could be chance.
pub fn Tally.is_worth_watching(self) -> Bool {
  @has_enough() and @falls_short() and not @is_clearly_let_down()
}

pub fn Tally.falls_short(self) -> Bool { @gap() is some(gap) and gap <= -half_a_point }

// Rounds to the nearest tenth, and a half away from zero.
fn average(sum: Int, count: Int) -> Int? {
  claim (result is none) == (count <= 0)
  claim if result is some(tenths) { -count <= 2 * (10 * sum - tenths * count) <= count }
  claim result == in_tenths(sum, count)

  if count <= 0 { return none }
  tenths = (20 * sum.abs() + count) / (2 * count)
  if sum < 0 { -tenths } else { tenths }
}

// An average by long division, for claims to compare the code's with.
pub spec fn in_tenths(sum: Int, count: Int) -> Int? {
  if count <= 0 { return none }
  (whole, left_over) = (10 * sum.abs() / count, 10 * sum.abs() % count)
  size = if 2 * left_over >= count { whole + 1 } else { whole }
  if sum < 0 { -size } else { size }
}

pub fn score_text(tenths: Int?) -> Text {
  size = (tenths else return "–").abs()
  "{size / 10}.{size % 10}"
}

pub fn gap_text(tenths: Int?) -> Text {
  gap = tenths else return "–"
  sign = if gap < 0 { "−" } else if gap > 0 { "+" } else { "" }
  "{sign}{score_text(gap)}"
}

expect [average(-1, 4), average(1, 4), average(-4, 3), average(0, 0)] == [-3, 3, -13, none]
expect [gap_text(-13), gap_text(-4), gap_text(0), gap_text(20)] == ["−1.3", "−0.4", "0.0", "+2.0"]

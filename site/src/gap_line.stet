// The drawing of a gap: a ring for what was expected, joined to a dot for what was found.
import ../../share/answers { rating_word, ratings }
import ../../share/tally { score_text }

// Both ratings are in tenths, from 10 to 50. A shortfall is drawn in the color of `tone`.
pub view GapLine(expected: Int?, found: Int?, tone: Literal = "worse") {
  <div class="gap-line" aria-hidden="true">
    if expected is some(from) and found is some(to) {
      <span
        class="span {tone}"
        class.short-of={to < from}
        style.left="{position(min(from, to))}%"
        style.width="{position(max(from, to)) - position(min(from, to))}%"
      ></span>
    }
    if expected is some(from) {
      <span class="expected" style.left="{position(from)}%"></span>
    }
    if found is some(to) { <span class="found" style.left="{position(to)}%"></span> }
  </div>
}

fn position(tenths: Int) -> F64 { F64(tenths - 10) * 2.5 }

// The words that go under a GapLine, or under several.
pub view Axis() {
  <div class="axis" aria-hidden="true">
    for rating in ratings key rating {
      <span style.left="{position(rating * 10)}%">{rating_word(rating)}</span>
    }
  </div>
}

pub view Legend(expected: Int?, found: Int?) {
  <p class="legend">
    <span><i class="expected"></i>"Expected {score_text(expected)}"</span>
    <span><i class="found"></i>"Found {score_text(found)}"</span>
  </p>
}

// The pieces that the reports share.
import ../../share/periods { Period }
import ../../share/sellers { unlisted_id }
import ../../share/tally { Tally, gap_text, half_a_point }
import ../../share/verdict { Group }
import ../../src/gaps { SubjectGaps }

pub const unlisted_label = "Agents not on the list"

// Every seller, and then the unlisted agents as one, if they have anything to show.
pub fn groups_of(gaps: SubjectGaps) -> List<Group> {
  unlisted = Group { id: unlisted_id, name: unlisted_label, tally: gaps.unlisted }
  if gaps.unlisted.pairs == 0 { gaps.groups } else { gaps.groups + [unlisted] }
}

pub view PeriodPicker(edit period: Period, ...select) {
  <select aria-label="Period" value={edit @period} ...>
    for choice in Period.all key choice { <option value={choice.name}>{choice.label}</option> }
  </select>
}

// A gap is only colored when there are enough guests to go by, and only red if it reaches their
// bar.
pub fn tone(tally: Tally) -> Literal {
  if not tally.has_enough() { return "faint" }
  gap = tally.gap() else 0
  if tally.is_clearly_let_down() {
    return if gap <= -3 * half_a_point { "far-worse" } else { "worse" }
  }

  if tally.is_worth_watching() { return "amber" }
  if gap >= half_a_point { "better" } else { "level" }
}

pub const chance_label = "possibly chance"

// Goes with each amber gap, for readers who can't tell its color.
pub view ChanceMark(tally: Tally) {
  if tally.is_worth_watching() { " " <em class="chance">{chance_label}</em> }
}

pub view GapChip(tally: Tally) {
  <span class="gap-chip {tone(tally)}">
    <b>{gap_text(tally.gap())}</b>
    " "
    <small>{tally.guests.with_noun("guest", "guests")}</small>
    <ChanceMark tally={tally}/>
  </span>
}

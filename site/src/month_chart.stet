// A bar for each month's gap, which shows whether a change at the lodge or an agent has worked.
import locale
import ../../share/tally { gap_text }
import ../../src/subject_report { Month }
import ./report_parts { ChanceMark, tone }

pub view MonthChart(months: List<Month>) {
  // The chart reaches at least a point each way, so that a small gap looks small.
  live reach = max(10, months.map(month => (month.tally.gap() else 0).abs()).max() else 0)

  <ol class="months">
    for month in months {
      gap = month.tally.gap()
      <li>
        <div class="plot" aria-hidden="true">
          if gap is some(tenths) {
            <span
              class="bar {tone(month.tally)}"
              class.down={tenths < 0}
              style.height="{tenths.abs() * 50 / @reach}%"
            ></span>
          }
        </div>
        <b>{gap_text(gap)}</b>
        <span class="name">{locale.month_name(month.first_day.month, short: true)}</span>
        <small>{month.tally.guests.with_noun("guest", "guests")}</small>
        <ChanceMark tally={month.tally}/>
      </li>
    }
  </ol>
}

// The manager's first screen: what each subject's gap suggests, and the gaps for each agent.
import icons { Icon }
import locale
import ../../share/periods { Period }
import ../../share/tally { bar_for, enough_guests, gap_text, score_text }
import ../../src/gaps { SubjectGaps }
import ../../src/report
import ./findings { VerdictBadges, explanation }
import ./gap_line { GapLine, Legend }
import ./gap_table { GapTable }
import ./layout { Shell }
import ./report_parts { ChanceMark, PeriodPicker, tone }
import ./subjects { SubjectIcon }

view GapsScreen(edit period: Period = :year) at "/gaps" in Shell {
  live overview = await Server.report.overview(@period)

  <title>"Gaps"</title>
  <header>
    <hgroup>
      <h1>"The gaps"</h1>
      <p>
        "What guests found minus what they expected, from "
        "{@overview.review_count.with_noun("review", "reviews")}."
      </p>
    </hgroup>
    <div class="row">
      <PeriodPicker period={edit @period}/>
      <a class="button" href="/reviews.csv" download="">
        <Icon name={icons.download}/>"All reviews"
      </a>
    </div>
  </header>
  if @overview.review_count == 0 {
    <NoReviews/>
  } else {
    if @overview.unassigned_count > 0 {
      <p class="to-assign">
        "{@overview.unassigned_count.with_noun("review has", "reviews have")} a typed name to assign. "
        <a href="/agents">"Assign names"</a>
      </p>
    }
    <div class="subject-cards">
      for gaps in @overview.subjects { <SubjectCard gaps={gaps} period={@period}/> }
    </div>
    <section>
      <hgroup>
        <h2>"By agent"</h2>
        <p>"Red means that guests are clearly let down. Amber could be chance."</p>
      </hgroup>
      <GapTable subjects={@overview.subjects} period={@period}/>
      <p class="muted fine-print">
        "Ratings go from 1 to 5. A gap counts only the guests who rated that subject both times. Someone who came twice is one guest, with both trips in the gap. Figures are rounded, so they may not add up exactly."
      </p>
    </section>
    <TheBar/>
  }
}

view TheBar() {
  <section class="the-bar">
    <h2>"Allowing for chance"</h2>
    <p>
      "A few guests can be disappointed by bad luck alone. So a gap only counts against anyone once it reaches a bar, and the fewer the guests, the higher that is. Fewer than {enough_guests} guests never count."
    </p>
    <dl class="stats">
      for guests in [3, 4, 9, 16, 25, 36] key guests {
        <div><dt>"{guests} guests"</dt><dd>"{score_text(bar_for(guests))} short"</dd></div>
      }
    </dl>
    <p class="muted fine-print">
      "The bar is 3 divided by the square root of the number of guests, rounded up to a tenth, and at least 0.5. A gap of −0.5 or worse that doesn't reach it is amber. A seller is only named if their guests are also worse off than everyone else, by the bar of whichever side has fewer."
    </p>
  </section>
}

view SubjectCard(gaps: SubjectGaps, period: Period) {
  live everyone = gaps.everyone
  live watched = gaps.groups.filter(it => it.tally.is_worth_watching()).map(it => it.name)

  <article class="card" data-subject={gaps.subject.name}>
    <header>
      <SubjectIcon subject={gaps.subject}/>
      <h2>{gaps.subject.label}</h2>
      <b class="gap {tone(@everyone)}">{gap_text(@everyone.gap())}</b>
    </header>
    <p class="guests muted">
      {@everyone.guests.with_noun("guest", "guests")}<ChanceMark tally={@everyone}/>
    </p>
    <div>
      <GapLine
        expected={@everyone.average_expected()}
        found={@everyone.average_found()}
        tone={tone(@everyone)}
      />
      <Legend expected={@everyone.average_expected()} found={@everyone.average_found()}/>
    </div>
    <p class="verdicts"><VerdictBadges gaps={gaps}/></p>
    <p class="finding">{explanation(gaps)}</p>
    if not @watched.is_empty() {
      <p class="watched">"Worth watching: {locale.list(@watched)}."</p>
    }
    <a href="/gaps/{gaps.subject.name}?period={period.name}">"More on {gaps.subject.noun}"</a>
  </article>
}

view NoReviews() {
  <div class="empty">
    <Icon name={icons.sprout}/>
    <h2>"No reviews in this period"</h2>
    <p>
      "List your "
      <a href="/agents">"agents"</a>
      ", send guests this site's address, and mark each "
      <a href="/guests">"guest"</a> " as arrived. The gaps appear as their reviews come in."
    </p>
  </div>
}

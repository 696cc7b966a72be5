// The manager's first screen: what each subject's gap suggests, and the gaps for each agent.
import icons { Icon }
import ../../share/periods { Period }
import ../../share/tally { enough_pairs, gap_text }
import ../../src/gaps { SubjectGaps }
import ../../src/report
import ./findings { VerdictBadge, explanation }
import ./gap_line { GapLine, Legend }
import ./gap_table { GapTable }
import ./layout { Shell }
import ./report_parts { PeriodPicker, tone }
import ./subjects { SubjectIcon }

view GapsScreen(edit period: Period = :year) at "/gaps" in Shell {
  live overview = await Server.report.overview(@period)

  <title>"Gaps"</title>
  <header>
    <hgroup>
      <h1>"The gaps"</h1>
      <p>
        "What guests found minus what they expected, from "
        "{@overview.review_count.with_noun("review", "reviews")}."
      </p>
    </hgroup>
    <div class="row">
      <PeriodPicker period={edit @period}/>
      <a class="button" href="/reviews.csv" download="">
        <Icon name={icons.download}/>"All reviews"
      </a>
    </div>
  </header>
  if @overview.review_count == 0 {
    <NoReviews/>
  } else {
    <div class="subject-cards">
      for gaps in @overview.subjects { <SubjectCard gaps={gaps} period={@period}/> }
    </div>
    <section>
      <hgroup>
        <h2>"By agent"</h2>
        <p>"A red column suggests work at the lodge. A lone red cell suggests overselling."</p>
      </hgroup>
      <GapTable subjects={@overview.subjects} period={@period}/>
      <p class="muted fine-print">
        "Ratings go from 1 to 5. A gap counts only the guests who rated that subject both times. It turns red at −0.5, once there are {enough_pairs} of them. Figures are rounded, so they may not add up exactly."
      </p>
    </section>
  }
}

view SubjectCard(gaps: SubjectGaps, period: Period) {
  live everyone = gaps.everyone

  <article class="card" data-subject={gaps.subject.name}>
    <header>
      <SubjectIcon subject={gaps.subject}/>
      <h2>{gaps.subject.label}</h2>
      <b class="gap {tone(@everyone)}">{gap_text(@everyone.gap())}</b>
    </header>
    <div>
      <GapLine expected={@everyone.average_expected()} found={@everyone.average_found()}/>
      <Legend expected={@everyone.average_expected()} found={@everyone.average_found()}/>
    </div>
    <VerdictBadge verdict={gaps.verdict}/>
    <p class="finding">{explanation(gaps)}</p>
    <a href="/gaps/{gaps.subject.name}?period={period.name}">"More on {gaps.subject.noun}"</a>
  </article>
}

view NoReviews() {
  <div class="empty">
    <Icon name={icons.sprout}/>
    <h2>"No reviews in this period"</h2>
    <p>
      "List your "
      <a href="/agents">"agents"</a>
      ", send guests this site's address, and mark each "
      <a href="/guests">"guest"</a> " as arrived. The gaps appear as their reviews come in."
    </p>
  </div>
}

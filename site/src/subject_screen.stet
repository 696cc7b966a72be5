// One subject: each agent's guests side by side, the gap by month, and what guests wrote.
import locale
import ../../share/answers { Subject }
import ../../share/periods { Period }
import ../../share/sellers { unlisted_id }
import ../../share/verdict { Group }
import ../../src/subject_report { Remark }
import ./comparison { BeforeAndAfter, Outcome }
import ./findings { VerdictBadges, explanation }
import ./gap_line { Axis, GapLine, Legend }
import ./layout { BackLink, Shell }
import ./month_chart { MonthChart }
import ./report_parts { GapChip, PeriodPicker, groups_of, tone, unlisted_label }
import ./subjects { SubjectIcon }

view SubjectScreen(
  subject: Subject,
  edit period: Period = :year,
  edit seller: Text? = none,
  edit page: u16 = 0,
) at "/gaps/{subject}" in Shell {
  live report = await Server.subject_report.read(subject, @period, @seller, @page)
  live groups = groups_of(@report.gaps)
    .sorted_by(group => (not group.tally.has_enough(), group.tally.gap() else 0))
  live whose = name_for(@seller, @groups)

  <title>"{subject.label}"</title>
  <BackLink href="/gaps?period={@period.name}">"All subjects"</BackLink>
  <header>
    <hgroup>
      <h1>
        <SubjectIcon subject={subject}/>
        {subject.label}
        <VerdictBadges gaps={@report.gaps}/>
      </h1>
      <p>{explanation(@report.gaps)}</p>
    </hgroup>
    <PeriodPicker period={edit @period} on.change={(@seller, @page) = (none, 0)}/>
  </header>
  <div class="card sellers">
    <p class="muted">"Choose a row to narrow what's below."</p>
    <SellerRow
      group={Group { id: "", name: "All guests", tally: @report.gaps.everyone }}
      aria-pressed={@seller is none}
      on.click={(@seller, @page) = (none, 0)}
    />
    for group in @groups {
      <SellerRow
        group={group}
        aria-pressed={@seller == group.id}
        on.click={(@seller, @page) = (group.id, 0)}
      />
    }
    <div class="seller"><div class="line"><Axis/></div></div>
  </div>
  if not @report.months.is_empty() {
    <section>
      <hgroup>
        <h2>"Month by month"</h2>
        <p>"{@whose}: the gap by month of arrival, and how many guests it's from."</p>
      </hgroup>
      <MonthChart months={@report.months}/>
    </section>
  }
  <section>
    <hgroup>
      <h2>"In their words"</h2>
      <p>"{@whose}: what they were promised, and what they found."</p>
    </hgroup>
    <Remarks remarks={@report.remarks}/>
    <div class="row">
      if @page > 0 { <button on.click={@page -= 1}>"Newer"</button> }
      if @report.has_older_remarks { <button class="end" on.click={@page += 1}>"Older"</button> }
    </div>
  </section>
}

// A seller who has nothing to show in this period may have no row.
fn name_for(seller: Text?, groups: [Group]) -> Text {
  id = seller else return "All guests"
  if id == unlisted_id { return unlisted_label }
  groups.first_where(group => group.id == id)?.name else "This seller's guests"
}

view SellerRow(group: Group, ...button) {
  live expected = group.tally.average_expected()
  live found = group.tally.average_found()

  <button class="plain seller" ...>
    <span class="who">
      <strong>{group.name}</strong>
      <Legend expected={@expected} found={@found}/>
    </span>
    <span class="line">
      <GapLine expected={@expected} found={@found} tone={tone(group.tally)}/>
    </span>
    <GapChip tally={group.tally}/>
  </button>
}

view Remarks(remarks: List<Remark>) {
  if remarks.is_empty() { <p class="empty">"Nobody has written about this."</p> }
  <div class="remarks">
    for remark in remarks {
      <article class="card">
        <header>
          <div class="two-lines">
            <a href="/guests/{remark.trip_id}">{remark.guest}</a>
            <small>
              {locale.date(remark.arrived_on)}
              if not remark.sold_by.is_empty() { " · {remark.sold_by}" }
            </small>
          </div>
          <Outcome gap={remark.gap} may_be_red={false}/>
        </header>
        <BeforeAndAfter expected={remark.expected} found={remark.found}/>
      </article>
    }
  </div>
}

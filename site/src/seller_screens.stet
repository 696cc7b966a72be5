// A seller's page, for the managers, and the sheet that they print for the agent.
import locale
import ../../share/answers { Subject }
import ../../share/periods { Period }
import ../../src/seller_report { NotedTrip }
import ./comparison { BeforeAndAfter }
import ./layout { BackLink, Layout, Shell }
import ./report_parts { PeriodPicker }
import ./seller_figures { SellerFigures }

view SellerScreen(
  id: Text,
  edit period: Period = :year,
  edit notes_page: u16 = 0,
) at "/agents/{id}" in Shell {
  live report = await Server.seller_report.read(id, @period, @notes_page)

  <title>"{@report.name}"</title>
  <BackLink href="/gaps?period={@period.name}">"All gaps"</BackLink>
  <header>
    <h1>{@report.name}</h1>
    <div class="row">
      <PeriodPicker period={edit @period} on.change={@notes_page = 0}/>
      <a class="button" href="/agents/{id}/sheet?period={@period.name}">"Sheet for the agent"</a>
    </div>
  </header>
  if not @report.has_reviews {
    <p class="alert">"This seller has no reviews in this period."</p>
  }
  <SellerFigures name={@report.name} subjects={@report.subjects} reader={:manager}/>
  <section>
    <h2>"In their words"</h2>
    if @report.noted.is_empty() { <p class="empty">"There are no notes to show."</p> }
    <div class="trips">
      for trip in @report.noted { <TripNotes trip={trip}/> }
    </div>
    <div class="row">
      if @notes_page > 0 { <button on.click={@notes_page -= 1}>"Newer"</button> }
      if @report.has_older_notes {
        <button class="end" on.click={@notes_page += 1}>"Older"</button>
      }
    </div>
  </section>
}

view TripNotes(trip: NotedTrip) {
  <article class="card">
    <div class="two-lines">
      <a href="/guests/{trip.trip_id}">{trip.guest}</a>
      <small>{locale.date(trip.arrived_on)}</small>
    </div>
    for subject in Subject.all.filter(it => trip.comparison.has_note(it)) key subject {
      <h3>{subject.label}</h3>
      <BeforeAndAfter
        expected={trip.comparison.expected.about(subject)}
        found={trip.comparison.found.about(subject)}
      />
    }
  </article>
}

// This is outside the Shell, which has menus, the manager's name and their unsaved typing.
view SheetScreen(id: Text, period: Period = :year) at "/agents/{id}/sheet" in Layout {
  live sheet = await Server.seller_report.sheet(id, period)

  task live { await Server.follow_changes() }

  <title>"Guest reviews for {@sheet.name}"</title>
  <main class="agent-sheet">
    <div class="row controls">
      <BackLink href="/agents/{id}?period={period.name}">"Back"</BackLink>
      <button class="primary end" on.click={Window.print()}>"Print"</button>
    </div>
    <hgroup>
      <h1>{@sheet.name}</h1>
      <p>"Guest reviews · {period.label} · {locale.date(@sheet.today, :long)}"</p>
    </hgroup>
    <p>
      "Guests rate what they expect before their trip, and what they found after it, from 1 to 5. A gap is found minus expected, on average, so below zero they had hoped for more."
    </p>
    if not @sheet.has_reviews {
      <p><b>"We have no reviews from your guests in this period."</b></p>
    }
    <SellerFigures name={@sheet.name} subjects={@sheet.subjects} reader={:agent}/>
  </main>
}

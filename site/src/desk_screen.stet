// The front desk: every guest's trip, under the stage that it has reached.
import locale
import time
import extra/data_table { DataTable, Query }
import widgets/tabs
import ../../share/stages { Stage }
import ../../src/agents
import ../../src/desk { Counts, DeskRow }
import ./add_guest { AddGuestDialog }
import ./change_seller { ChangeSellerDialog }
import ./desk_actions { Actions }
import ./layout { Shell }

table tab_label(stage: Stage) -> Str {
  :upcoming => "Coming"
  :arrived  => "Arrived"
  :reviewed => "Reviewed"
}

table empty_message(stage: Stage) -> Str {
  :upcoming => "Nobody is expected. Add a guest, or send them this site's address."
  :arrived  => "No reviews are outstanding."
  :reviewed => "Nobody has sent a review yet."
}

fn count_at(counts: Counts, stage: Stage) -> Int {
  match stage {
    :upcoming => counts.upcoming
    :arrived => counts.arrived
    :reviewed => counts.reviewed
  }
}

view DeskScreen(
  edit stage: Stage = :upcoming,
  edit search: Text = "",
  edit sort: Text = "",
  edit page: Int = 1,
  edit page_size: Int = 25,
) at "/guests" in Shell {
  live listed = await Server.agents.list()
  live counts = await Server.desk.counts()
  live register = await Server.desk.list(@stage, Query {
    search: @search,
    sort: @sort,
    page: @page,
    page_size: @page_size,
  })

  var is_adding = false

  // This is kept here, since someone else's change can take its row off the table meanwhile.
  var changing: DeskRow? = none
  live query = Query { search: @search, sort: @sort, page: @page, page_size: @page_size }
  live columns = [
    data_table.column("name", "Guest"),
    data_table.column(
      "arrives_on",
      if @register.stage is :upcoming { "Arrives" } else { "Arrived" },
    ),
    data_table.column("sold_by", "Sold by"),
    data_table.column("expectations", "Expectations", sortable: false),
    data_table.actions_column("Actions", width: 260),
  ]

  live table = data_table.table(
    @register.page.rows,
    row => row.booking.id,
    @columns,
    @query,
    default_sort: @stage.usual_order(),
    server_total: @register.page.total,
    is_loading: @register.page.query != @query,
    on.query: (@search, _, @sort, @page, @page_size) = value.parts(),
  )

  <title>"Guests"</title>
  <header>
    <hgroup>
      <h1>"Guests"</h1>
      <p>
        "Marking a guest as arrived locks their expectations and who sold the trip, and opens their review."
      </p>
    </hgroup>
    <button class="primary" on.click={@is_adding = true}>"Add a guest"</button>
  </header>
  if @is_adding {
    <AddGuestDialog agents={@listed} on.close={@is_adding = false}/>
  }
  if @changing is some(opened) {
    <ChangeSellerDialog opened={opened} agents={@listed} on.close={@changing = none}/>
  }
  <tabs.Tabs
    id="stages"
    aria-label="Stages"
    items={Stage.all}
    selected={@stage}
    on.select={(@stage, @sort, @page) = (value, "", 1)}
  >
    view label(tab) { "{tab_label(tab)} ({count_at(@counts, tab)})" }
  </tabs.Tabs>
  <tabs.Panel id="stages">
    <DataTable table={@table} label="Guests" empty={empty_message(@register.stage)}>
      view cell(row, field) {
        <Cell
          row={row}
          field={field}
          stage={@register.stage}
          today={@register.today}
          on.change_seller={@changing = row}
        />
      }
    </DataTable>
  </tabs.Panel>
}

view Cell(row: DeskRow, field: Str, stage: Stage, today: time.Date, on.change_seller) {
  live booking = row.booking

  match field {
    "name" => <div class="two-lines">
      <strong>{@booking.name}</strong><small>{row.email}</small>
    </div>
    "arrives_on" => <ArrivalDate date={@booking.arrives_on} stage={stage} today={today}/>
    "sold_by" => <span class="sold-by">{row.sold_by}</span>
    "expectations" => <div class="two-lines">
      <ExpectationsStatus is_given={@booking.has_expectations} stage={stage}/>
      if stage is not :reviewed and row.mailed_on is some(day) {
        <small>"Emailed {locale.relative_date(day, today)}"</small>
      }
    </div>
    else => <Actions row={row} stage={stage} today={today} on.change_seller={on.change_seller()}/>
  }
}

view ArrivalDate(date: time.Date, stage: Stage, today: time.Date) {
  <span class="arrival">
    <span>{locale.date(date)}</span>
    if stage is :upcoming and date == today { <span class="badge primary">"Today"</span> }
    if stage is :upcoming and date < today { <span class="badge warning">"Overdue"</span> }
  </span>
}

view ExpectationsStatus(is_given: Bool, stage: Stage) {
  match (is_given, stage) {
    (true, :arrived) => <span class="status primary">"Sealed"</span>
    (true, _) => <span class="status success">"Given"</span>
    (false, :upcoming) => <span class="status warning">"Not yet"</span>
    (false, _) => <span class="status muted">"None"</span>
  }
}

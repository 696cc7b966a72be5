// The gap for each agent and subject.
import fields
import extra/data_table
import ../../share/answers { Subject }
import ../../share/periods { Period }
import ../../share/sellers { unlisted_id }
import ../../share/tally { Tally, gap_text }
import ../../src/gaps { SubjectGaps }
import ./report_parts { GapChip, chance_label, groups_of }

// The table sorts by these fields.
data Row { id: Text, name: Text, boat: Int?, rooms: Int?, food: Int?, wildlife: Int? }

Row is fields.Fields

fn rows_for(subjects: [SubjectGaps]) -> List<Row> {
  sellers = Map.of(subjects.flat_map(groups_of), group => (group.id, group.name))
  sellers.map((id, name) => Row {
    id,
    name,
    boat: tally_at(subjects, :boat, id).gap(),
    rooms: tally_at(subjects, :rooms, id).gap(),
    food: tally_at(subjects, :food, id).gap(),
    wildlife: tally_at(subjects, :wildlife, id).gap(),
  })
}

fn tally_at(subjects: [SubjectGaps], subject: Subject, id: Str) -> Tally {
  gaps = subjects.first_where(it => it.subject == subject) else panic("a report has every subject")
  groups_of(gaps).first_where(group => group.id == id)?.tally else Tally {}
}

pub view GapTable(subjects: List<SubjectGaps>, period: Period) {
  live columns = [data_table.column("name", "Sold by", cell_class: "wrap")]
    + Subject.all.map(subject => data_table.column(subject.name, subject.label))

  live table = data_table.table(rows_for(subjects), row => row.id, @columns)

  <data_table.Table table={@table} label="Gaps by agent" cards={false} class="gap-table">
    view cell(row, field) {
      if Subject.from_name(field) is some(subject) {
        tally = tally_at(subjects, subject, row.id)
        doubt: Text = if tally.is_worth_watching() { ", {chance_label}" } else { "" }
        <a
          href="/gaps/{subject.name}?period={period.name}&seller={row.id}"
          aria-label="{row.name}, {subject.label}: {gap_text(tally.gap())}{doubt}"
        >
          <GapChip tally={tally}/>
        </a>
      } else if row.id == unlisted_id {
        <strong>{row.name}</strong>
      } else {
        <a class="name" href="/agents/{row.id}?period={period.name}"><strong>{row.name}</strong></a>
      }
    }
  </data_table.Table>
  if @table.page_count > 1 { <data_table.Footer table={@table}/> }
}

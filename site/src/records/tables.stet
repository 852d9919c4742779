import extra/data_table
import widgets/tabs
import ../forms/crossing_draft { CrossingDraft }
import ../forms/editor
import ../forms/parts { EditButton }
import ../rules/days { Span }
import ../rules/words
import ../state/figures
import ../state/session
import ./rows

table Listing | title: Str {
  crossings   | "Crossings"
  years       | "Days by year"
}

pub view Tables() {
  var listing = Listing.crossings

  <section class="panel tables" aria-label="Records">
    <tabs.Tabs
      id="records"
      aria-label="Tables"
      items={Listing.all}
      selected={@listing}
      on.select={@listing = value}
    >
      view label(tab) { {tab.title} }
    </tabs.Tabs>
    <tabs.Panel id="records">
      match @listing {
        :crossings => <CrossingTable/>
        :years => <YearTable/>
      }
    </tabs.Panel>
  </section>
}

view CrossingTable() {
  live columns = [
    data_table.column("date", "Date"),
    data_table.column("left", "Left"),
    data_table.column("entered", "Entered"),
    data_table.column("note", "Note", cell_class: "wrap", also_shows: ["warning"]),
    data_table.actions_column("Edit"),
  ]
  live listed =
    rows.of_crossings(session.current.crossings, figures.crossings, figures.journey.stays)
  live table = data_table.table(@listed, row => "{row.id}", @columns, default_sort: "-date")

  <data_table.DataTable table={@table} label="All crossings" empty="No crossings yet.">
    view cell(row, field) {
      date = words.date(row.date.day_number())
      match field {
        "date" => "{date}"
        "note" => {
          if not row.warning.is_empty() { <span class="badge warning">{row.warning}</span> " " }
          {row.note}
        }
        "actions" => <EditButton what="the crossing of {date}" on.click={edit_crossing(row.id)}/>
        else => "{@table.cell_text(row, field)}"
      }
    }
  </data_table.DataTable>
}

fn edit_crossing(id: Int) {
  crossing = session.current.crossings.first_where(it => it.id == id) else return
  editor.open(:crossing(CrossingDraft.of(crossing)))
}

view YearTable() {
  live columns = [
    data_table.column("year", "Year"),
    data_table.column("country", "Country", filter: true),
    data_table.column("highest", "Days there"),
  ]
  live record = Span {
    first: figures.crossings.first()?.day else session.today,
    last: session.today,
  }

  live listed = rows.of_years(figures.journey.stays, figures.visited, @record)
  live table = data_table.table(
    @listed,
    row => "{row.year} {row.country}",
    @columns,
    default_sort: "-year,-highest",
  )

  <data_table.DataTable table={@table} label="Days in each country" empty="No crossings yet.">
    view cell(row, field) {
      match field {
        "highest" => "{words.number_range(row.lowest, row.highest)}"
        else => "{@table.cell_text(row, field)}"
      }
    }
  </data_table.DataTable>
}

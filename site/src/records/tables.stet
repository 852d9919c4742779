import fields { Fields }
import extra/data_table { Query }
import widgets/tabs
import ../forms/crossing_draft { CrossingDraft }
import ../forms/editor
import ../forms/parts { EditButton }
import ../rules/absences { Absence }
import ../rules/countries { Country }
import ../rules/days { Span }
import ../rules/words
import ../state/figures
import ../state/printing
import ../state/session
import ./rows

table Listing | title: Str {
  crossings   | "Crossings"
  years       | "Days by year"
  documents   | "Documents"
  absences    | "Absences"
}

pub view Tables() {
  var listing = Listing.crossings
  var chosen: Country? = none

  live away_from = absences.country_to_show(@chosen, session.current.limits, figures.stays)

  <section class="panel tables" aria-label="Records">
    <tabs.Tabs
      id="records"
      aria-label="Tables"
      items={Listing.all}
      selected={@listing}
      on.select={@listing = value}
    >
      view label(tab) { {tab.title} }
    </tabs.Tabs>
    <tabs.Panel id="records">
      match @listing {
        :crossings => <CrossingTable/>
        :years => <YearTable/>
        :documents => <DocumentTable/>
        :absences => if @away_from is some(country) {
          <div class="absences">
            <AwayFrom country={country} on.choose={@chosen = value}/>
            <AbsenceTable key={country} country={country}/>
          </div>
        } else {
          <p class="empty">"No crossings yet."</p>
        }
      }
    </tabs.Panel>
  </section>
  <PrintedTables away_from={@away_from}/>
}

// Paper has tables of its own, which nothing on the screen can page, search or filter. They're only
// drawn for a printout, since a long record would slow the page.
view PrintedTables(away_from: Country?) {
  if printing.is_printing {
    <section class="panel printed">
      <h2>{Listing.crossings.title}</h2>
      <CrossingTable is_printed={true}/>
    </section>
    <section class="panel printed">
      <h2>{Listing.years.title}</h2>
      <YearTable is_printed={true}/>
    </section>
    if not session.current.documents.is_empty() {
      <section class="panel printed">
        <h2>{Listing.documents.title}</h2>
        <DocumentTable is_printed={true}/>
      </section>
    }
    if away_from is some(country) {
      <section class="panel printed">
        <h2>"Absences from {countries.name(country)}"</h2>
        <AbsenceTable country={country} is_printed={true}/>
      </section>
    }
  }
}

fn on_one_page(row_count: Int) -> Query { Query { page_size: max(row_count, 1) } }

view Rows<T: Fields + Owned + Copy>(
  table: data_table.table<T>,
  label: Str,
  is_printed: Bool,
  cell: view(T, Text),
  empty: Str = "No crossings yet.",
) {
  if is_printed {
    <data_table.Table table={table} label={label} empty={empty} cell={cell} cards={false}/>
  } else {
    <data_table.DataTable table={table} label={label} empty={empty} cell={cell}/>
  }
}

view CrossingTable(is_printed: Bool = false) {
  live columns = [
    data_table.column("date", "Date"),
    data_table.column("left", "Left"),
    data_table.column("entered", "Entered"),
    data_table.column("note", "Note", cell_class: "wrap", also_shows: ["warning"]),
    data_table.actions_column("Edit"),
  ].filter(column => not (is_printed and column.is_actions))
  live listed = rows.of_crossings(session.current.crossings, figures.crossings, figures.stays)
  live table = data_table.table(
    @listed,
    row => "{row.id}",
    @columns,
    if is_printed { on_one_page(@listed.size) } else { none },
    default_sort: "-date",
  )

  <Rows table={@table} label="All crossings" is_printed={is_printed}>
    view cell(row, field) {
      date = words.date(row.date.day_number())
      match field {
        "date" => "{date}"
        "note" => {
          if not row.warning.is_empty() { <span class="badge warning">{row.warning}</span> " " }
          {row.note}
        }
        "actions" => <EditButton what="the crossing of {date}" on.click={edit_crossing(row.id)}/>
        else => "{@table.cell_text(row, field)}"
      }
    }
  </Rows>
}

fn edit_crossing(id: Int) {
  crossing = session.current.crossings.first_where(it => it.id == id) else return
  editor.open(:crossing(CrossingDraft.of(crossing)))
}

view YearTable(is_printed: Bool = false) {
  live columns = [
    data_table.column("year", "Year"),
    data_table.column("country", "Country", filter: true),
    data_table.column("highest", "Days there"),
  ]
  live record = Span {
    first: session.current.first_day(figures.counted_documents) else session.today,
    last: session.today,
  }

  live listed = rows.of_years(figures.stays, figures.visited, @record)
  live table = data_table.table(
    @listed,
    row => "{row.year} {row.country}",
    @columns,
    if is_printed { on_one_page(@listed.size) } else { none },
    default_sort: "-year,-highest",
  )

  <Rows table={@table} label="Days in each country" is_printed={is_printed}>
    view cell(row, field) {
      match field {
        "highest" => "{words.number_range(row.lowest, row.highest)}"
        else => "{@table.cell_text(row, field)}"
      }
    }
  </Rows>
}

view DocumentTable(is_printed: Bool = false) {
  live columns = [
    data_table.column("first", "First day"),
    data_table.column("last", "Last day"),
    data_table.column("country", "Country"),
    data_table.column("what", "What it is", cell_class: "wrap", also_shows: ["warning"]),
    data_table.actions_column("Edit"),
  ].filter(column => not (is_printed and column.is_actions))
  live listed = rows.of_documents(session.current.documents, figures.set_aside)
  live table = data_table.table(
    @listed,
    row => "{row.id}",
    @columns,
    if is_printed { on_one_page(@listed.size) } else { none },
    default_sort: "-first",
  )

  <Rows table={@table} label="All documents" is_printed={is_printed} empty="No documents yet.">
    view cell(row, field) {
      span = Span { first: row.first.day_number(), last: row.last.day_number() }
      match field {
        "first" => "{words.date(span.first)}"
        "last" => "{words.date(span.last)}"
        "what" => {
          if not row.warning.is_empty() { <span class="badge warning">{row.warning}</span> " " }
          {row.what}
        }
        "actions" => <EditButton
          what="the document for {row.country}, {words.dates(span)}"
          on.click={edit_document(row.id)}
        />
        else => "{@table.cell_text(row, field)}"
      }
    }
  </Rows>
}

fn edit_document(id: Int) {
  document = session.current.documents.first_where(it => it.id == id) else return
  editor.open(:document(document))
}

view AwayFrom(country: Country, on.choose: Country) {
  <label class="away-from">
    "Away from"
    <select value={country} on.change={on.choose(value)}>
      for visited in figures.visited {
        <option value={visited}>{countries.name(visited)}</option>
      }
    </select>
  </label>
}

// It has no search, since the line would then sum up rows that aren't there.
view AbsenceTable(country: Country, is_printed: Bool = false) {
  live columns = [
    data_table.column("left", "Left", cell_class: "wrap"),
    data_table.column("came_back", "Came back", cell_class: "wrap"),
    data_table.column("highest", "Days away"),
  ]
  live found = absences.from_country(figures.stays, country, session.today)
  live listed = rows.of_absences(@found)
  live table = data_table.table(
    @listed,
    row => "{row.left}",
    @columns,
    if is_printed { on_one_page(@listed.size) } else { none },
    default_sort: "-left",
  )

  <p class="summed-up">{words.absences_summary(@found, country)}</p>
  if not @found.is_empty() {
    <data_table.Table table={@table} label="All absences" cards={not is_printed}>
      view cell(row, field) { <AbsenceCell absence={row.absence} field={field}/> }
    </data_table.Table>
    if not is_printed { <data_table.Footer table={@table}/> }
  }
}

view AbsenceCell(absence: Absence, field: Str) {
  match field {
    "left" => {
      evidence = absence.before.evidence
      if evidence is :no_exit | :no_exit_yet { <span class="badge warning">"no exit"</span> " " }
      "{words.dates(absence.left())}"
      if evidence is :no_exit_yet { ", if you left" }
    }
    "came_back" => {
      if absence.after?.evidence == :no_entry { <span class="badge warning">"no entry"</span> " " }
      if absence.came_back() is some(span) { "{words.dates(span)}" } else { "Not yet" }
    }
    else => "{words.number_range(absence.days_away(:lowest), absence.days_away(:highest))}"
  }
}

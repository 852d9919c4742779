import extra/data_table
import widgets/tabs
import ../common_views { EditButton }
import ../forms/crossing_draft { CrossingDraft }
import ../forms/editor
import ../rules/absences { Absence }
import ../rules/countries { Country }
import ../rules/days { Span }
import ../rules/record_words
import ../rules/words
import ../state/figures
import ../state/printing
import ../state/session
import ./record_table { Medium, RecordTable, WarningBadge }
import ./rows

table Listing | title: Str {
  crossings   | "Crossings"
  years       | "Days by year"
  documents   | "Documents"
  absences    | "Absences"
}

const no_crossings = "No crossings yet."

pub view Tables() {
  var listing = Listing.crossings
  var chosen: Country? = none

  live away_from = absences.country_to_show(@chosen, session.current.limits, figures.stays)

  <section class="panel tables" aria-label="Records">
    <tabs.Tabs
      id="records"
      aria-label="Tables"
      items={Listing.all}
      selected={@listing}
      on.select={@listing = value}
    >
      view label(tab) { {tab.title} }
    </tabs.Tabs>
    <tabs.Panel id="records">
      match @listing {
        :crossings => <CrossingTable medium={:screen}/>
        :years => <YearTable medium={:screen}/>
        :documents => <DocumentTable medium={:screen}/>
        :absences => if @away_from is some(country) {
          <div class="absences">
            <AwayFrom country={country} on.choose={@chosen = value}/>
            <AbsenceTable key={country} medium={:screen} country={country}/>
          </div>
        } else {
          <p class="empty">{no_crossings}</p>
        }
      }
    </tabs.Panel>
  </section>
  <PrintedTables away_from={@away_from}/>
}

// Paper has tables of its own, which nothing on the screen can page, search or filter. They're only
// drawn for a printout, since a long record would slow the page.
view PrintedTables(away_from: Country?) {
  if printing.is_printing {
    <Printed title={Listing.crossings.title}><CrossingTable medium={:paper}/></Printed>
    <Printed title={Listing.years.title}><YearTable medium={:paper}/></Printed>
    if not session.current.documents.is_empty() {
      <Printed title={Listing.documents.title}><DocumentTable medium={:paper}/></Printed>
    }
    if away_from is some(country) {
      <Printed title="Absences from {countries.name(country)}">
        <AbsenceTable medium={:paper} country={country}/>
      </Printed>
    }
  }
}

view Printed(title: Str, children: view()) {
  <section class="panel printed"><h2>{title}</h2> children()</section>
}

view CrossingTable(medium: Medium) {
  live columns = [
    data_table.column("date", "Date"),
    data_table.column("left", "Left"),
    data_table.column("entered", "Entered"),
    data_table.column("note", "Note", cell_class: "wrap", also_shows: ["warning"]),
    data_table.actions_column("Edit"),
  ]
  live listed = rows.of_crossings(session.current.crossings, figures.crossings, figures.stays)

  <RecordTable
    medium={medium}
    label="All crossings"
    rows={@listed}
    id_of={row => "{row.id}"}
    columns={@columns}
    default_sort="-date"
    empty={no_crossings}
  >
    view cell(row, field) {
      date = words.date(row.date.day_number())
      match field {
        "date" => "{date}"
        "left" => "{row.left}"
        "entered" => "{row.entered}"
        "note" => {
          <WarningBadge text={row.warning}/>
          {row.note}
        }
        else => <EditButton what="the crossing of {date}" on.click={edit_crossing(row.id)}/>
      }
    }
  </RecordTable>
}

fn edit_crossing(id: Int) {
  crossing = session.current.crossings.first_where(it => it.id == id) else return
  editor.open(:crossing(CrossingDraft.of(crossing)))
}

view YearTable(medium: Medium) {
  live columns = [
    data_table.column("year", "Year"),
    data_table.column("country", "Country", filter: true),
    data_table.column("highest", "Days there"),
  ]
  live record = Span {
    first: session.current.first_day(figures.counted_documents) else session.today,
    last: session.today,
  }

  live listed = rows.of_years(figures.stays, figures.visited, @record)

  <RecordTable
    medium={medium}
    label="Days in each country"
    rows={@listed}
    id_of={row => "{row.year} {row.country}"}
    columns={@columns}
    default_sort="-year,-highest"
    empty={no_crossings}
  >
    view cell(row, field) {
      match field {
        "year" => "{row.year}"
        "country" => "{row.country}"
        else => "{words.number_range(row.lowest, row.highest)}"
      }
    }
  </RecordTable>
}

view DocumentTable(medium: Medium) {
  live columns = [
    data_table.column("first", "First day"),
    data_table.column("last", "Last day"),
    data_table.column("country", "Country"),
    data_table.column("what", "What it is", cell_class: "wrap", also_shows: ["warning"]),
    data_table.actions_column("Edit"),
  ]
  live listed = rows.of_documents(session.current.documents, figures.set_aside)

  <RecordTable
    medium={medium}
    label="All documents"
    rows={@listed}
    id_of={row => "{row.id}"}
    columns={@columns}
    default_sort="-first"
    empty="No documents yet."
  >
    view cell(row, field) {
      span = Span { first: row.first.day_number(), last: row.last.day_number() }
      match field {
        "first" => "{words.date(span.first)}"
        "last" => "{words.date(span.last)}"
        "country" => "{row.country}"
        "what" => {
          <WarningBadge text={row.warning}/>
          {row.what}
        }
        else => <EditButton
          what="the document for {row.country}, {words.dates(span)}"
          on.click={edit_document(row.id)}
        />
      }
    }
  </RecordTable>
}

fn edit_document(id: Int) {
  document = session.current.documents.first_where(it => it.id == id) else return
  editor.open(:document(document))
}

view AwayFrom(country: Country, on.choose: Country) {
  <label class="away-from">
    "Away from"
    <select value={country} on.change={on.choose(value)}>
      for visited in figures.visited {
        <option value={visited}>{countries.name(visited)}</option>
      }
    </select>
  </label>
}

// It has no toolbar, since after a search the line would sum up rows that aren't there.
view AbsenceTable(medium: Medium, country: Country) {
  live columns = [
    data_table.column("left", "Left", cell_class: "wrap"),
    data_table.column("came_back", "Came back", cell_class: "wrap"),
    data_table.column("highest", "Days away"),
  ]
  live found = absences.from_country(figures.stays, country, session.today)
  live listed = rows.of_absences(@found)

  <p class="summed-up">{record_words.absences_summary(@found, country)}</p>
  <RecordTable
    medium={medium}
    label="All absences"
    rows={@listed}
    id_of={row => "{row.left}"}
    columns={@columns}
    default_sort="-left"
    empty={none}
    has_toolbar={false}
  >
    view cell(row, field) { <AbsenceCell absence={row.absence} field={field}/> }
  </RecordTable>
}

view AbsenceCell(absence: Absence, field: Str) {
  match field {
    "left" => {
      evidence = absence.before.evidence
      if evidence is :no_exit | :no_exit_yet { <WarningBadge text="no exit"/> }
      "{words.dates(absence.left())}"
      if evidence is :no_exit_yet { ", if you left" }
    }
    "came_back" => {
      if absence.after?.evidence == :no_entry { <WarningBadge text="no entry"/> }
      if absence.came_back() is some(span) { "{words.dates(span)}" } else { "Not yet" }
    }
    else => "{words.number_range(absence.days_away(:lowest), absence.days_away(:highest))}"
  }
}

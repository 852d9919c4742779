// What the tables under the strip share. This is the one place that knows how paper differs.
import fields { Fields }
import extra/data_table { Column, Query }

pub type Medium = screen | paper

// On paper it has every row, with no controls and no Edit column. With no rows it says `empty`, or
// isn't drawn if that's none.
pub view RecordTable<T: Fields + Owned + Copy>(
  medium: Medium,
  label: Str,
  rows: List<T>,
  id_of: fn(T) -> Text,
  columns: [Column],
  default_sort: Str,
  empty: Str?,
  cell: view(T, Text),
  has_toolbar: Bool = true,
) {
  live shown = columns.filter(column => medium is :screen or not column.is_actions)
  live query: Query? = if medium is :paper { Query { page_size: max(rows.size, 1) } } else { none }
  live table = data_table.table(rows, id_of, @shown, @query, default_sort: default_sort)

  if rows.is_empty() and empty is none { return }
  if medium is :paper {
    <data_table.Table table={@table} label={label} empty={empty else ""} cell={cell} cards={false}/>
  } else if has_toolbar {
    <data_table.DataTable table={@table} label={label} empty={empty else ""} cell={cell}/>
  } else {
    <data_table.Table table={@table} label={label} empty={empty else ""} cell={cell}/>
    <data_table.Footer table={@table}/>
  }
}

// It goes before a cell's text. A blank warning has none.
pub view WarningBadge(text: Str) {
  if not text.is_empty() { <span class="badge warning">{text}</span> " " }
}

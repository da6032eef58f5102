// A data table whose search finds a name however it, or the search, was typed.
//
// Stet's search goes word by word, but counts unseen characters, and misses some spaces. So those
// characters are left out of both the rows' names and the search, whose spaces are made plain.
import fields
import unicode
import extra/data_table { Column, DataTable, Query }
import ../../share/spelling { without_unseen }

// - `rows` is none while they're loading.
// - `with_plain_names` returns a row whose names, as share/spelling.stet lists them, have been
//   through `without_unseen`.
// - `cell` is given a row, a column's field, and the text that the table would show there.
pub view SearchableTable<T: fields.Fields + Owned + Copy>(
  rows: [T]?,
  id_of: fn(T) -> Text,
  with_plain_names: fn(T) -> T,
  columns: List<Column>,
  default_sort: Str,
  label: Str,
  empty: Str,
  cell: view(T, Text, Text),
) {
  var query = Query {}
  live plain_rows = rows.map(all => all.map(row => with_plain_names(row)))
  live table = data_table.table(
    @plain_rows,
    row => id_of(row),
    columns,
    @query,
    default_sort: default_sort,
    on.query: @query = with_plain_search(value),
  )

  <DataTable table={@table} label={label} empty={empty}>
    view cell(row, field) { cell(row, field, @table.cell_text(row, field)) }
  </DataTable>
}

// This goes back into the search box, so it keeps a space that has just been typed.
fn with_plain_search(query: Query) -> Query {
  search = unicode.split_where(without_unseen(query.search), c => c.is_space()).join(" ")
  Query { ..query, search }
}

expect with_plain_search(Query { search: "Ea\u{ad}st\u{2003}Kent " }).search == "East Kent "

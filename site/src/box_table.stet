// A table of boxes, for the whole archive or for one excavation.
import extra/data_table { DataTable, Query, column }
import ../../share/spelling { without_unseen }
import ../../src/boxes { BoxRow }
import ./table_search { with_plain_search }

pub view BoxTable(rows: List<BoxRow>, shows_excavation: Bool, shows_shelf: Bool) {
  live all_columns = [
    column("label", "Box", also_shows: ["name"]),
    column("excavation", "Excavation", filter: true),
    column("contents", "Contents", cell_class: "wrap"),
    column("shelf", "Shelf"),
    column("progress", "Status", filter: true),
    column("groups", "Groups"),
    column("objects", "Objects"),
  ]
  live columns = @all_columns.filter(it => match it.field {
    "excavation" => shows_excavation
    "shelf" => shows_shelf
    else => true
  })

  // The search reads `name`, which has the excavation only if the table shows it.
  live plain_rows = rows.map(row => BoxRow {
    ..row,
    label: without_unseen(row.label),
    name: without_unseen(if shows_excavation { row.name } else { "Box {row.label}" }),
    excavation: without_unseen(row.excavation),
  })

  var query = Query {}
  live order = if shows_excavation { "excavation,label" } else { "label" }
  live table = data_table.table(
    @plain_rows,
    row => row.id,
    @columns,
    @query,
    default_sort: @order,
    on.query: @query = with_plain_search(value),
  )

  <DataTable table={@table} label="Boxes" empty="No boxes have been listed yet.">
    view cell(row, field) {
      match field {
        "label" => <a class="row-link" href="/boxes/{row.id}">"Box {row.label}"</a>
        "progress" => <span class="status" class.success={row.progress is :examined}>
          "{@table.cell_text(row, field)}"
        </span>
        "objects" => "{row.objects.with_commas()}"
        else => "{@table.cell_text(row, field)}"
      }
    }
  </DataTable>
}

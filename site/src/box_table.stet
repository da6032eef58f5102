// A table of boxes, for the whole archive or for one excavation.
import extra/data_table { column }
import ../../share/spelling { without_unseen }
import ../../src/boxes { BoxRow }
import ./searchable_table { SearchableTable }

pub view BoxTable(rows: List<BoxRow>, shows_excavation: Bool, shows_shelf: Bool) {
  live all_columns = [
    column("label", "Box", also_shows: ["name"]),
    column("excavation", "Excavation", filter: true),
    column("contents", "Contents", cell_class: "wrap"),
    column("shelf", "Shelf"),
    column("progress", "Status", filter: true),
    column("groups", "Groups"),
    column("objects", "Objects"),
  ]
  live columns = @all_columns.filter(it => match it.field {
    "excavation" => shows_excavation
    "shelf" => shows_shelf
    else => true
  })

  <SearchableTable
    rows={rows}
    id_of={row => row.id}
    with_plain_names={row => with_plain_names(row, shows_excavation)}
    columns={@columns}
    default_sort={if shows_excavation { "excavation,label" } else { "label" }}
    label="Boxes"
    empty="No boxes have been listed yet."
  >
    view cell(row, field, text) {
      match field {
        "label" => <a class="row-link" href="/boxes/{row.id}">"Box {row.label}"</a>
        "progress" => <span class="status" class.success={row.progress is :examined}>{text}</span>
        "objects" => "{row.objects.with_commas()}"
        else => "{text}"
      }
    }
  </SearchableTable>
}

// The search reads `name`, which has the excavation only if the table shows it.
fn with_plain_names(row: BoxRow, shows_excavation: Bool) -> BoxRow {
  BoxRow {
    ..row,
    label: without_unseen(row.label),
    name: without_unseen(if shows_excavation { row.name } else { "Box {row.label}" }),
    excavation: without_unseen(row.excavation),
  }
}

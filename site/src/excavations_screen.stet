// The list of excavations.
import extra/data_table { DataTable, Query, column }
import ../../share/spelling { without_unseen }
import ../../src/account
import ../../src/excavations { ExcavationRow }
import ./excavation_forms { NewExcavationDialog }
import ./layout { Shell }
import ./table_search { with_plain_search }

view ExcavationsScreen() at "/excavations" in Shell {
  live me = await Server.account.me()
  live rows = await Server.excavations.list()
  live plain_rows = @rows.map(row => ExcavationRow {
    ..row,
    name: without_unseen(row.name),
    code: without_unseen(row.code),
    region: without_unseen(row.region),
  })

  var query = Query {}
  live columns = [
    column("name", "Excavation"),
    column("code", "Code"),
    column("region", "Region", filter: true),
    column("boxes", "Boxes"),
    column("examined", "Examined"),
    column("objects", "Objects"),
  ]
  live table = data_table.table(
    @plain_rows,
    row => row.id,
    @columns,
    @query,
    default_sort: "name",
    on.query: @query = with_plain_search(value),
  )
  var is_adding = false

  <title>"Excavations"</title>
  <header>
    <hgroup><h1>"Excavations"</h1><p>"The digs whose finds the archive holds."</p></hgroup>
    if @me.may_curate {
      <button class="primary" on.click={@is_adding = true}>"Add an excavation"</button>
    }
  </header>
  <DataTable table={@table} label="Excavations" empty="No excavations have been listed yet.">
    view cell(row, field) {
      match field {
        "name" => <a class="row-link" href="/excavations/{row.id}">{row.name}</a>
        "objects" => "{row.objects.with_commas()}"
        else => "{@table.cell_text(row, field)}"
      }
    }
  </DataTable>
  if @is_adding { <NewExcavationDialog on.close={@is_adding = false}/> }
}

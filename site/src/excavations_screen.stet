// The list of excavations.
import extra/data_table { DataTable, column }
import ../../src/account
import ../../src/excavations
import ./excavation_forms { NewExcavationDialog }
import ./layout { Shell }

view ExcavationsScreen() at "/excavations" in Shell {
  live me = await Server.account.me()
  live rows = await Server.excavations.list()
  live columns = [
    column("name", "Excavation"),
    column("code", "Code"),
    column("region", "Region", filter: true),
    column("boxes", "Boxes"),
    column("examined", "Examined"),
    column("objects", "Objects"),
  ]
  live table = data_table.table(@rows, row => row.id, @columns, default_sort: "name")
  var is_adding = false

  <title>"Excavations"</title>
  <header>
    <hgroup><h1>"Excavations"</h1><p>"The digs whose finds the archive holds."</p></hgroup>
    if @me.may_curate {
      <button class="primary" on.click={@is_adding = true}>"Add an excavation"</button>
    }
  </header>
  <DataTable table={@table} label="Excavations" empty="No excavations have been listed yet.">
    view cell(row, field) {
      match field {
        "name" => <a class="row-link" href="/excavations/{row.id}">{row.name}</a>
        "objects" => "{row.objects.with_commas()}"
        else => "{@table.cell_text(row, field)}"
      }
    }
  </DataTable>
  if @is_adding { <NewExcavationDialog on.close={@is_adding = false}/> }
}

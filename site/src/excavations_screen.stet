// The list of excavations.
import extra/data_table { column }
import ../../share/spelling { without_unseen }
import ../../src/account
import ../../src/excavations { ExcavationRow }
import ./excavation_forms { NewExcavationDialog }
import ./layout { Shell }
import ./searchable_table { SearchableTable }

view ExcavationsScreen() at "/excavations" in Shell {
  live me = await Server.account.me()
  live rows = await Server.excavations.list()
  live columns = [
    column("name", "Excavation"),
    column("code", "Code"),
    column("region", "Region", filter: true),
    column("boxes", "Boxes"),
    column("examined", "Examined"),
    column("objects", "Objects"),
  ]
  var is_adding = false

  <title>"Excavations"</title>
  <header>
    <hgroup><h1>"Excavations"</h1><p>"The digs whose finds the archive holds."</p></hgroup>
    if @me.may_curate {
      <button class="primary" on.click={@is_adding = true}>"Add an excavation"</button>
    }
  </header>
  <SearchableTable
    rows={@rows}
    id_of={row => row.id}
    with_plain_names={with_plain_names}
    columns={@columns}
    default_sort="name"
    label="Excavations"
    empty="No excavations have been listed yet."
  >
    view cell(row, field, text) {
      match field {
        "name" => <a class="row-link" href="/excavations/{row.id}">{row.name}</a>
        "objects" => "{row.objects.with_commas()}"
        else => "{text}"
      }
    }
  </SearchableTable>
  if @is_adding { <NewExcavationDialog on.close={@is_adding = false}/> }
}

fn with_plain_names(row: ExcavationRow) -> ExcavationRow {
  ExcavationRow {
    ..row,
    name: without_unseen(row.name),
    code: without_unseen(row.code),
    region: without_unseen(row.region),
  }
}

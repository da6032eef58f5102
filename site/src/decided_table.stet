// The record of the curators' decisions, newest first.
import fields
import extra/data_table { DataTable, column }
import ../../src/proposals { ShownProposal, Standing }
import ./dating_views { StandingBadge }

data DecidedRow {
  id: Text,
  box_id: Text,
  box_name: Text,
  description: Text,
  start: Int,  // The column of dates sorts by this.
  dates: Text,
  author: Text,
  standing: Standing,
  decided_at: Moment?,
}

DecidedRow is fields.Fields

fn DecidedRow.new(proposal: ShownProposal) -> DecidedRow {
  DecidedRow {
    id: proposal.question.id,
    box_id: proposal.box_id,
    box_name: proposal.box_name,
    description: proposal.question.group.finds.description,
    start: proposal.offered.dating.range.start(),
    dates: proposal.offered.dating.range.label(),
    author: proposal.offered.author,
    standing: proposal.standing,
    decided_at: proposal.decision?.at,
  }
}

pub view DecidedTable() {
  live decided = Server.proposals.list(false)
  live rows = @decided.map(listed => listed.map(proposal => DecidedRow(proposal)))
  live columns = [
    column("description", "Group", cell_class: "wrap"),
    column("box_name", "Box", cell_class: "wrap"),
    column("start", "Dates offered", also_shows: ["dates"]),
    column("author", "Specialist", filter: true),
    column("standing", "Outcome", filter: true),
    column("decided_at", "Decided"),
  ]
  live table = data_table.table(@rows, row => row.id, @columns, default_sort: "-decided_at")

  <DataTable table={@table} label="Decided datings" empty="Nothing has been decided yet.">
    view cell(row, field) {
      match field {
        "description" => <a class="row-link" href="/boxes/{row.box_id}">{row.description}</a>
        "start" => "{row.dates}"
        "standing" => <StandingBadge standing={row.standing}/>
        else => "{@table.cell_text(row, field)}"
      }
    }
  </DataTable>
}

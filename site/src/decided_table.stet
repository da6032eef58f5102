// The record of the curators' decisions, newest first.
import fields
import extra/data_table { column }
import ../../share/spelling { without_unseen }
import ../../src/proposals { ShownProposal, Standing }
import ./dating_views { StandingBadge, badge_text }
import ./searchable_table { SearchableTable }

data DecidedRow {
  id: Text,
  group_id: Text,
  box_id: Text,
  box_name: Text,
  description: Text,
  start: Int,  // The column of dates sorts by this.
  dates: Text,
  author: Text,
  standing: Standing,
  badge: Text,
  decided_at: Moment?,
}

DecidedRow is fields.Fields

fn DecidedRow.new(proposal: ShownProposal) -> DecidedRow {
  DecidedRow {
    id: proposal.question.id,
    group_id: proposal.question.group.id,
    box_id: proposal.box_id,
    box_name: proposal.box_name,
    description: proposal.question.group.finds.description,
    start: proposal.offered.dating.range.start(),
    dates: proposal.offered.dating.range.label(),
    author: proposal.offered.author,
    standing: proposal.standing,
    badge: badge_text(proposal.standing),
    decided_at: proposal.decision?.at,
  }
}

pub view DecidedTable() {
  live decided = Server.proposals.decided()
  live rows = @decided.map(listed => listed.map(proposal => DecidedRow(proposal)))
  live columns = [
    column("description", "Group", cell_class: "wrap"),
    column("box_name", "Box", cell_class: "wrap"),
    column("start", "Dates offered", also_shows: ["dates"]),
    column("author", "Specialist", filter: true),
    column("standing", "Outcome", filter: true, also_shows: ["badge"]),
    column("decided_at", "Decided"),
  ]

  <SearchableTable
    rows={@rows}
    id_of={row => row.id}
    with_plain_names={with_plain_names}
    columns={@columns}
    default_sort="-decided_at"
    label="Decided datings"
    empty="Nothing has been decided yet."
  >
    view cell(row, field, text) {
      match field {
        "description" => <a class="row-link" href="/boxes/{row.box_id}?group={row.group_id}">
          {row.description}
        </a>
        "start" => "{row.dates}"
        "standing" => <StandingBadge standing={row.standing}/>
        else => "{text}"
      }
    }
  </SearchableTable>
}

fn with_plain_names(row: DecidedRow) -> DecidedRow {
  DecidedRow {
    ..row,
    box_name: without_unseen(row.box_name),
    description: without_unseen(row.description),
  }
}

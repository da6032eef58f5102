// A specialist's import of a sheet of finds.
import calls { Seen, Upload }
import server/backend { Now, Request, Tx, User }
import ../share/sheet_layout { max_bytes }
import ./access
import ./find_plan { FindPlan }
import ./groups
import ./preview { ShownPreview }
import ./proposals
import ./sheet
import ./state { database, State }

// This saves nothing. It's a mutation because a query can't take a file.
export mutation preview(
  user: User,
  request: Request,
  now: Now,
  file: Upload<max_bytes>,
) -> ShownPreview {
  safe to repeat

  access.permit(user, :examine)
  cells = sheet.read(:finds, file.bytes)
  database.read(request, db => ShownPreview(FindPlan(db, user, now, cells).preview(cells)))
}

export mutation confirm(
  user: User,
  edit db: State,
  edit tx: Tx,
  file: Upload<max_bytes>,
  fingerprint: Text,
) {
  access.permit(user, :examine)
  cells = sheet.read(:finds, file.bytes)
  plan = FindPlan(db, user, tx.now, cells)
  plan.preview(cells).check_can_be_saved(fingerprint)
  save(user, edit db, edit tx, plan)
}

// Each row is saved by the mutation that its form would call, so it meets the same checks.
fn save(user: User, edit db: State, edit tx: Tx, plan: FindPlan) {
  for row in plan.rows {
    match row.outcome {
      :new(box_id, report) => _ = groups.add(user, edit db, edit tx, box_id, report)
      :second_dating(group, dating) =>
        _ = proposals.offer(user, edit db, edit tx, Seen.of(group), dating)
      :already_here => {}
      :problem(_) => panic("a sheet that has problems isn't saved")
    }
  }
}

// A curator's import of a sheet of boxes.
import calls { Edit, Upload }
import server/backend { Request, Tx, User }
import ../share/sheet_layout { max_bytes }
import ./access
import ./box_plan { BoxPlan }
import ./boxes
import ./excavations
import ./preview { ShownPreview }
import ./row_check { excavations_coded }
import ./sheet
import ./state { database, State }

// This saves nothing. It's a mutation because a query can't take a file.
export mutation preview(user: User, request: Request, file: Upload<max_bytes>) -> ShownPreview {
  safe to repeat

  access.permit(user, :curate)
  cells = sheet.read(:boxes, file.bytes)
  database.read(request, db => ShownPreview(BoxPlan(db, user, cells).preview(cells)))
}

export mutation confirm(
  user: User,
  edit db: State,
  edit tx: Tx,
  file: Upload<max_bytes>,
  fingerprint: Text,
) {
  access.permit(user, :curate)
  cells = sheet.read(:boxes, file.bytes)
  plan = BoxPlan(db, user, cells)
  plan.preview(cells).check_can_be_saved(fingerprint)
  save(user, edit db, edit tx, plan)
}

// Each row is saved by the mutation that its form would call, so it meets the same checks.
fn save(user: User, edit db: State, edit tx: Tx, plan: BoxPlan) {
  for details in plan.new_excavations { _ = excavations.add(user, edit db, edit tx, details) }

  for row in plan.rows {
    match row.outcome {
      :new(site_code, details) => {
        [(excavation_id, _)] =
          excavations_coded(db, site_code) else panic("a new box's site code has one excavation")
        _ = boxes.add(user, edit db, edit tx, excavation_id, details)
      }
      :changed(id, was, now) => _ = boxes.update(user, edit db, id, Edit.of(was, now))
      :already_here => {}
      :problem(_) => panic("a sheet that has problems isn't saved")
    }
  }
}

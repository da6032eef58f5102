// A curator's import of a sheet of boxes.
import calls { Edit, Upload }
import server/backend { Request, Tx, User }
import ../share/sheet_layout { max_bytes }
import ./access
import ./box_plan { BoxPlan }
import ./boxes { keeps_boxes }
import ./excavations { only_adds_excavations }
import ./preview { ShownPreview }
import ./row_check { excavations_coded }
import ./sheet
import ./state { database, State }

// This saves nothing. It's a mutation because a query can't take a file.
export mutation preview(user: User, request: Request, file: Upload<max_bytes>) -> ShownPreview {
  safe to repeat

  access.permit(user, :curate)
  cells = sheet.read(:boxes, file.bytes)
  database.read(request, db => ShownPreview(BoxPlan(db, user, cells).preview(cells)))
}

export mutation confirm(
  user: User,
  edit db: State,
  edit tx: Tx,
  file: Upload<max_bytes>,
  fingerprint: Text,
) {
  // It leaves the finds and their datings alone, and no box or excavation is lost or renamed.
  claim identical(db.groups, old db.groups) and identical(db.proposals, old db.proposals)
  claim if succeeds {
    only_adds_excavations(old db, db) and keeps_boxes(old db, db)
  }

  access.permit(user, :curate)
  cells = sheet.read(:boxes, file.bytes)
  plan = BoxPlan(db, user, cells)
  plan.preview(cells).check_can_be_saved(fingerprint)
  save_excavations(user, edit db, edit tx, plan)
  save_boxes(user, edit db, edit tx, plan)
}

// Each row is saved by the mutation that its form would call, so it meets the same checks.
fn save_excavations(user: User, edit db: State, edit tx: Tx, plan: BoxPlan) {
  claim if succeeds {
    only_adds_excavations(old db, db)
      and every key: Text { excavations.adds_no_clash(old db, db, key) }
  }

  for details in plan.new_excavations {
    invariant every key: Text { excavations.adds_no_clash(old db, db, key) }
    invariant only_adds_excavations(old db, db)

    _ = excavations.add(user, edit db, edit tx, details)
  }
}

fn save_boxes(user: User, edit db: State, edit tx: Tx, plan: BoxPlan) {
  claim if succeeds {
    keeps_boxes(old db, db) and every key: (Text, Text) { boxes.adds_no_clash(old db, db, key) }
  }

  for row in plan.rows {
    invariant every key: (Text, Text) { boxes.adds_no_clash(old db, db, key) }
    invariant keeps_boxes(old db, db)

    match row.outcome {
      :new(site_code, details) => {
        [(excavation_id, _)] =
          excavations_coded(db, site_code) else panic("a new box's site code has one excavation")
        _ = boxes.add(user, edit db, edit tx, excavation_id, details)
      }
      :changed(change) =>
        _ = boxes.update(user, edit db, change.id, Edit.of(change.was, change.now))
      :already_here => {}
      :problem(_) => panic("a sheet that has problems isn't saved")
    }
  }
}

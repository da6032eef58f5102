// A specialist's import of a sheet of finds.
import calls { Seen, Upload }
import server/backend { Now, Request, Tx, User }
import ../share/sheet_layout { max_bytes }
import ./access
import ./find_plan { FindPlan, Outcome, PlannedRow }
import ./groups
import ./preview { ShownPreview }
import ./proposals
import ./sheet
import ./state { database, State }

// This saves nothing. It's a mutation because a query can't take a file.
export mutation preview(
  user: User,
  request: Request,
  now: Now,
  file: Upload<max_bytes>,
) -> ShownPreview {
  safe to repeat

  access.permit(user, :examine)
  cells = sheet.read(:finds, file.bytes)
  database.read(request, db => ShownPreview(FindPlan(db, user, now, cells).preview(cells)))
}

export mutation confirm(
  user: User,
  edit db: State,
  edit tx: Tx,
  file: Upload<max_bytes>,
  fingerprint: Text,
) {
  access.permit(user, :examine)
  cells = sheet.read(:finds, file.bytes)
  plan = FindPlan(db, user, tx.now, cells)
  plan.preview(cells).check_can_be_saved(fingerprint)
  save(user, edit db, edit tx, plan)
}

// Each row is saved by the mutation that its form would call, so it meets the same checks.
fn save(user: User, edit db: State, edit tx: Tx, plan: FindPlan) {
  claim if succeeds {
    only_adds_groups(old db, db, tx.user_id)
      and every key: (Text, Text, Text) { groups.adds_no_clash(old db, db, key) }
  }

  claim if succeeds { only_adds_datings(old db, db, tx.user_id) }
  claim if succeeds { tx.user_id == old tx.user_id and tx.role == old tx.role }

  // Each New row and each Second dating is saved as it was planned, and there are no others.
  claim if succeeds {
    every row in plan.rows { is_saved(db, row.outcome) }
  }

  claim if succeeds { grows_by(old db, db, plan.rows) }

  for done, row in plan.rows {
    invariant every earlier in plan.rows[..done] { is_saved(db, earlier.outcome) }
    invariant grows_by(old db, db, plan.rows[..done])
    invariant tx.user_id == old tx.user_id and tx.role == old tx.role
    invariant every key: (Text, Text, Text) { groups.adds_no_clash(old db, db, key) }
    invariant only_adds_groups(old db, db, tx.user_id)
    invariant only_adds_datings(old db, db, tx.user_id)

    match row.outcome {
      :new(box_id, report) => _ = groups.add(user, edit db, edit tx, box_id, report)
      :second_dating(group, dating) =>
        _ = proposals.offer(user, edit db, edit tx, Seen.of(group), dating)
      :already_here => {}
      :problem(_) => panic("a sheet that has problems isn't saved")
    }
  }
}

// ## For proofs

spec fn is_saved(db: State, outcome: Outcome) -> Bool {
  match outcome {
    :new(box_id, report) => any id: Text {
      db.groups.row(id) is some(group)
        and group.box_id == box_id
        and group.finds == report.finds
        and group.first.dating == report.dating
    }
    :second_dating(group, dating) => any id: Text {
      db.proposals.row(id) is some(second)
        and second.group_id == group.id
        and second.offered.dating == dating
    }
    :already_here => true
    :problem(_) => false
  }
}

spec fn grows_by(before: State, after: State, rows: [PlannedRow]) -> Bool {
  after.groups.size() == before.groups.size() + rows.count(row => row.outcome is :new(_, _))
    and after.proposals.size()
      == before.proposals.size() + rows.count(row => row.outcome is :second_dating(_, _))
}

// Whether every saved group is as it was, and any other is a fresh report with a name of its own.
spec fn only_adds_groups(before: State, after: State, importer_id: Str) -> Bool {
  every id: Text {
    if before.groups.row(id) is none and after.groups.row(id) is some(group) {
      groups.is_fresh_report(after, group, importer_id)
        and before.groups.rows_with(it => it.name, group.name_key()).size() == 0
    } else {
      identical(after.groups.row(id), before.groups.row(id))
    }
  }
}

// Whether every saved second dating is as it was, and any other is the importer's and is waiting.
spec fn only_adds_datings(before: State, after: State, importer_id: Str) -> Bool {
  every id: Text {
    if before.proposals.row(id) is none and after.proposals.row(id) is some(proposal) {
      proposals.is_fresh_offer(after, proposal, importer_id)
    } else {
      identical(after.proposals.row(id), before.proposals.row(id))
    }
  }
}

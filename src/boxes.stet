// The boxes in which each excavation's finds are stored.
import calls { Edit, Seen }
import fields
import server/backend { Tx, User }
import server/private_rows { Private }
import ../share/catalog { BoxDetails }
import ./access
import ./excavations
import ./names { check_is_not_blank }
import ./state { State, StoredBox }

// A box has been examined once any of its finds have been reported.
pub type Progress = not_examined | examined

pub data BoxRow {
  key id: Text,
  label: Text,
  name: Text,
  excavation: Text,
  contents: Text,
  shelf: Text,
  progress: Progress,
  groups: Int,
  objects: Int,
}

pub BoxRow is fields.Fields

pub data ShownBox { key id: Text, excavation_id: Text, excavation: Text, details: BoxDetails }

// What a box is called away from its excavation, which goes by its `excavations.title`.
pub fn full_name(excavation: Str, label: Str) -> Text { "{excavation}, box {label}" }

fn shown(db: State, user: User, id: Str) -> ShownBox {
  StoredBox { excavation_id, label, contents } = access.box(db, id)
  ShownBox {
    id,
    excavation_id,
    excavation: excavations.title(db, access.excavation(db, excavation_id).details),
    details: BoxDetails { label, contents, shelf: access.shelf(db, user, id) },
  }
}

fn row(db: State, user: User, id: Str) -> BoxRow {
  box = shown(db, user, id)
  BoxDetails { label, contents, shelf } = box.details
  counts = group_counts(db, id)
  BoxRow {
    id,
    label,
    name: full_name(box.excavation, label),
    excavation: box.excavation,
    contents,
    shelf,
    progress: if counts.is_empty() { :not_examined } else { :examined },
    groups: counts.size,
    objects: counts.sum(),
  }
}

// Returns how many objects each of a box's groups has.
pub fn group_counts(db: State, box_id: Str) -> List<Int> {
  db.groups.all_with_key(it => it.box, box_id).map(group => Int(group.value().finds.count))
}

// Lists one excavation's boxes, or else the whole archive's.
export query list(user: User, db: State, excavation_id: Text?) -> List<BoxRow> {
  ids = match excavation_id {
    some(id) => db.boxes.all_with_key(it => it.excavation, id).keys()
    none => db.boxes.all().keys()
  }

  ids.map(id => row(db, user, id))
}

export query one(user: User, db: State, id: Text) -> ShownBox { shown(db, user, id) }

export mutation add(
  user: User,
  edit db: State,
  edit tx: Tx,
  excavation_id: Text,
  details: BoxDetails,
) -> Text {
  access.permit(user, :curate)
  _ = access.excavation(db, excavation_id)
  id = tx.new_id()
  if db.boxes.has(id) { panic("a new id has no box") }
  save(edit db, id, excavation_id, details)
  id
}

export mutation update(
  user: User,
  edit db: State,
  id: Text,
  change: Edit<BoxDetails>,
) -> BoxDetails {
  access.permit(user, :curate)
  box = shown(db, user, id)
  details = change.over(box.details)
  save(edit db, id, box.excavation_id, details)
  details
}

fn save(edit db: State, id: Str, excavation_id: Str, details: BoxDetails) {
  // An import saves many rows in one change, and its proofs go by this.
  spec was = (old db.boxes).row(id)
  claim if succeeds
      and db.excavations.has(excavation_id)
      and (was is none or (was?.label == details.label and was?.excavation_id == excavation_id)) {
    keeps_boxes(old db, db) and every key: (Text, Text) { adds_no_clash(old db, db, key) }
  }

  BoxDetails { label, contents, shelf } = details
  (box, saved) = (StoredBox { excavation_id, label, contents }, db.boxes.get(id))
  check_is_not_blank(label, saved?.label, "label")
  key = box.label_key()
  if saved?.label_key() != key and db.boxes.count_by(it => it.label, key) > 0 {
    fail calls.invalid("This excavation already has a box with that label.", field: "label")
  }

  db.boxes.put(id, box)
  db.shelves.put(id, Private(excavation_id, shelf))
}

export mutation remove(user: User, edit db: State, seen: Seen<ShownBox>) {
  access.permit(user, :curate)
  id = seen.value.id
  seen.check_unchanged(shown(db, user, id))
  if db.groups.count_by(it => it.box, id) > 0 {
    fail calls.invalid("This box still has finds, so it can't be removed.")
  }

  db.boxes.remove(id)
  db.shelves.remove(id)
}

// ## For proofs

// Whether every saved box keeps its excavation and its label, and any other took a free label.
pub spec fn keeps_boxes(before: State, after: State) -> Bool {
  every id: Text {
    match (before.boxes.row(id), after.boxes.row(id)) {
      (none, none) => true
      (none, some(added)) => after.excavations.has(added.excavation_id)
        and before.boxes.rows_with(it => it.label, added.label_key()).size() == 0
      (some(was), some(now)) => now.excavation_id == was.excavation_id and now.label == was.label
      (some(_), none) => false
    }
  }
}

// Whether a label has as many boxes as it had, or had none and now has one.
pub spec fn adds_no_clash(before: State, after: State, key: (Text, Text)) -> Bool {
  was = before.boxes.rows_with(it => it.label, key).size()
  now = after.boxes.rows_with(it => it.label, key).size()
  now == was or (was == 0 and now <= 1)
}

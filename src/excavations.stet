// The excavations whose finds the archive holds.
import calls { Edit, Seen }
import fields
import unicode
import extra/text_order
import server/backend { Tx, User }
import ../share/catalog { ExcavationDetails }
import ./access
import ./boxes
import ./state { Excavation, State }

pub data ExcavationRow {
  key id: Text,
  name: Text,
  code: Text,
  region: Text,
  boxes: Int,
  examined: Int,
  objects: Int,
}

pub ExcavationRow is fields.Fields

pub data ShownExcavation { key id: Text, details: ExcavationDetails }

export query list(_: User, db: State) -> List<ExcavationRow> {
  names = region_names(db)
  db.excavations.all().keys().map(id => row(db, names, id))
}

// Gives each region's name as its first excavation spells it, by the key that all its spellings
// have.
fn region_names(db: State) -> Map<Text, Text> {
  var names = Map<Text, Text>()
  for excavation in db.excavations.all().values() {
    region = excavation.details.region
    key = unicode.name_key(region)
    if not names.has(key) { names[key] = unicode.trim(region) }
  }

  names
}

fn row(db: State, names: Map<Text, Text>, id: Str) -> ExcavationRow {
  ExcavationDetails { name, code, region, .. } = access.excavation(db, id).details
  box_ids = db.boxes.all_with_key(it => it.excavation, id).keys()
  totals = box_ids.map(box_id => boxes.group_counts(db, box_id).sum())
  ExcavationRow {
    id,
    name,
    code,
    region: names.get(unicode.name_key(region)) else panic("every region has a name"),
    boxes: totals.size,
    examined: totals.count(total => total > 0),
    objects: totals.sum(),
  }
}

export query one(_: User, db: State, id: Text) -> ShownExcavation {
  ShownExcavation { id, details: access.excavation(db, id).details }
}

export query regions(_: User, db: State) -> List<Text> {
  var names = region_names(db).values()
  text_order.sort_by(edit names, name => name)
  names
}

export mutation add(user: User, edit db: State, edit tx: Tx, details: ExcavationDetails) -> Text {
  access.permit(user, :curate)
  id = tx.new_id()
  check_code_is_free(db, id, details.code)
  db.excavations.insert(id, Excavation { details })
  id
}

export mutation update(
  user: User,
  edit db: State,
  id: Text,
  change: Edit<ExcavationDetails>,
) -> ExcavationDetails {
  access.permit(user, :curate)
  details = change.over(access.excavation(db, id).details)
  check_code_is_free(db, id, details.code)
  db.excavations.put(id, Excavation { details })
  details
}

export mutation remove(user: User, edit db: State, seen: Seen<ShownExcavation>) {
  access.permit(user, :curate)
  id = seen.value.id
  seen.check_unchanged(ShownExcavation { id, details: access.excavation(db, id).details })
  if db.boxes.count_by(it => it.excavation, id) > 0 {
    fail calls.invalid("This excavation still has boxes, so it can't be removed.")
  }

  db.excavations.remove(id)
}

fn check_code_is_free(db: State, id: Str, code: Str) {
  (holder_id, holder) = db.excavations.find(it => it.code, unicode.name_key(code)) else return
  if holder_id != id {
    fail calls.invalid("{holder.details.name} already has that site code.", field: "code")
  }
}

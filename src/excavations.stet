// The excavations whose finds the archive holds.
import calls { Edit, Seen }
import fields
import unicode
import extra/text_order
import server/backend { Tx, User }
import ../share/catalog { ExcavationDetails }
import ./access
import ./boxes
import ./state { Excavation, State }

pub data ExcavationRow {
  key id: Text,
  name: Text,
  title: Text,
  code: Text,
  region: Text,
  boxes: Int,
  examined: Int,
  objects: Int,
}

pub ExcavationRow is fields.Fields

pub data ShownExcavation { key id: Text, title: Text, details: ExcavationDetails }

// What to call a saved excavation wherever its code isn't shown, so that no two look alike.
pub fn title(db: State, details: ExcavationDetails) -> Text {
  if db.excavations.count_by(it => it.name, unicode.name_key(details.name)) <= 1 {
    return details.name
  }

  "{unicode.trim(details.name)} ({unicode.trim(details.code)})"
}

export query list(_: User, db: State) -> List<ExcavationRow> {
  names = region_names(db)
  db.excavations.all().keys().map(id => row(db, names, id))
}

// Gives each region's name as its first excavation spells it, by the key that all its spellings
// have.
fn region_names(db: State) -> Map<Text, Text> {
  var names = Map<Text, Text>()
  for excavation in db.excavations.all().values() {
    region = excavation.details.region
    key = unicode.name_key(region)
    if not names.has(key) { names[key] = unicode.trim(region) }
  }

  names
}

fn row(db: State, names: Map<Text, Text>, id: Str) -> ExcavationRow {
  details = access.excavation(db, id).details
  ExcavationDetails { name, code, region, .. } = details
  box_ids = db.boxes.all_with_key(it => it.excavation, id).keys()
  totals = box_ids.map(box_id => boxes.group_counts(db, box_id).sum())
  ExcavationRow {
    id,
    name,
    title: title(db, details),
    code,
    region: names.get(unicode.name_key(region)) else panic("every region has a name"),
    boxes: totals.size,
    examined: totals.count(total => total > 0),
    objects: totals.sum(),
  }
}

export query one(_: User, db: State, id: Text) -> ShownExcavation { shown(db, id) }

fn shown(db: State, id: Str) -> ShownExcavation {
  details = access.excavation(db, id).details
  ShownExcavation { id, title: title(db, details), details }
}

export query regions(_: User, db: State) -> List<Text> {
  var names = region_names(db).values()
  text_order.sort_by(edit names, name => name)
  names
}

export mutation add(user: User, edit db: State, edit tx: Tx, details: ExcavationDetails) -> Text {
  access.permit(user, :curate)
  id = tx.new_id()
  check_code_is_free(db, id, details.code)
  db.excavations.insert(id, Excavation { details })
  id
}

export mutation update(
  user: User,
  edit db: State,
  id: Text,
  change: Edit<ExcavationDetails>,
) -> ExcavationDetails {
  access.permit(user, :curate)
  details = change.over(access.excavation(db, id).details)
  check_code_is_free(db, id, details.code)
  db.excavations.put(id, Excavation { details })
  details
}

export mutation remove(user: User, edit db: State, seen: Seen<ShownExcavation>) {
  access.permit(user, :curate)
  id = seen.value.id
  seen.check_unchanged(shown(db, id))
  if db.boxes.count_by(it => it.excavation, id) > 0 {
    fail calls.invalid("This excavation still has boxes, so it can't be removed.")
  }

  db.excavations.remove(id)
}

fn check_code_is_free(db: State, id: Str, code: Str) {
  (holder_id, holder) = db.excavations.find(it => it.code, unicode.name_key(code)) else return
  if holder_id != id {
    fail calls.invalid("{title(db, holder.details)} already has that site code.", field: "code")
  }
}

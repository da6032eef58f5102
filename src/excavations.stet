// The excavations whose finds the archive holds.
import calls { Edit, Seen }
import fields
import unicode
import extra/text_order
import server/backend { Tx, User }
import ../share/catalog { ExcavationDetails }
import ../share/spelling { name_key }
import ./access
import ./boxes
import ./names { check_is_not_blank }
import ./state { Excavation, State }

pub data ExcavationRow {
  key id: Text,
  name: Text,
  title: Text,
  code: Text,
  region: Text,
  boxes: Int,
  examined: Int,
  objects: Int,
}

pub ExcavationRow is fields.Fields

pub data ShownExcavation { key id: Text, title: Text, details: ExcavationDetails }

// What to call a saved excavation wherever its code isn't shown, so that no two look alike.
pub fn title(db: State, details: ExcavationDetails) -> Text {
  if db.excavations.count_by(it => it.name, name_key(details.name)) <= 1 { return details.name }

  "{unicode.trim(details.name)} ({unicode.trim(details.code)})"
}

export query list(_: User, db: State) -> List<ExcavationRow> {
  names = region_names(db)
  db.excavations.all().keys().map(id => row(db, names, id))
}

// Gives each region's name as its first excavation spells it, by the key that all its spellings
// have.
fn region_names(db: State) -> Map<Text, Text> {
  var names = Map<Text, Text>()
  for excavation in db.excavations.all().values() {
    region = excavation.details.region
    key = name_key(region)
    if not names.has(key) { names[key] = unicode.trim(region) }
  }

  names
}

fn row(db: State, names: Map<Text, Text>, id: Str) -> ExcavationRow {
  details = access.excavation(db, id).details
  ExcavationDetails { name, code, region, .. } = details
  box_ids = db.boxes.all_with_key(it => it.excavation, id).keys()
  totals = box_ids.map(box_id => boxes.group_counts(db, box_id).sum())
  ExcavationRow {
    id,
    name,
    title: title(db, details),
    code,
    region: names.get(name_key(region)) else panic("every region has a name"),
    boxes: totals.size,
    examined: totals.count(total => total > 0),
    objects: totals.sum(),
  }
}

export query one(_: User, db: State, id: Text) -> ShownExcavation { shown(db, id) }

fn shown(db: State, id: Str) -> ShownExcavation {
  details = access.excavation(db, id).details
  ShownExcavation { id, title: title(db, details), details }
}

export query regions(_: User, db: State) -> List<Text> {
  var names = region_names(db).values()
  text_order.sort_by(edit names, name => name)
  names
}

export mutation add(user: User, edit db: State, edit tx: Tx, details: ExcavationDetails) -> Text {
  // An import calls this for many rows in one change, and its proofs go by this.
  claim if succeeds {
    only_adds_excavations(old db, db) and every key: Text { adds_no_clash(old db, db, key) }
  }

  access.permit(user, :curate)
  id = tx.new_id()
  check_details(db, details, none)
  db.excavations.insert(id, Excavation { details })
  id
}

export mutation update(
  user: User,
  edit db: State,
  id: Text,
  change: Edit<ExcavationDetails>,
) -> ExcavationDetails {
  access.permit(user, :curate)
  saved = access.excavation(db, id).details
  details = change.over(saved)
  check_details(db, details, saved)
  db.excavations.put(id, Excavation { details })
  details
}

export mutation remove(user: User, edit db: State, seen: Seen<ShownExcavation>) {
  access.permit(user, :curate)
  id = seen.value.id
  seen.check_unchanged(shown(db, id))
  if db.boxes.count_by(it => it.excavation, id) > 0 {
    fail calls.invalid("This excavation still has boxes, so it can't be removed.")
  }

  db.excavations.remove(id)
}

fn check_details(db: State, details: ExcavationDetails, saved: ExcavationDetails?) {
  check_is_not_blank(details.name, saved?.name, "name")
  check_is_not_blank(details.code, saved?.code, "code")
  check_is_not_blank(details.region, saved?.region, "region")

  key = name_key(details.code)
  if saved is some(was) and name_key(was.code) == key { return }
  if db.excavations.all_with_key(it => it.code, key).values().first() is some(holder) {
    fail calls.invalid("{title(db, holder.details)} already has that site code.", field: "code")
  }
}

// ## For proofs

// Whether every saved excavation is as it was, and any other has a site code that was free.
pub spec fn only_adds_excavations(before: State, after: State) -> Bool {
  every id: Text {
    if before.excavations.row(id) is none and after.excavations.row(id) is some(added) {
      before.excavations.rows_with(it => it.code, name_key(added.details.code)).size() == 0
    } else {
      identical(after.excavations.row(id), before.excavations.row(id))
    }
  }
}

// Whether a site code has as many excavations as it had, or had none and now has one.
pub spec fn adds_no_clash(before: State, after: State, key: Text) -> Bool {
  was = before.excavations.rows_with(it => it.code, key).size()
  now = after.excavations.rows_with(it => it.code, key).size()
  now == was or (was == 0 and now <= 1)
}

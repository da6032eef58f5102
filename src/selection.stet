// Picks out the finds that someone wants charted.
import server/http
import ../share/catalog { ExcavationDetails }
import ../share/finds { Material }
import ../share/spelling { name_key }
import ../share/years { usual_tight_years }
import ./boxes { full_name }
import ./excavations { title }
import ./spread { Bar, Evidence, parts_per_object }
import ./state { Group, State }

// A filter that's blank, or none, lets everything through.
pub data Selection {
  region: Text = "",
  excavation_id: Text = "",
  material: Material? = none,
  tight_years: Int = usual_tight_years,
}

pub Selection is http.Query

pub data SelectedGroup { id: Text, description: Text, evidence: Evidence }

// A box that has been examined has no `groups` if its finds are all of other materials.
pub data SelectedBox { id: Text, name: Text, is_examined: Bool, groups: List<SelectedGroup> }

// `region_key` is the key of `region`, which is made only once since a caller chooses its length.
fn Selection.includes(self, region_key: Str, id: Str, details: ExcavationDetails) -> Bool {
  (@excavation_id == "" or @excavation_id == id)
    and (@region == "" or region_key == name_key(details.region))
}

pub fn selected_boxes(db: State, wanted: Selection) -> List<SelectedBox> {
  claim are_as_saved(result, db, wanted)

  region_key = name_key(wanted.region)
  excavations = db.excavations.all().to_list()
  var found = List<SelectedBox>()
  for done, (id, excavation) in excavations {
    invariant lists_once(db, all_groups(found), (_, group) => {
      is_wanted(db, wanted, group)
        and excavations[..done].any(row => row.0 == db.boxes.row(group.box_id)?.excavation_id)
    })

    invariant every box in found {
      lists_once(
        db,
        box.groups,
        (_, group) => is_wanted(db, wanted, group) and group.box_id == box.id,
      )
    }

    invariant every box in found {
      excavations[..done].any(row => row.0 == db.boxes.row(box.id)?.excavation_id)
    }

    invariant found.all_distinct(box => box.id)

    if not wanted.includes(region_key, id, excavation.details) { continue }
    found.append(boxes_of(db, id, title(db, excavation.details), wanted.material))
  }

  proof wanted_are_listed_once(db, wanted)
  prove lists_once(db, all_groups(found), (_, group) => is_wanted(db, wanted, group))
  prove is_permutation(all_groups(found), wanted_groups(db, wanted))
  found
}

fn boxes_of(db: State, excavation_id: Str, name: Str, material: Material?) -> List<SelectedBox> {
  claim lists_once(db, all_groups(result), (_, group) => {
    is_made_of(group, material) and db.boxes.row(group.box_id)?.excavation_id == excavation_id
  })

  claim every box in result {
    is_filled(db, box, material) and db.boxes.row(box.id)?.excavation_id == excavation_id
  }

  claim result.all_distinct(box => box.id)

  boxes = db.boxes.all_with_key(it => it.excavation, excavation_id).to_list()
  var found = List<SelectedBox>()
  for done, (id, box) in boxes {
    invariant lists_once(db, all_groups(found), (_, group) => {
      is_made_of(group, material) and boxes[..done].any(row => row.0 == group.box_id)
    })

    found.push(SelectedBox {
      id,
      name: full_name(name, box.label),
      is_examined: db.groups.count_by(it => it.box, id) > 0,
      groups: selected_groups(db, id, material),
    })
  }

  found
}

fn selected_groups(db: State, box_id: Str, material: Material?) -> List<SelectedGroup> {
  claim lists_once(db, result, (_, group) => is_made_of(group, material) and group.box_id == box_id)

  var found = List<SelectedGroup>()
  for row in db.groups.all_with_key(it => it.box, box_id) {
    invariant lists_once(db, found, (id, group) => {
      is_made_of(group, material) and group.box_id == box_id and not _rest.rows_left().has(id)
    })

    group = row.value()
    if material is not none and material != group.finds.material { continue }
    evidence = Evidence { count: group.finds.count, range: group.charted_range() }
    found.push(SelectedGroup { id: row.key(), description: group.finds.description, evidence })
  }

  found
}

// Returns the bars for someone who doesn't need the boxes.
pub fn selected_chart(db: State, wanted: Selection) -> List<Bar> {
  claim result.sum(bar => bar.tight + bar.vague)
    == wanted_evidence(db, wanted).sum(group => group.count * parts_per_object)
  claim every bar in result { bar.adds_up(wanted_evidence(db, wanted), wanted.tight_years) }

  // Otherwise one bar could stand in for another of the same height.
  claim every i in 0..result.size { result[i].period == result[0].period + i }

  evidence = all_evidence(selected_boxes(db, wanted))
  proof spread.order_is_ignored(evidence, wanted_evidence(db, wanted), wanted.tight_years)
  spread.chart(evidence, wanted.tight_years)
}

pub fn all_evidence(boxes: [SelectedBox]) -> List<Evidence> {
  claim identical(result, all_groups(boxes).map(group => group.evidence))

  boxes.flat_map(box => box.groups.map(group => group.evidence))
}

// ## What should be charted
// The code works down from the excavations by their indexes. This goes through every saved group
// instead, and calls none of that code, so that one slip can't change both.

// The boxes hold each saved group that matches the filters, once, and nothing else. Each group is
// in its own box, and no box is there twice.
pub spec fn are_as_saved(boxes: [SelectedBox], db: State, wanted: Selection) -> Bool {
  is_permutation(all_groups(boxes), wanted_groups(db, wanted))
    and boxes.all(box => is_permutation(box.groups, wanted_in_box(db, wanted, box.id)))
    and boxes.all_distinct(box => box.id)
}

pub spec fn wanted_evidence(db: State, wanted: Selection) -> [Evidence] {
  wanted_groups(db, wanted).map(group => group.evidence)
}

pub spec fn wanted_groups(db: State, wanted: Selection) -> [SelectedGroup] {
  db.groups.entries().filter(row => is_wanted(db, wanted, row.1)).map(row => as_saved(row.0, row.1))
}

pub spec fn wanted_in_box(db: State, wanted: Selection, box_id: Str) -> [SelectedGroup] {
  wanted_groups(db, wanted).filter(it => db.groups.row(it.id)?.box_id == box_id)
}

spec fn is_wanted(db: State, wanted: Selection, group: Group) -> Bool {
  box = db.boxes.row(group.box_id) else return false
  region = db.excavations.row(box.excavation_id)?.details.region else return false
  is_made_of(group, wanted.material)
    and (wanted.excavation_id == "" or wanted.excavation_id == box.excavation_id)
    and (wanted.region == "" or name_key(wanted.region) == name_key(region))
}

spec fn is_made_of(group: Group, material: Material?) -> Bool {
  material is none or material == group.finds.material
}

// A group has its saved count, and its accepted dates in place of the first.
spec fn as_saved(id: Text, group: Group) -> SelectedGroup {
  range = if group.accepted is some(second) { second.range } else { group.first.dating.range }
  evidence = Evidence { count: group.finds.count, range }
  SelectedGroup { id, description: group.finds.description, evidence }
}

pub spec fn all_groups(boxes: [SelectedBox]) -> [SelectedGroup] {
  boxes.flat_map(box => box.groups)
}

// Whether a list has each saved group that `belongs`, once and as it's saved, and nothing else.
spec fn lists_once(db: State, listed: [SelectedGroup], belongs: fn(Text, Group) -> Bool) -> Bool {
  every it: SelectedGroup {
    is_due = db.groups.row(it.id) is some(group)
      and belongs(it.id, group)
      and identical(it, as_saved(it.id, group))
    listed.count_of(it) == if is_due { 1 } else { 0 }
  }
}

spec fn is_filled(db: State, box: SelectedBox, material: Material?) -> Bool {
  lists_once(db, box.groups, (_, group) => is_made_of(group, material) and group.box_id == box.id)
}

proof fn wanted_are_listed_once(db: State, wanted: Selection) {
  claim lists_once(db, wanted_groups(db, wanted), (_, group) => is_wanted(db, wanted, group))
  claim every id: Text {
    lists_once(
      db,
      wanted_in_box(db, wanted, id),
      (_, group) => is_wanted(db, wanted, group) and group.box_id == id,
    )
  }
}

pub proof fn each_is_in_its_box(boxes: [SelectedBox], db: State, wanted: Selection) {
  require are_as_saved(boxes, db, wanted)
  claim every group in wanted_groups(db, wanted) {
    any box in boxes {
      db.groups.row(group.id)?.box_id == box.id and box.groups.any(it => identical(it, group))
    }
  }

  permutation_has_same_items(all_groups(boxes), wanted_groups(db, wanted))
  prove every box in boxes {
    every it in box.groups { db.groups.row(it.id)?.box_id == box.id }
  }
}

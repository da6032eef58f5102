// Picks out the finds that someone wants charted.
import unicode
import server/http
import ../share/catalog { ExcavationDetails }
import ../share/finds { Material }
import ../share/years { usual_tight_years }
import ./spread { Evidence }
import ./state { State }

// A filter that's blank, or none, lets everything through.
pub data Selection {
  region: Text = "",
  excavation_id: Text = "",
  material: Material? = none,
  tight_years: Int = usual_tight_years,
}

pub Selection is http.Query

pub data SelectedGroup { id: Text, description: Text, evidence: Evidence }

// A box that has been examined has no `groups` if its finds are all of other materials.
pub data SelectedBox { id: Text, name: Text, is_examined: Bool, groups: List<SelectedGroup> }

fn Selection.includes(self, id: Str, details: ExcavationDetails) -> Bool {
  (@excavation_id == "" or @excavation_id == id)
    and (@region == "" or unicode.name_key(@region) == unicode.name_key(details.region))
}

pub fn selected_boxes(db: State, wanted: Selection) -> List<SelectedBox> {
  var found = List<SelectedBox>()
  for (id, excavation) in db.excavations.all().to_list() {
    if not wanted.includes(id, excavation.details) { continue }
    for (box_id, box) in db.boxes.all_with_key(it => it.excavation, id).to_list() {
      found.push(SelectedBox {
        id: box_id,
        name: "{excavation.details.name}, box {box.label}",
        is_examined: db.groups.count_by(it => it.box, box_id) > 0,
        groups: selected_groups(db, box_id, wanted.material),
      })
    }
  }

  found
}

fn selected_groups(db: State, box_id: Str, material: Material?) -> List<SelectedGroup> {
  var found = List<SelectedGroup>()
  for row in db.groups.all_with_key(it => it.box, box_id) {
    group = row.value()
    if material is not none and material != group.finds.material { continue }
    evidence = Evidence { count: group.finds.count, range: group.charted_range() }
    found.push(SelectedGroup { id: row.key(), description: group.finds.description, evidence })
  }

  found
}

pub fn all_evidence(boxes: [SelectedBox]) -> List<Evidence> {
  boxes.flat_map(box => box.groups.map(group => group.evidence))
}

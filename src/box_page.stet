// A box's groups and their datings, a page at a time.
import server/backend { User }
import ../share/years { DateRange }
import ./groups { ShownGroup }
import ./paging
import ./proposals { ShownProposal }
import ./state { State }

pub data BoxPage {
  groups: List<ShownGroup>,
  offered: List<ShownProposal>,  // These are all the second datings of the page's groups.
  scale: DateRange?,  // This covers every dating in the whole box, and is none if it's empty.
  number: Size,
  page_count: Size,
}

// The groups are in the order that they were reported. If the box has the group with `group_id`,
// this is its page, and otherwise it's page `wanted`.
export query show(user: User, db: State, box_id: Text, wanted: Int, group_id: Text?) -> BoxPage {
  ids = db.groups.all_with_key(it => it.box, box_id).keys()
  its_number = if group_id is some(id) { paging.number_with(ids, id) } else { none }
  page = paging.page_of(ids, its_number else wanted)
  offered_ids = page.ids.flat_map(id => db.proposals.all_with_key(it => it.group, id).keys())
  BoxPage {
    groups: page.ids.map(id => groups.shown(db, user, id)),
    offered: offered_ids.map(id => proposals.shown(db, user, id)),
    scale: scale_of(db, box_id),
    number: page.number,
    page_count: page.count,
  }
}

fn scale_of(db: State, box_id: Str) -> DateRange? {
  var ranges = List<DateRange>()
  for row in db.groups.all_with_key(it => it.box, box_id) {
    ranges.push(row.value().first.dating.range)
    for second in db.proposals.all_with_key(it => it.group, row.key()) {
      ranges.push(second.value().offered.dating.range)
    }
  }

  ranges.first()?.widened_to(ranges)
}

// A box's groups and their datings, a page at a time.
import server/backend { User }
import ../share/years { DateRange }
import ./groups { ShownGroup }
import ./paging
import ./proposals { ShownProposal }
import ./state { State }

pub data BoxPage {
  groups: List<ShownGroup>,
  offered: List<ShownProposal>,  // These are all the second datings of the page's groups.
  scale: DateRange?,  // This covers every dating in the whole box, and is none if it's empty.
  number: Size,
  page_count: Size,
}

// The groups are in the order that they were reported.
export query show(user: User, db: State, box_id: Text, wanted: Int) -> BoxPage {
  page = paging.page_of(db.groups.all_with_key(it => it.box, box_id).keys(), wanted)
  offered_ids = page.ids.flat_map(id => db.proposals.all_with_key(it => it.group, id).keys())
  BoxPage {
    groups: page.ids.map(id => groups.shown(db, user, id)),
    offered: offered_ids.map(id => proposals.shown(db, user, id)),
    scale: scale_of(db, box_id),
    number: page.number,
    page_count: page.count,
  }
}

fn scale_of(db: State, box_id: Str) -> DateRange? {
  var ranges = List<DateRange>()
  for row in db.groups.all_with_key(it => it.box, box_id) {
    ranges.push(row.value().first.dating.range)
    for second in db.proposals.all_with_key(it => it.group, row.key()) {
      ranges.push(second.value().offered.dating.range)
    }
  }

  ranges.first()?.widened_to(ranges)
}

// A box's groups and their datings, a page at a time.
import server/backend { User }
import ../share/years { DateRange }
import ./groups { ShownGroup }
import ./paging
import ./proposals { ShownProposal }
import ./state { State }

pub data BoxPage {
  groups: List<ShownGroup>,
  offered: List<ShownProposal>,  // These are all the second datings of the page's groups.
  scale: DateRange?,  // This covers every dating in the whole box, and is none if it's empty.
  number: Size,
  page_count: Size,
}

// The groups are in the order that they were reported. If the box has the group with `group_id`,
// this is its page, and otherwise it's page `wanted`.
export query show(user: User, db: State, box_id: Text, wanted: Int, group_id: Text?) -> BoxPage {
  // Each of the box's groups is once on its own page and on no other, and no other group is on any.
  claim if succeeds {
    every id: Text {
      result.times_shown(id)
        == if is_in_box(db, id, box_id) and own_page(db, box_id, id) == result.number {
          1
        } else {
          0
        }
    }
  }

  // That page is one of those that are offered, and asking for it or for the group opens it.
  claim if succeeds {
    every id: Text {
      if is_in_box(db, id, box_id) { 1 <= own_page(db, box_id, id) <= result.page_count }
    }
  }

  claim if succeeds {
    if group_id is some(id) and is_in_box(db, id, box_id) {
      result.number == own_page(db, box_id, id)
    } else {
      result.number == max(1, min(wanted, result.page_count))
    }
  }

  // Only an empty box has an empty page, so the count of pages isn't too high.
  claim if succeeds {
    1 <= result.groups.size <= 50 or (result.groups.is_empty() and result.page_count == 1)
  }

  ids = ids_in(db, box_id)
  its_number = if group_id is some(id) { paging.number_with(ids, id) } else { none }
  page = paging.page_of(ids, its_number else wanted)
  shown = page.ids.map(id => groups.shown(db, user, id))
  prove shown.map(it => it.summary.id) == page.ids
  offered_ids = page.ids.flat_map(id => db.proposals.all_with_key(it => it.group, id).keys())
  BoxPage {
    groups: shown,
    offered: offered_ids.map(id => proposals.shown(db, user, id)),
    scale: scale_of(db, box_id),
    number: page.number,
    page_count: page.page_count,
  }
}

fn ids_in(db: State, box_id: Str) -> List<Text> {
  claim every id: Text {
    result.count_of(id) == if is_in_box(db, id, box_id) { 1 } else { 0 }
  }

  db.groups.all_with_key(it => it.box, box_id).keys()
}

fn scale_of(db: State, box_id: Str) -> DateRange? {
  var ranges = List<DateRange>()
  for row in db.groups.all_with_key(it => it.box, box_id) {
    ranges.push(row.value().first.dating.range)
    for second in db.proposals.all_with_key(it => it.group, row.key()) {
      ranges.push(second.value().offered.dating.range)
    }
  }

  ranges.first()?.widened_to(ranges)
}

// ## For proofs

spec fn is_in_box(db: State, id: Str, box_id: Str) -> Bool { db.groups.row(id)?.box_id == box_id }

// This goes by the saved data alone, and not by which page was asked for.
spec fn own_page(db: State, box_id: Str, id: Str) -> Int {
  (ids_in(db, box_id).find(id) else 0) / 50 + 1
}

spec fn BoxPage.times_shown(self, id: Str) -> Int { @groups.count(it => it.summary.id == id) }

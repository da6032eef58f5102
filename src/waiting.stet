// The second datings that are waiting for a curator, a page at a time.
import server/backend { User }
import ./proposals { ShownProposal }
import ./state { State }

const page_size = 50

// Pages are numbered from 1, and there's always one, even if it's empty.
pub data WaitingPage { datings: List<ShownProposal>, number: Size, page_count: Size }

// The oldest come first. Decisions shorten the list, so a page past its end gives the last.
export query page(user: User, db: State, wanted: Int) -> WaitingPage {
  ids = db.proposals.all_by(it => it.waiting).keys()
  page_count = max(1, ids.size.ceil_div(page_size))
  number = wanted.clamp(1, page_count)
  on_page = ids[(number - 1) * page_size..min(number * page_size, ids.size)]
  WaitingPage { datings: on_page.map(id => proposals.shown(db, user, id)), number, page_count }
}

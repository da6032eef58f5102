// The second datings that are waiting for a curator: whose they are, and a page of them at a time.
import server/backend { User }
import ../share/spelling { name_key }
import ./access
import ./account
import ./paging
import ./proposals { ShownProposal }
import ./state { State }

pub data WaitingPage { datings: List<ShownProposal>, number: Size, page_count: Size }

// `title` is their name, with a number if another author has it too.
pub data Author { key id: Text, title: Text, datings: Int, may_decide: Bool }

// The oldest come first.
export query page(user: User, db: State, author_id: Text?, wanted: Int) -> WaitingPage {
  ids = match author_id {
    some(id) => ids_by(db, id)
    none => db.proposals.all_by(it => it.waiting).keys()
  }

  paging.Page { ids: on_page, number, page_count } = paging.page_of(ids, wanted)
  WaitingPage { datings: on_page.map(id => proposals.shown(db, user, id)), number, page_count }
}

// Lists one author's, oldest first.
pub fn ids_by(db: State, author_id: Str) -> List<Text> {
  claim every id: Text { result.has(id) == is_waiting_by(db, id, author_id) }

  ids = db.proposals.all_by(it => it.waiting).keys()
  ids.filter(id => db.proposals.get(id)?.offered.author_id == author_id)
}

pub spec fn is_waiting_by(db: State, id: Str, author_id: Str) -> Bool {
  db.proposals.row(id) is some(saved)
    and saved.decision is none
    and saved.offered.author_id == author_id
}

// This goes by the datings, so it doesn't matter what has become of an author's account.
export query authors(user: User, db: State) -> List<Author> {
  var counts = Map<Text, Int>()
  for row in db.proposals.all_by(it => it.waiting) {
    counts.get_or_insert(row.value().offered.author_id, 0) += 1
  }

  // Only curators may see an email address, so namesakes are numbered in the order of their ids.
  var by_name = Map<Text, List<Text>>()
  for id in counts.keys().sorted() {
    by_name.get_or_insert(name_key(account.name_of(db, id)), []).push(id)
  }

  var listed = List<Author>()
  for _, ids in by_name {
    for at, id in ids {
      name = account.name_of(db, id)
      title = if ids.size == 1 { name } else { "{name} #{at + 1}" }
      may_decide = access.batch_refusal(user, id) is none
      listed.push(Author { id, title, datings: counts[id], may_decide })
    }
  }

  listed
}

// A table's search goes word by word, but counts unseen characters, and misses some spaces. So each
// table leaves unseen characters out of its rows' names, and passes its query through here.
import unicode
import extra/data_table { Query }
import ../../share/spelling { without_unseen }

// This goes back into the search box, so it keeps a space that has just been typed.
pub fn with_plain_search(query: Query) -> Query {
  search = unicode.split_where(without_unseen(query.search), c => c.is_space()).join(" ")
  Query { ..query, search }
}

expect with_plain_search(Query { search: "Ea\u{ad}st\u{2003}Kent " }).search == "East Kent "

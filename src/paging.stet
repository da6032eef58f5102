// Cuts a long list of ids into pages.

const page_size = 50

// Pages are numbered from 1, and there's always one, even if it's empty.
pub data Page { ids: List<Text>, number: Size, count: Size }

// The list may have shrunk since `wanted` was chosen, so a page past its end gives the last.
pub fn page_of(ids: [Text], wanted: Int) -> Page {
  count = max(1, ids.size.ceil_div(page_size))
  number = wanted.clamp(1, count)
  Page { ids: ids[(number - 1) * page_size..min(number * page_size, ids.size)], number, count }
}

// Returns the number of the page that has this id, or none if it isn't in the list.
pub fn number_with(ids: [Text], id: Str) -> Int? { (try ids.find(id)) / page_size + 1 }

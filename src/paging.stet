// Cuts a long list of ids into pages.

const page_size = 50

// Pages are numbered from 1, and there's always one, even if it's empty.
pub data Page { ids: List<Text>, number: Size, page_count: Size }

// The list may have shrunk since `wanted` was chosen, so a page past its end gives the last.
pub fn page_of(ids: [Text], wanted: Int) -> Page {
  claim 1 <= result.number <= result.page_count

  // An id that's listed once is once on the page for its place in the list, and on no other.
  claim every id: Text {
    if ids.count_of(id) <= 1 {
      result.ids.count_of(id)
        == if ids.find(id) is some(at) and at / 50 + 1 == result.number { 1 } else { 0 }
    }
  }

  page_count = max(1, ids.size.ceil_div(page_size))
  number = wanted.clamp(1, page_count)
  Page { ids: ids[(number - 1) * page_size..min(number * page_size, ids.size)], number, page_count }
}

// Returns the number of the page that has this id, or none if it isn't in the list.
pub fn number_with(ids: [Text], id: Str) -> Int? { (try ids.find(id)) / page_size + 1 }

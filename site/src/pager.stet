// The buttons under a list that the server sends a page at a time, as src/paging.stet cuts it.
import extra/data_table/pagination { Pagination }

// `on.turn` is given the number of the page that's wanted.
pub view Pager(number: Size, page_count: Size, label: Str, on.turn: Int) {
  if page_count > 1 {
    <Pagination
      page={number}
      page_count={page_count}
      label={label}
      on.change={
        on.turn(value)
        Window.scroll("html", 0, 0)
      }
    />
  }
}

// Reads and fills in the parts of the screens that several files' scenes use.
import test_tabs { BrowserTab, css }
import server/scenarios { TestClient }

// Returns each row of the screen's table, with " | " between its cells.
pub fn table_rows(tab: BrowserTab) -> List<Text> {
  List.filled_by(tab.count(css("tbody tr")), i => {
    tab.texts(css("tbody tr:nth-child({i + 1}) > *")).join(" | ")
  })
}

// Returns the descriptions of the groups on a box's screen or on Waiting.
pub fn titles(tab: BrowserTab) -> List<Text> { tab.texts(css(".group h2")) }

// Returns the authors that Waiting can be narrowed to.
pub fn author_choices(tab: BrowserTab) -> List<Text> { tab.texts(css("select option")) }

// Fills in the form that reports a group, and leaves "Add to the box" to be pressed.
pub fn fill_report(tab: BrowserTab, description: Str, count: Str, earliest: Str, latest: Str) {
  tab.type("Description", description)
  tab.type("Count", count)
  tab.type("Earliest date", earliest)
  tab.type("Latest date", latest)
}

pub fn open_import(client: TestClient, link: Str) -> BrowserTab {
  tab = client.open_tab("/boxes")
  tab.click(link)
  tab
}

pub fn paste_cells(tab: BrowserTab, cells: Str) {
  tab.type("Or paste the cells, with their headings", cells)
  tab.click("Preview")
}

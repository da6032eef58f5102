// A box's groups, a page at a time.
import test_tabs { css }
import server/scenarios
import ./groups { Archive }
import ./main { play }
import ./waiting { archive_with_lots, titles }

with scenarios, test_tabs

fn lot_names(from: Int, count: Size) -> List<Text> { List.filled_by(count, i => "Lot {from + i}") }

test "a box shows 50 groups at a time, and its address keeps the page" {
  set_time_limit(2m)
  play(() => {
    Archive { curator, box, .. } = archive_with_lots(101)
    tab = curator.open_tab("/boxes/{box}")
    expect tab.count(css(".group")) == 50
    expect titles(tab) == lot_names(0, 50)
    tab.click("Next page")
    tab.reload()
    expect titles(tab) == lot_names(50, 50) and tab.address() == "/boxes/{box}?page=2"
    tab.visit("/boxes/{box}?page=999")
    expect titles(tab) == ["Lot 100"]
  })
}

// A box's groups, a page at a time.
import test_tabs { css }
import server/scenarios
import server/scenarios { TestClient }
import ../share/years { between }
import ./batch { decide_all }
import ./boxes { add_box }
import ./find_import { import_finds }
import ./groups { Archive, jars }
import ./main { play }
import ./people { id_of, invited }
import ./waiting { archive_with_lots, lots, offer, titles }

with scenarios, test_tabs

fn all_pages(client: TestClient, box: Str) -> List<BoxPage> {
  var pages: List<BoxPage> = [client.send(Server.box_page.show(box, 1))]
  for number in 2..=pages[0].page_count {
    pages.push(client.send(Server.box_page.show(box, number)))
  }

  pages
}

pub fn groups_in(client: TestClient, box: Str) -> List<ShownGroup> {
  all_pages(client, box).flat_map(page => page.groups)
}

pub fn offered_in(client: TestClient, box: Str) -> List<ShownProposal> {
  all_pages(client, box).flat_map(page => page.offered)
}

fn lot_names(from: Int, count: Size) -> List<Text> { List.filled_by(count, i => "Lot {from + i}") }

test "a box shows 50 groups at a time, and its address keeps the page" {
  set_time_limit(2m)
  play(() => {
    Archive { curator, box, .. } = archive_with_lots(101)
    tab = curator.open_tab("/boxes/{box}")
    expect tab.count(css(".group")) == 50
    expect titles(tab) == lot_names(0, 50)
    tab.click("Next page")
    tab.reload()
    expect titles(tab) == lot_names(50, 50) and tab.address() == "/boxes/{box}?page=2"
    tab.visit("/boxes/{box}?page=999")
    expect titles(tab) == ["Lot 100"]
  })
}

test "each group is on one page, in order and with all of its datings, and no other box's is" {
  set_time_limit(2m)
  play(() => {
    (count, sizes) =
      each((0, "0"), (1, "1"), (50, "50"), (51, "50 1"), (100, "50 50"), (101, "50 50 1"))
    Archive { curator, ann, bo, dig, box } = archive_with_lots(count)
    _ = ann.send(Server.groups.add(add_box(curator, dig, "2"), jars))
    if count > 0 {
      _ = decide_all(curator, id_of(curator, "bo"), each(true, false))
    }

    import_finds(bo, lots(List.filled_by(count, n => Int(n)), "101,150"))

    pages = all_pages(ann, box)
    expect pages.map(it => "{it.groups.size}").join(" ") == sizes
    expect groups_in(ann, box).map(it => Text(it.summary.finds.description)) == lot_names(0, count)
    for page in pages {
      expect page.offered.map(it => (it.question.group.id, it.offered.dating.range))
        == page.groups.flat_map(it => [
          (it.summary.id, between(51, 100)),
          (it.summary.id, between(101, 150)),
        ])
    }

    expect ann.send(Server.box_page.show(box, Int.min_value())) == pages[0]
    expect ann.send(Server.box_page.show(box, Int.max_value())) == pages[pages.size - 1]
  })
}

test "a box steps back when its last page is emptied, and has no pages to turn with 50 groups" {
  set_time_limit(2m)
  play(() => {
    Archive { curator, box, .. } = archive_with_lots(51)
    tab = curator.open_tab("/boxes/{box}?page=2")
    expect tab.is_visible("Previous page")
    tab.click("Remove Lot 50")
    tab.click("Remove")
    expect titles(tab) == lot_names(0, 50) and tab.count(css("main nav")) == 0
    expect not tab.is_visible("Remove box")
  })
}

test "every page of a box is drawn to the scale of all its datings" {
  set_time_limit(2m)
  play(() => {
    Archive { ann, box, .. } = archive_with_lots(51)
    di = invited("di", :specialist).0
    _ = (offer(di, box, "Lot 0", -100, 1), offer(di, box, "Lot 50", 1, 300))
    tab = ann.open_tab("/boxes/{box}?page={each(1, 2)}")
    expect Set.of(tab.texts(css(".scale > *"))).into_list() == ["100 BC", "AD 300"]
  })
}

test "a note that's being written isn't lost without a word when the page is turned" {
  set_time_limit(2m)
  play(() => {
    Archive { curator, box, .. } = archive_with_lots(51)
    tab = curator.open_tab("/boxes/{box}?page=2")
    tab.type("Note on bo's dating of Lot 50", "I've seen the stamp.")
    tab.click("Previous page")
    expect titles(tab) == lot_names(0, 50) and tab.screen().contains("I've seen the stamp.")
  })
}

// A box's groups, a page at a time.
import calls { Seen }
import test_tabs { css, in_row }
import server/scenarios
import server/scenarios { becomes_true, wait }
import ../share/years { between }
import ./main { play }
import ./support/archives { Archive, archive_with_lots }
import ./support/backlog { backlog }
import ./support/imports { import_finds, lots }
import ./support/records { add_box, all_pages, decide_all, groups_in, jars, offer }
import ./support/screens { fill_report, titles }

with scenarios, test_tabs

fn lot_names(from: Int, count: Size) -> List<Text> { List.filled_by(count, i => "Lot {from + i}") }

test "a box shows 50 groups at a time, and its address keeps the page" {
  set_time_limit(2m)
  play(() => {
    Archive { curator, box, .. } = archive_with_lots(101)
    tab = curator.open_tab("/boxes/{box}")
    expect tab.count(css(".group")) == 50
    expect titles(tab) == lot_names(0, 50)
    tab.click("Next page")
    tab.reload()
    expect titles(tab) == lot_names(50, 50) and tab.address() == "/boxes/{box}?page=2"
    tab.visit("/boxes/{box}?page=999")
    expect titles(tab) == ["Lot 100"]
  })
}

test "an address whose page is 0, or isn't a number, shows the first, as it does on Waiting" {
  set_time_limit(2m)
  play(() => {
    (world, numbers) = (backlog(), List.filled_by(48, n => Int(n)))
    import_finds(world.ann, lots(numbers, "1,200"))
    import_finds(world.bo, lots(numbers, "51,100"))
    for page in ["0", "abc"] {
      expect titles(world.curator.open_tab("/boxes/{world.box}?page={page}"))
        == ["Grey ware", "Samian", "Denarii"] + lot_names(0, 47)
      expect titles(world.curator.open_tab("/datings?page={page}"))
        == ["Grey ware", "Samian", "Grey ware"] + lot_names(0, 47)
    }
  })
}

test "each group is on one page, in order and with all of its datings, and no other box's is" {
  set_time_limit(2m)
  play(() => {
    (count, sizes) =
      each((0, "0"), (1, "1"), (50, "50"), (51, "50 1"), (100, "50 50"), (101, "50 50 1"))
    Archive { curator, ann, bo, bo_id, dig, box, .. } = archive_with_lots(count)
    _ = ann.send(Server.groups.add(add_box(curator, dig, "2"), jars))
    if count > 0 { _ = decide_all(curator, bo_id, each(true, false)) }

    import_finds(bo, lots(List.filled_by(count, n => Int(n)), "101,150"))

    pages = all_pages(ann, box)
    expect pages.map(it => "{it.groups.size}").join(" ") == sizes
    expect groups_in(ann, box).map(it => Text(it.summary.finds.description)) == lot_names(0, count)
    for page in pages {
      expect page.offered.map(it => (it.question.group.id, it.offered.dating.range))
        == page.groups.flat_map(it => [
          (it.summary.id, between(51, 100)),
          (it.summary.id, between(101, 150)),
        ])
    }

    for page in pages {
      for group in page.groups {
        expect ann.send(Server.box_page.show(box, 2, group.summary.id)).number == page.number
      }
    }

    expect ann.send(Server.box_page.show(box, Int.min_value(), none)) == pages[0]
    expect ann.send(Server.box_page.show(box, Int.max_value(), none)) == pages[pages.size - 1]
  })
}

test "a box steps back when its last page is emptied, and has no pages to turn with 50 groups" {
  set_time_limit(2m)
  play(() => {
    Archive { curator, box, .. } = archive_with_lots(51)
    tab = curator.open_tab("/boxes/{box}?page=2")
    expect tab.is_visible("Previous page")
    tab.click("Remove Lot 50")
    tab.click("Remove")
    expect titles(tab) == lot_names(0, 50) and tab.count(css("main nav")) == 0
    expect not tab.is_visible("Remove box")
  })
}

test "every page of a box is drawn to the scale of all its datings" {
  set_time_limit(2m)
  play(() => {
    Archive { ann, di, box, .. } = archive_with_lots(51)
    _ = (offer(di, box, "Lot 0", -100, 1), offer(di, box, "Lot 50", 1, 300))
    tab = ann.open_tab("/boxes/{box}?page={each(1, 2)}")
    expect Set.of(tab.texts(css(".scale > *"))).into_list() == ["100 BC", "AD 300"]
  })
}

test "a note that's being written isn't lost without a word when the page is turned" {
  set_time_limit(2m)
  play(() => {
    Archive { curator, box, .. } = archive_with_lots(51)
    tab = curator.open_tab("/boxes/{box}?page=2")
    tab.type("Note on bo's dating of Lot 50", "I've seen the stamp.")
    tab.click("Previous page")
    expect titles(tab) == lot_names(0, 50) and tab.screen().contains("I've seen the stamp.")
  })
}

test "a dating's link opens the page that has its group, which stays when the group is removed" {
  set_time_limit(2m)
  play(() => {
    Archive { curator, bo_id, box, .. } = archive_with_lots(101)
    is_decided = each(false, true)
    if is_decided { _ = decide_all(curator, bo_id, true) }
    tab = curator.open_tab("/datings?show={if is_decided { "decided" } else { "waiting" }}")
    if is_decided { tab.type(css("input[type=search]"), "Lot 75") }
    wait(2s)
    tab.click(if is_decided { "Lot 75" } else { in_row("Lot 75", "Mill Lane, box 1") })
    expect titles(tab) == lot_names(50, 50) and tab.address() == "/boxes/{box}?page=2"

    tab.click("Remove Lot 75")
    tab.click("Remove")
    expect titles(tab) == lot_names(50, 25) + lot_names(76, 25)
    tab.back()
    expect tab.title() == "Second datings"
  })
}

test "an old link finds its group wherever it has moved to, or opens the box if it has gone" {
  set_time_limit(2m)
  play(() => {
    Archive { curator, box, .. } = archive_with_lots(52)
    listed = groups_in(curator, box)
    curator.send(Server.groups.remove(Seen.of(listed[0].record)))
    (linked, first) = each((0, "Lot 1"), (50, "Lot 1"), (51, "Lot 51"))
    tab = curator.open_tab("/boxes/{box}?group={listed[linked].summary.id}")
    expect titles(tab)[0] == first
  })
}

test "reporting a group shows the page that has it, and the form is ready for the next" {
  set_time_limit(2m)
  play(() => {
    Archive { ann, box, .. } = archive_with_lots(99)
    tab = ann.open_tab("/boxes/{box}")
    if each(false, true) { tab.set_network(:lost_reply(1)) }
    fill_report(tab, "Nails", "5", "1", "50")
    tab.click("Add to the box")
    expect becomes_true(1m, () => titles(tab) == lot_names(50, 49) + ["Nails"])
    expect tab.address() == "/boxes/{box}?page=2"
    expect tab.value("Description") == "" and tab.is_focused("Description")

    wait(1s)
    fill_report(tab, "Pins", "5", "1", "50")
    tab.click("Add to the box")
    expect titles(tab) == ["Pins"] and tab.address() == "/boxes/{box}?page=3"
    wait(1s)
    tab.click("Previous page")
    expect titles(tab)[0] == "Lot 50"
  })
}

// test/large_box.py times these calls on the built server.
test "a box of 10,003 groups has 201 pages, on which they can be corrected and reported" {
  set_time_limit(5m)
  play(() => {
    (world, numbers) = (backlog(), List.filled_by(10_000, n => n + 1))
    import_finds(world.ann, lots(numbers, "1,200"))
    import_finds(world.bo, lots(numbers, "51,100"))
    tab = world.curator.open_tab("/boxes/{world.box}")
    expect titles(tab) == ["Grey ware", "Samian", "Denarii"] + lot_names(1, 47)
    tab.click("Page 201")
    expect titles(tab) == lot_names(9_998, 3) and tab.is_disabled("Next page")
    tab.visit("/boxes/{world.box}?page=999")
    expect titles(tab) == lot_names(9_998, 3)

    tab.visit("/datings?page=2")
    tab.click(in_row("Lot 48", "Mill Lane, box 1"))
    expect titles(tab) == lot_names(48, 50)
    tab.click("Correct Lot 48")
    tab.type("Count", "4")
    tab.click("Save")
    for _ in 0..2 {
      expect titles(tab) == lot_names(48, 50) and tab.address() == "/boxes/{world.box}?page=2"
      expect tab.texts(css(".group hgroup p"))[0] == "4 objects · Pottery · corrected by cy"
      tab.reload()
    }

    tab.visit("/")
    expect tab.has_text(css(".headlines"), "30,551")

    bench = world.ann.open_tab("/boxes/{world.box}")
    fill_report(bench, "Nails", "5", "1", "50")
    bench.click("Add to the box")
    expect titles(bench) == lot_names(9_998, 3) + ["Nails"]
    expect bench.address() == "/boxes/{world.box}?page=201"
  })
}

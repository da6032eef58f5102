import test_tabs { css }
import server/scenarios { wait }
import ./main { play }
import ./people
import ./support/archives { Archive, archive_with_lots }
import ./support/backlog { backlog }
import ./support/imports { import_finds, lots }
import ./support/records { offer }
import ./support/screens { author_choices, titles }
import ./support/users { id_of, invited }

with scenarios, test_tabs

fn counting_down(from: Int, count: Size) -> List<Text> {
  List.filled_by(count, i => "Lot {from - i}")
}

test "a page has 50 datings, and one past either end is the nearest" {
  play(() => {
    (count, page_count, on_last) = each((0, 1, 0), (50, 1, 50), (51, 2, 1), (100, 2, 50))
    ann = archive_with_lots(count).ann
    last = ann.send(Server.waiting.page(none, Int.max_value()))
    expect (last.number, last.page_count, last.datings.size) == (page_count, page_count, on_last)
    first = ann.send(Server.waiting.page(none, -1))
    expect (first.number, first.datings.size) == (1, min(count, 50))
  })
}

test "Waiting shows the oldest first, and steps back when its last page is decided" {
  set_time_limit(2m)
  play(() => {
    tab = archive_with_lots(101).curator.open_tab("/datings")
    expect titles(tab) == counting_down(100, 50)
    tab.click("Next page")
    tab.reload()
    expect titles(tab) == counting_down(50, 50)
    tab.click("Next page")
    expect titles(tab) == ["Lot 0"]
    wait(1s)
    tab.click("Accept bo's dating of Lot 0")
    expect titles(tab) == counting_down(50, 50) and tab.is_disabled("Next page")
  })
}

test "a curator's note is still there after a look at another page or author" {
  set_time_limit(2m)
  play(() => {
    Archive { curator, bo, di, .. } = archive_with_lots(51)
    tab = curator.open_tab("/datings")
    tab.type("Note on bo's dating of Lot 50", "I've seen the stamp.")
    tab.click("Next page")
    expect titles(tab) == ["Lot 0"]
    wait(1s)
    tab.click("Previous page")
    import_finds(di, lots([7], "101,150"))
    wait(15s)
    tab.type("Author", "di (1)")
    expect titles(tab) == ["Lot 7"]
    tab.type("Author", "bo (51)")
    wait(1s)
    tab.click("Accept bo's dating of Lot 50")
    expect bo.send(Server.proposals.decided())[0].decision?.note == "I've seen the stamp."
  })
}

test "a note goes back in its field after a reload or another screen" {
  set_time_limit(2m)
  play(() => {
    tab = archive_with_lots(2).curator.open_tab("/datings")
    tab.type("Note on bo's dating of Lot 1", "I've seen the stamp.")
    wait(2s)
    if each(true, false) {
      tab.reload()
    } else {
      tab.click(css("nav a", text: "Excavations"))
      tab.back()
    }

    wait(2s)
    expect tab.value("Note on bo's dating of Lot 1") == "I've seen the stamp."
  })
}

test "anyone can narrow Waiting to one author, whatever has become of that author" {
  set_time_limit(2m)
  play(() => {
    Archive { curator, ann, bo_id, .. } = backlog()
    viewer = each(copy curator, ann, invited("rae", :reader).0)
    match each("specialist", "disabled", "reader") {
      "disabled" => curator.send(Server.people.set_disabled(bo_id, true))
      "reader" => curator.send(Server.people.set_role(bo_id, :reader))
      else => {}
    }

    tab = viewer.open_tab("/datings")
    expect author_choices(tab) == ["Everyone (3)", "bo (2)", "di (1)"]
    tab.type("Author", "bo (2)")
    expect titles(tab) == ["Grey ware", "Samian"]
    tab.type("Author", "di (1)")
    tab.reload()
    expect titles(tab) == ["Grey ware"] and tab.screen().contains("AD 101–150")
    tab.type("Author", "Everyone (3)")
    expect titles(tab) == ["Grey ware", "Samian", "Grey ware"]
  })
}

test "two authors who share a name are listed apart" {
  play(() => {
    Archive { ann, box, .. } = backlog()
    spelling = each("bo", "B\u{ad}O")
    (namesake, _) = invited("other-bo", :specialist, shown_as: spelling)
    _ = offer(namesake, box, "Denarii", 1, 25)
    tab = ann.open_tab("/datings")
    expect author_choices(tab) == ["Everyone (4)", "bo #1 (2)", "{spelling} #2 (1)", "di (1)"]
    tab.type("Author", "{spelling} #2 (1)")
    expect titles(tab) == ["Denarii"]
  })
}

test "one author's datings have pages of their own, which start from the first" {
  set_time_limit(2m)
  play(() => {
    Archive { ann, di, .. } = archive_with_lots(60)
    import_finds(di, lots(List.filled_by(51, n => Int(n)), "101,150"))
    tab = ann.open_tab("/datings?page=2")
    tab.type("Author", "di (51)")
    expect titles(tab) == counting_down(49, 50).reversed()
    wait(1s)
    tab.click("Next page")
    expect titles(tab) == ["Lot 50"]
  })
}

test "a link to an author who has nothing waiting says so, and shows nobody else's" {
  play(() => {
    Archive { curator, ann, .. } = backlog()
    tab = ann.open_tab("/datings?author={each(id_of(curator, "ann"), "nobody")}")
    expect titles(tab).is_empty() and tab.is_visible("That author has nothing waiting.")
    expect author_choices(tab)
      == ["Everyone (3)", "bo (2)", "di (1)", "Someone who has none waiting"]
  })
}

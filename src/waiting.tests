import test_tabs { BrowserTab, css }
import server/scenarios { wait }
import ./find_import { import_finds, sheet_of }
import ./groups { Archive }
import ./main { play }
import ./preview { mill_lane }

with scenarios, test_tabs

// A sheet with a group of 3 objects for each number.
pub fn lots(numbers: [Int], dates: Str) -> Text {
  sheet_of(numbers.map(n => "ML98,1,Lot {n},Pottery,3,{dates},Rim forms"))
}

// Ann has reported the lots below `count`, and Bo has redated them all, from the highest down.
fn archive_with_lots(count: Size) -> Archive {
  (archive, numbers) = (mill_lane(), List.filled_by(count, n => Int(n)))
  import_finds(archive.ann, lots(numbers, "1,200"))
  import_finds(archive.bo, lots(numbers.reversed(), "51,100"))
  archive
}

fn titles(tab: BrowserTab) -> List<Text> { tab.texts(css(".group h2")) }

fn counting_down(from: Int, count: Size) -> List<Text> {
  List.filled_by(count, i => "Lot {from - i}")
}

test "a page has 50 datings, and one past either end is the nearest" {
  play(() => {
    (count, page_count, on_last) = each((0, 1, 0), (50, 1, 50), (51, 2, 1), (100, 2, 50))
    ann = archive_with_lots(count).ann
    last = ann.send(Server.waiting.page(Int.max_value()))
    expect (last.number, last.page_count, last.datings.size) == (page_count, page_count, on_last)
    first = ann.send(Server.waiting.page(-1))
    expect (first.number, first.datings.size) == (1, min(count, 50))
  })
}

test "Waiting shows the oldest first, and steps back when its last page is decided" {
  set_time_limit(2m)
  play(() => {
    tab = archive_with_lots(101).curator.open_tab("/datings")
    expect titles(tab) == counting_down(100, 50)
    tab.click("Next page")
    tab.reload()
    expect titles(tab) == counting_down(50, 50)
    tab.click("Next page")
    expect titles(tab) == ["Lot 0"]
    wait(1s)
    tab.click("Accept bo's dating of Lot 0")
    expect titles(tab) == counting_down(50, 50) and tab.is_disabled("Next page")
  })
}

test "a curator's note is still there after a look at another page" {
  set_time_limit(2m)
  play(() => {
    Archive { curator, bo, .. } = archive_with_lots(51)
    tab = curator.open_tab("/datings")
    tab.type("Note on bo's dating of Lot 50", "I've seen the stamp.")
    tab.click("Next page")
    expect titles(tab) == ["Lot 0"]
    wait(1s)
    tab.click("Previous page")
    wait(1s)
    tab.click("Accept bo's dating of Lot 50")
    expect bo.send(Server.proposals.decided())[0].decision?.note == "I've seen the stamp."
  })
}

test "a note goes back in its field after a reload or another screen" {
  set_time_limit(2m)
  play(() => {
    tab = archive_with_lots(2).curator.open_tab("/datings")
    tab.type("Note on bo's dating of Lot 1", "I've seen the stamp.")
    wait(2s)
    if each(true, false) {
      tab.reload()
    } else {
      tab.click(css("nav a", text: "Excavations"))
      tab.back()
    }

    wait(2s)
    expect tab.value("Note on bo's dating of Lot 1") == "I've seen the stamp."
  })
}

// Scenes in which someone searches a table.
import test_tabs { BrowserTab, css }
import server/scenarios { wait }
import ./groups
import ./main { play }
import ./support/backlog { backlog }
import ./support/imports { import_boxes }
import ./support/records { add_box, add_excavation, decide_oldest, report }
import ./support/screens { table_rows }
import ./support/users { invited }

with scenarios, test_tabs

// Returns the links of the rows that are found.
fn search(tab: BrowserTab, words: Str) -> List<Text> {
  tab.type(css("input[type=search]"), words)
  wait(2s)
  tab.texts(css("tbody a"))
}

test "a box is found by its name, on Boxes and on its excavation's screen" {
  set_time_limit(2m)
  play(() => {
    world = backlog()
    _ = add_box(world.curator, world.dig, "2")
    tab = world.curator.open_tab("/boxes")
    for words in ["Box 2", "box 2", "2", "Mill Lane, box 2", "Mill Lane box 2", "mixed finds"] {
      expect search(tab, words) == ["Box 2"]
    }

    expect search(tab, "Box 7").is_empty()

    // This screen's rows don't name the excavation, so its name doesn't find them all.
    tab.visit("/excavations/{world.dig}")
    expect search(tab, "Box 2") == ["Box 2"] and search(tab, "Mill").is_empty()

    _ = add_box(world.curator, add_excavation(world.curator, "Mill Lane", "ML04"), "2")
    tab.visit("/boxes")
    for words in ["Mill Lane (ML98), box 2", "Mill Lane (ML98) box 2"] {
      expect search(tab, words) == ["Box 2"] and tab.has_text(css("tbody"), "(ML98)")
    }
  })
}

test "each word may be found in any column, but never in a shelf by a reader" {
  set_time_limit(2m)
  play(() => {
    curator = backlog().curator
    import_boxes(curator, "Site code,Box,Shelf\nML98,2,Bay 1\nML98,12,Bay 1\nML98,3,Bay 2")
    expect search(curator.open_tab("/boxes"), "Box 2") == ["Box 2", "Box 3", "Box 12"]

    tab = invited("rae", :reader).0.open_tab("/boxes")
    expect search(tab, "Box 2") == ["Box 2", "Box 12"] and search(tab, "Bay 2").is_empty()
  })
}

// A table searches its rows' fields, so a cell that's drawn from them can show words that it
// misses.
test "in every table that has a search, whatever a cell shows finds its row" {
  set_time_limit(5m)
  play(() => {
    world = backlog()
    _ = add_box(world.curator, add_excavation(world.curator, "Mill Lane", "ML04"), "A 2")
    _ = world.ann.send(Server.groups.add(world.box, report("Tiles", 12_000, -2_500, 300)))
    for is_accepted in [true, false, true] { decide_oldest(world.curator, is_accepted) }

    tab = world.curator.open_tab(
      each(
        Text("/excavations"),
        "/excavations/{world.dig}",
        "/boxes",
        "/datings?show=decided",
        "/people",
      )
    )
    var missed = List<Text>()
    for row in table_rows(tab) {
      for shown in row.split_text(" | ") {
        // Stet's tables search a moment by its day, and not by its time.
        _ = search(tab, shown.replace(", 9:00 AM", ""))
        if not table_rows(tab).has(row) { missed.push(shown) }
      }
    }

    expect missed == []
  })
}

// Scenes in which someone searches a table.
import test_tabs { BrowserTab, css }
import server/scenarios { wait }
import ./boxes { add_box }
import ./excavations { add_excavation }
import ./main { play }
import ./waiting { backlog }

with scenarios, test_tabs

// Returns the links of the rows that are found.
fn search(tab: BrowserTab, words: Str) -> List<Text> {
  tab.type(css("input[type=search]"), words)
  wait(2s)
  tab.texts(css("tbody a"))
}

test "a box is found by its name, on Boxes and on its excavation's screen" {
  set_time_limit(2m)
  play(() => {
    world = backlog()
    dig = world.cy.send(Server.boxes.one(world.box)).excavation_id
    _ = add_box(world.cy, dig, "2")
    tab = world.cy.open_tab("/boxes")
    for words in ["Box 2", "box 2", "2", "Mill Lane, box 2", "Mill Lane box 2", "mixed finds"] {
      expect search(tab, words) == ["Box 2"]
    }

    expect search(tab, "Box 7").is_empty()

    // This screen's rows don't name the excavation, so its name doesn't find them all.
    tab.visit("/excavations/{dig}")
    expect search(tab, "Box 2") == ["Box 2"] and search(tab, "Mill").is_empty()

    _ = add_box(world.cy, add_excavation(world.cy, "Mill Lane", "ML04"), "2")
    tab.visit("/boxes")
    for words in ["Mill Lane (ML98), box 2", "Mill Lane (ML98) box 2"] {
      expect search(tab, words) == ["Box 2"] and tab.has_text(css("tbody"), "(ML98)")
    }
  })
}

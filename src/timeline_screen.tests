// Reads the timeline's screen back, and compares it with the table in support/archives.tests.
import calls { Seen }
import test_tabs { BrowserTab, css }
import server/scenarios { becomes_true, wait }
import ./excavations
import ./groups
import ./main { play }
import ./support/archives { Archive, mill_lane, worked_archive }
import ./support/records { add_box, add_excavation, decide_oldest, offer, report }
import ./support/screens { table_rows }
import ./support/users { invited }

with scenarios, test_tabs

fn headlines(tab: BrowserTab) -> Text { tab.texts(css(".stats dd")).join(" / ") }

fn choose(tab: BrowserTab, filter: Str, option: Str) {
  tab.type(filter, option)
  wait(1s)
}

test "a reader sees the busiest half century, and the boxes that blur it" {
  play(() => {
    _ = worked_archive()
    tab = invited("rae", :reader).0.open_tab("/")
    expect headlines(tab)
      == "AD 101–150 / 64.0 objects per half century / 256 / in 6 groups / 24% / 61 objects / 3 / of 4"
    expect tab.texts(css(".peaks button")) == ["AD 101–150", "AD 251–300"]
    expect tab.has_text(css(".peak"), "55.0 of its 64.0 objects (86%) are vaguely dated.")
    expect table_rows(tab) == [
      "Old Quay, box 7 | Tiles (120), AD 51–200 | 40.0 | 73%",
      "Mill Lane, box 1 | Jars (60), AD 1–300 | 15.0 | 27%",
    ]
    tab.click("Old Quay, box 7")
    expect tab.texts(css("h1")) == ["Box 7"]
  })
}

test "the bars are drawn to the axes, with tight and vague apart" {
  play(() => {
    tab = worked_archive().ann.open_tab("/")
    expect tab.texts(css(".gridline")) == ["0", "20", "40", "60", "80"]
    expect tab.texts(css(".edge"))
      == ["50 BC", "BC | AD", "AD 50", "AD 100", "AD 150", "AD 200", "AD 250"]
    expect tab.attribute(css(".chosen .tight"), "style") == "height: 11.25%;"
    expect tab.attribute(css(".chosen .vague"), "style") == "height: 68.75%;"
  })
}

test "choosing a bar or a peak lists its boxes, and lasts through a reload" {
  play(() => {
    tab = worked_archive().ann.open_tab("/")
    tab.click("AD 1–50: 45.0 objects (30.0 tight, 15.0 vague)")
    wait(1s)
    tab.reload()
    expect tab.is_visible("What blurs AD 1–50")
    expect table_rows(tab) == ["Mill Lane, box 1 | Jars (60), AD 1–300 | 15.0 | 100%"]

    tab.click("AD 251–300")
    expect becomes_true(2s, () => tab.has_text(css(".peak"), "10.0 of its 12.0 objects (83%)"))
    expect tab.texts(css(".peaks [aria-pressed=true]")) == ["AD 251–300"]
    tab.click("50–1 BC: 20.0 objects (20.0 tight, 0.0 vague)")
    expect becomes_true(2s, () => tab.has_text(css(".peak"), "All of its 20.0 objects are tightly"))
  })
}

test "each filter changes the figures, and a new region lets go of the excavation" {
  play(() => {
    tab = worked_archive().ann.open_tab("/")
    choose(tab, "Tight means within", "200 years")
    expect headlines(tab).contains("77% / 196 objects")
    expect table_rows(tab) == ["Mill Lane, box 1 | Jars (60), AD 1–300 | 10.0 | 100%"]

    choose(tab, "Excavation", "Mill Lane")
    expect headlines(tab).starts_with("AD 1–50 / 45.0") and headlines(tab).ends_with("2 / of 3")
    choose(tab, "Region", "Essex")
    expect tab.is_visible("When was Essex busiest?")
      and headlines(tab).contains("131 / in 3 groups")
    expect tab.texts(css(".filters label:nth-child(2) option")) == ["All excavations", "Old Quay"]
    choose(tab, "Material", "Brick and tile")
    expect headlines(tab).starts_with("AD 51–200 / 40.0")
    choose(tab, "Material", "Coins")
    expect tab.is_visible("No finds have been reported that match those filters.")
  })
}

test "an open chart flags a waiting dating, and moves once that's accepted" {
  play(() => {
    Archive { curator, ann, bo, box, .. } = worked_archive()
    tab = ann.open_tab("/")
    _ = offer(bo, box, "Jars", 251, 300)
    expect becomes_true(15s, () => tab.is_visible("Dating waiting"))
    expect headlines(tab).starts_with("AD 101–150 / 64.0")
    decide_oldest(curator, false)
    expect becomes_true(15s, () => not tab.is_visible("Dating waiting"))

    _ = offer(bo, box, "Jars", 251, 300)
    decide_oldest(curator, true)
    expect becomes_true(15s, () => headlines(tab).starts_with("AD 251–300 / 62.0"))
    expect headlines(tab).contains("256 / in 6 groups / 47%")
  })
}

test "an archive with no finds says how to begin" {
  play(() => {
    expect mill_lane().curator.open_tab("/").has_text(css(".empty"), "nothing to chart yet")
  })
}

test "an excavation links to its own timeline" {
  play(() => {
    Archive { ann, dig, .. } = worked_archive()
    tab = ann.open_tab("/excavations/{dig}")
    tab.click("See its timeline")
    expect tab.is_visible("When was Mill Lane busiest?")
      and headlines(tab).contains("125 / in 3 groups")
  })
}

test "a long timeline can be zoomed, which leaves the totals alone" {
  play(() => {
    Archive { ann, box, .. } = worked_archive()
    _ = ann.send(Server.groups.add(box, report("Blades", 4, -8_000, -4_001, :stone)))
    tab = ann.open_tab("/")
    expect tab.count(css(".bar")) == 166
    tab.type("First half century", "-1")
    tab.type("Last half century", "1")
    expect tab.texts(css(".edge")) == ["50 BC", "BC | AD", "AD 50"]
      and tab.is_visible("3 of 166 bars")
    expect headlines(tab).contains("260 / in 7 groups")
  })
}

test "a tie for the busiest is called one, and the gap between has nothing to blur" {
  play(() => {
    Archive { ann, box, .. } = mill_lane()
    for group in [report("Late", 5, 101, 150), report("Early", 5, 1, 50)] {
      _ = ann.send(Server.groups.add(box, group))
    }

    tab = ann.open_tab("/?period=1")
    expect tab.is_visible("Joint busiest") and headlines(tab).starts_with("AD 1–50 / 5.0")
    expect tab.is_visible("No finds can be from this half century.")
  })
}

test "the ten vaguest boxes come first" {
  play(() => {
    Archive { curator, ann, dig, .. } = mill_lane()
    for n in 2..=13 {
      _ = ann.send(Server.groups.add(add_box(curator, dig, "{n}"), report("Tiles", 4 * n, 1, 200)))
    }

    rows = table_rows(ann.open_tab("/"))
    expect rows.size == 10
    expect rows[0] == "Mill Lane, box 13 | Tiles (52), AD 1–200 | 52.0 | 14%"
    expect rows[9] == "Mill Lane, box 4 | Tiles (16), AD 1–200 | 16.0 | 4%"
  })
}

test "a link to an excavation that has been removed doesn't call the archive empty" {
  play(() => {
    Archive { curator, ann, .. } = worked_archive()
    id = add_excavation(curator, "Marsh Lock", "ML85")
    curator.send(Server.excavations.remove(Seen.of(curator.send(Server.excavations.one(id)))))
    tab = ann.open_tab("/?excavation={id}")
    expect tab.texts(css(".empty")) == ["No finds have been reported that match those filters."]
    choose(tab, "Excavation", "All excavations")
    expect headlines(tab).contains("256 / in 6 groups")
  })
}

// A link can outlive a region's spelling, the region itself, or an excavation's place in it.
test "whatever a link asks for, each filter shows what the chart is using" {
  set_time_limit(2m)
  play(() => {
    Archive { ann, dig, .. } = worked_archive()
    (region, shown_region) =
      each(("", ""), ("EAST+KENT", "East Kent"), ("Essex", "Essex"), ("Fife", "Fife"))
    (excavation, tight) = (each("", copy dig, "gone"), each("100", "75"))
    tab = ann.open_tab("/?region={region}&excavation={excavation}&tight={tight}")
    expect ["Region", "Excavation", "Tight means within"].map(filter => tab.value(filter))
      == [shown_region, excavation, tight]
    expect not tab.screen().contains("nothing to chart yet")
  })
}

// Each half century has 6.576728499… of the tiles, which is on the edge of a millionth.
test "a tie is called one even if its two bars round differently" {
  play(() => {
    Archive { ann, box, .. } = mill_lane()
    for group in [
      report("Tiles", 78, 1, 593), report("Early", 5, 1, 50), report("Late", 5, 301, 350),
    ] {
      _ = ann.send(Server.groups.add(box, group))
    }

    expect ann.open_tab("/").is_visible("Joint busiest")
  })
}

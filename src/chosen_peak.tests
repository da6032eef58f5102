// Scenes in which someone chooses a peak that's wider than one bar.
import test_tabs { BrowserTab, css }
import server/scenarios { wait }
import ../share/finds { Report }
import ./boxes { add_box }
import ./excavations { add_excavation, table_rows }
import ./groups { Archive, report, small_archive }
import ./main { play }
import ./proposals { redate }

with scenarios, test_tabs

// Box A is in Kent, and box B is in Essex. This also returns B's id.
fn two_boxes(in_a: [Report], in_b: [Report]) -> (Archive, Text) {
  archive = small_archive()
  Archive { curator, ann, dig, .. } = archive
  a = add_box(curator, dig, "A")
  b = add_box(curator, add_excavation(curator, "Quay", "Q1", "Essex"), "B")
  for group in in_a { _ = ann.send(Server.groups.add(a, group)) }
  for group in in_b { _ = ann.send(Server.groups.add(b, group)) }
  (archive, b)
}

fn press(tab: BrowserTab, label: Str) {
  tab.click(label)
  wait(1s)
}

fn heading(tab: BrowserTab) -> Text { tab.texts(css(".peak h2")).join("") }

test "a wide peak lists a box that blurs only its later half centuries" {
  play(() => {
    (archive, _) = two_boxes([report("Coins", 100, 1, 50)], [report("Tiles", 300, 51, 200)])
    tab = archive.ann.open_tab("/")
    press(tab, "AD 1–200")
    expect table_rows(tab) == ["Quay, box B | Tiles (300), AD 51–200 | 300.0 | 100%"]
    expect heading(tab) == "What blurs AD 1–200"
  })
}

test "the largest cause and a waiting dating go by all of the chosen half centuries" {
  play(() => {
    in_a = [report("Jars", 120, 1, 150), report("Bowls", 180, 1, 300)]
    (archive, b) = two_boxes(in_a, [report("Tiles", 120, 151, 300)])
    _ = redate(archive.bo, b, 151, 200)
    tab = archive.ann.open_tab("/")
    press(tab, "AD 1–300")
    expect table_rows(tab) == [
      "Mill Lane, box A | Bowls (180), AD 1–300 | 300.0 | 71%",
      "Quay, box B Dating waiting | Tiles (120), AD 151–300 | 120.0 | 29%",
    ]

    press(tab, "AD 1–50: 70.0 objects (0.0 tight, 70.0 vague)")
    expect table_rows(tab) == ["Mill Lane, box A | Jars (120), AD 1–150 | 70.0 | 100%"]
  })
}

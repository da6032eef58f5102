// Scenes in which someone chooses a peak that's wider than one bar.
import test_tabs { BrowserTab, css }
import server/scenarios { wait }
import ../share/finds { Report }
import ../share/years { between }
import ./boxes { add_box }
import ./excavations { add_excavation, table_rows }
import ./groups { Archive, report, small_archive }
import ./main { play }
import ./proposals { redate }

with scenarios, test_tabs

// Box A is in Kent, and box B is in Essex. This also returns B's id.
fn two_boxes(in_a: [Report], in_b: [Report]) -> (Archive, Text) {
  archive = small_archive()
  Archive { curator, ann, dig, .. } = archive
  a = add_box(curator, dig, "A")
  b = add_box(curator, add_excavation(curator, "Quay", "Q1", "Essex"), "B")
  for group in in_a { _ = ann.send(Server.groups.add(a, group)) }
  for group in in_b { _ = ann.send(Server.groups.add(b, group)) }
  (archive, b)
}

fn press(tab: BrowserTab, label: Str) {
  tab.click(label)
  wait(1s)
}

fn heading(tab: BrowserTab) -> Text { tab.texts(css(".peak h2")).join("") }

test "a wide peak lists a box that blurs only its later half centuries" {
  play(() => {
    (archive, _) = two_boxes([report("Coins", 100, 1, 50)], [report("Tiles", 300, 51, 200)])
    tab = archive.ann.open_tab("/")
    press(tab, "AD 1–200")
    expect table_rows(tab) == ["Quay, box B | Tiles (300), AD 51–200 | 300.0 | 100%"]
    expect heading(tab) == "What blurs AD 1–200"
  })
}

test "the largest cause and a waiting dating go by all of the chosen half centuries" {
  play(() => {
    in_a = [report("Jars", 120, 1, 150), report("Bowls", 180, 1, 300)]
    (archive, b) = two_boxes(in_a, [report("Tiles", 120, 151, 300)])
    _ = redate(archive.bo, b, 151, 200)
    tab = archive.ann.open_tab("/")
    press(tab, "AD 1–300")
    expect table_rows(tab) == [
      "Mill Lane, box A | Bowls (180), AD 1–300 | 300.0 | 71%",
      "Quay, box B Dating waiting | Tiles (120), AD 151–300 | 120.0 | 29%",
    ]

    press(tab, "AD 1–50: 70.0 objects (0.0 tight, 70.0 vague)")
    expect table_rows(tab) == ["Mill Lane, box A | Jars (120), AD 1–150 | 70.0 | 100%"]
  })
}

// A lot has a box to itself, and puts ten objects into each of its half centuries, so most peaks
// are flat. One that has more than two is vague.
type Start = Int where 0 <= it <= 9
type Width = Int where 1 <= it <= 5
data Lot { start: Start, width: Width }
type Lots = List<Lot> where 1 <= it.size <= 6

fn Lot.objects_in(self, first: Int, last: Int) -> Int {
  10 * max(0, min(last + 1, @start + @width) - max(first, @start))
}

fn expect_panel(tab: BrowserTab, lots: [Lot], first: Int, last: Int) {
  var rows = List<Text>(), vague = 0
  for i, lot in lots {
    objects = lot.objects_in(first, last)
    if lot.width <= 2 or objects == 0 { continue }
    rows.push("Mill Lane, box L{i}: {objects}.0")
    vague += objects
  }

  shown = table_rows(tab).map(row => row.split_text(" | ").list()).map(it => "{it[0]}: {it[2]}")
  expect shown.sorted() == rows

  total = lots.sum(lot => lot.objects_in(first, last))
  summary = if vague == 0 { "All of its {total}.0" } else { "{vague}.0 of its {total}.0" }
  expect tab.has_text(css(".peak"), summary)
  expect heading(tab) == "What blurs {between(50 * first + 1, 50 * last + 50).label()}"
  expect tab.count(css(".bar.chosen")) == last - first + 1
}

test "each peak's button explains all of the years that it names" (lots: Lots) {
  set_time_limit(2m)
  play(() => {
    Archive { curator, ann, dig, .. } = small_archive()
    for i, lot in lots {
      group = report("Tiles", 10 * lot.width, 50 * lot.start + 1, 50 * (lot.start + lot.width))
      _ = ann.send(Server.groups.add(add_box(curator, dig, "L{i}"), group))
    }

    tab = ann.open_tab("/")
    for i, label in tab.texts(css(".peaks button")) {
      years =
        label.replace("AD ", "").split_text("–").list().map(it => it.to_int() else panic("{it}"))
      (first, last) = (years[0] / 50, years[1] / 50 - 1)
      if i == 0 { expect_panel(tab, lots, first, last) }
      press(tab, label)
      expect_panel(tab, lots, first, last)
      expect tab.texts(css(".peaks [aria-pressed=true]")) == [label]
    }
  })
}

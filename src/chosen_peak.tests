// Scenes in which someone chooses a peak that's wider than one bar.
import test_tabs { BrowserTab, css }
import server/scenarios { wait }
import ../share/finds { Report }
import ../share/years { between }
import ./groups
import ./main { play }
import ./support/archives { Archive, mill_lane }
import ./support/records { add_box, add_excavation, offer, report }
import ./support/screens { table_rows }

with scenarios, test_tabs

// Box A is in East Kent, and box B is in Essex. This also returns B's id.
fn two_boxes(in_a: [Report], in_b: [Report]) -> (Archive, Text) {
  archive = mill_lane()
  Archive { curator, ann, dig, .. } = archive
  a = add_box(curator, dig, "A")
  b = add_box(curator, add_excavation(curator, "Quay", "Q1", "Essex"), "B")
  for group in in_a { _ = ann.send(Server.groups.add(a, group)) }
  for group in in_b { _ = ann.send(Server.groups.add(b, group)) }
  (archive, b)
}

fn press(tab: BrowserTab, label: Str) {
  tab.click(label)
  wait(1s)
}

fn heading(tab: BrowserTab) -> Text { tab.texts(css(".peak h2")).join("") }

test "a wide peak lists a box that blurs only its later half centuries" {
  play(() => {
    (archive, _) = two_boxes([report("Coins", 100, 1, 50)], [report("Tiles", 300, 51, 200)])
    tab = archive.ann.open_tab("/")
    press(tab, "AD 1–200")
    expect table_rows(tab) == ["Quay, box B | Tiles (300), AD 51–200 | 300.0 | 100%"]
    expect heading(tab) == "What blurs AD 1–200"
  })
}

// The bars from 50 BC have 10, 10, 100, 100, 100 and 100 objects.
fn late_peak() -> Archive {
  in_a = [report("Jars", 30, -50, 100), report("Coins", 90, 51, 100, :coins)]
  two_boxes(in_a, [report("Tiles", 300, 101, 250, :building)]).0
}

test "the first peak is chosen until a bar is, and its button and its address bring it back" {
  play(() => {
    ann = late_peak().ann
    tab = ann.open_tab("/")
    both: List<Text> = [
      "Quay, box B | Tiles (300), AD 101–250 | 300.0 | 97%",
      "Mill Lane, box A | Jars (30), 50 BC–AD 100 | 10.0 | 3%",
    ]
    expect heading(tab) == "What blurs AD 51–250" and table_rows(tab) == both
    expect tab.has_text(css(".peak"), "310.0 of its 400.0 objects (78%) are vaguely dated.")
    expect tab.texts(css(".chosen .edge")) == ["AD 50", "AD 100", "AD 150", "AD 200"]
    expect tab.count(css(".bar [aria-current=true]")) == 4

    press(tab, "AD 51–100: 100.0 objects (90.0 tight, 10.0 vague)")
    expect table_rows(tab) == ["Mill Lane, box A | Jars (30), 50 BC–AD 100 | 10.0 | 100%"]
    expect tab.address() == "/?period=1" and tab.count(css(".peaks [aria-pressed=true]")) == 0

    press(tab, "AD 51–250")
    expect table_rows(tab) == both and tab.address() == "/?period=1&through=4"
    expect table_rows(ann.open_tab(tab.address())) == both
  })
}

test "a link chooses those of its half centuries that are in the chart, or else the first peak" {
  play(() => {
    (query, years) = each(
      ("period=1", "AD 51–100"),
      ("period=-1&through=1", "50 BC–AD 100"),
      ("period=-9&through=0", "50 BC–AD 50"),
      ("period=4&through=199", "AD 201–250"),
      ("period=5&through=9", "AD 51–250"),
      ("period=3&through=2", "AD 51–250"),
      ("through=0", "AD 51–250"),
    )
    expect heading(late_peak().ann.open_tab("/?{query}")) == "What blurs {years}"
  })
}

test "whichever filter changes the chart, the half centuries that are still in it stay chosen" {
  play(() => {
    tab = late_peak().ann.open_tab("/?period=0&through=2")
    (filter, option, years) = each(
      ("Region", "Essex", "AD 101–150"),
      ("Excavation", "Mill Lane", "AD 1–100"),
      ("Material", "Coins", "AD 51–100"),
    )
    tab.type(filter, option)
    wait(1s)
    expect heading(tab) == "What blurs {years}"
  })
}

test "a bar that's all that's left of a choice can still be chosen alone" {
  play(() => {
    tab = late_peak().ann.open_tab("/?material=coins&period=0&through=2")
    press(tab, "AD 51–100: 90.0 objects (90.0 tight, 0.0 vague)")
    tab.type("Material", "All materials")
    wait(1s)
    expect heading(tab) == "What blurs AD 51–100"
  })
}

test "new finds move the choice to the first peak, until something is picked" {
  play(() => {
    Archive { ann, box, .. } = late_peak()
    (following, picking) = (ann.open_tab("/"), ann.open_tab("/"))
    press(picking, "AD 51–250")
    _ = ann.send(Server.groups.add(box, report("Nails", 1_000, 301, 400)))
    wait(15s)
    expect heading(following) == "What blurs AD 301–400"
    expect heading(picking) == "What blurs AD 51–250"
  })
}

test "the largest cause and a waiting dating go by all of the chosen half centuries" {
  play(() => {
    in_a = [report("Jars", 120, 1, 150), report("Bowls", 180, 1, 300)]
    (archive, b) = two_boxes(in_a, [report("Tiles", 120, 151, 300)])
    _ = offer(archive.bo, b, "Tiles", 151, 200)
    tab = archive.ann.open_tab("/")
    press(tab, "AD 1–300")
    expect table_rows(tab) == [
      "Mill Lane, box A | Bowls (180), AD 1–300 | 300.0 | 71%",
      "Quay, box B Dating waiting | Tiles (120), AD 151–300 | 120.0 | 29%",
    ]

    press(tab, "AD 1–50: 70.0 objects (0.0 tight, 70.0 vague)")
    expect table_rows(tab) == ["Mill Lane, box A | Jars (120), AD 1–150 | 70.0 | 100%"]
  })
}

// A lot has a box to itself, and puts ten objects into each of its half centuries, so most peaks
// are flat. One that has more than two is vague.
type Start = Int where 0 <= it <= 9
type Width = Int where 1 <= it <= 5
data Lot { start: Start, width: Width }
type Lots = List<Lot> where 1 <= it.size <= 6

fn Lot.objects_in(self, first: Int, last: Int) -> Int {
  10 * max(0, min(last + 1, @start + @width) - max(first, @start))
}

fn expect_panel(tab: BrowserTab, lots: [Lot], first: Int, last: Int) {
  var rows = List<Text>(), vague = 0
  for i, lot in lots {
    objects = lot.objects_in(first, last)
    if lot.width <= 2 or objects == 0 { continue }
    rows.push("Mill Lane, box L{i}: {objects}.0")
    vague += objects
  }

  shown = table_rows(tab).map(row => row.split_text(" | ").list()).map(it => "{it[0]}: {it[2]}")
  expect shown.sorted() == rows

  total = lots.sum(lot => lot.objects_in(first, last))
  summary = if vague == 0 { "All of its {total}.0" } else { "{vague}.0 of its {total}.0" }
  expect tab.has_text(css(".peak"), summary)
  expect heading(tab) == "What blurs {between(50 * first + 1, 50 * last + 50).label()}"
  expect tab.count(css(".bar.chosen")) == last - first + 1
}

test "each peak's button explains all of the years that it names" (lots: Lots) {
  set_time_limit(2m)
  play(() => {
    Archive { curator, ann, dig, .. } = mill_lane()
    for i, lot in lots {
      group = report("Tiles", 10 * lot.width, 50 * lot.start + 1, 50 * (lot.start + lot.width))
      _ = ann.send(Server.groups.add(add_box(curator, dig, "L{i}"), group))
    }

    tab = ann.open_tab("/")
    for i, label in tab.texts(css(".peaks button")) {
      years =
        label.replace("AD ", "").split_text("–").list().map(it => it.to_int() else panic("{it}"))
      (first, last) = (years[0] / 50, years[1] / 50 - 1)
      if i == 0 { expect_panel(tab, lots, first, last) }
      press(tab, label)
      expect_panel(tab, lots, first, last)
      expect tab.texts(css(".peaks [aria-pressed=true]")) == [label]
    }
  })
}

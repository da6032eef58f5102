import server/scenarios { TestClient }
import ../share/catalog { ExcavationDetails }
import ../share/finds { Count, Dating, Finds }
import ../share/years { between }
import ./groups
import ./main { play }
import ./state { Excavation, Group, SignedDating, StoredBox }
import ./support/archives { Archive, archive_with_jars, mill_lane, worked_archive }
import ./support/records { decide_oldest, offer, report }

with scenarios

fn only(period: Period) -> Span { Span { first: period, last: period } }

fn heights(client: TestClient, wanted: Selection = Selection {}) -> List<Int> {
  client.send(Server.timeline.show(wanted, none)).bars.map(bar => bar.total / one_object)
}

test "the filters narrow the chart, alone and together" {
  play(() => {
    Archive { ann, dig, .. } = worked_archive()
    expect heights(ann) == [20, 45, 55, 64, 50, 10, 12]
    expect heights(ann, Selection { region: "ESSEX" }) == [40, 49, 40, 0, 2]
    expect heights(ann, Selection { excavation_id: dig }) == [20, 45, 15, 15, 10, 10, 10]
    expect heights(ann, Selection { region: "Essex", material: :pottery }) == [9]
    expect heights(ann, Selection { region: "Essex", excavation_id: dig }) == []
  })
}

test "boxes are ranked by their vague objects in the chosen half century" {
  play(() => {
    ann = worked_archive().ann
    busiest =
      ann.send(Server.timeline.show(Selection {}, each(none, some(only(2)), some(only(40)))))
    expect busiest.chosen?.span == only(2)
    expect busiest.vague_boxes.map(box => (box.name, box.vague))
      == [("Old Quay, box 7", 40 * one_object), ("Mill Lane, box 1", 15 * one_object)]
    expect ann.send(Server.timeline.show(Selection {}, only(-1))).vague_boxes == []
  })
}

// In AD 1–50, this box has 10 of its jars, 15 of its tiles, 500 tight coins and none of its lamps.
fn mixed_box() -> Archive {
  archive = archive_with_jars()
  for group in [
    report("Tiles", 45, 1, 150),
    report("Coins", 500, 1, 50),
    report("Lamps", 900, 301, 450),
  ] {
    _ = archive.ann.send(Server.groups.add(archive.box, group))
  }

  archive
}

fn vaguest_box(client: TestClient, period: Period) -> VagueBox {
  copy client.send(Server.timeline.show(Selection {}, only(period))).vague_boxes[0]
}

test "the largest cause puts the most into the chosen half century, whatever its count" {
  play(() => {
    ann = mixed_box().ann
    expect vaguest_box(ann, 0).main_cause == "Tiles (45), AD 1–150"
    expect vaguest_box(ann, 3).main_cause == "Jars (60), AD 1–300"
  })
}

test "a dating is flagged as waiting only if its group blurs the chosen half century" {
  play(() => {
    Archive { bo, box, .. } = mixed_box()
    (name, is_flagged) = each(("Jars", true), ("Tiles", true), ("Coins", false), ("Lamps", false))
    _ = offer(bo, box, name, 1, 10)
    expect vaguest_box(bo, 0).has_waiting == is_flagged
  })
}

test "a second dating moves the chart only once it's accepted, and the total stays" {
  play(() => {
    Archive { curator, bo, box, .. } = archive_with_jars()
    _ = offer(bo, box, "Jars", -10, 20)
    expect heights(bo) == [10, 10, 10, 10, 10, 10]
    decide_oldest(curator, false)
    expect heights(bo) == [10, 10, 10, 10, 10, 10]
    _ = offer(bo, box, "Jars", -10, 20)
    decide_oldest(curator, true)
    expect heights(bo) == [20, 40]
  })
}

test "an accepted dating is charted even if it's wider than the first, and under any filter" {
  play(() => {
    Archive { curator, bo, dig, box, .. } = archive_with_jars()
    _ = offer(bo, box, "Jars", -100, 400)
    decide_oldest(curator, true)
    for wanted in [
      Selection {},
      Selection { material: :pottery },
      Selection { region: "East Kent" },
      Selection { excavation_id: dig },
    ] {
      expect heights(bo, wanted) == List.filled(10, 6)
    }

    expect heights(bo, Selection { material: :coins }) == []
  })
}

test "a count that doesn't divide evenly still makes one flat peak" {
  play(() => {
    Archive { ann, box, .. } = mill_lane()
    _ = ann.send(Server.groups.add(box, report("Jars", 100, 1, 150)))
    expect ann.send(Server.timeline.show(Selection {}, none)).peaks
      == [Peak { range: between(1, 150), height: 33_333_333 }]
  })
}

// An archive with one box, for more groups than a scene has time to report.
fn holding(groups: [Evidence]) -> State {
  var db = State {}
  details = ExcavationDetails { name: "Mill Lane", code: "ML84", region: "Kent" }
  db.excavations.put("dig", Excavation { details })
  db.boxes.put("box", StoredBox { excavation_id: "dig", label: "1", contents: "" })
  for i, group in groups {
    dating = Dating { range: group.range }
    db.groups.put("{i}", Group {
      box_id: "box",
      finds: Finds { description: "Lot {i}", count: group.count },
      first: SignedDating { author_id: "ann", at: Moment.epoch(), dating },
    })
  }

  db
}

test "a half century with ten billion objects is charted" {
  set_time_limit(2m)
  db = holding(List.filled(100_000, Evidence { count: 100_000, range: between(1, 50) }))
  shown = timeline_of(db, Selection { tight_years: 25 }, none)
  all = 10_000_000_000 * one_object
  expect shown.bars == [ShownBar { period: 0, tight: 0, vague: all, total: all }]
  expect shown.peaks.map(it => it.height) == [all]
    and shown.vague_boxes.map(it => it.vague) == [all]
  expect shown.chosen == Chosen { span: only(0), vague: all, total: all }
}

type LateYear = Int where 51 <= it <= 2_000
type Copies = Int where 1 <= it <= 600

// Each copy rounds the same way, so many of them can move a bar by over a millionth.
test "a chart that's the same BC as AD is a tie, until one object is added" (
  count: Count,
  a: LateYear,
  b: LateYear,
  copies: Copies,
) {
  set_time_limit(2m)
  (first, last) = (min(a, b), max(a, b))
  var groups = List.filled(copies, Evidence { count, range: between(first, last) })
    + List.filled(copies, Evidence { count, range: between(-last, -first) })
  level = timeline_of(holding(groups), Selection {}, none)
  expect level.is_tie

  year = level.peaks[1].range.earliest
  groups.push(Evidence { count: 1, range: DateRange { earliest: year, latest: year } })
  expect not timeline_of(holding(groups), Selection {}, none).is_tie
}

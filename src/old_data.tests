// Scenes that start on the data in test/first_release. The built server saved that before it
// ignored spaces inside names, or recorded who sent an invitation. It has:
// - the curator Cy, the specialist Ann, and an invitation to Gus that Cy sent
// - Mill Lane and Quay, whose codes are "ML 98" and regions "East Kent", but Quay's with two spaces
// - two boxes "A 1" at Mill Lane, the second with a no-break space
// - in the first box, 10 "Grey ware" of 50 BC–AD 100, and 20 with two spaces of AD 1–200
// - an excavation and a box whose name, code, region and label are each just a soft hyphen
import calls { Edit, Seen }
import test_tabs
import server/scenarios { TestClient }
import ../share/amounts { one_object }
import ../share/catalog { BoxDetails, ExcavationDetails }
import ../share/finds { Finds }
import ../share/years { between }
import ./boxes
import ./excavations
import ./groups
import ./main { play_on }
import ./people
import ./selection { Selection }
import ./timeline
import ./support/imports { preview_boxes, preview_finds, sheet_of, verdicts }
import ./support/records { decide_oldest, groups_in, offer, report }
import ./support/users { id_of, invited, signed_in }

with scenarios

const state_0: [u8] = embed "../test/first_release/state.0"
const state_1: [u8] = embed "../test/first_release/state.1"
const state_end: [u8] = embed "../test/first_release/state.end"

// The scene's own curator is added beside Cy.
fn play_on_old_data(scene: fn(TestClient)) {
  files: [(Str, [u8])] = [
    ("data/state.0", state_0),
    ("data/state.1", state_1),
    ("data/state.end", state_end),
  ]
  play_on(files, () => scene(signed_in("curator")))
}

fn objects_and_groups(client: TestClient) -> (Int, Int) {
  shown = client.send(Server.timeline.show(Selection {}, none))
  expect (shown.bars.sum(bar => bar.total) - shown.totals.objects * one_object).abs() <= 2
  (shown.totals.objects, shown.totals.groups)
}

test "groups that were saved under one name are charted, and can be changed, but gain no third" {
  play_on_old_data(curator => {
    (bo, box) = (invited("bo", :specialist).0, curator.send(Server.boxes.list(none))[0].id)
    expect objects_and_groups(bo) == (30, 2)
    saved = groups_in(bo, box).map(it => it.summary)
    expect saved.map(it => (it.finds.description, it.range))
      == [("Grey ware", between(-50, 100)), ("Grey  ware", between(1, 200))]

    recount = Edit.of(saved[1].finds, Finds { ..saved[1].finds, count: 25 })
    _ = curator.send(Server.groups.amend(saved[1].id, recount))
    _ = offer(bo, box, "Grey  ware", 1, 50)
    decide_oldest(curator, true)
    expect objects_and_groups(bo) == (35, 2)
    expect bo.send(Server.groups.add(box, report("Grey ware", 5, 1, 50))) fails e
      and e.message.starts_with("This box already has that group.")

    curator.send(Server.groups.remove(Seen.of(groups_in(bo, box)[0].record)))
    expect objects_and_groups(bo) == (25, 1)
  })
}

test "a saved code may go on clashing, but can't come back to the clash once it has left" {
  play_on_old_data(curator => {
    rows = curator.send(Server.excavations.list())
    expect rows[..2].map(it => it.region) == ["East Kent", "East Kent"]
    id = rows[each(0, 1)].id
    saved = curator.send(Server.excavations.one(id)).details
    respelled = ExcavationDetails { ..saved, code: "ml 98", note: "Check the code." }
    recoded = ExcavationDetails { ..saved, code: "Q1" }
    _ = curator.send(Server.excavations.update(id, Edit.of(saved, respelled)))
    _ = curator.send(Server.excavations.update(id, Edit.of(respelled, recoded)))
    expect curator.send(Server.excavations.update(id, Edit.of(recoded, saved))) fails e
      and e.message.ends_with("already has that site code.")
  })
}

test "a saved label may go on clashing, but can't come back to the clash once it has left" {
  play_on_old_data(curator => {
    id = curator.send(Server.boxes.list(none))[each(0, 1)].id
    saved = curator.send(Server.boxes.one(id)).details
    (moved, relabeled) = (BoxDetails { ..saved, shelf: "Loft" }, BoxDetails { label: "A 2" })
    _ = curator.send(Server.boxes.update(id, Edit.of(saved, moved)))
    _ = curator.send(Server.boxes.update(id, Edit.of(moved, relabeled)))
    expect curator.send(Server.boxes.update(id, Edit.of(relabeled, saved))) fails e
      and e.message == "This excavation already has a box with that label."
  })
}

test "a saved text that's now blank can stay, and isn't taken for all regions" with test_tabs {
  play_on_old_data(curator => {
    box = curator.send(Server.boxes.one(curator.send(Server.boxes.list(none))[2].id))
    moved = Edit.of(box.details, BoxDetails { ..box.details, shelf: "Loft" })
    expect curator.send(Server.boxes.update(box.id, moved)).label == "\u{ad}"
    saved = curator.send(Server.excavations.one(box.excavation_id)).details
    noted = Edit.of(saved, ExcavationDetails { ..saved, note: "Whose is this?" })
    expect curator.send(Server.excavations.update(box.excavation_id, noted)).name == "\u{ad}"
    expect curator.open_tab("/").value("Region") == ""
  })
}

test "an invitation from before senders were recorded outlasts its sender" {
  play_on_old_data(curator => {
    curator.send(Server.people.set_disabled(id_of(curator, "cy"), true))
    waiting = curator.send(Server.people.list()).filter(it => it.is_invited)
    expect waiting.map(it => (it.name, it.invited_by)) == [("Gus", none)]
  })
}

test "an invitation from before senders were recorded gains one with a new role" {
  play_on_old_data(curator => {
    curator.send(Server.people.set_role(id_of(curator, "gus"), :specialist))
    waiting = curator.send(Server.people.list()).filter(it => it.is_invited)
    expect waiting.map(it => it.invited_by) == ["Cora Vance"]
  })
}

// Gives Quay a code of its own, which leaves "ML 98" to Mill Lane.
fn recode_quay(curator: TestClient) {
  id = curator.send(Server.excavations.list())[1].id
  saved = curator.send(Server.excavations.one(id)).details
  _ = curator.send(Server.excavations.update(id, Edit.of(saved, ExcavationDetails {
    ..saved,
    code: "Q1",
  })))
}

test "an imported box is a problem if its site code or its label is in a clash" {
  play_on_old_data(curator => {
    text = "Site code,Box,Shelf\nML 98,A 1,Loft\nML 98,B,Loft"
    clash = "Problem, Site code: Several excavations have that site code. A curator has to change one first."
    expect verdicts(preview_boxes(curator, text)) == ["2 {clash}", "3 {clash}"]
    recode_quay(curator)
    expect verdicts(preview_boxes(curator, text)) == [
      "2 Problem, Box: Several boxes there have that label. A curator has to change one first.",
      "3 New",
    ]
  })
}

test "an imported group is a problem if its site code, its box or its name is in a clash" {
  play_on_old_data(curator => {
    bo = invited("bo", :specialist).0
    text = sheet_of(["ML 98,A 1,Grey ware,Pottery,10,50 BC,100"])
    expect verdicts(preview_finds(bo, text))[0].starts_with("2 Problem, Site code: Several")
    recode_quay(curator)
    expect verdicts(preview_finds(bo, text))[0].starts_with("2 Problem, Box: Several")
    twin = curator.send(Server.boxes.list(none))[1].id
    curator.send(Server.boxes.remove(Seen.of(curator.send(Server.boxes.one(twin)))))
    expect verdicts(preview_finds(bo, text))[0].starts_with("2 Problem, Description: Several")
  })
}

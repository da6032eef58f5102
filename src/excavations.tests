import test_tabs { css }
import server/scenarios
import ./main { play }
import ./selection { Selection }
import ./timeline
import ./support/records { add_box, add_excavation }
import ./support/screens { table_rows }
import ./support/users { invited, signed_in }

with scenarios

test "only a curator lists an excavation" {
  play(() => {
    (other, _) = invited("ann", each(:reader, :specialist))
    expect add_excavation(other, "Mill Lane", "ML84") fails e
      and e.message == "Only a curator can do that."
  })
}

test "a site code is only used once, however it's typed" {
  play(() => {
    curator = signed_in("curator")
    _ = add_excavation(curator, "Mill Lane", "ML84")
    expect add_excavation(curator, "Marsh Lock", " ml84") fails e
      and e.message == "Mill Lane already has that site code."

    id = add_excavation(curator, "Marsh Lock", "ML85")
    details = curator.send(Server.excavations.one(id)).details
    recoded = ExcavationDetails { ..details, code: "ml84 " }
    expect curator.send(Server.excavations.update(id, Edit.of(details, recoded))) fails e
      and e.message == "Mill Lane already has that site code."
  })
}

test "a curator lists an excavation, edits it and removes it" with test_tabs {
  play(() => {
    tab = signed_in("curator").open_tab("/excavations")
    tab.click("Add an excavation")
    tab.type("Name", "Mill Lane")
    tab.type("Site code", "ML84")
    tab.type(css("dialog [role=combobox]"), "Kent")
    tab.click("Add excavation")
    expect tab.texts(css("h1")) == ["Mill Lane"]

    tab.click("Edit excavation")
    tab.type("Name", "Mill Lane Villa")
    tab.click("Save")
    tab.click(css("nav a", text: "Excavations"))
    expect table_rows(tab) == ["Mill Lane Villa | ML84 | Kent | 0 | 0 | 0"]

    tab.click("Mill Lane Villa")
    tab.click("Remove excavation")
    tab.click("Remove")
    expect tab.is_visible("No excavations have been listed yet.")
  })
}

test "a region is listed once, however it's typed" {
  play(() => {
    curator = signed_in("curator")
    for i, region in ["Kent", "Essex", " kent"] {
      _ = add_excavation(curator, "Dig", "D{i}", region)
    }

    expect curator.send(Server.excavations.regions()) == ["Essex", "Kent"]
  })
}

test "a curator whose screen is behind can't undo or remove another's edit" {
  play(() => {
    (first, (second, _)) = (signed_in("curator"), invited("cy", :curator))
    id = add_excavation(first, "Mill Lane", "ML84")
    seen = second.send(Server.excavations.one(id))
    renamed = ExcavationDetails { ..seen.details, name: "Mill Lane Villa" }
    _ = first.send(Server.excavations.update(id, Edit.of(seen.details, renamed)))

    moved = ExcavationDetails { ..seen.details, region: "Essex" }
    expect second.send(Server.excavations.update(id, Edit.of(seen.details, moved))) fails e
      and e.code == "changed_elsewhere"
    expect second.send(Server.excavations.remove(Seen.of(seen))) fails e
      and e.code == "changed_elsewhere"
  })
}

test "the list's filter finds all of a region, however each was typed" with test_tabs {
  play(() => {
    curator = signed_in("curator")
    for i, region in ["Kent", "Essex", "KENT"] {
      _ = add_excavation(curator, "Dig {i}", "D{i}", region)
    }

    tab = curator.open_tab("/excavations")
    tab.click("Filter by Region")
    tab.click("Kent")
    expect tab.texts(css("tbody a")) == ["Dig 0", "Dig 2"]
  })
}

// Each region has four spellings.
const spellings: List<Text> = [
  "Kent",
  "KENT",
  " kent",
  "Kent\u{a0}",
  "Côte",
  "CÔTE",
  "Co\u{302}te",
  " côte ",
]

type Spelling = Int where 0 <= it < 8
type Spellings = List<Spelling> where it.size <= 6

test "the list and the chart agree on what each region is called, and what's in it" (
  typed: Spellings,
) {
  play(() => {
    curator = signed_in("curator")
    for i, spelling in typed {
      _ = add_box(curator, add_excavation(curator, "Dig", "D{i}", spellings[spelling]), "1")
    }

    (rows, regions) =
      (curator.send(Server.excavations.list()), curator.send(Server.excavations.regions()))
    for i, row in rows {
      neighbors = typed.count(spelling => spelling / 4 == typed[i] / 4)
      expect regions.has(row.region) and rows.count(it => it.region == row.region) == neighbors
      expect curator.send(Server.timeline.show(Selection { region: row.region }, none)).totals.boxes
        == neighbors
    }
  })
}

import test_tabs { css }
import server/scenarios { stored_rows }
import ./main { play }
import ./roles { Role }
import ./support/records { add_box, add_excavation }
import ./support/screens { table_rows }
import ./support/users { invited, signed_in }

with scenarios

test "a curator adds boxes one after another, edits one and removes it" with test_tabs {
  play(() => {
    curator = signed_in("curator")
    tab = curator.open_tab("/excavations/{add_excavation(curator, "Mill Lane", "ML84")}")
    tab.click("Add boxes")
    for label in ["10", "9"] {
      tab.type("Label", label)
      tab.type("Shelf (optional)", "Bay {label}")
      tab.click("Add box")
    }

    tab.click("Done")
    expect table_rows(tab)
      == ["Box 9 |  | Bay 9 | Not examined | 0 | 0", "Box 10 |  | Bay 10 | Not examined | 0 | 0"]

    tab.click("Box 9")
    tab.click("Edit box")
    tab.type("Contents (optional)", "Coins")
    tab.click("Save")
    expect tab.texts(css("hgroup p")) == ["Mill Lane · Coins · Shelf: Bay 9"]
    tab.click("Remove box")
    tab.click("Remove")
    expect table_rows(tab) == ["Box 10 |  | Bay 10 | Not examined | 0 | 0"]
  })
}

test "each excavation has its own boxes, and uses a label once" {
  play(() => {
    curator = signed_in("curator")
    dig = add_excavation(curator, "Mill Lane", "ML84")
    _ = add_box(curator, dig, "A1")
    _ = add_box(curator, add_excavation(curator, "Old Quay", "OQ91"), "A1")
    expect curator.send(Server.boxes.list(dig)).map(it => it.excavation) == ["Mill Lane"]
    expect add_box(curator, dig, "a1 ") fails e
      and e.message == "This excavation already has a box with that label."
  })
}

test "a box can't be given another's label" {
  play(() => {
    curator = signed_in("curator")
    dig = add_excavation(curator, "Mill Lane", "ML84")
    (_, id) = (add_box(curator, dig, "A1"), add_box(curator, dig, "A2"))
    details = curator.send(Server.boxes.one(id)).details
    relabeling = Server.boxes.update(id, Edit.of(details, BoxDetails { ..details, label: " a1" }))
    expect curator.send(relabeling) fails e
      and e.message == "This excavation already has a box with that label."
  })
}

test "a screen that's behind can't undo a box's move or remove it, and its shelf goes with it" {
  play(() => {
    curator = signed_in("curator")
    id = add_box(curator, add_excavation(curator, "Mill Lane", "ML84"), "1")
    seen = curator.send(Server.boxes.one(id))
    moved = BoxDetails { ..seen.details, shelf: "Loft" }
    _ = curator.send(Server.boxes.update(id, Edit.of(seen.details, moved)))

    relabeled = BoxDetails { ..seen.details, label: "2" }
    expect curator.send(Server.boxes.update(id, Edit.of(seen.details, relabeled))) fails e
      and e.code == "changed_elsewhere"
    expect curator.send(Server.boxes.remove(Seen.of(seen))) fails e
      and e.code == "changed_elsewhere"

    expect stored_rows("shelves").size == 1
    curator.send(Server.boxes.remove(Seen.of(curator.send(Server.boxes.one(id)))))
    expect stored_rows("shelves").is_empty()
  })
}

test "a box is never left without its excavation" {
  play(() => {
    curator = signed_in("curator")
    dig = add_excavation(curator, "Mill Lane", "ML84")
    removal = Server.excavations.remove(Seen.of(curator.send(Server.excavations.one(dig))))
    box = add_box(curator, dig, "1")
    expect curator.send(removal) fails e and e.message.contains("still has boxes")

    curator.send(Server.boxes.remove(Seen.of(curator.send(Server.boxes.one(box)))))
    curator.send(removal)
    expect add_box(curator, dig, "2") fails e
      and e.message == "That excavation isn't in the archive."
  })
}

test "a specialist sees the shelf, a reader doesn't, and neither changes a box" with test_tabs {
  play(() => {
    (curator, role) = (signed_in("curator"), each(Role.reader, Role.specialist))
    dig = add_excavation(curator, "Mill Lane", "ML84")
    (box, (other, _)) = (add_box(curator, dig, "1"), invited("ann", role))
    tab = other.open_tab("/boxes")
    expect tab.screen().contains("Bay 4") == (role is :specialist)
    tab.click("Box 1")
    expect tab.screen().contains("Bay 4") == (role is :specialist)
    expect not tab.is_visible("Edit box") and not tab.is_visible("Remove box")

    seen = other.send(Server.boxes.one(box))
    change = Edit.of(seen.details, BoxDetails { label: "2" })
    expect add_box(other, dig, "2") fails e and e.kind is :forbidden
    expect other.send(Server.boxes.update(box, change)) fails e and e.kind is :forbidden
    expect other.send(Server.boxes.remove(Seen.of(seen))) fails e and e.kind is :forbidden
  })
}

// Scenes on a box's screen.
import calls { Edit }
import test_tabs { css }
import server/scenarios { becomes_true, wait }
import ../share/finds { Dating, Report }
import ./groups
import ./main { play }
import ./proposals
import ./support/archives { Archive, archive_with_jars, mill_lane }
import ./support/records {
  add_box, all_waiting, decide_oldest, group_named, groups_in, jars, offer, offered_in, report,
}
import ./support/screens { fill_report, table_rows }
import ./support/users { invited }

with scenarios, test_tabs

test "a specialist reports a group, corrects it and removes it" {
  play(() => {
    Archive { ann, box, .. } = mill_lane()
    tab = ann.open_tab("/boxes/{box}")
    fill_report(tab, "Amphorae", "1200", "25 bc", "25")
    expect tab.is_visible("25 BC–AD 25 is 50 years, as there's no year zero.")
    tab.click("Add to the box")
    expect tab.texts(css(".group hgroup p")) == ["1,200 objects · Pottery"]
    expect tab.texts(css(".range")) == ["25 BC–AD 25 50 years, tight"]
    expect tab.value("Description") == "" and tab.is_focused("Description")

    tab.click("Correct Amphorae")
    tab.type("Latest date", "AD 76")
    tab.click("Save")
    expect tab.texts(css(".range")) == ["25 BC–AD 76 101 years, tight"]

    tab.click("Correct Amphorae")
    tab.type("Latest date", "AD 77")
    tab.click("Save")
    expect tab.texts(css(".range")) == ["25 BC–AD 77 102 years, vague"]

    tab.click("Remove Amphorae")
    tab.click("Remove")
    expect tab.is_visible("Nobody has reported on this box yet.")
  })
}

test "a year that's pasted from a book is saved, and shown as any other" {
  play(() => {
    Archive { ann, box, .. } = mill_lane()
    tab = ann.open_tab("/boxes/{box}")
    fill_report(tab, "Amphorae", "5", "2,500\u{a0}BC", "120 C.E.")
    tab.click("Add to the box")
    expect tab.texts(css(".range strong")) == ["2500 BC–AD 120"]
  })
}

test "each mistake in a report is explained, and what was typed stays" {
  play(() => {
    Archive { ann, box, .. } = mill_lane()
    tab = ann.open_tab("/boxes/{box}")
    for (count, earliest, latest, message) in [
      ("0", "1", "50", "Enter a count from 1 to 100,000."),
      ("5", "0", "50", "There is no year 0."),
      ("5", "50 BC", "100 BC", "The latest date can't be before the earliest."),
      ("5", "2500", "4000", "That year hasn't come yet. Did you mean BC?"),
    ] {
      fill_report(tab, "Amphorae", count, earliest, latest)
      tab.click("Add to the box")
      expect tab.has_text(css(".field-error"), message) and tab.value("Latest date") == latest
    }

    expect tab.count(css(".group")) == 0
  })
}

test "a report is saved once whatever the network does, and others see it arrive" {
  play(() => {
    Archive { curator, ann, box, .. } = mill_lane()
    (tab, watcher) = (ann.open_tab("/boxes/{box}"), curator.open_tab("/boxes/{box}"))
    expect not watcher.is_visible("Add to the box")
    fill_report(tab, "Amphorae", "5", "1", "50")
    tab.set_network(each(:lost_request(1), :lost_reply(1), :repeat(5s)))
    tab.click("Add to the box")
    wait(45s)
    expect tab.value("Description") == ""
    expect becomes_true(15s, () => watcher.texts(css(".group h2")) == ["Amphorae"])
  })
}

test "a curator's correction of a count carries their name" {
  play(() => {
    Archive { curator, ann, box, .. } = mill_lane()
    _ = ann.send(Server.groups.add(box, jars))
    tab = curator.open_tab("/boxes/{box}")
    tab.click("Correct Jars")
    tab.type("Count", "6")
    tab.click("Save")
    expect tab.is_visible("6 objects · Pottery · corrected by Cora Vance")
  })
}

test "a box's ranges are drawn to one scale, and the lists add up its objects" {
  play(() => {
    Archive { curator, ann, box, dig, .. } = mill_lane()
    _ = add_box(curator, dig, "2")
    for group in [jars, report("Beakers", 7, -100, -1)] {
      _ = ann.send(Server.groups.add(box, group))
    }

    tab = ann.open_tab("/boxes/{box}")
    expect tab.attribute(css(".track .vague"), "style") == "margin-left: 25%; width: 75%;"
    expect tab.attribute(css(".track .tight"), "style") == "margin-left: 0%; width: 25%;"
    expect tab.texts(css(".scale > *")) == ["100 BC", "AD 300", "100 BC", "AD 300"]

    tab.visit("/boxes")
    expect table_rows(tab) == [
      "Box 1 | Mill Lane | Pottery | Bay 4 | Examined | 2 | 67",
      "Box 2 | Mill Lane | Mixed finds | Bay 4 | Not examined | 0 | 0",
    ]
    tab.click(css("nav a", text: "Excavations"))
    expect table_rows(tab) == ["Mill Lane | ML98 | East Kent | 2 | 1 | 67"]
  })
}

test "Remove doesn't take along a second dating that the curator hasn't seen" {
  play(() => {
    Archive { curator, bo, box, .. } = archive_with_jars()
    tab = curator.open_tab("/boxes/{box}")
    tab.click("Remove Jars")
    _ = offer(bo, box, "Jars", 1, 50)
    tab.click("Remove")
    expect offered_in(bo, box).size == 1
  })
}

// Everything that can happen to a group, in an order in which it all can.
type Event =
  | explain
  | redate_own
  | recount
  | offer
  | swap_offer
  | withdraw
  | rival
  | decline
  | third
  | accept

fn make_happen(event: Event, archive: Archive) {
  Archive { curator, ann, bo, box, .. } = archive
  shown = group_named(ann, box, "Jars")
  (id, was) = (shown.summary.id, Report { finds: shown.summary.finds, dating: shown.first.dating })
  match event {
    :explain => {
      explained = Report { ..was, dating: Dating { ..was.dating, reason: "Fabric" } }
      _ = ann.send(Server.groups.correct(id, Edit.of(was, explained)))
    }
    :redate_own => _ = ann.send(Server.groups.correct(id, Edit.of(was, report("Jars", 60, 1, 200))))
    :recount =>
      _ = curator.send(Server.groups.amend(id, Edit.of(was.finds, report("Jars", 6, 1, 1).finds)))
    :offer | :rival | :third => _ = offer(bo, box, "Jars", 1, 50)
    :withdraw | :swap_offer => {
      bo.send(Server.proposals.withdraw(all_waiting(bo)[0].question.id))
      if event is :swap_offer { _ = offer(bo, box, "Jars", 1, 60) }
    }
    :decline | :accept => decide_oldest(curator, event is :accept)
  }
}

test "whatever happens to a group as it's being removed, Remove is stopped once" {
  set_time_limit(2m)
  play(() => {
    (archive, unseen) = (archive_with_jars(), each(Event.all))
    for event in Event.all[..Int(unseen)] { make_happen(event, archive) }
    tab = invited("cy", :curator).0.open_tab("/boxes/{archive.box}")
    tab.click("Remove Jars")
    make_happen(unseen, archive)

    // The screen may or may not have caught up.
    wait(each(0s, 15s))
    tab.click("Remove")
    expect groups_in(archive.ann, archive.box).size == 1

    wait(15s)
    tab.click("Remove Jars")
    tab.click("Remove")
    expect groups_in(archive.ann, archive.box).is_empty()
  })
}

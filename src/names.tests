// Scenes in which the same words are typed with other spaces, or with characters that don't show.
import test_tabs { css }
import server/scenarios { wait }
import ./boxes { add_box }
import ./excavations { add_excavation }
import ./groups { Archive, report, small_archive }
import ./main { play }

with scenarios, test_tabs

test "a stray space doesn't split a region" {
  play(() => {
    Archive { curator, ann, .. } = small_archive()
    for i, (region, count) in [("East Kent", 100), ("East  Kent", 300), ("East\u{a0}Kent", 50)] {
      box = add_box(curator, add_excavation(curator, "Dig {i}", "D{i}", region), "1")
      _ = ann.send(Server.groups.add(box, report("Jars", count, 1, 50)))
    }

    tab = ann.open_tab("/")
    expect ann.send(Server.excavations.regions()) == ["East Kent", "Kent"]
    expect tab.texts(css(".filters label:first-child option"))
      == ["All regions", "East Kent", "Kent"]
    tab.type("Region", "East Kent")
    wait(1s)
    expect tab.is_visible("AD 1–50: 450.0 objects (450.0 tight, 0.0 vague)")
    link = tab.attribute("Download the figures", "href") else panic("there's no link")
    expect ann.get(link).contains("AD 1–50,1,50,450.000000000,0.000000000,450.000000000")
  })
}

test "a stray space doesn't let a group be reported twice" {
  play(() => {
    Archive { ann, box, .. } = small_archive()
    _ = ann.send(Server.groups.add(box, report("Grey ware", 10, 1, 50)))
    again = report(each("Grey  ware", "Grey ware\u{200b}"), 10, 1, 50)
    expect ann.send(Server.groups.add(box, again)) fails e
      and e.message.starts_with("This box already has that group.")
    _ = ann.send(Server.groups.add(box, report("Greyware", 10, 1, 50)))
  })
}

// Scenes in which excavations share a name.
import calls { Edit, Seen }
import test_tabs { css, role }
import server/scenarios { TestClient, wait }
import ../share/catalog { ExcavationDetails }
import ./boxes
import ./excavations
import ./groups
import ./main { play }
import ./support/records { add_box, add_excavation, decide_oldest, group_named, offer, report }
import ./support/users { invited, signed_in }

with scenarios, test_tabs

data Dig { id: Text, box: Text }

// Each has a box 1 with vague finds, fewer than the last, and a second dating that's waiting.
fn add_digs(curator: TestClient, names_and_codes: [(Text, Text)]) -> List<Dig> {
  (ann, bo) = (invited("ann", :specialist).0, invited("bo", :specialist).0)
  var digs = List<Dig>()
  for i, (name, code) in names_and_codes {
    id = add_excavation(curator, name, code)
    box = add_box(curator, id, "1")
    _ = ann.send(Server.groups.add(box, report("Jars", 100 - i, 1, 200)))
    _ = offer(bo, box, "Jars", 1, 50)
    digs.push(Dig { id, box })
  }

  digs
}

fn rename(curator: TestClient, id: Str, name: Str) {
  details = curator.send(Server.excavations.one(id)).details
  _ = curator.send(Server.excavations.update(id, Edit.of(details, ExcavationDetails {
    ..details,
    name,
  })))
}

test "two boxes of Mill Lane are told apart by their codes, while they share the name" {
  play(() => {
    curator = signed_in("curator")
    digs = add_digs(curator, [("Mill Lane", "ML98"), ("mill lane", "ML04"), ("Quay", "Q1")])
    tab = curator.open_tab("/")
    expect tab.texts(css("tbody a"))
      == ["Mill Lane (ML98), box 1", "mill lane (ML04), box 1", "Quay, box 1"]

    rename(curator, digs[1].id, "Mill Field")
    wait(15s)
    expect tab.texts(css("tbody a")) == ["Mill Lane, box 1", "Mill Field, box 1", "Quay, box 1"]
  })
}

// Each name has two spellings.
const spellings: List<Text> = ["Mill Lane", "mill lane", "Quay", "QUAY", "Côte", "CÔTE"]

type Spelling = Int where 0 <= it < 6
type Spellings = List<Spelling> where 1 <= it.size <= 4

// The text has this name, and names no excavation in any way but those that are `allowed`.
fn expect_named(text: Str, name: Str, allowed: [Text]) {
  expect text.contains(name)
  var rest = Text(text)
  for it in allowed { rest = rest.replace(it, "") }
  expect not spellings.any(it => rest.contains(it)) and not rest.contains("(D")
}

test "every screen gives the code with a shared name, and with no other" (typed: Spellings) {
  set_time_limit(5m)
  play(() => {
    curator = signed_in("curator")
    digs = add_digs(curator, List.filled_by(typed.size, i => (spellings[typed[i]], Text("D{i}"))))
    names = List.filled_by(typed.size, i => {
      is_shared = typed.count(it => it / 2 == typed[i] / 2) > 1
      if is_shared { Text("{spellings[typed[i]]} (D{i})") } else { spellings[typed[i]] }
    })

    (Dig { id, box }, name) = (digs[0], names[0])
    tab = curator.open_tab("/")
    expect tab.texts(css(".filters label:nth-child(2) option"))[1..].sorted() == names.sorted()
    for address in ["/", "/?excavation={id}", "/boxes", "/boxes/{box}", "/datings"] {
      tab.visit(address)
      expect_named("{tab.title()} {tab.screen()}", name, names)
    }

    decide_oldest(curator, false)
    tab.click(role(:tab, "Decided"))
    wait(15s)
    expect_named(tab.screen(), name, names)
    expect add_excavation(curator, "Marsh Lock", "D0") fails e
      and e.message == "{name} already has that site code."

    // Its own screen has the code under the heading.
    curator.send(Server.groups.remove(Seen.of(group_named(curator, box, "Jars").record)))
    curator.send(Server.boxes.remove(Seen.of(curator.send(Server.boxes.one(box)))))
    tab.visit("/excavations/{id}")
    expect tab.title() == name and tab.has_text(css("hgroup"), "D0")
    for (button, verb) in [("Edit excavation", "Edit"), ("Remove excavation", "Remove")] {
      tab.click(button)
      expect_named(tab.texts(css("dialog")).join(" "), "{verb} {name}", ["{verb} {name}"])
      tab.click("Cancel")
    }
  })
}

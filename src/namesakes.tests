// Scenes in which excavations share a name.
import calls { Edit }
import test_tabs { BrowserTab, css, role }
import server/scenarios { TestClient, wait }
import ../share/catalog { ExcavationDetails }
import ./account { signed_in }
import ./boxes { add_box }
import ./excavations { add_excavation }
import ./groups { report }
import ./main { play }
import ./people { invited }
import ./proposals { decide_oldest, redate }

with scenarios, test_tabs

data Dig { id: Text, box: Text }

// Each has a box 1 with vague finds, fewer than the last, and a second dating that's waiting.
fn add_digs(curator: TestClient, names_and_codes: [(Text, Text)]) -> List<Dig> {
  (ann, bo) = (invited("ann", :specialist).0, invited("bo", :specialist).0)
  var digs = List<Dig>()
  for i, (name, code) in names_and_codes {
    id = add_excavation(curator, name, code)
    box = add_box(curator, id, "1")
    _ = ann.send(Server.groups.add(box, report("Jars", 100 - i, 1, 200)))
    _ = redate(bo, box, 1, 50)
    digs.push(Dig { id, box })
  }

  digs
}

fn rename(curator: TestClient, id: Str, name: Str) {
  details = curator.send(Server.excavations.one(id)).details
  _ = curator.send(Server.excavations.update(id, Edit.of(details, ExcavationDetails {
    ..details,
    name,
  })))
}

test "two boxes of Mill Lane are told apart by their codes, while they share the name" {
  play(() => {
    curator = signed_in("curator")
    digs = add_digs(curator, [("Mill Lane", "ML98"), ("mill lane", "ML04"), ("Quay", "Q1")])
    tab = curator.open_tab("/")
    expect tab.texts(css("tbody a"))
      == ["Mill Lane (ML98), box 1", "mill lane (ML04), box 1", "Quay, box 1"]

    rename(curator, digs[1].id, "Mill Field")
    wait(15s)
    expect tab.texts(css("tbody a")) == ["Mill Lane, box 1", "Mill Field, box 1", "Quay, box 1"]
  })
}

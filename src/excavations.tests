import server/scenarios { TestClient }
import ./account { signed_in }
import ./main { play }
import ./people { invited }

with scenarios

pub fn add_excavation(curator: TestClient, name: Str, code: Str, region: Str = "Kent") -> Text {
  curator.send(Server.excavations.add(ExcavationDetails { name, code, region }))
}

test "only a curator lists an excavation" {
  play(() => {
    (other, _) = invited("ann", each(:reader, :specialist))
    expect add_excavation(other, "Mill Lane", "ML84") fails e
      and e.message == "Only a curator can do that."
  })
}

test "a site code is only used once, however it's typed" {
  play(() => {
    curator = signed_in("curator")
    _ = add_excavation(curator, "Mill Lane", "ML84")
    expect add_excavation(curator, "Marsh Lock", " ml84") fails e
      and e.message == "Mill Lane already has that site code."
  })
}

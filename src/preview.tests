// Helpers for the tests of both kinds of import.
import calls { Upload }
import ../share/catalog { BoxDetails }
import ./boxes
import ./groups { Archive }
import ./support/records { add_excavation }
import ./support/users { invited, signed_in }

// Mill Lane (ML98, East Kent) has one box, "1", of "Pottery" in "Bay 4". It has no finds.
pub fn mill_lane() -> Archive {
  curator = signed_in("curator")
  dig = add_excavation(curator, "Mill Lane", "ML98", "East Kent")
  details = BoxDetails { label: "1", contents: "Pottery", shelf: "Bay 4" }
  box = curator.send(Server.boxes.add(dig, details))
  Archive {
    curator,
    ann: invited("ann", :specialist).0,
    bo: invited("bo", :specialist).0,
    dig,
    box,
  }
}

// Helpers for the tests of both kinds of import.
import calls { Upload }
import ../share/catalog { BoxDetails }
import ../share/sheet_layout { max_bytes }
import ./boxes
import ./groups { Archive }
import ./support/records { add_excavation }
import ./support/users { invited, signed_in }

// Mill Lane (ML98, East Kent) has one box, "1", of "Pottery" in "Bay 4". It has no finds.
pub fn mill_lane() -> Archive {
  curator = signed_in("curator")
  dig = add_excavation(curator, "Mill Lane", "ML98", "East Kent")
  details = BoxDetails { label: "1", contents: "Pottery", shelf: "Bay 4" }
  box = curator.send(Server.boxes.add(dig, details))
  Archive {
    curator,
    ann: invited("ann", :specialist).0,
    bo: invited("bo", :specialist).0,
    dig,
    box,
  }
}

pub fn file_of(bytes: [u8]) -> Upload<max_bytes> {
  Upload { client_file_name: "sheet.csv", client_content_type: "text/csv", bytes }
}

// Returns a line for each row, such as "2 Changed, Shelf: Bay 4 > Bay 9".
pub fn verdicts(shown: ShownPreview) -> List<Text> {
  shown.preview.rows.map(row => {
    problems = row.problems.map(it => ", {it.column?.heading else "row"}: {it.message}")
    differences = row.differences.map(it => ", {it.name}: {it.was} > {it.now}")
    "{row.number} {row.verdict.label}{(problems + differences).join("")}"
  })
}

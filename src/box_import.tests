import calls { Edit }
import server/scenarios { TestClient, stored_rows }
import ../share/catalog { BoxDetails, ExcavationDetails }
import ./groups { Archive }
import ./main { play }
import ./people { invited }
import ./preview { file_of, mill_lane, verdicts }
import ./boxes

with scenarios

pub const four_boxes = """
  Site code,Box,Contents,Shelf,Excavation,Region,Weight
  ML98,1,,Bay 9,,,4
  ml98,2,"Coins, nails",Bay 9,,east  kent,1
  ,,,,,,
  Q1,1,Tile,Bay 2,Quay,Essex,9
  Q1,01,Tile,Bay 2,,,7
  """

pub const three_slips = """
  Site code,Box,Excavation,Region
  ZZ9,1,,Essex
  ML98,3,,Essex
  ML98,A 1,,
  ML98,a  1,,
  ML98,4,,
  """

pub fn preview_boxes(client: TestClient, text: Str) -> ShownPreview {
  client.send(Server.box_import.preview(file_of(text)))
}

test "a preview says what each row would do, and saves nothing" {
  play(() => {
    (curator, before) = (mill_lane().curator, stored_rows())
    shown = preview_boxes(curator, four_boxes)
    expect verdicts(shown) == ["2 Changed, Shelf: Bay 4 > Bay 9", "3 New", "5 New", "6 New"]
    expect shown.preview.rows[1].cells == ["ml98", "2", "Coins, nails", "Bay 9", "", "east  kent"]
    expect shown.preview.ignored == ["Weight"]
    expect shown.preview.new_excavations
      == [ExcavationDetails { name: "Quay", code: "Q1", region: "Essex" }]
    expect stored_rows() == before
  })
}

test "a new excavation needs a name, a region has to agree, and a box is named once" {
  play(() => {
    expect verdicts(preview_boxes(mill_lane().curator, three_slips)) == [
      "2 Problem, Excavation: This site code is new, so its first row needs the excavation.",
      "3 Problem, Region: This site code's region is “East Kent”.",
      "4 New",
      "5 Problem, row: Row 4 names the same box.",
      "6 New",
    ]
  })
}

test "later rows have to agree with a new excavation's first, even if that has a problem" {
  play(() => {
    text = "Site code,Box,Excavation,Region\nQ1,,Quay,Essex\nq1,1,QUAY,\nQ1,2,Wharf,Kent\nQ1,1"
    expect verdicts(preview_boxes(mill_lane().curator, text)) == [
      "2 Problem, Box: Enter from 1 to 30 characters.",
      "3 New",
      "4 Problem, Excavation: This site code's excavation is “Quay”., Region: This site code's region is “Essex”.",
      "5 Problem, row: Row 3 names the same box.",
    ]
  })
}

test "each value may be as long as its form allows, and every one that's longer is named" {
  play(() => {
    (curator, extra) = (mill_lane().curator, each(0, 1))
    cells = [30, 30, 100, 100, 100, 100].map(length => " {"é".repeat(length + extra)} ")
    text = "Site code,Box,Contents,Shelf,Excavation,Region\n{cells.join(",")}\nQ1,1,,,{cells[4..].join(",")}"
    named =
      preview_boxes(curator, text).preview.rows.map(row => row.problems.filter_map(it => it.column))
    expect named
      == if extra == 0 {
        [[], []]
      } else {
        [[:site_code, :box, :contents, :shelf], [:excavation, :region]]
      }
  })
}

test "a cell that has only unseen characters is blank" {
  play(() => {
    text = "Site code,Box,Shelf,Region\nML98,1,\u{ad},\u{200b}\nML98,\u{ad},,\n\u{ad},2,,"
    expect verdicts(preview_boxes(mill_lane().curator, text)) == [
      "2 Already here",
      "3 Problem, Box: Enter from 1 to 30 characters.",
      "4 Problem, Site code: Enter from 1 to 30 characters.",
    ]
  })
}

test "capitals in a box's contents are a change, and outer spaces aren't" {
  play(() => {
    Archive { curator, box, .. } = mill_lane()
    was = curator.send(Server.boxes.one(box)).details
    _ = curator.send(Server.boxes.update(box, Edit.of(was, BoxDetails { ..was, shelf: " Bay 4 " })))
    expect verdicts(preview_boxes(curator, "Site code,Box,Contents,Shelf\nML98,1,POTTERY,Bay 4"))
      == ["2 Changed, Contents: Pottery > POTTERY"]
  })
}

test "only a curator previews boxes, whatever the sheet" {
  play(() => {
    (other, _) = invited("cy", each(:reader, :specialist))
    expect preview_boxes(other, each(four_boxes, "")) fails e
      and e.message == "Only a curator can do that."
  })
}

import calls { Edit }
import tasks
import server/scenarios { TestClient, stored_rows }
import ../share/catalog { BoxDetails, ExcavationDetails }
import ./main { play }
import ./support/archives { Archive, mill_lane }
import ./support/imports {
  confirm_boxes, file_of, four_boxes, import_boxes, preview_boxes, three_slips, verdicts,
}
import ./support/records { add_box, add_excavation }
import ./support/users { invited }

with scenarios

fn listed(client: TestClient) -> List<Text> {
  client.send(Server.boxes.list(none))
    .map(it => "{it.excavation}|{it.label}|{it.contents}|{it.shelf}")
}

fn edit_box(curator: TestClient, id: Str, contents: Str, shelf: Str) {
  was = curator.send(Server.boxes.one(id)).details
  _ = curator.send(Server.boxes.update(id, Edit.of(was, BoxDetails { ..was, contents, shelf })))
}

test "a preview says what each row would do, and saves nothing" {
  play(() => {
    (curator, before) = (mill_lane().curator, stored_rows())
    shown = preview_boxes(curator, four_boxes)
    expect verdicts(shown) == ["2 Changed, Shelf: Bay 4 > Bay 9", "3 New", "5 New", "6 New"]
    expect shown.preview.rows[1].cells == ["ml98", "2", "Coins, nails", "Bay 9", "", "east  kent"]
    expect shown.preview.ignored == ["Weight"]
    expect shown.preview.new_excavations
      == [ExcavationDetails { name: "Quay", code: "Q1", region: "Essex" }]
    expect stored_rows() == before
  })
}

test "a new excavation needs a name, a region has to agree, and a box is named once" {
  play(() => {
    expect verdicts(preview_boxes(mill_lane().curator, three_slips)) == [
      "2 Problem, Excavation: This site code is new, so its first row needs the excavation.",
      "3 Problem, Region: This site code's region is “East Kent”.",
      "4 New",
      "5 Problem, row: Row 4 names the same box.",
      "6 New",
    ]
  })
}

test "later rows have to agree with a new excavation's first, even if that has a problem" {
  play(() => {
    text = "Site code,Box,Excavation,Region\nQ1,,Quay,Essex\nq1,1,QUAY,\nQ1,2,Wharf,Kent\nQ1,1"
    expect verdicts(preview_boxes(mill_lane().curator, text)) == [
      "2 Problem, Box: Enter from 1 to 30 characters.",
      "3 New",
      "4 Problem, Excavation: This site code's excavation is “Quay”., Region: This site code's region is “Essex”.",
      "5 Problem, row: Row 3 names the same box.",
    ]
  })
}

test "each value may be as long as its form allows, and every one that's longer is named" {
  play(() => {
    (curator, extra) = (mill_lane().curator, each(0, 1))
    cells = [30, 30, 100, 100, 100, 100].map(length => " {"é".repeat(length + extra)} ")
    text = "Site code,Box,Contents,Shelf,Excavation,Region\n{cells.join(",")}\nQ1,1,,,{cells[4..].join(",")}"
    named =
      preview_boxes(curator, text).preview.rows.map(row => row.problems.filter_map(it => it.column))
    expect named
      == if extra == 0 {
        [[], []]
      } else {
        [[:site_code, :box, :contents, :shelf], [:excavation, :region]]
      }
  })
}

test "a cell that has only unseen characters is blank" {
  play(() => {
    text = "Site code,Box,Shelf,Region\nML98,1,\u{ad},\u{200b}\nML98,\u{ad},,\n\u{ad},2,,"
    expect verdicts(preview_boxes(mill_lane().curator, text)) == [
      "2 Already here",
      "3 Problem, Box: Enter from 1 to 30 characters.",
      "4 Problem, Site code: Enter from 1 to 30 characters.",
    ]
  })
}

test "capitals in a box's contents are a change, and outer spaces aren't" {
  play(() => {
    Archive { curator, box, .. } = mill_lane()
    edit_box(curator, box, "Pottery", " Bay 4 ")
    expect verdicts(preview_boxes(curator, "Site code,Box,Contents,Shelf\nML98,1,POTTERY,Bay 4"))
      == ["2 Changed, Contents: Pottery > POTTERY"]
  })
}

test "confirming saves the sheet, and importing it again changes nothing" {
  play(() => {
    curator = mill_lane().curator
    for _ in 0..2 {
      import_boxes(curator, four_boxes)
      expect listed(curator) == [
        "Mill Lane|1|Pottery|Bay 9",
        "Mill Lane|2|Coins, nails|Bay 9",
        "Quay|1|Tile|Bay 2",
        "Quay|01|Tile|Bay 2",
      ]
      expect curator.send(Server.excavations.list()).map(it => "{it.code}|{it.region}")
        == ["ML98|East Kent", "Q1|Essex"]
      expect verdicts(preview_boxes(curator, four_boxes))
        == [2, 3, 5, 6].map(number => "{number} Already here")
    }
  })
}

test "nothing is saved while a row has a problem" {
  play(() => {
    curator = mill_lane().curator
    expect import_boxes(curator, three_slips) fails e
      and e.message == "Nothing can be saved while the sheet has problems."
    expect listed(curator) == ["Mill Lane|1|Pottery|Bay 4"]
  })
}

test "nothing is saved if the preview would now differ, or is another sheet's" {
  play(() => {
    Archive { curator, dig, box, .. } = mill_lane()
    var shown = preview_boxes(curator, four_boxes)
    match each("moved", "listed", "dug", "other sheet") {
      "moved" => edit_box(curator, box, "Pottery", "Loft")
      "listed" => _ = add_box(curator, dig, "2")
      "dug" => _ = add_excavation(curator, "Quay", "Q1", "Essex")
      else => shown = preview_boxes(curator, four_boxes.replace("Tile", "Slate"))
    }

    before = listed(curator)
    expect confirm_boxes(curator, four_boxes, shown) fails e and e.code == "preview_changed"
    expect listed(curator) == before
  })
}

test "a change that the preview doesn't show neither stops an import nor is undone by it" {
  play(() => {
    Archive { curator, dig, box, .. } = mill_lane()
    shown = preview_boxes(curator, four_boxes)
    edit_box(curator, box, "Samian", "Bay 4")
    _ = add_box(curator, dig, "3")
    confirm_boxes(curator, four_boxes, shown)
    expect listed(curator)[0] == "Mill Lane|1|Samian|Bay 9" and listed(curator).size == 5
  })
}

test "two curators confirm one sheet at once, and it's saved once" {
  play(() => {
    curators = [mill_lane().curator, invited("ed", :curator).0]
    call = Server.box_import.confirm(
      file_of(four_boxes),
      preview_boxes(curators[0], four_boxes).fingerprint,
    )
    simulate(only: [], () => {
      replies = tasks.map_index(2, i => curators[i].post_call(call))
      expect replies.count(it => it.status() < 300) == 1
      expect replies.count(it => it.contains("preview_changed")) == 1
    })

    expect listed(curators[0]).size == 4
  })
}

test "only a curator previews or imports boxes, whatever the sheet" {
  play(() => {
    (shown, text) = (preview_boxes(mill_lane().curator, four_boxes), each(four_boxes, ""))
    (other, _) = invited("cy", each(:reader, :specialist))
    expect preview_boxes(other, text) fails e and e.message == "Only a curator can do that."
    expect confirm_boxes(other, text, shown) fails e and e.message == "Only a curator can do that."
  })
}

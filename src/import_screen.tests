// Scenes on the screen that imports a sheet.
import test_tabs { BrowserTab, css }
import server/scenarios { TestClient, becomes_true, wait }
import ./boxes
import ./groups
import ./main { play }
import ./people
import ./support/archives { Archive, mill_lane }
import ./support/backlog { backlog }
import ./support/imports {
  anns_cells, anns_chart, anns_file, four_boxes, import_finds, seven_slips, sheet_of, three_slips,
}
import ./support/records { chart, groups_in, report }
import ./support/screens { fill_report, open_import, paste_cells, table_rows }
import ./support/users { id_of, invited }

with scenarios, test_tabs

fn choose_file(tab: BrowserTab, bytes: [u8]) {
  tab.add_file("mine.csv", "text/csv", bytes)
  tab.type("Choose a CSV file", "mine.csv")
}

fn counts(tab: BrowserTab) -> Text { tab.texts(css(".stats :is(dt, dd)")).join(" ") }

fn row_numbers(tab: BrowserTab) -> Text { tab.texts(css("tbody tr > :first-child")).join(" ") }

test "a curator previews a file of boxes, confirms it, and imports it again" {
  play(() => {
    curator = mill_lane().curator
    tab = open_import(curator, "Import boxes")
    choose_file(tab, four_boxes)
    expect counts(tab) == "New 3 Changed 1 Already here 0 Problem 0"
    expect tab.texts(css(".fact"))
      == ["New excavations: Quay (Q1, Essex)", "Ignored columns: Weight"]
    expect table_rows(tab) == [
      "2 | Changed Shelf: Bay 4 → Bay 9 | ML98 | 1 |  | Bay 9 |  | ",
      "3 | New | ml98 | 2 | Coins, nails | Bay 9 |  | east kent",
      "5 | New | Q1 | 1 | Tile | Bay 2 | Quay | Essex",
      "6 | New | Q1 | 01 | Tile | Bay 2 |  | ",
    ]
    expect curator.send(Server.boxes.list(none)).size == 1

    tab.click("Confirm")
    expect tab.has_text(css(".alert"), "Saved 1 new excavation, 3 new boxes, 1 changed box.")
    expect curator.send(Server.boxes.list(none)).size == 4

    choose_file(tab, four_boxes)
    expect counts(tab) == "New 0 Changed 0 Already here 4 Problem 0"
    expect tab.is_visible("There's nothing new to save.") and not tab.is_visible("Confirm")
  })
}

test "problems come first, and the pasted cells are still there to put right" {
  play(() => {
    tab = open_import(mill_lane().curator, "Import boxes")
    paste_cells(tab, three_slips)
    expect row_numbers(tab) == "2 3 5 4 6"
    expect tab.texts(css(".result p")) == [
      "Excavation: This site code is new, so its first row needs the excavation.",
      "Region: This site code's region is “East Kent”.",
      "Row 4 names the same box.",
    ]
    expect tab.is_visible("Nothing can be saved, since 3 rows have problems.")
    expect not tab.is_visible("Confirm")
    tab.click("Choose another sheet")
    expect tab.value("Or paste the cells, with their headings") == three_slips
  })
}

test "a specialist imports finds from a chosen file, a dropped one or pasted cells" {
  play(() => {
    ann = mill_lane().ann
    tab = open_import(ann, "Import finds")
    match each("chosen", "dropped", "pasted") {
      "chosen" => choose_file(tab, anns_file)
      "dropped" => {
        tab.add_file("mine.csv", "text/csv", anns_file)
        tab.drop_files(css(".drop-zone"), ["mine.csv"])
      }
      else => paste_cells(tab, anns_cells)
    }

    expect counts(tab) == "New 2 Second dating 0 Already here 0 Problem 0"
    expect tab.texts(css(".fact")) == ["The new groups have 1,250 objects, and span 25 BC–AD 200."]
    expect table_rows(tab)[1] == "3 | New | ML98 | 1 | Denarii; worn | Coins | 50 | 25 BC | AD 25"
    tab.click("Confirm")
    expect tab.has_text(css(".alert"), "Saved 2 new groups.") and chart(ann) == anns_chart
  })
}

test "a second dating shows the old dates beside the new" {
  play(() => {
    Archive { ann, bo, .. } = mill_lane()
    import_finds(ann, anns_file)
    tab = open_import(bo, "Import finds")
    paste_cells(tab, sheet_of(["ML98,1,grey ware,pottery,1200,51,100,Rim forms"]))
    expect tab.texts(css(".result > *")) == ["Second dating", "Dates: AD 1–200 → AD 51–100"]
    tab.click("Confirm")
    expect tab.has_text(css(".alert"), "Saved 1 second dating for a curator to decide on.")
  })
}

test "every slip is listed before a good row, even from a later page" {
  set_time_limit(2m)
  play(() => {
    tab = open_import(mill_lane().ann, "Import finds")
    choose_file(tab, seven_slips)
    expect row_numbers(tab) == "3 4 5 6 7 8 9 2" and not tab.is_visible("Confirm")
    tab.click("Choose another sheet")
    rows =
      List.filled_by(10_000, i => "ML98,{if i + 2 == 9_000 { 8 } else { 1 }},Lot {i},Coins,3,1,50,")
    choose_file(tab, sheet_of(rows))
    expect row_numbers(tab).starts_with("9000 2 3 ")
  })
}

// Returns the messages of a one-row sheet's problems, without the names of their columns.
fn messages_for(client: TestClient, link: Str, cells: Str) -> List<Text> {
  tab = open_import(client, link)
  paste_cells(tab, cells)
  tab.texts(css(".result p")).map(it => Text(it.cut_text(": ").1 else panic("it has a column")))
}

test "a preview of finds gives the report form's messages" {
  set_time_limit(2m)
  play(() => {
    Archive { ann, box, .. } = backlog()
    (description, reason) = ("x".repeat(101), "x".repeat(1_001))
    tab = ann.open_tab("/boxes/{box}")
    fill_report(tab, description, "100001", "100", "50")
    tab.type("What the dates rest on (optional)", reason)
    tab.click("Add to the box")
    messages = tab.texts(css(".field-error"))
    expect messages == [
      "Describe the objects in up to 100 characters.",
      "Enter a count from 1 to 100,000.",
      "The latest date can't be before the earliest.",
      "Keep this to 1,000 characters.",
    ]

    cells = sheet_of(["ML98,1,{description},Pottery,100001,100,50,{reason}"])
    expect messages_for(ann, "Import finds", cells) == messages
  })
}

test "a preview of boxes gives the messages of the forms for a box and an excavation" {
  set_time_limit(2m)
  play(() => {
    Archive { curator, dig, .. } = mill_lane()
    (tab, long) = (curator.open_tab("/excavations/{dig}"), "x".repeat(101))
    tab.click("Add boxes")
    for field in ["Label", "Contents (optional)"] { tab.type(field, long) }
    tab.click("Add box")
    var messages = tab.texts(css(".field-error"))
    tab.click("Done")
    tab.click("Edit excavation")
    tab.type("Name", long)
    tab.click("Save")
    messages += tab.texts(css(".field-error"))
    expect messages == [
      "Enter from 1 to 30 characters.",
      "Keep this to 100 characters.",
      "Enter a name of up to 100 characters.",
    ]

    cells = "Site code,Box,Contents,Excavation\nML98,{long},{long},{long}"
    expect messages_for(curator, "Import boxes", cells) == messages
  })
}

test "a sheet that's refused says why, and another can be chosen" {
  play(() => {
    tab = open_import(mill_lane().ann, "Import finds")
    (bytes, message) = each(
      (concat([anns_file.replace("Count", "Number")]), "That sheet has no heading for Count."),
      (concat([sheet_of(["ML98,1,C"]), [0xf4], "te"]), "choose “CSV UTF-8”"),
      (List.filled(5_000_001, u8(' ')), "That sheet is over 5 MB."),
    )
    choose_file(tab, bytes)
    expect tab.has_text(css(".alert"), message)
    choose_file(tab, anns_file)
    expect tab.is_visible("Confirm") and tab.count(css(".alert")) == 0
  })
}

// Four rows of 916 objects. The second and third end in `mark`.
fn four_finds(separator: Str, last_heading: Str, mark: Str) -> Text {
  """
    Site code,Box,Description,Material,Count,Earliest,Latest,{last_heading}
    ML98,1,Jars,Pottery,5,1,100,abraded
    ML98,1,Bowls,Pottery,7,1,100,{mark}
    ML98,1,Flagons,Pottery,900,1,100,{mark}
    ML98,1,Lids,Pottery,4,1,100,
    """.replace(",", separator)
}

fn is_refused_at(tab: BrowserTab, row: Int) -> Bool {
  tab.has_text(css(".alert"), "Row {row} ")
    and tab.has_text(css(".alert"), "ditto marks")
    and not tab.is_visible("Confirm")
}

test "pasted finds that have ditto marks are refused, until those are written out or quoted" {
  set_time_limit(2m)
  play(() => {
    (ann, heading) = (mill_lane().ann, each("Notes", "Reason"))
    tab = open_import(ann, "Import finds")
    paste_cells(tab, four_finds("\t", heading, `"`))
    expect is_refused_at(tab, 3) and chart(ann).is_empty()

    (separator, mark) = each(("\t", "abraded"), (",", `""""`))
    choose_file(tab, four_finds(separator, heading, mark))
    expect counts(tab) == "New 4 Second dating 0 Already here 0 Problem 0"
    expect tab.has_text(css(".fact"), "916 objects")
  })
}

test "pasted boxes that have ditto marks are refused, so no shelf ends up in Contents" {
  play(() => {
    tab = open_import(mill_lane().curator, "Import boxes")
    (rows, refused_row) = each(
      ("ML98\t2\tCoins\tBay 1\nML98\t3\t\"\tSafe 2\nML98\t4\t\"\tSafe 3", 3),
      ("ML98\t2\t\"\t\"", 2),
    )
    paste_cells(tab, "Site code\tBox\tContents\tShelf\n{rows}")
    expect is_refused_at(tab, refused_row)
    expect invited("rae", :reader).0.send(Server.boxes.list(none)).map(it => it.label) == ["1"]
  })
}

test "ditto marks that end one copied row and begin the next join them, which is a problem" {
  play(() => {
    tab = open_import(backlog().curator, "Import boxes")
    cells = `Contents|Site code|Box|Shelf/Coins|ML98|2|"/"|ML98|3|Bay 1`
    paste_cells(tab, cells.replace("|", "\t").replace("/", "\n"))
    expect row_numbers(tab) == "2" and tab.texts(css(".result .badge")) == ["Problem"]
    expect tab.has_text(css(".result"), "This row has more cells than there are headings.")
    expect tab.is_visible("Nothing can be saved, since 1 row has a problem.")
    expect not tab.is_visible("Confirm")
  })
}

test "quotes that have no tab between them are read in pasted cells" {
  play(() => {
    tab = open_import(mill_lane().ann, "Import finds")
    rows: List<Text> = [
      `ML98,1,5" nails,Metalwork,5,1,100,`,
      "ML98,1,\"Best\" tile,Pottery,7,1,100,\"Rim\nforms\"",
    ]
    paste_cells(tab, sheet_of(rows).replace(",", "\t"))
    expect table_rows(tab) == [
      `2 | New | ML98 | 1 | 5" nails | Metalwork | 5 | AD 1 | AD 100 | `,
      `3 | New | ML98 | 1 | "Best" tile | Pottery | 7 | AD 1 | AD 100 | Rim forms`,
    ]
  })
}

test "a report that changes a row's preview stops the import, and the fresh preview is shown" {
  play(() => {
    Archive { ann, bo, box, .. } = mill_lane()
    tab = open_import(ann, "Import finds")
    choose_file(tab, anns_file)
    _ = bo.send(Server.groups.add(box, report("Grey ware", 10, 1, 50)))
    tab.click("Confirm")
    expect tab.has_text(css(".alert"), "nothing was saved") and chart(ann) == [(0, 10)]
    expect table_rows(tab)[0].starts_with("2 | Problem") and not tab.is_visible("Confirm")
  })
}

test "a fresh preview that has no problem can be confirmed in its turn" {
  play(() => {
    Archive { ann, bo, box, .. } = mill_lane()
    tab = open_import(ann, "Import finds")
    choose_file(tab, anns_file)
    _ = bo.send(Server.groups.add(box, report("Grey ware", 1_200, 1, 200)))
    tab.click("Confirm")
    expect counts(tab) == "New 1 Second dating 0 Already here 1 Problem 0"
    wait(1s)
    tab.click("Confirm")
    expect tab.has_text(css(".alert"), "Saved 1 new group.") and chart(ann) == anns_chart
  })
}

test "another report doesn't stop an import, which is saved once though its reply is lost" {
  play(() => {
    Archive { ann, bo, box, .. } = mill_lane()
    tab = open_import(ann, "Import finds")
    choose_file(tab, anns_file)
    _ = bo.send(Server.groups.add(box, report("Nails", 10, 1, 50)))
    tab.set_network(:lost_reply(1))
    tab.click("Confirm")
    expect becomes_true(2m, () => tab.screen().contains("Saved 2 new groups."))
    expect groups_in(ann, box).map(it => it.summary.finds.count) == [10, 1_200, 50]
  })
}

test "someone who is made a reader loses their preview" {
  play(() => {
    Archive { curator, ann, .. } = mill_lane()
    tab = open_import(ann, "Import finds")
    choose_file(tab, anns_file)
    curator.send(Server.people.set_role(id_of(curator, "ann"), :reader))
    expect becomes_true(5s, () => tab.is_visible("Only a specialist can import finds."))
    expect not tab.is_visible("Confirm")
  })
}

test "each role is offered its own import, and a blank sheet that can be filled in" {
  play(() => {
    Archive { curator, ann, .. } = mill_lane()
    expect not invited("rae", :reader).0.open_tab("/boxes").screen().contains("Import")
    (client, kind, other, row) = each(
      (curator, "boxes", "finds", "Q1,1,Tile,Bay 2,Quay,Essex"),
      (ann, "finds", "boxes", "ML98,1,Jars,Pottery,5,1,50,Rim forms"),
    )
    expect not client.open_tab("/boxes").is_visible("Import {other}")
    tab = open_import(client, "Import {kind}")
    tab.click("Download a blank sheet")
    blank = copy tab.downloads()[0]
    expect blank.name == "{kind}.csv"
    choose_file(tab, concat([blank.body, row]))
    expect table_rows(tab)[0].starts_with("2 | New") and not tab.screen().contains("Ignored")
  })
}

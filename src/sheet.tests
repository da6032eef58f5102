import csv
import random
import ./csv_rows { ditto_advice, separators }

// Returns each row's number and cells, with "|" between them.
fn rows_of(kind: SheetKind, text: Str) -> List<Text> {
  sheet = read(kind, text)
  sheet.rows.map(row => "{row.number}|{sheet.columns.map(it => row.cell(it)).join("|")}")
}

fn refusal(kind: SheetKind, bytes: [u8]) -> Text {
  _ = read(kind, bytes) catch e { return e.message }
  ""
}

const finds_headings = "Site code,Box,Description,Material,Count,Earliest,Latest"

test "headings come in any order and spelling, and the rest are named" {
  text = "Weight, sHELF ,,BOX,Site\u{a0} co\u{ad}de,,Count\n4,Bay 9,,1,ML98,x,3"
  expect rows_of(:boxes, text) == ["2|ML98|1|Bay 9"]
  expect read(:boxes, text).ignored == ["Weight", "Count", "column 6 (no heading)"]
}

test "the heading row alone chooses the separator" {
  expect rows_of(:boxes, "Site code;Box;A,b,c,d\nML98;1,2,3,4\n") == ["2|ML98|1,2,3,4"]
  expect rows_of(:boxes, "Site code\tBox\na,b;c\td,e;f\n") == ["2|a,b;c|d,e;f"]
  expect rows_of(:boxes, ";;\n\n\"Site code\";\"Box\"\nML98;1") == ["4|ML98|1"]
}

test "rows are numbered as in a spreadsheet, and blank ones are left out" {
  end = each("\n", "\r\n", "\r")
  lines = ["\u{feff}\"Site code\",Box,Weight", "A,\"1\n2\"", "", " ,\u{200b},", ",,12", "B", ""]
  expect rows_of(:boxes, lines.join(end)) == ["2|A|1 2", "6|B|"]
}

test "only a reason keeps its line breaks" {
  text = "{finds_headings},Reason\r\nA,1,\"Grey\r\nware\",Pottery,1,1,1,\" Rim\r\nforms\r\n\""
  expect rows_of(:finds, text) == ["2|A|1|Grey ware|Pottery|1|1|1|Rim\nforms"]
}

test "spaces round a quoted cell, and quotes inside a bare one, are allowed" {
  expect rows_of(:boxes, "Site code,Box,Contents\nA, \"1,2\" ,5\" nails") == ["2|A|1,2|5\" nails"]
  expect rows_of(:boxes, "Site code\tBox\tContents\nA\t\t\"Best\" tile") == ["2|A||\"Best\" tile"]
}

test "a row that runs past the headings is marked, unless the rest of it is blank" {
  sheet = read(:boxes, "Site code,Box\nA,1,, \nA,1,200\n,,x")
  expect sheet.rows.map(it => it.runs_past_headings) == [false, true, true]
}

test "a sheet that can't be read is refused, with the reason" {
  (text, message) = each(
    ("", "That sheet is empty."),
    (",,\n\n", "That sheet is empty."),
    ("Site code,Box,Description,Material,Earliest,Latest", "That sheet has no heading for Count."),
    ("Site code;Material;Count;Earliest;Latest", "That sheet has no heading for Box, Description."),
    ("{finds_headings},Reason,reason", "That sheet has the heading Reason more than once."),
    ("{finds_headings}\n\"a\nb\"\n\nML98,\"1\n", "Row 4 can't be read: a quote isn't closed."),
  )
  expect refusal(:finds, text) == message
}

test "between tabs, the first quoted cell that has a tab refuses the sheet, wherever it is" {
  (text, number) = each(
    (`Site code|Box|"|"`, 1),
    (`"|"/Site code|Box`, 1),
    (`Site code|Box/A|1/"|"/A|"2|3"`, 3),
    (`Site code|Box|Weight/A|"1/2"//A|3|"/A|4|"/A|5|"`, 4),
    (`Site code|Box/A|1|"past|the headings"`, 2),
    (`Site code|Box|Contents/A|"1|5" nails`, 2),
  )
  expect refusal(:boxes, text.replace("|", "\t").replace("/", "\n"))
    == "Row {number} has a quoted cell with a tab in it. {ditto_advice}"
}

// README.md gives this as a limit.
test "between tabs, a quoted line break is read, even if it joins two short rows unnoticed" {
  text = `Contents|Site code|Box|Shelf|Weight|Notes/Coins|A|2|"/"|A|3`
  sheet = read(:boxes, text.replace("|", "\t").replace("/", "\n"))
  expect sheet.rows.map(it => (it.number, it.cell(:box), it.runs_past_headings))
    == [(2, "2", false)]
}

test "a ditto mark that has no partner gets the same advice" {
  expect refusal(:boxes, "Site code\tBox\nA\t1\n\"\t2")
    == "Row 3 can't be read: a quote isn't closed. {ditto_advice}"
}

test "between commas or semicolons, a quoted cell may have a tab, a separator and a line break" {
  mark = each(",", ";")
  text = "{finds_headings},Reason\nA,1,Jars,Pottery,1,1,1,\"Rims,\tlids\nand feet\""
  expect rows_of(:finds, text.replace(",", mark))
    == ["2|A|1|Jars|Pottery|1|1|1|Rims{mark}\tlids\nand feet"]
}

test "a file in another encoding is refused, with how to save it" {
  windows_1252 = concat(["Site code,Box\nC", [0xf4], "te,1"])
  utf16 = "Site code,Box".bytes.flat_map(byte => [byte, 0])
  expect refusal(:boxes, each(windows_1252, utf16, concat([[0xff, 0xfe], utf16])))
    .contains("choose “CSV UTF-8”")
}

test "a sheet may have 10,000 rows that aren't blank, and no more" {
  full = "Site code,Box\n" + "A,1\n,\n".repeat(10_000)
  expect read(:boxes, full).rows.size == 10_000
  expect refusal(:boxes, "{full}A,2").starts_with("That sheet has more than 10,000 rows")
}

test "whatever a spreadsheet writes is read back, but for a tab in a cell between tabs" (
  seed: u32,
) {
  var dice = random.new(seed)
  pieces = ["a", "é", ",", ";", "\t", "\"", " ", "Box"]
  var columns = SheetKind.boxes.columns()
  dice.shuffle(edit columns)
  separator = separators[dice.below(3)]
  var file = csv.Writer.for_programs(separator)
  file.write_row(columns.map(it => Text(it.heading)))

  var expected = List<(Int, List<Text>)>()
  for number in 2..8 {
    var cells = List.filled(columns.size, Text(""))
    for edit cell in cells {
      for _ in 0..dice.below(4) { cell.add(pieces[dice.below(pieces.size)]) }
    }

    // The sheet so far is refused with that row, and the test goes on without its tabs.
    if separator == '\t' and cells.any(it => it.has('\t')) {
      var with_tab = copy file
      with_tab.write_row(cells)
      expect refusal(:boxes, with_tab.take_text()).starts_with("Row {number} has a quoted cell")
      cells = cells.map(it => it.replace("\t", " "))
    }

    file.write_row(cells)
    if cells.any(it => not it.is_blank()) {
      expected.push((number, cells.map(it => Text(it.trim()))))
    }
  }

  rows = read(:boxes, file.take_text()).rows
  expect rows.map(row => (row.number, columns.map(it => row.cell(it)))) == expected
}

// A spreadsheet doesn't quote a cell's own quotes when it's copied.
test "each pasted row is read as its own, or the importer is told" (seed: u32) {
  var dice = random.new(seed)
  harmless: List<Text> = ["", "Coins", `5" nails`, `shut"`, `"Best" tile`]
  texts = harmless + [`"`, `"`, `"`, ` " `, `""`, `"""`, `"open`]
  var headings: List<Text> = ["Site code", "Box", "Contents", "Shelf", "Weight"]
  dice.shuffle(edit headings)

  var lines: List<Text> = [headings.join("\t")], is_harmless = true
  var expected = List<(Int, Text, Text)>()
  for number in 2..3 + dice.below(4) {
    var cells = List<Text>()
    for heading in headings {
      is_marker = heading == "Box" or heading == "Shelf"
      drawn = copy texts[dice.below(texts.size)]
      if not is_marker and not harmless.has(drawn) { is_harmless = false }
      cells.push(if is_marker { "{heading} {number}" } else { drawn })
    }

    lines.push(cells.join("\t"))
    expected.push((number, "Box {number}", "Shelf {number}"))
  }

  rows = read(:boxes, lines.join(each("\n", "\r\n", "\r"))).rows catch _ {
    expect not is_harmless
    return
  }

  // Such a row is a problem, so nothing can be saved.
  is_told = not is_harmless and rows.any(it => it.runs_past_headings)
  expect is_told or rows.map(it => (it.number, it.cell(:box), it.cell(:shelf))) == expected
}

test "anything under the headings is read or refused" (rest: List<u8>) {
  _ = refusal(:boxes, concat(["Site code,Box\n", rest]))
}

// Reads a CSV file or pasted cells into rows, or refuses the whole sheet. It doesn't judge values.
import calls
import csv
import unicode
import ../share/sheet_layout { Column, SheetKind, headings_of, max_rows }
import ../share/spelling { name_key, tidied }

// `number` is the one that a spreadsheet shows beside the row. `cells` has those that aren't blank.
pub data Row { number: Int, cells: Map<Column, Text>, runs_past_headings: Bool }

pub fn Row.cell(self, column: Column) -> Text { @cells.get(column) else "" }

// `columns` has the known ones that the sheet has, in their usual order.
pub data Sheet { columns: List<Column>, ignored: List<Text>, rows: List<Row> }

const not_utf8 = "That file isn't CSV in UTF-8. In Excel, use Save As and choose “CSV UTF-8”. In LibreOffice, save it as Text CSV with the character set “Unicode (UTF-8)”. Or copy its cells, and paste them here."

pub fn read(kind: SheetKind, bytes: [u8]) -> Sheet {
  file = bytes.utf8() else fail calls.invalid(not_utf8)

  // UTF-16 with no byte order mark can pass for UTF-8, but for its zeros.
  if bytes.has(0) { fail calls.invalid(not_utf8) }

  text = file.strip_prefix("\u{feff}") else file
  separator =
    separators.max_by(it => count_known_headings(kind, text, it)) else panic("there are separators")
  strict = repaired(text, separator)
  var reader = csv.reader_with_blank_lines(strict, separator)
  var rows_read = 0
  refuses_tabs = separator == '\t'
  if not next_filled_row(edit reader, edit rows_read, refuses_tabs) {
    fail calls.invalid("That sheet is empty.")
  }

  places = find_columns(kind, reader.row)
  var ignored = other_headings(reader.row, places)
  is_unheaded = reader.row.map(heading => is_blank(heading))

  var rows = List<Row>()
  while next_filled_row(edit reader, edit rows_read, refuses_tabs) {
    // A column with no heading is only named if there's something in it.
    for place, cell in reader.row {
      if is_unheaded.get(place) == true and not is_blank(cell) {
        ignored.add("column {place + 1} (no heading)")
      }
    }

    row = Row(rows_read, reader.row, places, is_unheaded.size)
    if row.cells.is_empty() and not row.runs_past_headings { continue }
    if rows.size == max_rows {
      fail calls.invalid(
        "That sheet has more than {max_rows.with_commas()} rows under its headings. Split it, and import each part."
      )
    }

    rows.push(row)
  }

  columns = kind.columns().filter(column => places.has(column))
  Sheet { columns, ignored: ignored.into_list(), rows }
}

// ## Splitting the text

const separators: [csv.Separator] = [',', ';', '\t']

// A spreadsheet doesn't quote a cell such as 5" nails when it's copied.
fn repaired(text: Str, separator: csv.Separator) -> Text {
  csv.repair(text, separator, csv.Leniency { quotes: :allow_stray, trim_around_quotes: true })
}

// Only the heading row chooses the separator, since the values may be full of the others.
fn count_known_headings(kind: SheetKind, text: Str, separator: csv.Separator) -> Int {
  strict = repaired(text, separator)
  var reader = csv.reader_with_blank_lines(strict, separator)
  var rows_read = 0
  _ = next_filled_row(edit reader, edit rows_read, refuses_tabs: false) catch _ { return 0 }
  reader.row.count(heading => column_named(kind, heading) is not none)
}

const ditto_advice = `Write out any ditto marks ("), since they're read as quotes.`

// Moves to the next row that isn't blank, or returns false if there's none.
//
// A ditto mark in copied cells opens a quoted cell, which swallows everything up to the next one.
// The tabs in between give that away, so a sheet that tabs separate `refuses_tabs` in a cell.
fn next_filled_row(edit reader: csv.Reader, edit rows_read: Int, refuses_tabs: Bool) -> Bool {
  loop {
    has_row = reader.next() catch e {
      advice = if refuses_tabs and e.kind is not :bare_cr { " {ditto_advice}" } else { "" }
      fail calls.invalid("Row {rows_read + 1} can't be read: {e.kind.message()}.{advice}")
    }

    if not has_row { return false }
    rows_read += 1
    if refuses_tabs and reader.row.any(cell => cell.has('\t')) {
      fail calls.invalid("Row {rows_read} has a quoted cell with a tab in it. {ditto_advice}")
    }

    if not reader.row.all(cell => is_blank(cell)) { return true }
  }
}

fn is_blank(cell: Str) -> Bool { cell.is_blank() or tidied(cell).is_blank() }

// ## Headings

const heading_keys = Column.all.map(column => name_key(column.heading))

fn column_named(kind: SheetKind, heading: Str) -> Column? {
  column = Column.all[try heading_keys.find(name_key(heading))]
  if kind.columns().has(column) { column } else { none }
}

// Returns the place in a row of each known column that the sheet has.
fn find_columns(kind: SheetKind, headings: [Text]) -> Map<Column, Int> {
  var places = Map<Column, Int>()
  for place, heading in headings {
    column = column_named(kind, heading) else continue
    if places.has(column) {
      fail calls.invalid("That sheet has the heading {column.heading} more than once.")
    }

    places[column] = place
  }

  missing = kind.required().filter(column => not places.has(column))
  if not missing.is_empty() {
    fail calls.invalid("That sheet has no heading for {headings_of(missing)}.")
  }

  places
}

fn other_headings(headings: [Text], places: Map<Column, Int>) -> Set<Text> {
  known = places.values()
  var others = Set<Text>()
  for place, heading in headings {
    if not known.has(place) and not is_blank(heading) { others.add(tidied(heading)) }
  }

  others
}

// ## Cells

fn Row.new(number: Int, written: [Text], places: Map<Column, Int>, width: Int) -> Row {
  var cells = Map<Column, Text>()
  for column, place in places {
    if written.get(place) is some(cell) and not is_blank(cell) {
      cells[column] = as_typed(column, cell)
    }
  }

  runs_past_headings = written[min(width, written.size)..].any(cell => not is_blank(cell))
  Row { number, cells, runs_past_headings }
}

// Returns what the column's field would hold. Only a reason's has room for several lines.
fn as_typed(column: Column, cell: Str) -> Text {
  lines = unicode.trim(cell).replace("\r\n", "\n").replace("\r", "\n")
  if column is :reason { lines } else { lines.replace("\n", " ") }
}

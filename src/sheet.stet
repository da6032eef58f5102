// Reads a CSV file or pasted cells into rows, or refuses the whole sheet. It doesn't judge values.
import calls
import unicode
import ../share/sheet_layout { Column, SheetKind, headings_of, max_rows }
import ../share/spelling { name_key, tidied }
import ./csv_rows { CsvText, RowReader, is_blank }

// `number` is the one that a spreadsheet shows beside the row. `cells` has those that aren't blank.
pub data Row { number: Int, cells: Map<Column, Text>, runs_past_headings: Bool }

pub fn Row.cell(self, column: Column) -> Text { @cells.get(column) else "" }

// `columns` has the known ones that the sheet has, in their usual order.
pub data Sheet { columns: List<Column>, ignored: List<Text>, rows: List<Row> }

pub fn read(kind: SheetKind, bytes: [u8]) -> Sheet {
  text = CsvText(bytes, cell => column_named(kind, cell) is not none)
  var reader = RowReader(text)
  if not reader.next_filled() { fail calls.invalid("That sheet is empty.") }
  var headings = Headings(kind, reader.cells())
  rows = read_rows(edit reader, edit headings)
  columns = kind.columns().filter(column => headings.places.has(column))
  Sheet { columns, ignored: headings.ignored.into_list(), rows }
}

// ## Headings

// `places` says where in a row each known column is, and `ignored` names the other columns.
// `is_unheaded` has an item for each cell of the heading row.
data Headings { places: Map<Column, Int>, ignored: Set<Text>, is_unheaded: List<Bool> }

fn Headings.new(kind: SheetKind, cells: [Text]) -> Headings {
  places = find_columns(kind, cells)
  Headings { ignored: other_headings(cells, places), places, is_unheaded: cells.map(is_blank) }
}

// A column with no heading is only named as ignored once there's something in it.
fn Headings.note_unheaded(edit self, cells: [Text]) {
  for place, cell in cells {
    if @is_unheaded.get(place) == true and not is_blank(cell) {
      @ignored.add("column {place + 1} (no heading)")
    }
  }
}

const heading_keys = Column.all.map(column => name_key(column.heading))

fn column_named(kind: SheetKind, heading: Str) -> Column? {
  column = Column.all[try heading_keys.find(name_key(heading))]
  if kind.columns().has(column) { column } else { none }
}

// Returns the place in a row of each known column that the sheet has.
fn find_columns(kind: SheetKind, headings: [Text]) -> Map<Column, Int> {
  var places = Map<Column, Int>()
  for place, heading in headings {
    column = column_named(kind, heading) else continue
    if places.has(column) {
      fail calls.invalid("That sheet has the heading {column.heading} more than once.")
    }

    places[column] = place
  }

  missing = kind.required().filter(column => not places.has(column))
  if not missing.is_empty() {
    fail calls.invalid("That sheet has no heading for {headings_of(missing)}.")
  }

  places
}

fn other_headings(headings: [Text], places: Map<Column, Int>) -> Set<Text> {
  known = places.values()
  var others = Set<Text>()
  for place, heading in headings {
    if not known.has(place) and not is_blank(heading) { others.add(tidied(heading)) }
  }

  others
}

// ## Rows

const too_many_rows = "That sheet has more than {max_rows.with_commas()} rows under its headings. Split it, and import each part."

// Leaves out a row that has something only in ignored columns.
fn read_rows(edit reader: RowReader, edit headings: Headings) -> List<Row> {
  var rows = List<Row>()
  while reader.next_filled() {
    headings.note_unheaded(reader.cells())
    row = Row(reader.number, reader.cells(), headings)
    if row.cells.is_empty() and not row.runs_past_headings { continue }
    if rows.size == max_rows { fail calls.invalid(too_many_rows) }
    rows.push(row)
  }

  rows
}

fn Row.new(number: Int, written: [Text], headings: Headings) -> Row {
  var cells = Map<Column, Text>()
  for column, place in headings.places {
    if written.get(place) is some(cell) and not is_blank(cell) {
      cells[column] = as_typed(column, cell)
    }
  }

  width = headings.is_unheaded.size
  runs_past_headings = written[min(width, written.size)..].any(cell => not is_blank(cell))
  Row { number, cells, runs_past_headings }
}

// Returns what the column's field would hold. Only a reason's has room for several lines.
fn as_typed(column: Column, cell: Str) -> Text {
  lines = unicode.trim(cell).replace("\r\n", "\n").replace("\r", "\n")
  if column is :reason { lines } else { lines.replace("\n", " ") }
}

// Reads a row's cells by their forms' rules, and gathers everything that's wrong with it.
import ../share/catalog { Code, Name, Phrase }
import ../share/sheet_layout { Column }
import ../share/spelling { name_key }
import ./form_messages
import ./preview { Problem }
import ./sheet { Row }
import ./state { Excavation, State, StoredBox }

pub type RowCheck { pub readonly row: Row, pub readonly problems: List<Problem> = [] }

pub fn RowCheck.new(row: Row) -> RowCheck {
  var check = RowCheck { row }
  if row.runs_past_headings {
    check.refuse(
      none,
      "This row has more cells than there are headings. Is a value missing its quotes?",
    )
  }

  check
}

pub fn RowCheck.refuse(edit self, column: Column?, message: Str) {
  @problems.push(Problem { column, message })
}

// Returns what `read` makes of a cell. If that's none, the cell has the problem `message`.
pub fn RowCheck.value<T: Owned>(
  edit self,
  column: Column,
  message: Str,
  read: fn(Str) -> T?,
) -> T? {
  value = read(@row.cell(column))
  if value is none { @refuse(column, message) }
  value
}

// Unwraps a value from a row that has no problems.
pub fn valid<T>(take value: T?) -> T { value else panic("a value that's refused is a problem") }

pub fn RowCheck.code(edit self, column: Column) -> Code? {
  @value(column, form_messages.code, cell => Code.of(cell))
}

pub fn RowCheck.name(edit self, column: Column) -> Name? {
  @value(column, form_messages.name, cell => Name.of(cell))
}

pub fn RowCheck.phrase(edit self, column: Column) -> Phrase? {
  @value(column, form_messages.phrase, cell => Phrase.of(cell))
}

// The number of the first row that named each thing, by the keys of the cells that name it.
pub type FirstRows = Map<List<Text>, Int>

// Refuses the row, and returns true, if an earlier one has the same names in `columns`.
pub fn RowCheck.repeats(edit self, edit firsts: FirstRows, columns: [Column], thing: Str) -> Bool {
  if not columns.all(column => @row.cells.has(column)) { return false }
  first = copy firsts.get_or_insert(columns.map(it => name_key(@row.cell(it))), @row.number)
  if first == @row.number { return false }
  @refuse(none, "Row {first} names the same {thing}.")
  true
}

// ## Finding what a row names
// Saved rows may clash, so each of these returns up to two, with their ids.

pub fn excavations_coded(db: State, code: Str) -> List<(Text, Excavation)> {
  db.excavations.all_with_key(it => it.code, name_key(code)).limit(2).to_list()
}

pub fn boxes_labeled(db: State, excavation_id: Str, label: Str) -> List<(Text, StoredBox)> {
  db.boxes.all_with_key(it => it.label, (Text(excavation_id), name_key(label))).limit(2).to_list()
}

pub const codes_clash =
  "Several excavations have that site code. A curator has to change one first."

pub const labels_clash = "Several boxes there have that label. A curator has to change one first."

// Splits a CSV file or pasted cells into rows of cells, or refuses them. It knows no columns.
import calls
import csv
import ../share/spelling { tidied }

pub fn is_blank(cell: Str) -> Bool { cell.is_blank() or tidied(cell).is_blank() }

fn is_blank_row(cells: [Text]) -> Bool { cells.all(cell => is_blank(cell)) }

// ## The text and its separator

pub const separators: [csv.Separator] = [',', ';', '\t']

// A sheet's text, with its quoting made strict for its separator.
pub type CsvText { strict: Text, separator: csv.Separator }

// Chooses the separator that gives the first row the most headings. The other rows have no say,
// since their values may be full of the other separators.
pub fn CsvText.new(bytes: [u8], is_heading: fn(Str) -> Bool) -> CsvText {
  text = decoded(bytes)
  best = separators.max_by(it => repaired(text, it).count_headings(is_heading))
  repaired(text, best else panic("there are separators"))
}

const not_utf8 = "That file isn't CSV in UTF-8. In Excel, use Save As and choose “CSV UTF-8”. In LibreOffice, save it as Text CSV with the character set “Unicode (UTF-8)”. Or copy its cells, and paste them here."

fn decoded(bytes: [u8]) -> Str {
  text = bytes.utf8() else fail calls.invalid(not_utf8)

  // UTF-16 with no byte order mark can pass for UTF-8, but for its zeros.
  if bytes.has(0) { fail calls.invalid(not_utf8) }
  text.strip_prefix("\u{feff}") else text
}

// A spreadsheet doesn't quote a cell such as 5" nails when it's copied.
fn repaired(text: Str, separator: csv.Separator) -> CsvText {
  leniency = csv.Leniency { quotes: :allow_stray, trim_around_quotes: true }
  CsvText { strict: csv.repair(text, separator, leniency), separator }
}

fn CsvText.reader(self) -> csv.Reader { csv.reader_with_blank_lines(@strict, @separator) }

// This refuses nothing, since the separator may be the wrong one.
fn CsvText.count_headings(self, is_heading: fn(Str) -> Bool) -> Int {
  var reader = @reader()
  loop {
    has_row = reader.next() catch _ { return 0 }
    if not has_row { return 0 }
    if not is_blank_row(reader.row) { return reader.row.count(cell => is_heading(cell)) }
  }
}

// ## The rows

// `number` is the one that a spreadsheet shows beside the row that was read last.
pub type RowReader { reader: csv.Reader, separator: csv.Separator, pub readonly number: Int = 0 }

pub fn RowReader.new(text: CsvText) -> RowReader {
  RowReader { reader: text.reader(), separator: text.separator }
}

pub fn RowReader.cells(self) -> [Text] { @reader.row }

// Moves to the next row that isn't blank, or returns false if there's none.
pub fn RowReader.next_filled(edit self) -> Bool {
  loop {
    has_row = @reader.next() catch e { fail unreadable(@number + 1, e.kind, @separator) }
    if not has_row { return false }
    @number += 1
    @check_swallows_nothing()
    if not is_blank_row(@reader.row) { return true }
  }
}

// ## Bad quoting
// Copied cells have tabs between them, and their quotes aren't escaped. So a ditto mark there opens
// a quoted cell, which swallows everything up to the next one, or is never closed.

pub const ditto_advice = `Write out any ditto marks ("), since they're read as quotes.`

// The tabs that a cell has swallowed give it away.
fn RowReader.check_swallows_nothing(self) {
  if @separator == '\t' and @reader.row.any(cell => cell.has('\t')) {
    fail calls.invalid("Row {@number} has a quoted cell with a tab in it. {ditto_advice}")
  }
}

fn unreadable(number: Int, fault: csv.ErrorKind, separator: csv.Separator) -> calls.CallError {
  advice = if separator == '\t' and fault is not :bare_cr { " {ditto_advice}" } else { "" }
  calls.invalid("Row {number} can't be read: {fault.message()}.{advice}")
}

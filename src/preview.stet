// What an import would do, as its importer is shown it. Both kinds of sheet use this.
import calls
import codec
import json { Json }
import sha256
import ../share/catalog { ExcavationDetails }
import ../share/sheet_layout { Column }
import ../share/years { DateRange }

pub table Verdict | label: Str {
  new             | "New"
  changed         | "Changed"
  second_dating   | "Second dating"
  already_here    | "Already here"
  problem         | "Problem"
}

pub data Problem { column: Column?, message: Text }
pub data Difference { name: Text, was: Text, now: Text }

// `cells` has one for each of the preview's columns.
pub data PreviewRow {
  key number: Int,
  cells: List<Text>,
  verdict: Verdict,
  problems: List<Problem> = [],
  differences: List<Difference> = [],
}

// The new groups together. `span` runs from their earliest year to their latest.
pub data NewFinds { objects: Int, span: DateRange }

// This has nothing that isn't shown, such as an id, so that no unseen change can stop an import.
pub data Preview {
  columns: List<Column>,
  ignored: List<Text>,
  rows: List<PreviewRow>,
  new_excavations: List<ExcavationDetails> = [],
  new_finds: NewFinds? = none,
}

Preview is Json

// The page sends the fingerprint back to confirm, in place of up to 10,000 rows.
pub data ShownPreview { preview: Preview, fingerprint: Text }

pub fn ShownPreview.new(take preview: Preview) -> ShownPreview {
  ShownPreview { fingerprint: preview.fingerprint(), preview }
}

pub fn Preview.fingerprint(self) -> Text { codec.hex(sha256.sha256(json.encode(self))) }

// `fingerprint` is that of the preview that the importer saw.
pub fn Preview.check_can_be_saved(self, fingerprint: Str) {
  if @fingerprint() != fingerprint {
    fail calls.invalid("The archive has changed since that preview, so nothing was saved.")
      .with_code("preview_changed")
  }

  if @rows.any(row => row.verdict is :problem) {
    fail calls.invalid("Nothing can be saved while the sheet has problems.")
  }
}

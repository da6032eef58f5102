// Works out what each row of a sheet of boxes would do to the archive. It changes nothing.
import unicode
import server/backend { User }
import ../share/catalog { BoxDetails, Code, ExcavationDetails, Name, Phrase }
import ../share/sheet_layout { Column }
import ../share/spelling { name_key }
import ./access
import ./preview { Difference, Preview, PreviewRow, Problem }
import ./row_check { FirstRows, RowCheck, boxes_labeled, excavations_coded, valid }
import ./sheet { Row, Sheet }
import ./state { State }

pub data BoxChange { id: Text, was: BoxDetails, now: BoxDetails } where now.label == was.label

pub type Outcome =
  | new(site_code: Code, details: BoxDetails)
  | changed(BoxChange)
  | already_here
  | problem(List<Problem>)

pub data PlannedRow { row: Row, outcome: Outcome }
pub data BoxPlan { new_excavations: List<ExcavationDetails>, rows: List<PlannedRow> }

// A row's excavation. A new one has no id, and has the name and region that its first row gave.
data Site { id: Text?, name: Name?, region: Name? }

// What the rows so far have named. `new_sites` is by the key of a site code.
data Earlier {
  boxes: FirstRows = Map(),
  new_sites: Map<Text, Site> = Map(),
  new_excavations: List<ExcavationDetails> = [],
}

pub fn BoxPlan.new(db: State, user: User, sheet: Sheet) -> BoxPlan {
  var earlier = Earlier {}, rows = List<PlannedRow>()
  for row in sheet.rows {
    rows.push(PlannedRow { row, outcome: outcome(db, user, row, edit earlier) })
  }

  BoxPlan { new_excavations: earlier.new_excavations, rows }
}

fn outcome(db: State, user: User, row: Row, edit earlier: Earlier) -> Outcome {
  var check = RowCheck(row)
  (code, label) = (check.code(:site_code), check.code(:box))
  (contents, shelf) = (check.phrase(:contents), check.phrase(:shelf))
  site = if code is some(site_code) {
    find_site(db, site_code, edit check, edit earlier)
  } else {
    none
  }

  _ = check.repeats(edit earlier.boxes, [:site_code, :box], "box")

  saved = if site?.id is some(id) { boxes_labeled(db, id, row.cell(:box)) } else { [] }
  if saved.size > 1 { check.refuse(:box, row_check.labels_clash) }
  if not check.problems.is_empty() { return :problem(check.problems) }

  typed = BoxDetails { label: valid(label), contents: valid(contents), shelf: valid(shelf) }

  (id, box) = saved.first() else return :new(valid(code), typed)
  was = BoxDetails { label: box.label, contents: box.contents, shelf: access.shelf(db, user, id) }
  now = BoxDetails {
    ..was,
    contents: over(was.contents, typed.contents),
    shelf: over(was.shelf, typed.shelf),
  }

  if now == was { :already_here } else { :changed(BoxChange { id, was, now }) }
}

// A blank cell leaves what's saved, and so does one that only lacks its outer spaces.
fn over(saved: Phrase, cell: Phrase) -> Phrase {
  if cell.is_empty() or cell == unicode.trim(saved) { saved } else { cell }
}

fn find_site(db: State, code: Code, edit check: RowCheck, edit earlier: Earlier) -> Site? {
  site = match excavations_coded(db, code) {
    [] => earlier.new_sites.get(name_key(code))
      else return list_site(code, edit check, edit earlier)
    [(id, saved)] => Site { id, name: saved.details.name, region: saved.details.region }
    else => {
      check.refuse(:site_code, row_check.codes_clash)
      return none
    }
  }

  check_agrees(edit check, :excavation, site.name)
  check_agrees(edit check, :region, site.region)
  site
}

// This is for the first row that has an unknown site code.
fn list_site(code: Code, edit check: RowCheck, edit earlier: Earlier) -> Site {
  site = Site {
    id: none,
    name: needed(edit check, :excavation),
    region: needed(edit check, :region),
  }

  earlier.new_sites[name_key(code)] = site
  if site.name is some(name) and site.region is some(region) {
    earlier.new_excavations.push(ExcavationDetails { name, code, region })
  }

  site
}

fn needed(edit check: RowCheck, column: Column) -> Name? {
  if check.row.cells.has(column) { return check.name(column) }
  check.refuse(column, "This site code is new, so its first row needs the {column.name}.")
  none
}

fn check_agrees(edit check: RowCheck, column: Column, known: Name?) {
  if not check.row.cells.has(column) { return }
  typed = check.name(column) else return
  if known is some(name) and name_key(typed) != name_key(name) {
    check.refuse(column, "This site code's {column.name} is “{name}”.")
  }
}

// ## Showing it

pub fn BoxPlan.preview(self, sheet: Sheet) -> Preview {
  Preview {
    columns: sheet.columns,
    ignored: sheet.ignored,
    rows: @rows.map(planned => planned.shown(sheet.columns)),
    new_excavations: @new_excavations,
  }
}

fn PlannedRow.shown(self, columns: [Column]) -> PreviewRow {
  (number, cells) = (@row.number, columns.map(column => @row.cell(column)))
  match @outcome {
    :new(_, _) => PreviewRow { number, cells, verdict: :new }
    :changed(BoxChange { was, now, .. }) => PreviewRow {
      number,
      cells,
      verdict: :changed,
      differences: differences(was, now),
    }
    :already_here => PreviewRow { number, cells, verdict: :already_here }
    :problem(problems) => PreviewRow { number, cells, verdict: :problem, problems }
  }
}

fn differences(was: BoxDetails, now: BoxDetails) -> List<Difference> {
  [
    Difference { name: Column.contents.heading, was: was.contents, now: now.contents },
    Difference { name: Column.shelf.heading, was: was.shelf, now: now.shelf },
  ].filter(it => it.was != it.now)
}

// Works out what each row of a sheet of finds would do to the archive. It changes nothing.
import server/backend { User }
import ../share/catalog { Note }
import ../share/finds { Count, Dating, Description, Finds, Material, Report }
import ../share/sheet_layout { Column }
import ../share/spelling { name_key }
import ../share/years { DateRange, Year, read_with_comma }
import ./access
import ./form_messages
import ./groups { GroupSummary }
import ./preview { Difference, NewFinds, Preview, PreviewRow, Problem }
import ./proposals
import ./row_check { FirstRows, RowCheck, boxes_labeled, excavations_coded, valid }
import ./sheet { Row, Sheet }
import ./state { Group, State }

pub type Outcome =
  | new(box_id: Text, report: Report)
  | second_dating(group: GroupSummary, dating: Dating)
  | already_here
  | problem(List<Problem>)

pub data PlannedRow { row: Row, outcome: Outcome }
pub data FindPlan { rows: List<PlannedRow> }

pub fn FindPlan.new(db: State, user: User, now: Moment, sheet: Sheet) -> FindPlan {
  var firsts: FirstRows = Map(), rows = List<PlannedRow>()
  for row in sheet.rows {
    rows.push(PlannedRow { row, outcome: outcome(db, user, now, row, edit firsts) })
  }

  FindPlan { rows }
}

fn outcome(db: State, user: User, now: Moment, row: Row, edit firsts: FirstRows) -> Outcome {
  var check = RowCheck(row)
  box_id = find_box(db, edit check)
  description = check.value(:description, form_messages.description, cell => Description.of(cell))
  material = check.value(:material, material_misfit, read_material)
  count = check.value(:count, form_messages.count, read_count)
  range = read_range(edit check, now)
  is_repeat = check.repeats(edit firsts, [:site_code, :box, :description, :material], "group")

  saved = match (box_id, material, description) {
    (some(box), some(its_material), some(name)) if not is_repeat =>
      find_group(db, box, its_material, name, edit check)
    else => none
  }

  is_here = saved is some((id, group)) and range is some(dates) and has_dating(db, id, group, dates)
  if saved is some((id, group)) {
    if count is not none and count != group.finds.count {
      refuse_recount(group, edit check)
    } else if range is not none and not is_here {
      check_offer(db, user, id, group, edit check)
    }
  }

  // A row that's already here saves nothing, so its reason isn't read.
  reason = if is_here { none } else { check.value(:reason, form_messages.note, it => Note.of(it)) }
  if not check.problems.is_empty() { return :problem(check.problems) }
  if is_here { return :already_here }

  dating = Dating { range: valid(range), reason: valid(reason) }
  if saved is some((id, group)) { return :second_dating(GroupSummary(id, group), dating) }
  finds = Finds { description: valid(description), material: valid(material), count: valid(count) }

  :new(valid(box_id), Report { finds, dating })
}

// ## Values

const material_misfit = "Enter one of these: {Material.all.map(it => it.label).join(", ")}."
const material_keys = Material.all.map(it => name_key(it.label))

fn read_material(cell: Str) -> Material? { Material.all[try material_keys.find(name_key(cell))] }

fn read_count(cell: Str) -> Count? { Count.of(try (cell.to_int() else read_with_comma(cell))) }

fn read_range(edit check: RowCheck, now: Moment) -> DateRange? {
  first = check.value(:earliest, Year.misfit, cell => Year.read(cell))
  latest = try check.value(:latest, Year.misfit, cell => Year.read(cell))
  if groups.is_to_come(latest, now) {
    check.refuse(:latest, groups.year_to_come)
    return none
  }

  earliest = try first
  if earliest.number <= latest.number { return DateRange { earliest, latest } }
  check.refuse(:latest, form_messages.date_range)
  none
}

// ## What's saved

fn find_box(db: State, edit check: RowCheck) -> Text? {
  (some(code), some(label)) = (check.code(:site_code), check.code(:box)) else return none
  match excavations_coded(db, code) {
    [] => check.refuse(:site_code, "No excavation has that site code.")
    [(excavation_id, _)] => match boxes_labeled(db, excavation_id, label) {
      [] => check.refuse(:box, "That excavation has no such box. A curator has to list it first.")
      [(id, _)] => return id
      else => check.refuse(:box, row_check.labels_clash)
    }
    else => check.refuse(:site_code, row_check.codes_clash)
  }

  none
}

fn find_group(
  db: State,
  box_id: Str,
  material: Material,
  description: Str,
  edit check: RowCheck,
) -> (Text, Group)? {
  key = (Text(box_id), Text(material.name), name_key(description))
  var found = db.groups.all_with_key(it => it.name, key).limit(2).to_list()
  if found.size <= 1 { return found.pop() }
  check.refuse(
    :description,
    "Several groups in that box have that name. One has to be changed first.",
  )
  none
}

// Whether any dating on the group's record has these dates, whatever has become of it.
fn has_dating(db: State, id: Str, group: Group, dates: DateRange) -> Bool {
  seconds = db.proposals.all_with_key(it => it.group, id).values()
  group.first.dating.range == dates or seconds.any(it => it.offered.dating.range == dates)
}

fn refuse_recount(group: Group, edit check: RowCheck) {
  count = group.finds.count.with_commas()
  check.refuse(:count, "The box already has this group, with a count of {count}.")
}

// Refuses a second dating that its form would refuse.
fn check_offer(db: State, user: User, id: Str, group: Group, edit check: RowCheck) {
  dated = "The box already has this group, dated {group.charted_range().label()}."
  if access.group_refusal(db, user, id, group, :redate) is some(refusal) {
    check.refuse(none, "{dated} {refusal}")
  } else if check.row.cell(:reason).is_blank() {
    check.refuse(:reason, "{dated} {proposals.reason_needed}")
  }
}

// ## Showing it

pub fn FindPlan.preview(self, sheet: Sheet) -> Preview {
  reports =
    @rows.filter_map(row => if row.outcome is :new(_, report) { some(report) } else { none })
  ranges = reports.map(report => report.dating.range)
  Preview {
    columns: sheet.columns,
    ignored: sheet.ignored,
    rows: @rows.map(planned => planned.shown(sheet.columns)),
    new_finds: ranges.first().map(first => NewFinds {
      objects: reports.sum(report => Int(report.finds.count)),
      span: first.widened_to(ranges),
    }),
  }
}

fn PlannedRow.shown(self, columns: [Column]) -> PreviewRow {
  (number, cells) = (@row.number, columns.map(column => as_read(column, @row.cell(column))))
  match @outcome {
    :new(_, _) => PreviewRow { number, cells, verdict: :new }
    :second_dating(group, dating) => {
      dates = Difference { name: "Dates", was: group.range.label(), now: dating.range.label() }
      PreviewRow { number, cells, verdict: :second_dating, differences: [dates] }
    }
    :already_here => PreviewRow { number, cells, verdict: :already_here }
    :problem(problems) => PreviewRow { number, cells, verdict: :problem, problems }
  }
}

// A year gains its "AD", so a missing "BC" stands out. A cell that can't be read is left alone.
fn as_read(column: Column, cell: Str) -> Text {
  text: Text? = match column {
    :material => read_material(cell).map(it => Text(it.label))
    :count => read_count(cell).map(it => it.with_commas())
    :earliest | :latest => Year.read(cell).map(it => "{it}")
    else => none
  }

  text else cell
}

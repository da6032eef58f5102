// Imports generated sheets into the real server, and into a plain model that's written from the
// rules in NOTES.md. Someone else often acts between a preview and its confirmation.
import calls { Seen }
import random
import server/scenarios { TestClient, stored_rows }
import ../share/years { DateRange, between }
import ./boxes
import ./excavations
import ./main { play }
import ./preview { ShownPreview }
import ./proposals { Standing }
import ./support/archives { Archive, mill_lane }
import ./support/imports {
  confirm_boxes, confirm_finds, preview_boxes, preview_finds, sheet_of, verdicts,
}
import ./support/records { all_waiting, groups_in, offered_in }

with scenarios

data Dig { code: Text, name: Text, region: Text }
data Second { author: Text, range: DateRange, reason: Text, standing: Standing = :waiting }
data Lot { line: FindLine, reporter: Text, seconds: List<Second> = [] }
data Crate { code: Text, label: Text, contents: Text, shelf: Text, lots: List<Lot> = [] }
data Model { digs: List<Dig>, crates: List<Crate> }

data BoxLine { dig: Dig, label: Text, contents: Text, shelf: Text }

data FindLine {
  code: Text,
  label: Text,
  description: Text,
  material: Text,
  count: Int,
  range: DateRange,
  reason: Text,
}

type Job = boxes(List<BoxLine>) | finds(importer: Text, lines: List<FindLine>)

fn is_same(a: Str, b: Str) -> Bool {
  a.lower_ascii().replace(" ", "") == b.lower_ascii().replace(" ", "")
}

fn Crate.is_named(self, code: Str, label: Str) -> Bool {
  is_same(@code, code) and is_same(@label, label)
}

fn FindLine.is_like(self, other: FindLine) -> Bool {
  is_same(
    "{@code}|{@label}|{@description}|{@material}",
    "{other.code}|{other.label}|{other.description}|{other.material}",
  )
}

fn Lot.range(self) -> DateRange {
  @seconds.first_where(it => it.standing is :accepted)?.range else @line.range
}

// ## The rules
// Each of these carries out one row, and returns what its preview should say.

fn Model.take_box(edit self, line: BoxLine, earlier: [BoxLine]) -> Text {
  Dig { code, name, region } = line.dig
  if not @digs.any(it => is_same(it.code, code)) {
    @digs.push(line.dig)
    if name == "" or region == "" { return "Problem" }
  }

  dig = @digs.first_where(it => is_same(it.code, code)) else panic("it's listed")
  for (typed, known) in [(name, dig.name), (region, dig.region)] {
    if typed != "" and known != "" and not is_same(typed, known) { return "Problem" }
  }

  if earlier.any(it => is_same(it.dig.code, code) and is_same(it.label, line.label)) {
    return "Problem"
  }

  at = @crates.find_where(it => it.is_named(code, line.label)) else {
    @crates.push(Crate { code, label: line.label, contents: line.contents, shelf: line.shelf })
    return "New"
  }

  edit crate = @crates[at]
  changes = write_over(edit crate.contents, line.contents, "Contents")
    + write_over(edit crate.shelf, line.shelf, "Shelf")
  if changes == "" { "Already here" } else { "Changed{changes}" }
}

fn write_over(edit saved: Text, cell: Str, heading: Str) -> Text {
  if cell == "" or cell == saved { return "" }
  ", {heading}: {replace(edit saved, cell)} > {cell}"
}

fn Model.take_find(edit self, importer: Str, line: FindLine, earlier: [FindLine]) -> Text {
  if earlier.any(it => it.is_like(line)) { return "Problem" }
  edit crate =
    @crates[@crates.find_where(it => it.is_named(line.code, line.label)) else return "Problem"]
  at = crate.lots.find_where(it => it.line.is_like(line)) else {
    crate.lots.push(Lot { line, reporter: importer })
    return "New"
  }

  edit lot = crate.lots[at]
  if lot.line.count != line.count { return "Problem" }
  if lot.line.range == line.range or lot.seconds.any(it => it.range == line.range) {
    return "Already here"
  }

  may_correct = lot.reporter == importer and lot.seconds.is_empty()
  has_one_waiting = lot.seconds.any(it => it.author == importer and it.standing is :waiting)
  if may_correct or has_one_waiting or line.reason == "" { return "Problem" }
  lot.seconds.push(Second { author: importer, range: line.range, reason: line.reason })
  "Second dating, Dates: {lot.range().label()} > {line.range.label()}"
}

data Forecast { rows: List<Text>, new_digs: List<Dig> }

fn Forecast.has_problem(self) -> Bool { @rows.has("Problem") }

// Returns what the preview should say, and the archive that confirming it should leave.
fn Model.forecast(self, job: Job) -> (Forecast, Model) {
  var after = copy self, rows = List<Text>()
  match job {
    :boxes(lines) => for i, line in lines { rows.push(after.take_box(line, lines[..i])) }
    :finds(importer, lines) => for i, line in lines {
      rows.push(after.take_find(importer, line, lines[..i]))
    }
  }

  (
    Forecast {
      rows,
      new_digs: after.digs[@digs.size..].filter(it => it.name != "" and it.region != ""),
    },
    after,
  )
}

// ## The sheets

fn pick(edit dice: random.Rng, choices: [Str]) -> Text { choices[dice.below(choices.size)] }

fn draw_box(edit dice: random.Rng) -> BoxLine {
  dig = Dig {
    code: pick(edit dice, ["ML98", "ml98", "Q 1", "q  1", "Z"]),
    name: pick(edit dice, ["", "", "Mill Lane", "MILL  LANE", "Quay"]),
    region: pick(edit dice, ["", "", "East Kent", "east  kent", "Essex"]),
  }

  BoxLine {
    dig,
    label: pick(edit dice, ["1", "A 1", "a  1"]),
    contents: pick(edit dice, ["", "", "Pottery", "pottery"]),
    shelf: pick(edit dice, ["", "Bay 4", "Loft"]),
  }
}

fn draw_find(edit dice: random.Rng) -> FindLine {
  FindLine {
    code: pick(edit dice, ["ML98", "ml98", "Ml98", "q 1"]),
    label: pick(edit dice, ["1", "1", "a 1"]),
    description: pick(edit dice, ["Grey ware", "GREY  WARE", "Nails"]),
    material: pick(edit dice, ["Pottery", "pottery", "Brick  and tile"]),
    count: [60, 60, 60, 61][dice.below(4)],
    range: between([-50, 1][dice.below(2)], [1, 50, 100][dice.below(3)]),
    reason: pick(edit dice, ["", "Rim forms", "Stamps"]),
  }
}

// Most sheets leave out the rows that would be problems, or few would be saved.
fn Model.draw_job(self, edit dice: random.Rng) -> Job {
  (importer, is_careful) = (pick(edit dice, ["curator", "ann", "bo"]), dice.below(4) > 0)
  var job: Job = if importer == "curator" { :boxes([]) } else { :finds(importer, []) }
  for _ in 0..=dice.below(6) {
    longer: Job = match job {
      :boxes(lines) => :boxes(lines + [draw_box(edit dice)])
      :finds(_, lines) => :finds(importer, lines + [draw_find(edit dice)])
    }

    if not (is_careful and @forecast(longer).0.has_problem()) { job = longer }
  }

  job
}

fn Job.text(self) -> Text {
  match self {
    :boxes(lines) => "Site code,Box,Contents,Shelf,Excavation,Region\n"
      + lines
        .map(
          it => "{it.dig.code},{it.label},{it.contents},{it.shelf},{it.dig.name},{it.dig.region}"
        )
        .join("\n")
    :finds(_, lines) => sheet_of(lines.map(it => {
      dates = "{it.range.earliest.number},{it.range.latest.number}"
      "{it.code},{it.label},{it.description},{it.material},{it.count},{dates},{it.reason}"
    }))
  }
}

// ## The server

fn Job.client(self, people: Archive) -> TestClient {
  match self {
    :boxes(_) => people.curator
    :finds(importer, _) => if importer == "ann" { people.ann } else { people.bo }
  }
}

fn Job.preview(self, people: Archive) -> ShownPreview {
  if self is :boxes(_) {
    preview_boxes(people.curator, @text())
  } else {
    preview_finds(@client(people), @text())
  }
}

fn Job.confirm(self, people: Archive, shown: ShownPreview) {
  if self is :boxes(_) {
    confirm_boxes(people.curator, @text(), shown)
  } else {
    confirm_finds(@client(people), @text(), shown)
  }
}

fn forecast_in(shown: ShownPreview) -> Forecast {
  rows = verdicts(shown).map(line => Text(line.cut(' ').1 else line))
  Forecast {
    rows: rows.map(row => if row.starts_with("Problem") { Text("Problem") } else { row }),
    new_digs: shown.preview.new_excavations.map(it => Dig {
      code: it.code,
      name: it.name,
      region: it.region,
    }),
  }
}

fn Model.import_sheet(edit self, edit dice: random.Rng, people: Archive, may_be_overtaken: Bool) {
  job = @draw_job(edit dice)
  (shown, (expected, _)) = (job.preview(people), @forecast(job))
  expect forecast_in(shown) == expected
  if may_be_overtaken {
    @import_sheet(edit dice, people, false)
    @settle_a_dating(edit dice, people)
  }

  (fresh, after) = @forecast(job)
  if fresh != expected or fresh.has_problem() {
    expect job.confirm(people, shown) fails e and (fresh == expected or e.code == "preview_changed")
    return
  }

  job.confirm(people, shown)
  self = after
  (again, before) = (job.preview(people), archive_rows())
  expect again.preview.rows.all(it => it.verdict is :already_here)
  job.confirm(people, again)
  expect archive_rows() == before
}

fn archive_rows() -> List<scenarios.StoredRow> {
  ["excavations", "boxes", "shelves", "groups", "proposals"].flat_map(name => stored_rows(name))
}

fn Model.settle_a_dating(edit self, edit dice: random.Rng, people: Archive) {
  waiting = all_waiting(people.curator)
  if waiting.is_empty() or dice.below(2) == 0 { return }
  chosen = waiting[dice.below(waiting.size)]
  box_at = people.curator.send(Server.boxes.list(none)).find_where(it => it.id == chosen.box_id)
  lot_at = groups_in(people.curator, chosen.box_id)
    .find_where(it => it.summary.id == chosen.question.group.id)
  edit lot = @crates[box_at else panic("it's listed")].lots[lot_at else panic("it's listed")]
  is_accepted = dice.below(2) == 0
  people.curator.send(Server.proposals.decide(Seen.of(chosen.question), is_accepted, ""))
  for edit second in lot.seconds {
    if is_accepted and second.standing is :accepted { second.standing = :replaced }
    if second.author == chosen.offered.author and second.standing is :waiting {
      second.standing = if is_accepted { :accepted } else { :declined }
    }
  }
}

fn Model.check(self, client: TestClient) {
  digs =
    client.send(Server.excavations.list()).map(it => client.send(Server.excavations.one(it.id)))
  expect digs.map(it => Dig {
    code: it.details.code,
    name: it.details.name,
    region: it.details.region,
  }) == @digs

  rows = client.send(Server.boxes.list(none))
  expect rows.map(it => (it.label, it.contents, it.shelf))
    == @crates.map(it => (it.label, it.contents, it.shelf))
  for i, crate in @crates {
    dig_id = client.send(Server.boxes.one(rows[i].id)).excavation_id
    expect digs.any(it => it.id == dig_id and is_same(it.details.code, crate.code))
    crate.check(client, rows[i].id)
  }
}

fn Crate.check(self, client: TestClient, id: Str) {
  groups = groups_in(client, id)
  expect groups.map(
    it => (it.first.author, it.first.dating.range, Text(it.first.dating.reason), it.summary.range)
  ) == @lots.map(it => (it.reporter, it.line.range, it.line.reason, it.range()))
  for i, lot in @lots {
    finds = groups[i].summary.finds
    expect finds.description == lot.line.description and finds.count == lot.line.count
    expect is_same(finds.material.label, lot.line.material)
  }

  expect offered_in(client, id).map(it => Second {
    author: it.offered.author,
    range: it.offered.dating.range,
    reason: it.offered.dating.reason,
    standing: it.standing,
  }) == @lots.flat_map(lot => lot.seconds)
}

test "an import saves what it showed or nothing, and a second one changes nothing" (seed: u32) {
  set_time_limit(5m)
  play(() => {
    people = mill_lane()
    var dice = random.new(seed)
    var model = Model {
      digs: [Dig { code: "ML98", name: "Mill Lane", region: "East Kent" }],
      crates: [Crate { code: "ML98", label: "1", contents: "Pottery", shelf: "Bay 4" }],
    }

    for _ in 0..30 {
      may_be_overtaken = dice.below(2) == 0
      model.import_sheet(edit dice, people, may_be_overtaken)
      model.check(people.curator)
    }
  })
}

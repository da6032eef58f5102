// Shows what an import would do: first in all, and then row by row.
import fields
import extra/data_table { column }
import ../../share/sheet_layout { Column, SheetKind }
import ../../src/preview { Preview, PreviewRow, Verdict }

fn count_of(preview: Preview, verdict: Verdict) -> Int {
  preview.rows.count(row => row.verdict == verdict)
}

fn verdicts_of(kind: SheetKind) -> List<Verdict> {
  [:new, if kind is :boxes { :changed } else { :second_dating }, :already_here, :problem]
}

table tone_of(verdict: Verdict) -> Literal {
  :new                       => "success"
  :changed or :second_dating => "warning"
  :already_here              => ""
  :problem                   => "danger"
}

// Says what confirming saves, or returns none if it can't save anything.
pub fn changes_in(kind: SheetKind, preview: Preview) -> Text? {
  if count_of(preview, :problem) > 0 { return none }
  (one, several) = if kind is :boxes {
    ("new box", "new boxes")
  } else {
    ("new group", "new groups")
  }

  parts = [
    (Int(preview.new_excavations.size), "new excavation", "new excavations"),
    (count_of(preview, :new), one, several),
    (count_of(preview, :changed), "changed box", "changed boxes"),
    (
      count_of(preview, :second_dating),
      "second dating for a curator to decide on",
      "second datings for a curator to decide on",
    ),
  ]
    .filter(it => it.0 > 0)
    .map(it => it.0.with_noun(it.1, it.2))
  if parts.is_empty() { none } else { parts.join(", ") }
}

// `children` are the buttons.
pub view PreviewView(kind: SheetKind, preview: Preview, children: view()) {
  live problems = count_of(preview, :problem)

  <div class="stack">
    <h2 id="preview" tabindex="-1">"Preview"</h2>
    <dl class="stats">
      for verdict in verdicts_of(kind) {
        <div><dt>{verdict.label}</dt><dd>{count_of(preview, verdict).with_commas()}</dd></div>
      }
    </dl>
    <PreviewFacts preview={preview}/>
    <div class="row">
      if @problems > 0 {
        <strong class="danger">
          "Nothing can be saved, since {@problems.with_noun("row has a problem", "rows have problems")}."
        </strong>
      } else if changes_in(kind, preview) is some(changes) {
        <strong>"This will save {changes}."</strong>
      } else {
        <strong>"There's nothing new to save."</strong>
      }
      <div class="row end">children()</div>
    </div>
    <RowTable preview={preview}/>
  </div>
}

view PreviewFacts(preview: Preview) {
  if preview.new_finds is some(finds) {
    <p class="fact">
      "The new groups have " <strong>{finds.objects.with_noun("object", "objects")}</strong>
      ", and span " <strong>{finds.span.label()}</strong> "."
    </p>
  }
  if not preview.new_excavations.is_empty() {
    names = preview.new_excavations.map(it => "{it.name} ({it.code}, {it.region})")
    <p class="fact">"New excavations: {names.join("; ")}"</p>
  }
  if not preview.ignored.is_empty() {
    <p class="fact">"Ignored columns: {preview.ignored.join(", ")}"</p>
  }
}

// `index` is the row's place in the preview.
data Line { index: Int, number: Int, verdict: Text }

Line is fields.Fields

view RowTable(preview: Preview) {
  live lines = List
    .filled_by(preview.rows.size, index => Line {
      index,
      number: preview.rows[index].number,
      verdict: preview.rows[index].verdict.label,
    })
    .sorted_by(line => preview.rows[line.index].verdict is not :problem)
  live columns = [
    column("number", "Row", sortable: false),
    column("verdict", "Result", sortable: false, filter: true, cell_class: "wrap"),
  ] + preview.columns.map(it => cell_column(it))
  live table = data_table.table(@lines, line => "{line.number}", @columns)

  <div><data_table.Filter table={@table} field="verdict"/></div>
  <data_table.Table table={@table} label="Rows" empty="The sheet has no rows under its headings.">
    view cell(line, field) {
      row = preview.rows.get(line.index) else return
      match field {
        "number" => "{row.number}"
        "verdict" => <RowResult row={row}/>
        else => if preview.columns.find_where(it => it.name == field) is some(at) {
          {row.cells[at]}
        }
      }
    }
  </data_table.Table>
  <data_table.Footer table={@table}/>
}

fn cell_column(shown: Column) -> data_table.Column {
  is_prose = shown is :contents | :excavation | :description | :reason
  column(
    shown.name,
    shown.heading,
    sortable: false,
    cell_class: if is_prose { "wrap" } else { none },
    has_data: false,
  )
}

view RowResult(row: PreviewRow) {
  <div class="result">
    <span class="badge {tone_of(row.verdict)}">{row.verdict.label}</span>
    for i, problem in row.problems key i {
      <p>
        if problem.column is some(named) { <strong>"{named.heading}: "</strong> }
        {problem.message}
      </p>
    }
    for change in row.differences key change.name {
      <p>
        <strong>"{change.name}: "</strong>
        if change.was.is_blank() { "(blank)" } else { {change.was} }
        " → {change.now}"
      </p>
    }
  </div>
}

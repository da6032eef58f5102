// The chart's figures as a spreadsheet, for a report or a chart of someone's own.
import csv
import server/backend { Request }
import server/http { SignedIn }
import server/sheets
import ../share/years { years_of }
import ./selection { Selection, selected_chart }
import ./spread { parts_per_object }
import ./state { database, State }

pub fn download(_: SignedIn<Text>, request: Request, wanted: Selection) -> http.Response {
  database.read(request, db => sheets.download("timeline.csv", sheet(db, wanted)))
}

fn sheet(db: State, wanted: Selection) -> csv.Writer {
  var rows = csv.Writer.for_people(',')
  tight = "Tight (within {wanted.tight_years} years)"
  rows.write_row(["Half century", "First year", "Last year", tight, "Vague", "Total"])
  for bar in selected_chart(db, wanted) {
    range = years_of(bar.period, bar.period)
    rows.write_row([
      range.label(),
      "{range.earliest.number}",
      "{range.latest.number}",
      unrounded(bar.tight),
      unrounded(bar.vague),
      unrounded(bar.total()),
    ])
  }

  rows
}

// Every part is kept, so that a column adds up to a whole number of objects.
fn unrounded(parts: i128) -> Text {
  "{parts / parts_per_object}.{Int(parts % parts_per_object).zero_pad(9)}"
}

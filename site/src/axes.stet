// Chooses round numbers for the chart's axes.
import ../../share/amounts { Amount, one_object }
import ../../share/years { period_years }

// Returns the first of 1, 2, 5, 10, 20, 50 and so on that covers `extent` in `most_steps`.
fn round_step(extent: Int, most_steps: Int) -> Int {
  var power = 1
  loop {
    for factor in [1, 2, 5] {
      if factor * power * most_steps >= extent { return factor * power }
    }

    power *= 10
  }
}

// Returns the numbers of objects that get a line, from 0 to one that's no lower than `tallest`.
pub fn gridlines(tallest: Amount) -> List<Int> {
  objects = max(1, tallest.ceil_div(one_object))
  step = round_step(objects, 6)
  List.filled_by(objects.ceil_div(step) + 1, i => i * step)
}

// Returns how many bars apart the dates are written.
pub fn date_spacing(bar_count: Int) -> Int { round_step(bar_count, 12) }

// Names the moment at which a period begins. Period 0 begins between two years, with no year zero.
pub fn edge_label(period: Int) -> Text {
  years = period * period_years
  if period < 0 { "{-years} BC" } else if period == 0 { "BC | AD" } else { "AD {years}" }
}

expect gridlines(0) == [0, 1]
expect gridlines(60 * one_object) == [0, 10, 20, 30, 40, 50, 60]
expect gridlines(60 * one_object + 1) == [0, 20, 40, 60, 80]
expect [1, 12, 13, 240].map(date_spacing) == [1, 1, 2, 20]
expect [-2, 0, 3].map(edge_label) == ["100 BC", "BC | AD", "AD 150"]

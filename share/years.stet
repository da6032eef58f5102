// Years, ranges of years and half centuries, in a calendar that goes from 1 BC straight to AD 1.

pub const first_year = -10_000
pub const last_year = 9_999

// A year BC is negative, so -1 is 1 BC and 1 is AD 1.
pub type YearNumber = Int where first_year <= it <= last_year and it != 0

pub data Year { number: YearNumber }

// Numbers the years with no gap, so that they can be subtracted. 1 BC is at -1, and AD 1 is at 0.
pub fn Year.position(self) -> Int {
  if @number > 0 { @number - 1 } else { @number }
}

fn year_at(position: Int) -> Year {
  Year { number: if position < 0 { position } else { position + 1 } }
}

pub Year is Shown {
  fn text(self) -> Text {
    if @number < 0 { "{-@number} BC" } else { "AD {@number}" }
  }
}

pub Year is FromText {
  misfit = "Enter a year such as 50 BC or AD 120, from 10000 BC on. There is no year 0."

  fn read(text: Str) -> Year? {
    var word = text.upper_ascii()
    for (written, plain) in plain_forms { word = word.replace(written, plain) }
    Year { number: try YearNumber.of(try read_number(word.trim())) }
  }
}

// These are replaced in order. The last three are the no-break spaces.
const plain_forms: [(Str, Str)] = [
  ("B.C.E.", "BCE"),
  ("B.C.", "BC"),
  ("A.D.", "AD"),
  ("C.E.", "CE"),
  ("−", "-"),
  ("\u{a0}", " "),
  ("\u{202f}", " "),
  ("\u{2007}", " "),
]

fn read_number(text: Str) -> Int? {
  before_christ = text.strip_suffix("BCE") else text.strip_suffix("BC") else text.strip_prefix("-")
  if before_christ is some(digits) { return -(try read_digits(digits)) }
  read_digits(
    text.strip_prefix("AD") else text.strip_suffix("AD") else text.strip_suffix("CE") else text
  )
}

// A comma may set off the last three digits.
fn read_digits(text: Str) -> Int? {
  (head, some(tail)) = text.trim().cut(',') else return text.trim().parse_digits(10)
  if head.is_empty() or tail.size != 3 { return none }
  "{head}{tail}".parse_digits(10)
}

// Reads a number that may have a comma, as a year may. Saved years depend on `read_digits`, so
// even making that public would count as a change to the saved types.
pub fn read_with_comma(text: Str) -> Int? { read_digits(text) }

// The years in which something may have been made. Both ends count.
pub data DateRange { earliest: Year, latest: Year }
  where earliest.number <= latest.number, "The latest date can't be before the earliest."

// The position of its first year.
pub fn DateRange.start(self) -> Int { @earliest.position() }

// The position just after its last year.
pub fn DateRange.end(self) -> Int { @latest.position() + 1 }

pub fn DateRange.years(self) -> Int {
  // A range that crosses from BC to AD has one year fewer than its numbers suggest.
  spec missing_zero = if @earliest.number < 0 < @latest.number { 1 } else { 0 }
  claim result == @latest.number - @earliest.number + 1 - missing_zero
  claim result >= 1

  @end() - @start()
}

// The limit on a tight range, unless the chart's reader chooses another.
pub const usual_tight_years = 100

// People write round dates, so AD 100–200 is within 100 years, though it has 101.
pub fn DateRange.is_vague(self, tight_years: Int) -> Bool {
  @latest.position() - @earliest.position() > tight_years
}

// Returns the shortest range that covers this one and all the others.
pub fn DateRange.widened_to(self, others: [DateRange]) -> DateRange {
  var earliest = @earliest, latest = @latest
  for other in others {
    if other.earliest.number < earliest.number { earliest = other.earliest }
    if other.latest.number > latest.number { latest = other.latest }
  }

  DateRange { earliest, latest }
}

pub fn DateRange.label(self) -> Text {
  if @earliest == @latest { return "{@earliest}" }
  if @latest.number < 0 { return "{-@earliest.number}–{@latest}" }
  if @earliest.number > 0 { return "{@earliest}–{@latest.number}" }
  "{@earliest}–{@latest}"
}

pub const period_years = 50

// A half century. Period 0 is AD 1–50, period 1 is AD 51–100, and period -1 is 50–1 BC.
pub type Period = Int where -200 <= it < 200

pub fn Year.period(self) -> Period {
  claim if @number > 0 { 50 * result + 1 <= @number <= 50 * result + 50 }
  claim if @number < 0 { 50 * result <= @number <= 50 * result + 49 }

  @position().floor_div(period_years)
}

// Returns the years from the start of one period to the end of another. The calendar ends a year
// before its last period would.
pub fn years_of(first: Period, last: Period) -> DateRange {
  require first <= last
  claim result.earliest.period() == first and result.latest.period() == last
  claim result.years() == 50 * (last - first + 1) - if last == 199 { 1 } else { 0 }
  claim never panics

  end = min((last + 1) * period_years, last_year)
  DateRange { earliest: year_at(first * period_years), latest: year_at(end - 1) }
}

pub fn period_label(period: Period) -> Text { years_of(period, period).label() }

// A run of half centuries. Both ends count.
pub data Span { first: Period, last: Period } where first <= last

pub fn Span.has(self, period: Period) -> Bool { @first <= period <= @last }

pub fn Span.label(self) -> Text { years_of(@first, @last).label() }

// The half centuries that a range reaches into.
pub fn DateRange.span(self) -> Span { Span { first: @earliest.period(), last: @latest.period() } }

pub fn between(earliest: YearNumber, latest: YearNumber) -> DateRange {
  DateRange { earliest: Year { number: earliest }, latest: Year { number: latest } }
}

test "a year is read however it's usually written" {
  expect Year.read(each("50 BC", "50bc", " 50 BCE ", "50 B.C.", "-50"))?.number == -50
  expect Year.read(each("AD 120", "ad120", "120 AD", "120 CE", "A.D. 120", "120"))?.number == 120
}

test "a year is read as it's printed in a book" {
  (text, number) = each(
    ("2,500 BC", -2_500),
    ("10,000 BC", -10_000),
    ("120 C.E.", 120),
    ("−50", -50),
    ("50\u{a0}BC", -50),
  )
  expect Year.read(text)?.number == number
}

expect Year.read(each("25,00 BC", "2,5 BC", "10,001 BC", "0,000", "−0", "c. 50")) is none

// N stands for the digits, and _ for where a space may be.
const bc_forms: List<Text> = ["N_BC", "N_B.C.", "N_BCE", "N_B.C.E.", "-_N", "−_N"]
const ad_forms: List<Text> = ["N", "AD_N", "A.D._N", "N_AD", "N_A.D.", "N_CE", "N_C.E."]

type Gap = Int where 0 <= it < 6
const gaps: List<Text> = ["", " ", "\u{a0}", "\u{202f}", "\u{2007}", " \u{a0}"]

test "any year is read in every form, with any spaces" (year: Year, inner: Gap, outer: Gap) {
  size = Int(year.number).abs()
  for form in if year.number < 0 { bc_forms } else { ad_forms } {
    for digits in ["{size}", size.with_commas()] {
      text = gaps[outer] + form.replace("N", digits).replace("_", gaps[inner]) + gaps[outer]
      expect Year.read(text) == year and Year.read(text.lower_ascii()) == year
    }
  }
}

test "a comma only sets off the last three digits, and no space goes among them" (year: Year) {
  digits = Text("{Int(year.number).abs()}")
  for at in 0..=digits.size {
    (head, tail) = (digits[..at], digits[at..])
    expect (Year.read("{head},{tail} BC") is not none) == (head != "" and tail.size == 3)
    expect Year.read("{head},,{tail} BC") is none and Year.read("0,{head},{tail} BC") is none
    if head == "" or tail == "" { continue }
    for gap in gaps[1..] {
      for middle in ["{gap}", ",{gap}", "{gap},"] {
        expect Year.read("{head}{middle}{tail} BC") is none
      }
    }
  }
}

test "there's no year zero, and nothing doubtful is taken for a year" {
  text =
    each("0", "0 BC", "AD 0", "-0", "", "BC", "-50 BC", "AD -5", "AD 5 BC", "1.5", "50-100", "1 20")
  expect Year.read(text) is none
}

expect Year.read("10000 BC")?.number == first_year
expect Year.read("10001 BC") is none
expect Year.read("99999999999999999999999") is none

// Years are saved as they're printed, so this tries them all.
test "a year reads back as it's printed" {
  for number in first_year..=last_year {
    if number != 0 { expect Year.read("{Year { number }}")?.number == number }
  }
}

expect between(-1, 1).years() == 2
expect between(-25, 25).years() == 50
expect between(-100, -1).years() == 100
expect between(79, 79).years() == 1

test "a range is tight if it ends no more than the limit after it begins" {
  (earliest, last_tight, limit) =
    each((100, 200, 100), (-50, 51, 100), (-200, -100, 100), (70, 120, 50))
  expect not between(earliest, last_tight).is_vague(limit)
  expect between(earliest, last_tight + 1).is_vague(limit)
}

expect between(-100, -51).label() == "100–51 BC"
expect between(-25, 25).label() == "25 BC–AD 25"
expect between(43, 410).label() == "AD 43–410"
expect between(-44, -44).label() == "44 BC"

expect [-51, -50, -1, 1, 50, 51].map(number => Int(Year { number }.period()))
  == [-2, -1, -1, 0, 0, 1]

expect [-2, -1, 0, 1].map(period => period_label(period))
  == ["100–51 BC", "50–1 BC", "AD 1–50", "AD 51–100"]

test "the first and last half centuries have names" {
  expect period_label(Year { number: first_year }.period()) == "10000–9951 BC"
  expect period_label(Year { number: last_year }.period()) == "AD 9951–9999"
}

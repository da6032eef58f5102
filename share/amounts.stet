// Fractions of objects, as the page is sent them.

// A number of millionths of an object.
pub type Amount = Int

pub const one_object = 1_000_000

// Rounds to a tenth, but never shows something as nothing.
pub fn amount_text(amount: Amount) -> Text {
  tenths = (amount + one_object / 20) / (one_object / 10)
  if tenths == 0 and amount > 0 { "< 0.1" } else { "{(tenths / 10).with_commas()}.{tenths % 10}" }
}

// Rounds to a whole percent, but keeps 0% for none and 100% for all.
pub fn percent_text(part: Int, whole: Int) -> Text {
  if part <= 0 { return "0%" }
  if part >= whole { return "100%" }
  match (F64(part) * 100.0 / F64(whole)).round().to_int_clamped(0, 100) {
    0 => "< 1%"
    100 => "> 99%"
    percent => "{percent}%"
  }
}

expect [0, 1, 50_000, 249_999, 1_999_950_000].map(amount_text)
  == ["0.0", "< 0.1", "0.1", "0.2", "2,000.0"]

expect [0, 1, 667, 999, 1_000].map(part => percent_text(part, 1_000))
  == ["0%", "< 1%", "67%", "> 99%", "100%"]

// What the forms say of a value that doesn't fit its type, so that a preview can say the same.
//
// A `where` can't take its message from a constant. So each of these is found as the program is
// built, by reading a value that its type refuses, as a form would.
import fields
import ../share/catalog { Code, Name, Note, Phrase }
import ../share/finds { Count, Description }
import ../share/years { DateRange }

const too_long = "x".repeat(100_000)

pub const code = refusal<Code>([("value", too_long)])
pub const name = refusal<Name>([("value", too_long)])
pub const phrase = refusal<Phrase>([("value", too_long)])
pub const note = refusal<Note>([("value", too_long)])
pub const description = refusal<Description>([("value", too_long)])
pub const count = refusal<Count>([("value", "0")])
pub const date_range = refusal<DateRange>([("value.earliest", "2"), ("value.latest", "1")])

data Form<T> { value: T }

Form<T: fields.Fields> is fields.Fields

// `typed` has each field's name and text.
fn refusal<T: Owned + fields.Fields>(typed: [(Str, Str)]) -> Text {
  for field in fields.inspect<Form<T>>(Map.of(typed, it => (Text(it.0), Text(it.1)))) {
    if field.problem is some(:breaks(:against(rule))) { return rule.message }
  }

  panic("that value should break its type's `where`")
}

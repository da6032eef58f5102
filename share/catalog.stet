// What people type to describe the archive's holdings. A form shows the message that follows each
// `where`, as does an import's preview, and the server refuses a call that doesn't meet it.

pub type Name = Text
  where not it.is_blank() and it.char_count() <= 100, "Enter a name of up to 100 characters."

pub type Code = Text
  where not it.is_blank() and it.char_count() <= 30, "Enter from 1 to 30 characters."

pub type Note = Text where it.char_count() <= 1_000, "Keep this to 1,000 characters."

pub data ExcavationDetails { name: Name, code: Code, region: Name, note: Note = "" }

pub type Phrase = Text where it.char_count() <= 100, "Keep this to 100 characters."

pub data BoxDetails { label: Code, contents: Phrase = "", shelf: Phrase = "" }

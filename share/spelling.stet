// Says when two regions, excavation names, site codes, labels or descriptions are the same.
import unicode

// A zero-width space, a word joiner, a byte order mark and a soft hyphen.
fn is_unseen(c: Char) -> Bool { c is '\u{200b}' | '\u{2060}' | '\u{feff}' | '\u{ad}' }

pub fn without_unseen(text: Str) -> Text { unicode.split_where(text, is_unseen).join("") }

// Returns the words with one space between each, and without the characters that count as nothing.
pub fn tidied(text: Str) -> Text { unicode.words(without_unseen(text)).join(" ") }

// Two texts are the same if they have the same key.
pub fn name_key(text: Str) -> Text { unicode.name_key(tidied(text)) }

expect tidied(" East \u{200b}\u{a0}Ke\u{ad}nt\n") == "East Kent"
expect name_key("Co\u{2060}\u{302}te") == name_key("CÔTE")

// A zero-width non-joiner changes a word in Persian, so it counts.
expect name_key("a\u{200c}b") != name_key("ab")

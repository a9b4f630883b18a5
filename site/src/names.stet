// When two names are one customer's.
import unicode

const curly_apostrophes = ["’", "‘", "ʼ"]

// What's left of a name without its capitals, its spacing and its kind of apostrophe.
pub fn plain_name(name: Str) -> Text {
  var plain = unicode.words(unicode.name_key(unicode.trim(name))).list().join(" ")
  for curly in curly_apostrophes { plain = plain.replace(curly, "'") }
  plain
}

pub fn is_same_name(one: Str, other: Str) -> Bool { plain_name(one) == plain_name(other) }

// The forms trim what's typed, but a name in a copy may not have been trimmed.
pub fn is_same_spelling(one: Str, other: Str) -> Bool { unicode.trim(one) == unicode.trim(other) }

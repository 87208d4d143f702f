// Decides when two numbers, or two names, are the same.
import unicode

// They're read out over the phone or pasted from documents, so their case, spaces and hyphens mean
// nothing.
pub fn key_of(text: Str) -> Text {
  var kept = ""
  for c in text.chars {
    if not is_gap(c) { kept.push_char(c) }
  }

  unicode.name_key(kept)
}

// Whether it's any kind of space or hyphen, or can't be seen at all.
fn is_gap(c: Char) -> Bool {
  is_hyphen = unicode.category(c) == :dash_punctuation or c == '\u{2212}'  // The minus sign.
  c.is_space() or is_hyphen or unicode.is_default_ignorable(c)
}

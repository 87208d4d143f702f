// Decides when two numbers, or two names, are the same.
import unicode

// They're read out over the phone or pasted from documents, so their case, spaces and hyphens mean
// nothing.
pub fn key_of(text: Str) -> Text {
  var kept = ""
  for c in text.chars {
    if not is_gap(c) { kept.push_char(c) }
  }

  with_one_i(unicode.name_key(kept))
}

// Turkish pairs i with İ and ı with I, and other languages i with I, so all four are one letter.
// In lower case, İ is an i and then a dot, which may come after another of its marks.
fn with_one_i(take key: Text) -> Text {
  if not key.contains("ı") and not key.contains("\u{307}") { return key }

  var merged = "", is_on_i = false
  for c in unicode.nfd(key.replace("ı", "i")).chars {
    if unicode.category(c) != :nonspacing_mark { is_on_i = c == 'i' }
    if not (is_on_i and c == '\u{307}') { merged.push_char(c) }
  }

  unicode.nfc(merged)
}

// Whether it's any kind of space or hyphen, or can't be seen at all.
fn is_gap(c: Char) -> Bool {
  is_hyphen = unicode.category(c) == :dash_punctuation or c == '\u{2212}'  // The minus sign.
  c.is_space() or is_hyphen or unicode.is_default_ignorable(c)
}

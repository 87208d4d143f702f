// Decides when two numbers, or two names, are the same.
import unicode

// They're read out over the phone or pasted from documents, so their case, spaces and hyphens mean
// nothing.
pub fn key_of(text: Str) -> Text {
  var kept = ""
  for c in text.chars {
    if not is_gap(c) { kept.push_char(c) }
  }

  with_one_i(unicode.name_key(kept))
}

// Turkish pairs i with İ and ı with I, and other languages i with I, so all four are one letter.
// In lower case, İ is an i and then a dot, which may come after another of its marks.
fn with_one_i(take key: Text) -> Text {
  if not key.contains("ı") and not key.contains("\u{307}") { return key }

  var merged = "", is_on_i = false
  for c in unicode.nfd(key.replace("ı", "i")).chars {
    if unicode.category(c) != :nonspacing_mark { is_on_i = c == 'i' }
    if not (is_on_i and c == '\u{307}') { merged.push_char(c) }
  }

  unicode.nfc(merged)
}

// Whether it's any kind of space or hyphen, or can't be seen at all.
fn is_gap(c: Char) -> Bool {
  is_hyphen = unicode.category(c) == :dash_punctuation or c == '\u{2212}'  // The minus sign.
  c.is_space() or is_hyphen or unicode.is_default_ignorable(c)
}

// A dealer's system may pad an invoice's number with zeros, which people leave off. So 007731 is
// invoice 7731.
pub fn invoice_key_of(number: Str) -> Text { key_of(number).trim_start_chars("0") }

// People also write one name with its accents and punctuation, and without them. In a number, those
// may tell two things apart.
pub fn payer_key_of(name: Str) -> Text {
  var kept = ""
  for c in unicode.nfd(key_of(name)).chars {
    if not is_accent(c) and not is_punctuation(c) { kept.push_char(without_stroke(c)) }
  }

  kept
}

// Not every mark is one. A vowel sign in Hindi or Thai is never left off, and spells another name.
table is_accent(c: Char) -> Bool {
  '\u{300}'..='\u{36f}'              => true  // Those of Latin, Greek and Cyrillic.
  '\u{1ab0}'..='\u{1aff}'            => true  // Three blocks of rarer ones.
  '\u{1dc0}'..='\u{1dff}'            => true
  '\u{fe20}'..='\u{fe2f}'            => true
  '\u{591}'..='\u{5c7}'              => true  // Hebrew's points.
  '\u{64b}'..='\u{65f}' or '\u{670}' => true  // Arabic's.
  else                               => false
}

fn is_punctuation(c: Char) -> Bool {
  category = unicode.category(c)

  // Unicode counts these as symbols or letters, such as ´ and ʼ, but they're typed for apostrophes.
  is_apostrophe = category == :modifier_symbol or c is '\u{2b9}'..='\u{2bf}'
  category.label.starts_with("P") or is_apostrophe
}

// Unicode doesn't take these letters apart.
table without_stroke(c: Char) -> Char {
  'đ'  => 'd'
  'ħ'  => 'h'
  'ł'  => 'l'
  'ø'  => 'o'
  'ŧ'  => 't'
  else => c
}

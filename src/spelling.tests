// Types one text in two ways, and checks that the library takes them for the same just when a
// reader would.
import unicode
import ./filing { Claim }
import ./invoice { Invoice, Payment }
import ./program { Catalog, PartsLists }
import ./samples { complete_claim, date, gearbox_program, payment }
import ./settlement { Goodwill }

// Glyphs that read as the same letter are alike. In a payer's name, so are those that are the same
// when bare of accents and punctuation.
table Glyph     | small: Str | capital: Str | reads_as: Str | bare: Str {
  e             | "e"        | "E"          | "e"           | "e"
  e_acute       | "é"        | "E\u{301}"   | "é"           | "e"
  e_two_accents | "ệ"        | "Ê\u{323}"   | "ệ"           | "e"
  o_umlaut      | "ö"        | "Ö"          | "ö"           | "o"
  o_stroke      | "ø"        | "Ø"          | "ø"           | "o"
  o_and_e       | "oe"       | "OE"         | "oe"          | "oe"
  oe            | "œ"        | "Œ"          | "œ"           | "œ"
  zhe           | "ж"        | "Ж"          | "ж"           | "ж"
  omega         | "ω"        | "Ω"          | "ω"           | "ω"
  omega_tonos   | "ώ"        | "Ώ"          | "ώ"           | "ω"
  dotted_i      | "i"        | "İ"          | "i"           | "i"
  dotless_i     | "ı"        | "I"          | "i"           | "i"
  i_and_dot     | "i\u{307}" | "I\u{307}"   | "i"           | "i"
  i_acute       | "í"        | "I\u{301}"   | "í"           | "i"
  z             | "z"        | "Z"          | "z"           | "z"
  z_dot         | "ż"        | "Z\u{307}"   | "ż"           | "z"
  seven         | "7"        | "7"          | "7"           | "7"
  plus          | "+"        | "+"          | "+"           | "+"
  dot           | "."        | "."          | "."           | ""
  slash         | "/"        | "/"          | "/"           | ""
  apostrophe    | "'"        | "'"          | "'"           | ""
  curly_quote   | "’"        | "’"          | "’"           | ""
}

// What a keyboard, a PDF, a spreadsheet or a web page can put between two characters.
table Gap            | text: Str {
  space              | " "
  tab                | "\t"
  line_end           | "\r\n"
  no_break_space     | "\u{a0}"
  thin_space         | "\u{2009}"
  narrow_space       | "\u{202f}"
  wide_space         | "\u{3000}"
  hyphen             | "-"
  typeset_hyphen     | "\u{2010}"
  no_break_hyphen    | "\u{2011}"
  en_dash            | "\u{2013}"
  em_dash            | "\u{2014}"
  minus              | "\u{2212}"
  wide_hyphen        | "\u{ff0d}"
  soft_hyphen        | "\u{ad}"
  zero_width_space   | "\u{200b}"
  left_to_right_mark | "\u{200e}"
  byte_order_mark    | "\u{feff}"
}

data Style { before: Gap?, is_capital: Bool, after: Gap? }

// One character, as each of the two typists entered it.
data Keystroke { glyph: Glyph, first: Style, second: Style }

// The second typist may have a different last character.
data Typings { start: List<Keystroke>, last: Keystroke, other_last: Glyph? }

fn typed(glyph: Glyph, style: Style) -> Text {
  letter = if style.is_capital { glyph.capital } else { glyph.small }
  "{style.before?.text else ""}{letter}{style.after?.text else ""}"
}

fn Typings.first(self) -> Text {
  (@start + [@last]).map(each => typed(each.glyph, each.first)).join("")
}

fn Typings.second(self) -> Text {
  @start.map(each => typed(each.glyph, each.second)).join("")
    + typed(@other_last else @last.glyph, @last.second)
}

fn Typings.read_the_same(self) -> Bool {
  (@other_last else @last.glyph).reads_as == @last.glyph.reads_as
}

fn Typings.name_one_payer(self) -> Bool { (@other_last else @last.glyph).bare == @last.glyph.bare }

test "a serial number is covered just when it reads as one in the range" (
  prefix: Typings,
  gap: Gap,
) {
  var program = gearbox_program()
  if prefix.last.glyph == :seven { program.serials[0].digits = 4 }
  program.serials[0].prefix = prefix.first()
  expect program.covers_serial("{prefix.second()}15{gap.text}00") == prefix.read_the_same()
}

test "a part is on a list just when its number reads the same" (number: Typings) {
  catalog = Catalog(PartsLists { covered: [number.first()] })
  expect (catalog.listing(number.second()) == :covered) == number.read_the_same()
}

test "an invoice is a repeat just when its number reads the same" (number: Typings) {
  invoice = complete_claim().invoices[0]
  filed = Claim {
    invoices: [
      Invoice { ..invoice, number: number.first() },
      Invoice { ..invoice, number: number.second() },
    ],
  }

  expect filed.mistake()
    == if number.read_the_same() { :repeated_invoice(number.second()) } else { none }
}

test "an invoice is a repeat just when its dealer reads the same" (dealer: Typings) {
  invoice = complete_claim().invoices[0]
  filed = Claim {
    invoices: [
      Invoice { ..invoice, dealer: dealer.first() },
      Invoice { ..invoice, dealer: dealer.second(), date: date("2025-10-03") },
    ],
  }

  expect filed.mistake() == if dealer.read_the_same() { :repeated_invoice("7731") } else { none }
}

test "a payment is a repeat just when its proof reads the same" (proof: Typings) {
  var filed = complete_claim()
  filed.invoices[0].payments = [
    Payment { payer: "Ann", amount: 1, proof: proof.first() },
    Payment { payer: "Ann", amount: 1, proof: proof.second() },
  ]

  expect filed.mistake()
    == if proof.read_the_same() { :in_invoice("7731", :repeated_payment("Ann")) } else { none }
}

test "a payer who reads the same as another is never counted apart from them" (
  payer: Typings,
  is_goodwill: Bool,
) {
  (first, second) = (payer.first(), payer.second())
  var filed = complete_claim()
  filed.invoices[0].payments = [payment(first, 1)]
  if is_goodwill {
    filed.goodwill.push(Goodwill { payer: second, amount: 1 })
  } else {
    filed.invoices[0].payments.push(payment(second, 2))
  }

  is_respelled = payer.name_one_payer() and first != second
  expect filed.mistake() == if is_respelled { :two_spellings(first, second) } else { none }
}

fn are_one_payer(first: Str, second: Str) -> Bool {
  var filed = complete_claim()
  filed.invoices[0].payments = [payment(first, 1), payment(second, 2)]
  filed.mistake() == :two_spellings(first, second)
}

test "any two glyphs are alike in a payer's name just if bare, and elsewhere just if as read" {
  for one in Glyph.all {
    for other in Glyph.all {
      (first, second) = ("a{one.small}b", "A{other.capital}B")
      expect are_one_payer(first, second) == (one.bare == other.bare)
      expect (key_of(first) == key_of(second)) == (one.reads_as == other.reads_as)
    }
  }
}

test "no punctuation makes a second payer, nor does what's typed for an apostrophe" {
  for c in `.,;:!?'"()[]{}/\&#*@_‘’‚“”„«»‹›′·…¿¡、。・،।´ʼʻʹʾ`.chars {
    expect are_one_payer("OBrien", "O{c}Brien")
  }

  expect are_one_payer("O'Brien", "O`Brien")
}

// Marks that writers often leave off are accents. Those that spell another sound aren't.
test are_one_payer {
  "Nguyễn Đặng", "NGUYEN DANG"     => true
  "Łukasz Wałęsa", "Lukasz Walesa" => true
  "Søren", "Soren"                 => true
  "Ħabib", "Habib"                 => true
  "Ruoŧŧa", "Ruotta"               => true
  "Şükrü Çağ", "Sukru Cag"         => true
  "Ἀθηνᾶ", "ΑΘΗΝΑ"                 => true
  "Пётр", "Петр"                   => true
  "שָׂרָה", "שרה"                     => true
  "أَحْمَد", "احمد"                   => true
  "Müller", "Mueller"              => false
  "A & B", "A and B"               => false
  "Farm 1", "Farm 2"               => false
  "कुमार", "कमार"                   => false
  "สุดา", "สีดา"                     => false
  "かとう", "がとう"               => false
  "김민수", "기민수"               => false
}

test "every letter of every alphabet is the same in either case" {
  for code in 0..=0x10ffff {
    c = Char.of(u32(code)) else continue
    if not unicode.is_lower(c) and not unicode.is_upper(c) { continue }

    letter = "{c}"
    for other in [unicode.upper(letter), unicode.lower(letter), unicode.lower_simple(letter)] {
      expect key_of(other) == key_of(letter)
    }
  }
}

test "the four i's are one letter under any accent, and the accent still counts" {
  i = each("I", "ı", "İ", "I\u{307}", "i\u{307}")
  accent = each("\u{301}", "\u{308}", "\u{323}", "\u{328}")
  expect key_of("{i}{accent}") == key_of("i{accent}")
  expect key_of("{i}{accent}") != key_of("i")
}

// Types one text in two ways, and checks that the library takes them for the same just when a
// reader would. Each subject has its drawn tests, and then its worked cases.
import unicode
import ./examples { claim_with, claim_with_jobs, example_program, gearbox, outcome, owed, printed }
import ./filing { Claim, Goodwill, Mistake }
import ./invoice { Invoice, Payment }
import ./program { Catalog, Listing, PartsLists }
import ./samples { complete_claim, date, gearbox_program, goodwill_to, invoice_for, job, payment }

// Glyphs that read as the same letter are alike. In a payer's name, so are those that are the same
// when bare of accents and punctuation.
table Glyph     | small: Str | capital: Str | reads_as: Str | bare: Str {
  e             | "e"        | "E"          | "e"           | "e"
  e_acute       | "é"        | "E\u{301}"   | "é"           | "e"
  e_two_accents | "ệ"        | "Ê\u{323}"   | "ệ"           | "e"
  o_umlaut      | "ö"        | "Ö"          | "ö"           | "o"
  o_stroke      | "ø"        | "Ø"          | "ø"           | "o"
  o_and_e       | "oe"       | "OE"         | "oe"          | "oe"
  oe            | "œ"        | "Œ"          | "œ"           | "œ"
  zhe           | "ж"        | "Ж"          | "ж"           | "ж"
  omega         | "ω"        | "Ω"          | "ω"           | "ω"
  omega_tonos   | "ώ"        | "Ώ"          | "ώ"           | "ω"
  dotted_i      | "i"        | "İ"          | "i"           | "i"
  dotless_i     | "ı"        | "I"          | "i"           | "i"
  i_and_dot     | "i\u{307}" | "I\u{307}"   | "i"           | "i"
  i_acute       | "í"        | "I\u{301}"   | "í"           | "i"
  z             | "z"        | "Z"          | "z"           | "z"
  z_dot         | "ż"        | "Z\u{307}"   | "ż"           | "z"
  seven         | "7"        | "7"          | "7"           | "7"
  plus          | "+"        | "+"          | "+"           | "+"
  dot           | "."        | "."          | "."           | ""
  slash         | "/"        | "/"          | "/"           | ""
  apostrophe    | "'"        | "'"          | "'"           | ""
  curly_quote   | "’"        | "’"          | "’"           | ""
}

// What a keyboard, a PDF, a spreadsheet or a web page can put between two characters.
table Gap            | text: Str {
  space              | " "
  tab                | "\t"
  line_end           | "\r\n"
  no_break_space     | "\u{a0}"
  thin_space         | "\u{2009}"
  narrow_space       | "\u{202f}"
  wide_space         | "\u{3000}"
  hyphen             | "-"
  typeset_hyphen     | "\u{2010}"
  no_break_hyphen    | "\u{2011}"
  en_dash            | "\u{2013}"
  em_dash            | "\u{2014}"
  minus              | "\u{2212}"
  wide_hyphen        | "\u{ff0d}"
  soft_hyphen        | "\u{ad}"
  zero_width_space   | "\u{200b}"
  left_to_right_mark | "\u{200e}"
  byte_order_mark    | "\u{feff}"
}

data Style { before: Gap?, is_capital: Bool, after: Gap? }

// One character, as each of the two typists entered it.
data Keystroke { glyph: Glyph, first: Style, second: Style }

// The second typist may have a different last character.
data Typings { start: List<Keystroke>, last: Keystroke, other_last: Glyph? }

fn typed(glyph: Glyph, style: Style) -> Text {
  letter = if style.is_capital { glyph.capital } else { glyph.small }
  "{style.before?.text else ""}{letter}{style.after?.text else ""}"
}

fn Typings.first(self) -> Text {
  (@start + [@last]).map(each => typed(each.glyph, each.first)).join("")
}

fn Typings.second(self) -> Text {
  @start.map(each => typed(each.glyph, each.second)).join("")
    + typed(@other_last else @last.glyph, @last.second)
}

fn Typings.read_the_same(self) -> Bool {
  (@other_last else @last.glyph).reads_as == @last.glyph.reads_as
}

fn Typings.name_one_payer(self) -> Bool { (@other_last else @last.glyph).bare == @last.glyph.bare }

// Serial and part numbers

test "a serial number is covered just when it reads as one in the range" (
  prefix: Typings,
  gap: Gap,
) {
  var program = gearbox_program()
  if prefix.last.glyph == :seven { program.serials[0].digits = 4 }
  program.serials[0].prefix = prefix.first()
  expect program.covers_serial("{prefix.second()}15{gap.text}00") == prefix.read_the_same()
}

test "a part is on a list just when its number reads the same" (number: Typings) {
  catalog = Catalog(PartsLists { covered: [number.first()] })
  expect (catalog.listing(number.second()) == :covered) == number.read_the_same()
}

// Text that's pasted from a PDF or a spreadsheet has no-break spaces and hyphens, and tabs.
test "a pasted serial or part number is the one that it looks like" {
  expect owed(Claim { ..claim_with_jobs([gearbox()]), serial: "GX\u{a0}43127\t" }) == "Ann 4000.00"
  expect owed(claim_with_jobs([job("GB\u{2011}4410", 4000)])) == "Ann 4000.00"
}

test "case means nothing in a serial number of any alphabet" {
  var program = example_program()
  program.serials[0].prefix = "МТЗ"
  expect owed(Claim { ..claim_with_jobs([gearbox()]), serial: "мтз-43127" }, program)
    == "Ann 4000.00"
}

test "a routine part with a pasted number still calls for the dealer's split" {
  var both = job("GB-4410", 4000, labor: 600)
  both.parts.append(job("EF\u{2013}10", 50).parts)
  expect outcome(claim_with_jobs([both])) == :needs_evidence([:itemized_job("7731", "GB-4410")])
}

test "Turkish capitals don't hide a covered part" {
  var program = example_program()
  program.parts.covered = ["DİŞLİ-44"]
  expect printed(claim_with_jobs([job("dişli-44", 4000)]), program)
    .ends_with("\nAnn    4,000.00  4,000.00      0.00  4,000.00\n")
}

test "punctuation still counts in a part number" {
  expect outcome(claim_with_jobs([job("GB.4410", 4000)])) == :declined([:no_covered_work])
}

test "a part is found however its number is typed" {
  catalog = Catalog(gearbox_program().parts)
  expect ["gear-box", "PUMP ", "oil", "Filter", "TIRE"].map(number => catalog.listing(number))
    == [Listing.covered, :resulting_damage, :supplies, :routine, :unlisted]
}

// Invoices and payments that are entered twice

test "an invoice is a repeat just when its number reads the same" (number: Typings) {
  invoice = complete_claim().invoices[0]
  filed = Claim {
    invoices: [
      Invoice { ..invoice, number: number.first() },
      Invoice { ..invoice, number: number.second() },
    ],
  }

  expect filed.mistake()
    == if number.read_the_same() { :repeated_invoice(number.second()) } else { none }
}

test "an invoice is a repeat just when its dealer reads the same" (dealer: Typings) {
  invoice = complete_claim().invoices[0]
  filed = Claim {
    invoices: [
      Invoice { ..invoice, dealer: dealer.first() },
      Invoice { ..invoice, dealer: dealer.second(), date: date("2025-10-03") },
    ],
  }

  expect filed.mistake() == if dealer.read_the_same() { :repeated_invoice("7731") } else { none }
}

test "a payment is a repeat just when its proof reads the same" (proof: Typings) {
  var filed = complete_claim()
  filed.invoices[0].payments = [
    Payment { payer: "Ann", amount: 1, proof: proof.first() },
    Payment { payer: "Ann", amount: 1, proof: proof.second() },
  ]

  expect filed.mistake()
    == if proof.read_the_same() { :in_invoice("7731", :repeated_payment("Ann")) } else { none }
}

test "an invoice isn't paid twice for having its number pasted" {
  first = invoice_for([job("GB-4410", 4000)])
  expect outcome(claim_with([
    first,
    Invoice { ..first, number: "77\u{2011}31" },
  ])) fails Mistake.repeated_invoice("77\u{2011}31")
}

test "an invoice isn't paid twice for having its dealer spaced another way" {
  first = invoice_for([job("GB-4410", 4000)])
  dealer = each("Valley\u{a0}Ag", "ValleyAg", "Valley Ag\u{200b}")
  again = Invoice { ..first, dealer }
  expect outcome(claim_with([first, again])) fails Mistake.repeated_invoice("7731")
}

test "Turkish capitals don't hide a repeated invoice" {
  first = Invoice { ..invoice_for([gearbox()]), dealer: "Işık Tarım" }
  again = Invoice {
    ..first,
    dealer: "IŞIK TARIM",
    tax: 200,
    total: 4200,
    payments: [payment("Ann", 4200)],
  }

  expect outcome(claim_with([first, again])) fails Mistake.repeated_invoice("7731")
}

test "Turkish capitals don't hide a repeated payment" {
  payments = ["fiş 1042", "FİŞ 1042"].map(proof => Payment { payer: "Ann", amount: 2000, proof })
  filed = claim_with([invoice_for([gearbox()], payments: payments)])
  expect outcome(filed) fails Mistake.in_invoice("7731", :repeated_payment("Ann"))
}

// Payers' names

test "a payer who reads the same as another is never counted apart from them" (
  payer: Typings,
  is_goodwill: Bool,
) {
  (first, second) = (payer.first(), payer.second())
  var filed = complete_claim()
  filed.invoices[0].payments = [payment(first, 1)]
  if is_goodwill {
    filed.goodwill.push(Goodwill { payer: second, amount: 1 })
  } else {
    filed.invoices[0].payments.push(payment(second, 2))
  }

  is_respelled = payer.name_one_payer() and first != second
  expect filed.mistake() == if is_respelled { :two_spellings(first, second) } else { none }
}

fn are_one_payer(first: Str, second: Str) -> Bool {
  var filed = complete_claim()
  filed.invoices[0].payments = [payment(first, 1), payment(second, 2)]
  filed.mistake() == :two_spellings(first, second)
}

test "any two glyphs are alike in a payer's name just if bare, and elsewhere just if as read" {
  for one in Glyph.all {
    for other in Glyph.all {
      (first, second) = ("a{one.small}b", "A{other.capital}B")
      expect are_one_payer(first, second) == (one.bare == other.bare)
      expect (key_of(first) == key_of(second)) == (one.reads_as == other.reads_as)
    }
  }
}

test "no punctuation makes a second payer, nor does what's typed for an apostrophe" {
  for c in `.,;:!?'"()[]{}/\&#*@_‘’‚“”„«»‹›′·…¿¡、。・،।´ʼʻʹʾ`.chars {
    expect are_one_payer("OBrien", "O{c}Brien")
  }

  expect are_one_payer("O'Brien", "O`Brien")
}

// Marks that writers often leave off are accents. Those that spell another sound aren't.
test are_one_payer {
  "Nguyễn Đặng", "NGUYEN DANG"     => true
  "Łukasz Wałęsa", "Lukasz Walesa" => true
  "Søren", "Soren"                 => true
  "Ħabib", "Habib"                 => true
  "Ruoŧŧa", "Ruotta"               => true
  "Şükrü Çağ", "Sukru Cag"         => true
  "Ἀθηνᾶ", "ΑΘΗΝΑ"                 => true
  "Пётр", "Петр"                   => true
  "שָׂרָה", "שרה"                     => true
  "أَحْمَد", "احمد"                   => true
  "Müller", "Mueller"              => false
  "A & B", "A and B"               => false
  "Farm 1", "Farm 2"               => false
  "कुमार", "कमार"                   => false
  "สุดา", "สีดา"                     => false
  "かとう", "がとう"               => false
  "김민수", "기민수"               => false
}

test "a payer has one spelling" {
  goodwill = Goodwill { payer: " ANN", amount: 1 }
  expect Claim { ..complete_claim(), goodwill: [goodwill] }.mistake()
    == :two_spellings("Ann", " ANN")
}

// Together they paid 4,000, and the second has already had 4,000 of goodwill.
fn under_two_names(first: Str, second: Str) -> Claim {
  invoice = invoice_for([gearbox()], payments: [payment(first, 3000), payment(second, 1000)])
  claim_with([invoice], [goodwill_to(second, 4000)])
}

test "Turkish capitals don't make one payer two" {
  (first, second) = each(("Aydın Yılmaz", "AYDIN YILMAZ"), ("İpek Demir", "İPEK DEMİR"))
  expect outcome(under_two_names(first, second)) fails Mistake.two_spellings(first, second)
}

test "an apostrophe or an accent doesn't make one payer two" {
  (first, second) = each(
    ("Pat O'Brien", "Pat O’Brien"),
    ("José", "Jose"),
    ("Νίκος", "ΝΙΚΟΣ"),
    ("Prairie Mutual Inc.", "Prairie Mutual, Inc"),
  )

  expect outcome(under_two_names(first, second)) fails Mistake.two_spellings(first, second)
}

test "an initial or a vowel sign makes two payers" {
  (first, second) = each(("Ann Okafor", "Ann B. Okafor"), ("राम", "रीमा"))
  expect owed(under_two_names(first, second)) == "{first} 3000.00, {second} 0.00"
}

// As two payers, the farm would get 3,900 on top of its 3,000 of goodwill, having paid 4,000.
test "a payer's goodwill isn't missed for having their name spaced another way" {
  other = each("J.\u{a0}D. Farms", "J.D. Farms", "J. D. Farms\u{200b}")
  payments: List<Payment> = [payment("J. D. Farms", 3900), payment(other, 100)]
  filed = Claim {
    ..claim_with([Invoice { ..invoice_for([job("GB-4410", 4000)]), payments }]),
    goodwill: [goodwill_to(other, 3000)],
  }

  expect outcome(filed) fails Mistake.two_spellings("J. D. Farms", other)
}

// Case in every alphabet

test "every letter of every alphabet is the same in either case" {
  for code in 0..=0x10ffff {
    c = Char.of(u32(code)) else continue
    if not unicode.is_lower(c) and not unicode.is_upper(c) { continue }

    letter = "{c}"
    for other in [unicode.upper(letter), unicode.lower(letter), unicode.lower_simple(letter)] {
      expect key_of(other) == key_of(letter)
    }
  }
}

test "the four i's are one letter under any accent, and the accent still counts" {
  i = each("I", "ı", "İ", "I\u{307}", "i\u{307}")
  accent = each("\u{301}", "\u{308}", "\u{323}", "\u{328}")
  expect key_of("{i}{accent}") == key_of("i{accent}")
  expect key_of("{i}{accent}") != key_of("i")
}

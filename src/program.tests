import json
import ./examples {
  claim_with, claim_with_jobs, example_program, gearbox, outcome, owed, program_json,
}
import ./filing { Claim }
import ./invoice { Invoice }
import ./meter { Reading }
import ./samples { date, gearbox_program, invoice_for, job }

// Serial numbers

fn is_covered(serial: Str) -> Bool { gearbox_program().covers_serial(serial) }

test is_covered {
  "GX1000"                 => true
  "GX1999"                 => true
  " gx-01 500"             => true
  "GX999"                  => false
  "GX2000"                 => false
  "GX15000"                => false
  "GX15A0"                 => false
  "GX+1500"                => false
  "GY1500"                 => false
  "1500"                   => false
  "GX"                     => false
  "GX99999999999999999999" => false
}

test "a range may have more digits than any number needs" {
  range = SerialRange { prefix: "M7", first: 1, last: u64.max_value(), digits: 25 }
  program = Program { ..gearbox_program(), serials: [range] }
  expect program.covers_serial("M7-{42.zero_pad(25)}")
  expect not program.covers_serial("M7-{42.zero_pad(24)}")
}

table Prefix   | text: Str                  | ends_in_digit: Bool {
  empty        | ""                         | false
  letters      | "GX"                       | false
  digit_inside | "M7A-"                     | false
  only_digit   | "0"                        | true
  digit        | "M7"                       | true
  hyphen       | "M7-"                      | true
  pasted       | "M9\u{a0}\u{2011}\u{200b}" | true
}

type Width = Int where 1 <= it <= 5
type Number = Int where 0 <= it <= 1200

data DraftRange { prefix: Prefix, last: Number, digits: Width? }

// Returns none if a file with this range is refused.
fn DraftRange.program(self) -> Program? {
  digits = if @digits is some(count) { ", \"digits\": {count}" } else { "" }
  text = "\{ \"prefix\": \"{@prefix.text}\", \"first\": 0, \"last\": {@last}{digits} }"
  range = json.decode_strict<SerialRange>(text) catch _ { return none }
  Program { ..gearbox_program(), serials: [range] }
}

test "a range never covers both a model and one whose name has another digit" (
  draft: DraftRange,
  number: Number,
  width: Width,
) {
  program = draft.program() else return
  (model, tail) = (draft.prefix.text, number.zero_pad(width))
  if draft.prefix.ends_in_digit and program.covers_serial("{model}-{tail}") {
    for digit in 0..=9 { expect not program.covers_serial("{model}{digit}-{tail}") }
  }
}

test "a sound range is accepted, and covers just its numbers at its width" (
  draft: DraftRange,
  number: Number,
  width: Width,
) {
  is_sound = if draft.digits is some(count) {
    draft.last < 10.pow(count)
  } else {
    not draft.prefix.ends_in_digit
  }

  expect (draft.program() is not none) == is_sound

  program = draft.program() else return
  tail = number.zero_pad(width)
  expect program.covers_serial("{draft.prefix.text} {tail}")
    == (number <= draft.last and (draft.digits is none or draft.digits == tail.size))
}

// Each range is as it's written in a program's file.
fn under_range(range: Str, serial: Str) -> Text {
  text = program_json.replace(`{ "prefix": "GX", "first": 41000, "last": 47999 }`, range)
  program = json.decode_strict<Program>(text) catch _ { return "refused" }
  match outcome(Claim { ..claim_with_jobs([gearbox()]), serial }, program) {
    :approved(_) => "approved"
    :declined([:serial_not_covered]) => "declined"
    else => "neither"
  }
}

test "a range that can't tell its model from another is refused" {
  expect under_range(`{ "prefix": "M7-", "first": 1, "last": 5000 }`, "M70-1234") == "refused"
  expect under_range(`{ "prefix": "M7-", "first": 1, "last": 5000, "digits": 3 }`, "M7-123")
    == "refused"
}

test "a range with digits covers its own model alone" {
  range = `{ "prefix": "M7-", "first": 1, "last": 5000, "digits": 4 }`
  expect ["M7-1234", "m7 0042", "M70-1234", "M7-42"].map(serial => under_range(range, serial))
    == ["approved", "approved", "declined", "declined"]
}

test "each of a program's ranges has its own prefix and numbers" {
  var program = example_program()
  program.serials.push(SerialRange { prefix: "HX", first: 100, last: 199 })
  filed = claim_with_jobs([gearbox()])
  expect owed(Claim { ..filed, serial: each("GX-43127", "HX-150") }, program) == "Ann 4000.00"
  expect outcome(Claim { ..filed, serial: each("GX-150", "HX-43127") }, program)
    == :declined([:serial_not_covered])
}

// The month limit

test "coverage runs to the anniversary of delivery" {
  limited = Program { ..gearbox_program(), month_limit: 60 }
  expect limited.last_day(date("2020-03-01")) == date("2025-03-01")
  expect limited.last_day(date("2020-02-29")) == date("2025-02-28")
  expect limited.last_day(date("9998-01-01")) is none
  expect Program { ..limited, month_limit: Int.max_value() }.last_day(date("2020-03-01")) is none
  expect gearbox_program().last_day(date("2020-03-01")) is none
}

test "the month limit includes its last day, and needs the date of delivery" {
  limited = Program { ..example_program(), month_limit: 48 }
  expect owed(Claim { ..claim_with_jobs([gearbox()]), delivered_on: date("2021-09-18") }, limited)
    == "Ann 4000.00"
  expect outcome(
    Claim { ..claim_with_jobs([gearbox()]), delivered_on: date("2021-09-17") },
    limited,
  ) == :declined([:too_old(date("2025-09-17"))])

  undated = Claim { ..claim_with_jobs([gearbox()]), delivered_on: none }
  expect outcome(undated, limited) == :needs_evidence([:delivery_date])
  expect owed(undated, Program { ..limited, month_limit: none }) == "Ann 4000.00"
}

fn by_age(delivered_on: Str, month_limit: Months, failed_on: Str) -> Text {
  filed = Claim {
    ..claim_with([Invoice { ..invoice_for([job("GB-4410", 10)]), date: date(failed_on) }]),
    delivered_on: date(delivered_on),
    failed_on: date(failed_on),
    readings: [Reading { date: date(failed_on), hours: 10 }],
  }

  program = Program { ..example_program(), month_limit }
  if outcome(filed, program) is :declined([:too_old(last_day)]) { return "ended {last_day}" }
  owed(filed, program)
}

test by_age {
  "2025-06-11", 0, "2025-06-11"  => "Ann 10.00"
  "2025-06-11", 0, "2025-06-12"  => "ended 2025-06-11"
  "2024-01-31", 1, "2024-02-29"  => "Ann 10.00"
  "2024-01-31", 1, "2024-03-01"  => "ended 2024-02-29"
  "2024-02-29", 1, "2024-03-30"  => "ended 2024-03-29"
  "2024-02-29", 12, "2025-03-01" => "ended 2025-02-28"
  "2024-12-31", 12, "2026-01-01" => "ended 2025-12-31"
  "9999-01-01", 12, "9999-12-31" => "Ann 10.00"
}

// The parts lists

test "a part may be repeated on one list, but can't be on two" {
  expect Catalog(PartsLists { covered: ["A-1", "A1"] }).listing("a1") == :covered
  expect Catalog(PartsLists { covered: ["A-1"], routine: ["a1"] }) fails PartOnTwoLists {
    number: "a1",
  }
}

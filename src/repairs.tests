import ./filing { Mistake }
import ./invoice { Job, Payment }
import ./meter { Hours, MeterChange, Reading }
import ./program { Months, PartOnTwoLists, PartsLists }
import ./samples { complete_claim, date, gearbox_program, invoice_for, job, payment }
import ./settlement { Goodwill }

fn outcome(filed: Claim, program: Program = gearbox_program()) -> Outcome {
  assess(program, filed).outcome
}

fn owed(filed: Claim, program: Program = gearbox_program()) -> Text {
  :approved(settlement) = outcome(filed, program) else return "not approved"
  settlement.reimbursements.map(each => "{each.payer} {each.owed}").join(", ")
}

// Returns none unless the claim is referred.
fn also_needed(filed: Claim) -> List<Evidence>? {
  :referred(referral) = outcome(filed) else return none
  if referral.if_within is :also_needed(needed) { needed } else { List<Evidence>() }
}

fn with_invoices(take invoices: List<Invoice>) -> Claim { Claim { ..complete_claim(), invoices } }

// The failure is on June 11.
fn read_in_june(first: Hours, last: Hours) -> Claim {
  Claim {
    ..complete_claim(),
    readings: [
      Reading { date: date("2025-06-10"), hours: first },
      Reading { date: date("2025-06-30"), hours: last },
    ],
  }
}

test "a complete claim is paid, less goodwill and within the cap" {
  expect owed(complete_claim()) == "Ann 4000.00"
  helped = Claim { ..complete_claim(), goodwill: [Goodwill { payer: "Ann", amount: 750 }] }
  expect owed(helped) == "Ann 3250.00"
  expect owed(helped, Program { ..gearbox_program(), cap: 1000 }) == "Ann 250.00"
}

test "a seller gets the repair, and the buyer the damage that showed up later" {
  later = Invoice {
    ..invoice_for([Job { ..job("PUMP", 900), caused_by_failure: true }]),
    number: "95",
    payments: [payment("Bo", 900)],
  }

  expect owed(with_invoices(complete_claim().invoices + [later])) == "Ann 4000.00, Bo 900.00"
  expect outcome(with_invoices([later])) == :declined([:no_covered_work])
}

test "the hour limit is judged by what the readings allow, and not by the estimate" {
  expect owed(read_in_june(2900, 3000)) == "Ann 4000.00"
  expect owed(read_in_june(2952, 3100)) == "Ann 4000.00"  // Two days can't add more than 48 hours.
  expect also_needed(read_in_june(2952.1, 3100)) == []
  expect also_needed(read_in_june(3000, 3400)) == []
  expect outcome(read_in_june(3000.1, 3100)) == :declined([:over_hour_limit])
}

test "conflicting readings are referred, on whichever side of the limit they are" {
  expect also_needed(read_in_june(1200, 30)) == []
  expect also_needed(read_in_june(9000, 4000)) == []
}

test "a referral lists the other evidence too, and gives way to a sure refusal" {
  unclear = read_in_june(2990, 3010)
  expect also_needed(Claim { ..unclear, serial: none }) == [:serial_number]
  expect outcome(Claim { ..unclear, serial: "GX2000" }) == :declined([:serial_not_covered])
}

fn reading_from(take readings: List<Reading>, take meter_changes: List<MeterChange> = []) -> Date? {
  :referred(referral) = outcome(Claim { ..complete_claim(), readings, meter_changes })
    else panic("the readings leave the hours unclear")
  referral.reading_from
}

test "a later reading is suggested only if the readings agree and are all before the failure" {
  before = Reading { date: date("2025-06-10"), hours: 2990 }
  expect reading_from([before]) == date("2025-06-11")
  expect reading_from([before, Reading { date: date("2025-06-01"), hours: 2995 }]) is none
  expect reading_from(read_in_june(2990, 3010).readings) is none

  that_day = Reading { date: date("2025-06-11"), hours: 2995 }
  expect reading_from([before, that_day, Reading { ..that_day, hours: 3005 }]) is none
  expect reading_from([], [MeterChange { date: before.date, old_hours: 2990 }])
    == date("2025-06-11")
  expect reading_from([before], [MeterChange { date: date("2025-06-30"), old_hours: 3010 }]) is none
}

test "the month limit includes its last day, and needs the date of delivery" {
  limited = Program { ..gearbox_program(), month_limit: 48 }
  expect owed(Claim { ..complete_claim(), delivered_on: date("2021-06-11") }, limited)
    == "Ann 4000.00"
  expect outcome(Claim { ..complete_claim(), delivered_on: date("2021-06-10") }, limited)
    == :declined([:too_old(date("2025-06-10"))])

  undated = Claim { ..complete_claim(), delivered_on: none }
  expect outcome(undated, limited) == :needs_evidence([:delivery_date])
  expect owed(undated) == "Ann 4000.00"
}

fn by_age(delivered_on: Str, month_limit: Months, failed_on: Str) -> Text {
  filed = Claim {
    ..with_invoices([Invoice { ..invoice_for([job("GEARBOX", 10)]), date: date(failed_on) }]),
    delivered_on: date(delivered_on),
    failed_on: date(failed_on),
    readings: [Reading { date: date(failed_on), hours: 10 }],
  }

  program = Program { ..gearbox_program(), month_limit }
  if outcome(filed, program) is :declined([:too_old(last_day)]) { return "ended {last_day}" }
  owed(filed, program)
}

test by_age {
  "2025-06-11", 0, "2025-06-11"  => "Ann 10.00"
  "2025-06-11", 0, "2025-06-12"  => "ended 2025-06-11"
  "2024-01-31", 1, "2024-02-29"  => "Ann 10.00"
  "2024-01-31", 1, "2024-03-01"  => "ended 2024-02-29"
  "2024-02-29", 1, "2024-03-30"  => "ended 2024-03-29"
  "2024-02-29", 12, "2025-03-01" => "ended 2025-02-28"
  "2024-12-31", 12, "2026-01-01" => "ended 2025-12-31"
  "9999-01-01", 12, "9999-12-31" => "Ann 10.00"
}

test "every ground for declining is given" {
  hopeless = Claim {
    ..read_in_june(4000, 4001),
    serial: "X",
    invoices: [invoice_for([job("OIL", 9)])],
  }

  expect outcome(hopeless, Program { ..gearbox_program(), month_limit: 12 }) == :declined([
    :serial_not_covered,
    :too_old(date("2022-04-01")),
    :over_hour_limit,
    :no_covered_work,
  ])
}

test "an empty claim needs everything" {
  expect assess(gearbox_program(), Claim {}) == Assessment {
    hours: none,
    outcome: :needs_evidence([:serial_number, :failure_date, :meter_reading, :repair_invoice]),
  }
}

test "a payment needs proof, unless its invoice earns nothing" {
  repair = invoice_for([job("GEARBOX", 10)])
  unproved = Payment { payer: "Bo", amount: 5 }
  expect outcome(with_invoices([Invoice { ..repair, payments: [unproved, unproved] }]))
    == :needs_evidence([:proof_of_payment("71", "Bo")])
  expect outcome(with_invoices([Invoice { ..repair, jobs: [], payments: [] }]))
    == :needs_evidence([:itemized_invoice("71"), :who_paid("71")])

  service = Invoice { ..invoice_for([job("FILTER", 5)]), number: "72", payments: [unproved] }
  expect owed(with_invoices([repair, service])) == "Ann 10.00, Bo 0.00"
}

test "goodwill to someone who isn't a payer holds the claim up" {
  goodwill = Goodwill { payer: "Ann's Farm", amount: 750 }
  expect outcome(Claim { ..complete_claim(), goodwill: [goodwill] })
    == :needs_evidence([:goodwill_payer("Ann's Farm")])
}

test "contradictions are refused" {
  expect outcome(
    with_invoices(complete_claim().invoices + complete_claim().invoices)
  ) fails Mistake.repeated_invoice("71")
  parts = PartsLists { covered: ["A"], supplies: ["A"] }
  expect outcome(complete_claim(), Program { ..gearbox_program(), parts }) fails PartOnTwoLists {
    number: "A",
  }
}

// Text that's pasted from a PDF or a spreadsheet has no-break spaces and hyphens, and tabs.
test "a pasted serial or part number is the one that it looks like" {
  expect owed(Claim { ..complete_claim(), serial: "GX\u{a0}1500\t" }) == "Ann 4000.00"
  expect owed(with_invoices([invoice_for([job("GEAR\u{2011}BOX", 4000)])])) == "Ann 4000.00"
}

test "a routine part with a pasted number still calls for the dealer's split" {
  var both = job("GEARBOX", 4000, labor: 600)
  both.parts.append(job("FIL\u{2013}TER", 50).parts)
  expect outcome(with_invoices([invoice_for([both])]))
    == :needs_evidence([:itemized_job("71", "GEARBOX")])
}

test "an invoice isn't paid twice for having its number pasted" {
  first = invoice_for([job("GEARBOX", 4000)])
  expect outcome(with_invoices([
    first,
    Invoice { ..first, number: "7\u{2011}1" },
  ])) fails Mistake.repeated_invoice("7\u{2011}1")
}

test "case means nothing in a serial number of any alphabet" {
  var program = gearbox_program()
  program.serials[0].prefix = "МТЗ"
  expect owed(Claim { ..complete_claim(), serial: "мтз-1500" }, program) == "Ann 4000.00"
}

test "an invoice isn't paid twice for having its dealer spaced another way" {
  first = invoice_for([job("GEARBOX", 4000)])
  dealer = each("Valley\u{a0}Ag", "ValleyAg", "Valley Ag\u{200b}")
  again = Invoice { ..first, dealer }
  expect outcome(with_invoices([first, again])) fails Mistake.repeated_invoice("71")
}

// As two payers, the farm would get 3,900 on top of its 3,000 of goodwill, having paid 4,000.
test "a payer's goodwill isn't missed for having their name spaced another way" {
  other = each("J.\u{a0}D. Farms", "J.D. Farms", "J. D. Farms\u{200b}")
  payments: List<Payment> = [payment("J. D. Farms", 3900), payment(other, 100)]
  filed = Claim {
    ..with_invoices([Invoice { ..invoice_for([job("GEARBOX", 4000)]), payments }]),
    goodwill: [Goodwill { payer: other, amount: 3000 }],
  }

  expect outcome(filed) fails Mistake.two_spellings("J. D. Farms", other)
}

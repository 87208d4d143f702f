// The owner's worked cases. Each has the example program, whose cap is 12,000, and the example
// claim's serial number, dates and readings.
import json
import ./examples {
  claim_with, claim_with_jobs, example_program, gearbox, outcome, owed, printed, program_json, pump,
  service, settled,
}
import ./filing { Claim }
import ./invoice { Invoice, Job, Part, Payment, SharedLabor }
import ./meter { Reading }
import ./money { Amount }
import ./program { Program }
import ./repairs { Outcome, assess }
import ./samples { date, goodwill_to, invoice_for, job, payment }

fn counted(filed: Claim) -> List<Text> {
  settled(filed).bills[0].lines
    .map(line => "{line.description}, {line.amount}, {line.category.label}")
}

fn fitted_gearbox() -> Job { Job { ..job("GB-4410", 5200, labor: 900), name: "Gearbox" } }

fn flush_with(number: Str, amount: Amount, finding: Bool?) -> Job {
  Job {
    name: "Flush",
    parts: [Part { number: "TO-20L", amount: 300 }, Part { number, amount }],
    labor: 400,
    caused_by_failure: finding,
  }
}

test "a flush that the failure caused is paid, but for its clamp" {
  filed = claim_with_jobs([fitted_gearbox(), flush_with("CLAMP-2", 4, true)])
  expect owed(filed) == "Ann 6800.00"
  expect counted(filed)[2..] == [
    "Flush: part TO-20L, 300.00, resulting damage",
    "Flush: part CLAMP-2, 4.00, not covered",
    "Flush: labor, 400.00, resulting damage",
  ]
}

test "a tow with a strap is paid if the failure caused it" {
  tow = Job { ..job("STRAP", 5, labor: 600), name: "Tow" }
  expect owed(claim_with_jobs([fitted_gearbox(), Job { ..tow, caused_by_failure: true }]))
    == "Ann 6700.00"
  expect owed(claim_with_jobs([fitted_gearbox(), tow])) == "Ann 6100.00"
}

test "a flush with a filter needs the dealer's split if the failure caused it" {
  expect outcome(claim_with_jobs([fitted_gearbox(), flush_with("EF-10", 40, true)]))
    == :needs_evidence([:itemized_job("7731", "Flush")])
  expect owed(claim_with_jobs([fitted_gearbox(), flush_with("EF-10", 40, none)])) == "Ann 6100.00"
}

test "a flush with a clamp takes its part of the shared labor" {
  jobs: List<Job> = [
    Job { ..fitted_gearbox(), hours: 9 },
    Job { ..flush_with("CLAMP-2", 4, true), hours: 1 },
    Job { ..job("CL-90", 800, labor: 500), name: "Clutch", hours: 5 },
  ]

  filed = claim_with([invoice_for(jobs, [SharedLabor { name: "Split tractor", amount: 1200 }])])
  expect counted(filed).has("Split tractor: 10.00 of 15.00 h, 800.00, covered")
  expect owed(filed) == "Ann 7600.00"
}

test "a flush that the failure caused isn't paid without a covered repair" {
  for flush in [flush_with("CLAMP-2", 4, true), flush_with("EF-10", 40, true)] {
    expect outcome(claim_with_jobs([flush])) == :declined([:no_covered_work])
  }
}

// Returns the statement from its table of payers on.
fn ending(filed: Claim) -> Text {
  (_, some(rest)) = printed(filed).cut_text("\nPayer") else panic("it lists the payers")
  "Payer{rest}"
}

test "a deductible that was given back leaves less of the cap for the insurer" {
  payments: List<Payment> = [payment("Ann", 2500), payment("Mutual", 17_500)]
  invoice = invoice_for([job("GB-4410", 20_000)], payments: payments)
  filed = claim_with([invoice], [goodwill_to("Ann", 2500)])
  expect settled(filed).cut == 1000
  expect ending(filed) == """
    Payer        Paid      Share  Goodwill      Owed
    Ann      2,500.00   1,500.00  2,500.00      0.00
    Mutual  17,500.00  10,500.00      0.00  9,500.00

    Cut by 1,000.00, as earlier goodwill counts toward the cap.

    """
}

test "goodwill above the cap leaves nothing owed, and isn't asked back" {
  payments: List<Payment> = [payment("Ann", 2500), payment("Mutual", 17_500)]
  invoice = invoice_for([job("GB-4410", 20_000)], payments: payments)
  expect ending(claim_with([invoice], [goodwill_to("Ann", 13_000)])) == """
    Payer        Paid      Share   Goodwill  Owed
    Ann      2,500.00   1,500.00  13,000.00  0.00
    Mutual  17,500.00  10,500.00       0.00  0.00

    Cut by 10,500.00, as earlier goodwill counts toward the cap.

    """
}

test "the room under the cap is shared in proportion to what was owed" {
  payments: List<Payment> = [payment("Ann", 2000), payment("Bo", 6000), payment("Mutual", 12_000)]
  invoice = invoice_for([job("GB-4410", 20_000)], payments: payments)
  expect ending(claim_with([invoice], [goodwill_to("Ann", 2200)])) == """
    Payer        Paid     Share  Goodwill      Owed
    Ann      2,000.00  1,200.00  2,200.00      0.00
    Bo       6,000.00  3,600.00      0.00  3,266.67
    Mutual  12,000.00  7,200.00      0.00  6,533.33

    Cut by 1,000.00, as earlier goodwill counts toward the cap.

    """
}

test "both kinds of goodwill take up room under the cap" {
  payments: List<Payment> = [payment("Ann", 1800), payment("Mutual", 16_200)]
  invoice = invoice_for([job("GB-4410", 20_000)], payments: payments, credit: 2000)
  expect ending(claim_with([invoice], [goodwill_to("Ann", 1800)])) == """
    Payer        Paid     Share  Goodwill      Owed
    Ann      1,800.00  1,000.00  1,800.00      0.00
    Mutual  16,200.00  9,000.00      0.00  8,200.00

    Cut by 800.00, as earlier goodwill counts toward the cap.

    """
}

test "excess goodwill costs the others nothing while there's room under the cap" {
  payments: List<Payment> = [payment("Ann", 500), payment("Mutual", 4500)]
  invoice = invoice_for([job("GB-4410", 5000)], payments: payments)
  expect ending(claim_with([invoice], [goodwill_to("Ann", 1000)])) == """
    Payer       Paid     Share  Goodwill      Owed
    Ann       500.00    500.00  1,000.00      0.00
    Mutual  4,500.00  4,500.00      0.00  4,500.00

    """
}

fn anns_invoice() -> Invoice { invoice_for([gearbox()]) }

fn bos_invoice() -> Invoice {
  invoice_for([pump(900, true)], payments: [payment("Bo", 900)], number: "7802")
}

fn all_credited(take payments: List<Payment>) -> Invoice {
  invoice_for([gearbox(), service(1000)], payments: payments, credit: 5000)
}

test "a credit for one owner's routine service costs the next owner nothing" {
  filed = claim_with([all_credited([payment("Ann", 0)]), bos_invoice()])
  expect owed(filed) == "Ann 0.00, Bo 900.00"
  expect printed(filed).ends_with("""
    Eligible in all                         4,900.00
    Goodwill credited by the dealer        -4,000.00

    Payer    Paid   Share  Goodwill    Owed
    Ann      0.00    0.00  1,000.00    0.00
    Bo     900.00  900.00      0.00  900.00

    """)
}

test "the excess of a credit takes up room under the cap once" {
  filed = claim_with([all_credited([payment("Ann", 0)]), bos_invoice()])
  expect printed(filed, Program { ..example_program(), cap: 5500 }).ends_with("""
    Ann      0.00    0.00  1,000.00    0.00
    Bo     900.00  900.00      0.00  500.00

    Cut by 400.00, as earlier goodwill counts toward the cap.

    """)
}

test "who had the excess of a credit is asked for, if there's anyone to pay" {
  expect printed(claim_with([all_credited([]), bos_invoice()]))
    .ends_with("\nEVIDENCE NEEDED\n- who had the goodwill credit on invoice 7731\n")
  expect settled(claim_with([all_credited([])])).reimbursements.is_empty()
}

test "who had the excess isn't asked for beside who paid, or before it's known that there is one" {
  part_credited = invoice_for([gearbox(), service(1000)], payments: [], credit: 4500)
  expect outcome(claim_with([part_credited, bos_invoice()])) == :needs_evidence([:who_paid("7731")])

  only_service = invoice_for([service(1000)], payments: [], number: "7802", credit: 800)
  expect outcome(claim_with([anns_invoice(), only_service]))
    == :needs_evidence([:who_had_credit("7802")])

  not_itemized = Invoice { ..all_credited([]), jobs: [] }
  expect outcome(claim_with([not_itemized, bos_invoice()]))
    == :needs_evidence([:itemized_invoice("7731")])
}

fn after_credited_service(take payments: List<Payment>) -> Text {
  ending(claim_with([
    anns_invoice(),
    invoice_for([service(1000)], payments: payments, number: "7802", credit: 800),
  ]))
}

test "the excess of a credit is goodwill to those who paid its invoice" {
  expect after_credited_service([payment("Bo", 200)]) == """
    Payer      Paid     Share  Goodwill      Owed
    Ann    4,000.00  4,000.00      0.00  4,000.00
    Bo       200.00      0.00    800.00      0.00

    """
  expect after_credited_service([payment("Ann", 200)]) == """
    Payer      Paid     Share  Goodwill      Owed
    Ann    4,200.00  4,000.00    800.00  3,200.00

    """
  expect after_credited_service([payment("Ann", 50), payment("Bo", 150)]) == """
    Payer      Paid     Share  Goodwill      Owed
    Ann    4,050.00  4,000.00    200.00  3,800.00
    Bo       150.00      0.00    600.00      0.00

    """
}

fn second_gearbox(finding: Bool?) -> Invoice {
  invoice = invoice_for([gearbox(finding)], number: "9100")
  Invoice { ..invoice, date: date("2026-12-01") }
}

test "a second gearbox on a later invoice needs the dealer's finding" {
  expect outcome(claim_with([second_gearbox(none), anns_invoice()]))
    == :needs_evidence([:dealer_finding("9100", "Gearbox")])
  expect owed(claim_with([second_gearbox(true), anns_invoice()])) == "Ann 8000.00"
  expect owed(claim_with([second_gearbox(false), anns_invoice()])) == "Ann 4000.00"
}

test "two gearboxes on one date need no finding" {
  same_day = Invoice { ..second_gearbox(none), date: date("2025-10-02") }
  expect owed(claim_with([same_day, anns_invoice()])) == "Ann 8000.00"
}

test "an earlier gearbox that the failure didn't cause doesn't count" {
  unrelated = Invoice { ..anns_invoice(), jobs: [gearbox(false)] }
  expect owed(claim_with([second_gearbox(none), unrelated])) == "Ann 4000.00"
}

// Each range is as it's written in a program's file.
fn under_range(range: Str, serial: Str) -> Text {
  text = program_json.replace(`{ "prefix": "GX", "first": 41000, "last": 47999 }`, range)
  program = json.decode_strict<Program>(text) catch _ { return "refused" }
  match assess(program, Claim { ..claim_with([anns_invoice()]), serial }).outcome {
    :approved(_) => "approved"
    :declined([:serial_not_covered]) => "declined"
    else => "neither"
  }
}

test "a range that can't tell its model from another is refused" {
  expect under_range(`{ "prefix": "M7-", "first": 1, "last": 5000 }`, "M70-1234") == "refused"
  expect under_range(`{ "prefix": "M7-", "first": 1, "last": 5000, "digits": 3 }`, "M7-123")
    == "refused"
}

test "a range with digits covers its own model alone" {
  range = `{ "prefix": "M7-", "first": 1, "last": 5000, "digits": 4 }`
  expect ["M7-1234", "m7 0042", "M70-1234", "M7-42"].map(serial => under_range(range, serial))
    == ["approved", "approved", "declined", "declined"]
}

// Returns the statement without its heading.
fn answer(filed: Claim) -> Text {
  (_, some(rest)) = printed(filed).cut_text("\n\n") else panic("a blank line follows the heading")
  rest
}

fn lump_sum(finding: Bool?) -> Job {
  Job { name: "Replace gearbox", labor: 6000, caused_by_failure: finding }
}

test "a lump-sum repair is asked for its parts, and paid once it has them" {
  expect answer(claim_with_jobs([lump_sum(true)])) == """
    EVIDENCE NEEDED
    - the parts used in "Replace gearbox" on invoice 7731, or the invoice for the covered repair

    """
  itemized = Job { ..lump_sum(true), parts: gearbox().parts, labor: 2000 }
  expect owed(claim_with_jobs([itemized])) == "Ann 6000.00"
}

test "a lump-sum repair with no finding is asked for that too" {
  expect answer(claim_with_jobs([lump_sum(none)])) == """
    EVIDENCE NEEDED
    - the parts used in "Replace gearbox" on invoice 7731, or the invoice for the covered repair
    - the dealer's finding on whether the failure caused "Replace gearbox" on invoice 7731

    """
}

test "a lump-sum repair is still declined on another ground, or if the failure didn't cause it" {
  expect outcome(Claim { ..claim_with_jobs([lump_sum(true)]), serial: "GX-50000" })
    == :declined([:serial_not_covered])
  expect outcome(claim_with_jobs([lump_sum(false)])) == :declined([:no_covered_work])
}

fn towing() -> Job { Job { name: "Tow", labor: 600, caused_by_failure: true } }

test "a tow by itself waits for the repair's invoice" {
  expect answer(claim_with_jobs([towing()])) == """
    EVIDENCE NEEDED
    - the parts used in "Tow" on invoice 7731, or the invoice for the covered repair

    """
  expect owed(claim_with([invoice_for([towing()]), invoice_for([gearbox()], number: "7802")]))
    == "Ann 4600.00"
}

test "a tow by itself has nothing at stake in a referral" {
  readings: List<Reading> = [
    Reading { date: date("2025-08-01"), hours: 2800 },
    Reading { date: date("2025-10-02"), hours: 3010 },
  ]

  expect answer(Claim { ..claim_with_jobs([towing()]), readings }) == """
    REFERRED FOR REVIEW
    The readings don't show whether the machine was within the hour limit.

    Also needed:
    - the parts used in "Tow" on invoice 7731, or the invoice for the covered repair

    """
}

test "a tow by itself is declined once it's entered as having used no parts" {
  no_parts = Job { ..towing(), parts: [Part { number: "NONE", amount: 0 }] }
  expect outcome(claim_with_jobs([no_parts])) == :declined([:no_covered_work])
}

fn fitting(parts: [(Str, Amount)], finding: Bool? = none) -> Job {
  Job {
    name: "Fit gearbox",
    parts: parts.map(((number, amount)) => Part { number, amount }),
    labor: 2000,
    caused_by_failure: finding,
  }
}

test "fitting the gearbox with a gasket needs the dealer's finding, with a bolt or without" {
  needed: Outcome = :needs_evidence([:dealer_finding("7731", "Fit gearbox")])
  expect outcome(claim_with_jobs([gearbox(), fitting([("GK-44", 20)])])) == needed
  expect outcome(claim_with_jobs([gearbox(), fitting([("GK-44", 20), ("BOLT-8", 5)])])) == needed
}

test "fitting the gearbox with a gasket is paid just if the failure caused it" {
  expect owed(claim_with_jobs([gearbox(), fitting([("GK-44", 20)], true)])) == "Ann 6020.00"
  expect owed(claim_with_jobs([gearbox(), fitting([("GK-44", 20)], false)])) == "Ann 4000.00"
}

test "a job with a routine part, or only unlisted ones, is unpaid with nothing asked" {
  expect owed(claim_with_jobs([gearbox(), fitting([("GK-44", 20), ("EF-10", 40)])]))
    == "Ann 4000.00"
  expect owed(claim_with_jobs([gearbox(), fitting([("BOLT-8", 5)])])) == "Ann 4000.00"
}

test "fitting with a gasket is declined without the gearbox" {
  expect outcome(claim_with_jobs([fitting([("GK-44", 20)])])) == :declined([:no_covered_work])
}

test "the outlay wins over whole dollars" {
  program = Program { ..example_program(), whole_dollars: true }
  expect printed(claim_with_jobs([job("GB-4410", 4000.30)]), program)
    .ends_with("\nAnn    4,000.30  4,000.30      0.00  4,000.30\n")
}

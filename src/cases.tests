// The owner's worked cases. Each has the example program, whose cap is 12,000, and the example
// claim's serial number, dates and readings.
import json
import ./examples {
  bos_pump, claim_with, claim_with_jobs, example_program, gearbox, owed, printed, program_json,
  service, settled,
}
import ./filing { Claim }
import ./invoice { Invoice, Payment }
import ./program { Program }
import ./repairs { assess }
import ./samples { goodwill_to, invoice_for, job, payment }

// Returns the statement from its table of payers on.
fn ending(filed: Claim) -> Text {
  (_, some(rest)) = printed(filed).cut_text("\nPayer") else panic("it lists the payers")
  "Payer{rest}"
}

test "a deductible that was given back leaves less of the cap for the insurer" {
  payments: List<Payment> = [payment("Ann", 2500), payment("Mutual", 17_500)]
  invoice = invoice_for([job("GB-4410", 20_000)], payments: payments)
  filed = claim_with([invoice], [goodwill_to("Ann", 2500)])
  expect settled(filed).cut == 1000
  expect ending(filed) == """
    Payer        Paid      Share  Goodwill      Owed
    Ann      2,500.00   1,500.00  2,500.00      0.00
    Mutual  17,500.00  10,500.00      0.00  9,500.00

    Cut by 1,000.00, as earlier goodwill counts toward the cap.

    """
}

test "goodwill above the cap leaves nothing owed, and isn't asked back" {
  payments: List<Payment> = [payment("Ann", 2500), payment("Mutual", 17_500)]
  invoice = invoice_for([job("GB-4410", 20_000)], payments: payments)
  expect ending(claim_with([invoice], [goodwill_to("Ann", 13_000)])) == """
    Payer        Paid      Share   Goodwill  Owed
    Ann      2,500.00   1,500.00  13,000.00  0.00
    Mutual  17,500.00  10,500.00       0.00  0.00

    Cut by 10,500.00, as earlier goodwill counts toward the cap.

    """
}

test "the room under the cap is shared in proportion to what was owed" {
  payments: List<Payment> = [payment("Ann", 2000), payment("Bo", 6000), payment("Mutual", 12_000)]
  invoice = invoice_for([job("GB-4410", 20_000)], payments: payments)
  expect ending(claim_with([invoice], [goodwill_to("Ann", 2200)])) == """
    Payer        Paid     Share  Goodwill      Owed
    Ann      2,000.00  1,200.00  2,200.00      0.00
    Bo       6,000.00  3,600.00      0.00  3,266.67
    Mutual  12,000.00  7,200.00      0.00  6,533.33

    Cut by 1,000.00, as earlier goodwill counts toward the cap.

    """
}

test "both kinds of goodwill take up room under the cap" {
  payments: List<Payment> = [payment("Ann", 1800), payment("Mutual", 16_200)]
  invoice = invoice_for([job("GB-4410", 20_000)], payments: payments, credit: 2000)
  expect ending(claim_with([invoice], [goodwill_to("Ann", 1800)])) == """
    Payer        Paid     Share  Goodwill      Owed
    Ann      1,800.00  1,000.00  1,800.00      0.00
    Mutual  16,200.00  9,000.00      0.00  8,200.00

    Cut by 800.00, as earlier goodwill counts toward the cap.

    """
}

test "excess goodwill costs the others nothing while there's room under the cap" {
  payments: List<Payment> = [payment("Ann", 500), payment("Mutual", 4500)]
  invoice = invoice_for([job("GB-4410", 5000)], payments: payments)
  expect ending(claim_with([invoice], [goodwill_to("Ann", 1000)])) == """
    Payer       Paid     Share  Goodwill      Owed
    Ann       500.00    500.00  1,000.00      0.00
    Mutual  4,500.00  4,500.00      0.00  4,500.00

    """
}

fn anns_invoice() -> Invoice { invoice_for([gearbox()]) }

fn all_credited(take payments: List<Payment>) -> Invoice {
  invoice_for([gearbox(), service(1000)], payments: payments, credit: 5000)
}

test "a credit for one owner's routine service costs the next owner nothing" {
  filed = claim_with([all_credited([payment("Ann", 0)]), bos_pump()])
  expect owed(filed) == "Ann 0.00, Bo 900.00"
  expect printed(filed).ends_with("""
    Eligible in all                         4,900.00
    Goodwill credited by the dealer        -4,000.00

    Payer    Paid   Share  Goodwill    Owed
    Ann      0.00    0.00  1,000.00    0.00
    Bo     900.00  900.00      0.00  900.00

    """)
}

test "the excess of a credit takes up room under the cap once" {
  filed = claim_with([all_credited([payment("Ann", 0)]), bos_pump()])
  expect printed(filed, Program { ..example_program(), cap: 5500 }).ends_with("""
    Ann      0.00    0.00  1,000.00    0.00
    Bo     900.00  900.00      0.00  500.00

    Cut by 400.00, as earlier goodwill counts toward the cap.

    """)
}

fn after_credited_service(take payments: List<Payment>) -> Text {
  ending(claim_with([
    anns_invoice(),
    invoice_for([service(1000)], payments: payments, number: "7802", credit: 800),
  ]))
}

test "the excess of a credit is goodwill to those who paid its invoice" {
  expect after_credited_service([payment("Bo", 200)]) == """
    Payer      Paid     Share  Goodwill      Owed
    Ann    4,000.00  4,000.00      0.00  4,000.00
    Bo       200.00      0.00    800.00      0.00

    """
  expect after_credited_service([payment("Ann", 200)]) == """
    Payer      Paid     Share  Goodwill      Owed
    Ann    4,200.00  4,000.00    800.00  3,200.00

    """
  expect after_credited_service([payment("Ann", 50), payment("Bo", 150)]) == """
    Payer      Paid     Share  Goodwill      Owed
    Ann    4,050.00  4,000.00    200.00  3,800.00
    Bo       150.00      0.00    600.00      0.00

    """
}

// Each range is as it's written in a program's file.
fn under_range(range: Str, serial: Str) -> Text {
  text = program_json.replace(`{ "prefix": "GX", "first": 41000, "last": 47999 }`, range)
  program = json.decode_strict<Program>(text) catch _ { return "refused" }
  match assess(program, Claim { ..claim_with([anns_invoice()]), serial }).outcome {
    :approved(_) => "approved"
    :declined([:serial_not_covered]) => "declined"
    else => "neither"
  }
}

test "a range that can't tell its model from another is refused" {
  expect under_range(`{ "prefix": "M7-", "first": 1, "last": 5000 }`, "M70-1234") == "refused"
  expect under_range(`{ "prefix": "M7-", "first": 1, "last": 5000, "digits": 3 }`, "M7-123")
    == "refused"
}

test "a range with digits covers its own model alone" {
  range = `{ "prefix": "M7-", "first": 1, "last": 5000, "digits": 4 }`
  expect ["M7-1234", "m7 0042", "M70-1234", "M7-42"].map(serial => under_range(range, serial))
    == ["approved", "approved", "declined", "declined"]
}

test "the outlay wins over whole dollars" {
  program = Program { ..example_program(), whole_dollars: true }
  expect printed(claim_with_jobs([job("GB-4410", 4000.30)]), program)
    .ends_with("\nAnn    4,000.30  4,000.30      0.00  4,000.30\n")
}

// Whole dollars. Each case is under the example program, with `whole_dollars` added.
import ./examples { claim_with, example_claim, example_program, outcome, printed, service, settled }
import ./filing { Claim }
import ./review { Review }
import ./samples { complete_claim, gearbox_program, invoice_for, job, on, payment }

fn rounding(cap: Amount? = 12_000) -> Program {
  Program { ..example_program(), whole_dollars: true, cap }
}

fn with_goodwill(to_ann: Amount = 1500) -> Claim {
  Claim { ..example_claim(), goodwill: [Goodwill { payer: "Ann Okafor", amount: to_ann }] }
}

// What each payer is owed, and then what rounding added.
fn owed_and_added(filed: Claim, program: Program = rounding()) -> Text {
  settlement = settled(filed, program)
  settlement.reimbursements.map(each => "{each.owed}").join(", ") + " (+{settlement.rounded_up})"
}

test "amounts that are whole stay as they are" {
  expect owed_and_added(with_goodwill()) == "4800.00, 2100.00 (+0.00)"
  expect printed(with_goodwill(), rounding()) == printed(with_goodwill(), example_program())
}

test "odd cents are rounded up, but only if the program says so" {
  filed = with_goodwill(1499.75)
  expect owed_and_added(filed) == "4801.00, 2100.00 (+0.75)"
  expect printed(filed, rounding()).ends_with("  2,100.00\n\nRounded up by 0.75 in all.\n")
  for program in [example_program(), Program { ..rounding(), whole_dollars: false }] {
    expect owed_and_added(filed, program) == "4800.25, 2100.00 (+0.00)"
    expect not printed(filed, program).contains("Rounded")
  }
}

fn both_with_cents() -> Claim {
  var filed = with_goodwill(1500.10)
  filed.invoices[0].payments[0].amount = 7874.30
  filed.invoices[0].payments[1].amount = 2625.70
  filed
}

const both_rounded = """
  Payer               Paid     Share  Goodwill      Owed
  Ann Okafor      7,874.30  6,299.44  1,500.10  4,800.00
  Prairie Mutual  2,625.70  2,100.56      0.00  2,101.00

  Rounded up by 1.10 in all.

  """

test "each payer is rounded, and nothing else on the statement changes" {
  expect owed_and_added(both_with_cents()) == "4800.00, 2101.00 (+1.10)"
  working = printed(both_with_cents(), example_program()).cut_text("Payer ").0
  expect printed(both_with_cents(), rounding()) == working + both_rounded
}

test "a cent becomes a dollar, and nothing stays nothing" {
  expect owed_and_added(with_goodwill(6299.99)) == "1.00, 2100.00 (+0.99)"
  expect printed(with_goodwill(6299.99), rounding()).ends_with("\n\nRounded up by 0.99 in all.\n")
  expect owed_and_added(with_goodwill(6300.50)) == "0.00, 2100.00 (+0.00)"
  expect not printed(with_goodwill(6300.50), rounding()).contains("Rounded")
}

test "a payer with two payments is rounded once" {
  var filed = with_goodwill()
  edit payments = filed.invoices[0].payments
  payments[0].amount = 4000.30
  payments.insert(1, Payment { payer: "Ann Okafor", amount: 3874.70, proof: "check 1043" })
  expect settled(filed, rounding()).reimbursements[0].share == 6300
  expect owed_and_added(filed) == "4800.00, 2100.00 (+0.00)"
  expect not printed(filed, rounding()).contains("Rounded")
}

test "the amounts at stake are rounded, and a review approves the same" {
  var filed = both_with_cents()
  filed.readings = [on("2025-08-01", 2800), on("2025-10-02", 3010)]
  :referred(referral) = outcome(filed, rounding()) else panic("the hours are unclear")
  expect printed(filed, rounding()).ends_with(both_rounded.replace("    Owed", "At stake"))

  filed.review = Review { reviewer: "Desk 4", reason: "fuel log", hours: 2960 }
  expect referral.if_within == :at_stake(settled(filed, rounding()))
  expect printed(filed, rounding()).ends_with(both_rounded)
}

fn anns_gearbox() -> Invoice { invoice_for([job("GB-4410", 4000.30)]) }

fn service_paid_by(take paid: Payment) -> Invoice {
  invoice_for([service(paid.amount)], payments: [paid], number: "7802")
}

test "an amount keeps its cents if a whole dollar is more than its payer's outlay" {
  expect owed_and_added(claim_with([anns_gearbox()])) == "4000.30 (+0.00)"
  expect not printed(claim_with([anns_gearbox()]), rounding()).contains("Rounded")
  expect owed_and_added(claim_with([anns_gearbox(), service_paid_by(payment("Ann", 0.69))]))
    == "4000.30 (+0.00)"
  expect owed_and_added(claim_with([anns_gearbox(), service_paid_by(payment("Ann", 0.70))]))
    == "4001.00 (+0.70)"
}

test "the outlay wins over whole dollars" {
  expect printed(claim_with([anns_gearbox()]), rounding())
    .ends_with("\nAnn    4,000.30  4,000.30      0.00  4,000.30\n")
}

test "goodwill counts toward the outlay that rounding can't pass" {
  goodwill = [Goodwill { payer: "Ann", amount: 1000 }]
  expect owed_and_added(claim_with([anns_gearbox()], goodwill)) == "3000.30 (+0.00)"

  // All of this credit is excess.
  var credited = service_paid_by(payment("Ann", 0.50))
  credited.jobs[0].labor = 100
  credited.goodwill_credit = 100
  expect owed_and_added(claim_with([anns_gearbox(), credited])) == "3900.30 (+0.00)"
}

test "a payment without proof makes no room for rounding" {
  unproved = service_paid_by(Payment { payer: "Ann", amount: 150 })
  expect owed_and_added(claim_with([anns_gearbox(), unproved])) == "4000.30 (+0.00)"
}

test "one payer's outlay doesn't keep another from being rounded" {
  payments: List<Payment> = [payment("Ann", 4000.30), payment("Bo", 1000.30)]
  gearbox = invoice_for([job("GB-4410", 5000.60)], payments: payments)
  expect owed_and_added(claim_with([gearbox, service_paid_by(payment("Bo", 150))]))
    == "4000.30, 1001.00 (+0.70)"
}

test "payers are rounded in the order listed, each if there's room under the cap" {
  // The shares come to 8,400.00, and rounding adds 0.66 for Ann and 0.44 for her insurer.
  filed = both_with_cents()
  expect owed_and_added(filed, rounding(none)) == "4800.00, 2101.00 (+1.10)"
  expect owed_and_added(filed, rounding(8401.10)) == "4800.00, 2101.00 (+1.10)"
  expect owed_and_added(filed, rounding(8401.09)) == "4800.00, 2100.56 (+0.66)"
  expect owed_and_added(filed, rounding(8400.65)) == "4799.34, 2101.00 (+0.44)"
  expect owed_and_added(filed, rounding(8400.43)) == "4799.34, 2100.56 (+0.00)"
}

test "nothing is rounded after a cut" {
  filed = with_goodwill(6400.25)
  expect owed_and_added(filed, rounding(8400)) == "0.00, 1999.75 (+0.00)"
  expect printed(filed, rounding(8400))
    .ends_with("\n\nCut by 100.25, as earlier goodwill counts toward the cap.\n")
}

test "the largest amounts are rounded exactly" {
  // The invoice's total is entered three times, and all but a dollar of it is covered.
  most = Money.units(Int.max_value() / 3)
  invoice = invoice_for([job("GEARBOX", most - 1), job("FILTER", 1)])
  program = Program { ..gearbox_program(), whole_dollars: true, cap: Money.units(Int.max_value()) }
  found = settled(Claim { ..complete_claim(), invoices: [invoice] }, program).reimbursements
  expect found.map(each => each.owed.units) == [3_074_457_345_618_258_600]
}

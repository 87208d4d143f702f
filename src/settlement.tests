import ./examples {
  bos_pump, claim_with, example_program, gearbox, owed, owed_in, printed, service, settled,
}
import ./filing { Claim }
import ./program { Program }
import ./samples { complete_claim, gearbox_program, goodwill_to, invoice_for, job, payment }

// An invoice for 4,000 of covered work and 1,000 of routine service.
fn mixed() -> Invoice { invoice_for([job("GEARBOX", 4000), job("FILTER", 1000)]) }

fn bill(invoice: Invoice) -> Bill {
  Bill(invoice, invoice.jobs.map(each => Line {
    description: each.name,
    category: if each.name == "GEARBOX" { :covered } else { :routine },
    amount: each.charges(),
  }))
}

fn paid_by(take payments: List<Payment>) -> Invoice { Invoice { ..mixed(), payments } }

fn owed_for(invoices: [Invoice], goodwill: [Goodwill] = [], cap: Amount? = none) -> Text {
  owed_in(settle(invoices.map(invoice => bill(invoice)), goodwill, cap))
}

test "the payer gets the covered work, with its part of the tax and the discount" {
  expect owed_for([mixed()]) == "Ann 4000.00"
  taxed = Invoice { ..paid_by([payment("Ann", 5400)]), tax: 400, total: 5400 }
  expect owed_for([taxed]) == "Ann 4320.00"
  discounted = Invoice { ..paid_by([payment("Ann", 4500)]), discount: 500, total: 4500 }
  expect owed_for([discounted]) == "Ann 3600.00"
  expect owed_for([invoice_for([job("GEARBOX", 0)])]) == "Ann 0.00"
}

test "half a cent of tax goes to the reimbursed side" {
  halves = invoice_for([job("GEARBOX", 10), job("FILTER", 10)])
  expect bill(Invoice { ..halves, tax: 0.01, total: 20.01 }).eligible == 10.01
}

test "payers share an invoice by what they paid, to the cent" {
  expect owed_for([paid_by([payment("Ann", 500), payment("Mutual", 4000), payment("Ann", 500)])])
    == "Ann 800.00, Mutual 3200.00"
  thirds = paid_by([payment("Ann", 1000), payment("Bo", 1000), payment("Cy", 1000)])
  expect owed_for([Invoice { ..thirds, discount: 2000, total: 3000 }], cap: 100)
    == "Ann 33.34, Bo 33.33, Cy 33.33"
}

test "an unpaid balance isn't reimbursed, and takes its part of the cap" {
  expect owed_for([paid_by([payment("Ann", 2500)])]) == "Ann 2000.00"
  expect owed_for([paid_by([payment("Ann", 2500)])], cap: 1000) == "Ann 500.00"
}

test "paying for routine service earns nothing from another's repair" {
  service = invoice_for([job("FILTER", 900)], payments: [payment("Bo", 900)])
  expect owed_for([mixed(), service]) == "Ann 4000.00, Bo 0.00"
}

test "goodwill comes off its own payer's share, and isn't asked back" {
  halves = paid_by([payment("Ann", 2500), payment("Bo", 2500)])
  first = goodwill_to("Ann", 1500)
  expect owed_for([halves], [first]) == "Ann 500.00, Bo 2000.00"
  expect owed_for([halves], [first, first]) == "Ann 0.00, Bo 2000.00"
  expect owed_for([mixed()], [first], cap: 3000) == "Ann 1500.00"
}

test "a goodwill credit comes off the covered work alone, and counts toward the cap" {
  credited = Invoice { ..paid_by([payment("Ann", 2000)]), goodwill_credit: 3000, total: 2000 }
  expect owed_for([credited]) == "Ann 1000.00"
  expect owed_for([credited], cap: 3500) == "Ann 500.00"
  expect owed_for([credited, paid_by([payment("Bo", 5000)])], cap: 3500) == "Ann 100.00, Bo 400.00"
  expect owed_for([credited, paid_by([payment("Bo", 5000)])], cap: 2000) == "Ann 0.00, Bo 0.00"
}

// Earlier goodwill and the cap

// Ann pays nothing, so all of her goodwill is beyond her share.
fn owed_after(given: Amount, take payments: List<Payment>) -> Text {
  invoice = paid_by(payments + [payment("Ann", 0)])
  owed_for([invoice], [goodwill_to("Ann", given)], cap: 4100)
}

test "nothing is cut until the room under the cap runs out" {
  expect owed_after(100, [payment("Bo", 5000)]) == "Bo 4000.00, Ann 0.00"
  expect owed_after(100.01, [payment("Bo", 5000)]) == "Bo 3999.99, Ann 0.00"
  expect owed_after(4099.99, [payment("Bo", 5000)]) == "Bo 0.01, Ann 0.00"
  expect owed_after(4100, [payment("Bo", 5000)]) == "Bo 0.00, Ann 0.00"
}

test "a spare cent of the room goes to the largest remainder, or to the payer listed first" {
  expect owed_after(4099, [payment("Cy", 1000), payment("Bo", 2000)])
    == "Cy 0.33, Bo 0.67, Ann 0.00"
  expect owed_after(4099, [
    payment("Cy", 500),
    payment("Bo", 1000),
    payment("Di", 1000),
    payment("Cy", 500),
  ]) == "Cy 0.34, Bo 0.33, Di 0.33, Ann 0.00"
}

test "the room is shared by what's owed after each payer's own goodwill" {
  invoice = paid_by([payment("Ann", 0), payment("Bo", 2500), payment("Cy", 2500)])
  goodwill = [goodwill_to("Ann", 1500), goodwill_to("Bo", 1000)]
  expect owed_for([invoice], goodwill, cap: 4000) == "Ann 0.00, Bo 500.00, Cy 1000.00"
}

// Returns the statement from its table of payers on.
fn ending(filed: Claim) -> Text {
  (_, some(rest)) = printed(filed).cut_text("\nPayer") else panic("it lists the payers")
  "Payer{rest}"
}

test "a deductible that was given back leaves less of the cap for the insurer" {
  payments: List<Payment> = [payment("Ann", 2500), payment("Mutual", 17_500)]
  invoice = invoice_for([job("GB-4410", 20_000)], payments: payments)
  filed = claim_with([invoice], [goodwill_to("Ann", 2500)])
  expect settled(filed).cut == 1000
  expect ending(filed) == """
    Payer        Paid      Share  Goodwill      Owed
    Ann      2,500.00   1,500.00  2,500.00      0.00
    Mutual  17,500.00  10,500.00      0.00  9,500.00

    Cut by 1,000.00, as earlier goodwill counts toward the cap.

    """
}

test "goodwill above the cap leaves nothing owed, and isn't asked back" {
  payments: List<Payment> = [payment("Ann", 2500), payment("Mutual", 17_500)]
  invoice = invoice_for([job("GB-4410", 20_000)], payments: payments)
  expect ending(claim_with([invoice], [goodwill_to("Ann", 13_000)])) == """
    Payer        Paid      Share   Goodwill  Owed
    Ann      2,500.00   1,500.00  13,000.00  0.00
    Mutual  17,500.00  10,500.00       0.00  0.00

    Cut by 10,500.00, as earlier goodwill counts toward the cap.

    """
}

test "the room under the cap is shared in proportion to what was owed" {
  payments: List<Payment> = [payment("Ann", 2000), payment("Bo", 6000), payment("Mutual", 12_000)]
  invoice = invoice_for([job("GB-4410", 20_000)], payments: payments)
  expect ending(claim_with([invoice], [goodwill_to("Ann", 2200)])) == """
    Payer        Paid     Share  Goodwill      Owed
    Ann      2,000.00  1,200.00  2,200.00      0.00
    Bo       6,000.00  3,600.00      0.00  3,266.67
    Mutual  12,000.00  7,200.00      0.00  6,533.33

    Cut by 1,000.00, as earlier goodwill counts toward the cap.

    """
}

test "both kinds of goodwill take up room under the cap" {
  payments: List<Payment> = [payment("Ann", 1800), payment("Mutual", 16_200)]
  invoice = invoice_for([job("GB-4410", 20_000)], payments: payments, credit: 2000)
  expect ending(claim_with([invoice], [goodwill_to("Ann", 1800)])) == """
    Payer        Paid     Share  Goodwill      Owed
    Ann      1,800.00  1,000.00  1,800.00      0.00
    Mutual  16,200.00  9,000.00      0.00  8,200.00

    Cut by 800.00, as earlier goodwill counts toward the cap.

    """
}

test "excess goodwill costs the others nothing while there's room under the cap" {
  payments: List<Payment> = [payment("Ann", 500), payment("Mutual", 4500)]
  invoice = invoice_for([job("GB-4410", 5000)], payments: payments)
  expect ending(claim_with([invoice], [goodwill_to("Ann", 1000)])) == """
    Payer       Paid     Share  Goodwill      Owed
    Ann       500.00    500.00  1,000.00      0.00
    Mutual  4,500.00  4,500.00      0.00  4,500.00

    """
}

// A credit above its invoice's eligible amount

// The payers' goodwill, after a credit on an invoice with nothing eligible.
fn excess_shared(credit: Amount, take payments: List<Payment>) -> Text {
  credited = invoice_for([job("FILTER", 1000)], payments: payments, credit: credit)
  settlement = settle([bill(credited)], [], none)
  settlement.reimbursements.map(each => "{each.payer} {each.goodwill}").join(", ")
}

test "the payments take all of an excess, and an unpaid balance takes none" {
  expect excess_shared(600, [payment("Ann", 10), payment("Bo", 20)]) == "Ann 200.00, Bo 400.00"
  expect excess_shared(600, [payment("Ann", 0), payment("Bo", 0.01)]) == "Ann 0.00, Bo 600.00"
  expect excess_shared(600, [payment("Bo", 0), payment("Ann", 0)]) == "Bo 600.00, Ann 0.00"
}

test "a spare cent of an excess goes to the largest remainder, or to the earlier payment" {
  expect excess_shared(1, [payment("Ann", 10), payment("Bo", 20)]) == "Ann 0.33, Bo 0.67"
  expect excess_shared(0.02, [payment("Bo", 1), payment("Ann", 1), payment("Cy", 1)])
    == "Bo 0.01, Ann 0.01, Cy 0.00"
}

fn all_credited() -> Invoice {
  invoice_for([gearbox(), service(1000)], payments: [payment("Ann", 0)], credit: 5000)
}

test "a credit for one owner's routine service costs the next owner nothing" {
  filed = claim_with([all_credited(), bos_pump()])
  expect owed(filed) == "Ann 0.00, Bo 900.00"
  expect printed(filed).ends_with("""
    Eligible in all                         4,900.00
    Goodwill credited by the dealer        -4,000.00

    Payer    Paid   Share  Goodwill    Owed
    Ann      0.00    0.00  1,000.00    0.00
    Bo     900.00  900.00      0.00  900.00

    """)
}

test "the excess of a credit takes up room under the cap once" {
  filed = claim_with([all_credited(), bos_pump()])
  expect printed(filed, Program { ..example_program(), cap: 5500 }).ends_with("""
    Ann      0.00    0.00  1,000.00    0.00
    Bo     900.00  900.00      0.00  500.00

    Cut by 400.00, as earlier goodwill counts toward the cap.

    """)
}

fn after_credited_service(take payments: List<Payment>) -> Text {
  ending(claim_with([
    invoice_for([gearbox()]),
    invoice_for([service(1000)], payments: payments, number: "7802", credit: 800),
  ]))
}

test "the excess of a credit is goodwill to those who paid its invoice" {
  expect after_credited_service([payment("Bo", 200)]) == """
    Payer      Paid     Share  Goodwill      Owed
    Ann    4,000.00  4,000.00      0.00  4,000.00
    Bo       200.00      0.00    800.00      0.00

    """
  expect after_credited_service([payment("Ann", 200)]) == """
    Payer      Paid     Share  Goodwill      Owed
    Ann    4,200.00  4,000.00    800.00  3,200.00

    """
  expect after_credited_service([payment("Ann", 50), payment("Bo", 150)]) == """
    Payer      Paid     Share  Goodwill      Owed
    Ann    4,050.00  4,000.00    200.00  3,800.00
    Bo       150.00      0.00    600.00      0.00

    """
}

// The largest amounts

test "the largest amounts are paid exactly" {
  // The amount is entered three times: as the part, the total and the payment.
  most = Money.units(Int.max_value() / 3)
  filed = Claim { ..complete_claim(), invoices: [invoice_for([job("GEARBOX", most)])] }
  expect settled(filed, gearbox_program()).reimbursements
    == [Reimbursement { payer: "Ann", paid: most, share: most, goodwill: 0, owed: most }]
}

test "the largest amounts are cut exactly" {
  // Three of these are entered as the part, three as the total, three as payments and one as
  // goodwill.
  tenth = Money.units(Int.max_value() / 10)
  invoice = Invoice {
    ..invoice_for([job("GEARBOX", tenth * 3)]),
    payments: [payment("Ann", 0), payment("Bo", tenth), payment("Cy", tenth * 2)],
  }

  filed = Claim {
    ..complete_claim(),
    invoices: [invoice],
    goodwill: [Goodwill { payer: "Ann", amount: tenth }],
  }

  found = settled(filed, Program { ..gearbox_program(), cap: tenth * 3 }).reimbursements
  expect found.map(each => each.owed.units)
    == [0, 614_891_469_123_651_720, 1_229_782_938_247_303_440]
}

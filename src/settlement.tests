import ./examples { owed_in }
import ./samples { invoice_for, job, payment }

// An invoice for 4,000 of covered work and 1,000 of routine service.
fn mixed() -> Invoice { invoice_for([job("GEARBOX", 4000), job("FILTER", 1000)]) }

fn bill(invoice: Invoice) -> Bill {
  Bill(invoice, invoice.jobs.map(each => Line {
    description: each.name,
    category: if each.name == "GEARBOX" { :covered } else { :routine },
    amount: each.charges(),
  }))
}

fn paid_by(take payments: List<Payment>) -> Invoice { Invoice { ..mixed(), payments } }

fn owed_for(invoices: [Invoice], goodwill: [Goodwill] = [], cap: Amount? = none) -> Text {
  owed_in(settle(invoices.map(invoice => bill(invoice)), goodwill, cap))
}

test "the payer gets the covered work, with its part of the tax and the discount" {
  expect owed_for([mixed()]) == "Ann 4000.00"
  taxed = Invoice { ..paid_by([payment("Ann", 5400)]), tax: 400, total: 5400 }
  expect owed_for([taxed]) == "Ann 4320.00"
  discounted = Invoice { ..paid_by([payment("Ann", 4500)]), discount: 500, total: 4500 }
  expect owed_for([discounted]) == "Ann 3600.00"
  expect owed_for([invoice_for([job("GEARBOX", 0)])]) == "Ann 0.00"
}

test "half a cent of tax goes to the reimbursed side" {
  halves = invoice_for([job("GEARBOX", 10), job("FILTER", 10)])
  expect bill(Invoice { ..halves, tax: 0.01, total: 20.01 }).eligible == 10.01
}

test "payers share an invoice by what they paid, to the cent" {
  expect owed_for([paid_by([payment("Ann", 500), payment("Mutual", 4000), payment("Ann", 500)])])
    == "Ann 800.00, Mutual 3200.00"
  thirds = paid_by([payment("Ann", 1000), payment("Bo", 1000), payment("Cy", 1000)])
  expect owed_for([Invoice { ..thirds, discount: 2000, total: 3000 }], cap: 100)
    == "Ann 33.34, Bo 33.33, Cy 33.33"
}

test "an unpaid balance isn't reimbursed, and takes its part of the cap" {
  expect owed_for([paid_by([payment("Ann", 2500)])]) == "Ann 2000.00"
  expect owed_for([paid_by([payment("Ann", 2500)])], cap: 1000) == "Ann 500.00"
}

test "paying for routine service earns nothing from another's repair" {
  service = Invoice { ..invoice_for([job("FILTER", 900)]), payments: [payment("Bo", 900)] }
  expect owed_for([mixed(), service]) == "Ann 4000.00, Bo 0.00"
}

test "goodwill comes off its own payer's share, and isn't asked back" {
  halves = paid_by([payment("Ann", 2500), payment("Bo", 2500)])
  first = Goodwill { payer: "Ann", amount: 1500 }
  expect owed_for([halves], [first]) == "Ann 500.00, Bo 2000.00"
  expect owed_for([halves], [first, first]) == "Ann 0.00, Bo 2000.00"
  expect owed_for([mixed()], [first], cap: 3000) == "Ann 1500.00"
}

test "a goodwill credit comes off the covered work alone, and counts toward the cap" {
  credited = Invoice { ..paid_by([payment("Ann", 2000)]), goodwill_credit: 3000, total: 2000 }
  expect owed_for([credited]) == "Ann 1000.00"
  expect owed_for([credited], cap: 3500) == "Ann 500.00"
  expect owed_for([credited, paid_by([payment("Bo", 5000)])], cap: 3500) == "Ann 100.00, Bo 400.00"
  expect owed_for([credited, paid_by([payment("Bo", 5000)])], cap: 2000) == "Ann 0.00, Bo 0.00"
}

// Ann pays nothing, so all of her goodwill is beyond her share.
fn owed_after(given: Amount, take payments: List<Payment>) -> Text {
  invoice = paid_by(payments + [payment("Ann", 0)])
  owed_for([invoice], [Goodwill { payer: "Ann", amount: given }], cap: 4100)
}

test "nothing is cut until the room under the cap runs out" {
  expect owed_after(100, [payment("Bo", 5000)]) == "Bo 4000.00, Ann 0.00"
  expect owed_after(100.01, [payment("Bo", 5000)]) == "Bo 3999.99, Ann 0.00"
  expect owed_after(4099.99, [payment("Bo", 5000)]) == "Bo 0.01, Ann 0.00"
  expect owed_after(4100, [payment("Bo", 5000)]) == "Bo 0.00, Ann 0.00"
}

test "a spare cent of the room goes to the largest remainder, or to the payer listed first" {
  expect owed_after(4099, [payment("Cy", 1000), payment("Bo", 2000)])
    == "Cy 0.33, Bo 0.67, Ann 0.00"
  expect owed_after(4099, [
    payment("Cy", 500),
    payment("Bo", 1000),
    payment("Di", 1000),
    payment("Cy", 500),
  ]) == "Cy 0.34, Bo 0.33, Di 0.33, Ann 0.00"
}

test "the room is shared by what's owed after each payer's own goodwill" {
  invoice = paid_by([payment("Ann", 0), payment("Bo", 2500), payment("Cy", 2500)])
  goodwill = [Goodwill { payer: "Ann", amount: 1500 }, Goodwill { payer: "Bo", amount: 1000 }]
  expect owed_for([invoice], goodwill, cap: 4000) == "Ann 0.00, Bo 500.00, Cy 1000.00"
}

// The payers' goodwill, after a credit on an invoice with nothing eligible.
fn excess_shared(credit: Amount, take payments: List<Payment>) -> Text {
  service = invoice_for([job("FILTER", 1000)])
  credited = Invoice { ..service, goodwill_credit: credit, total: 1000 - credit, payments }
  settlement = settle([bill(credited)], [], none)
  settlement.reimbursements.map(each => "{each.payer} {each.goodwill}").join(", ")
}

test "the payments take all of an excess, and an unpaid balance takes none" {
  expect excess_shared(600, [payment("Ann", 10), payment("Bo", 20)]) == "Ann 200.00, Bo 400.00"
  expect excess_shared(600, [payment("Ann", 0), payment("Bo", 0.01)]) == "Ann 0.00, Bo 600.00"
  expect excess_shared(600, [payment("Bo", 0), payment("Ann", 0)]) == "Bo 600.00, Ann 0.00"
}

test "a spare cent of an excess goes to the largest remainder, or to the earlier payment" {
  expect excess_shared(1, [payment("Ann", 10), payment("Bo", 20)]) == "Ann 0.33, Bo 0.67"
  expect excess_shared(0.02, [payment("Bo", 1), payment("Ann", 1), payment("Cy", 1)])
    == "Bo 0.01, Ann 0.01, Cy 0.00"
}

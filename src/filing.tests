import ./money { Money }
import ./samples { complete_claim, date, invoice_for, job }

fn with_invoices(take invoices: List<Invoice>) -> Claim { Claim { ..complete_claim(), invoices } }

test "missing evidence isn't a mistake" {
  expect complete_claim().mistake() is none
  expect Claim {}.mistake() is none
}

test "delivery, failure and invoices come in that order" {
  expect Claim { ..complete_claim(), failed_on: date("2021-03-31") }.mistake()
    == :failed_before_delivery
  expect Claim { ..complete_claim(), failed_on: date("2021-04-01") }.mistake() is none
  expect Claim { ..complete_claim(), failed_on: date("2025-06-20") }.mistake() is none
  expect Claim { ..complete_claim(), failed_on: date("2025-06-21") }.mistake()
    == :invoiced_before_failure("71")
}

test "an invoice can't be entered twice, but two dealers may use one number" {
  first = invoice_for([job("GEARBOX", 10)])
  expect with_invoices([first, Invoice { ..first, dealer: "valley  AG", number: "7-1" }]).mistake()
    == :repeated_invoice("7-1")
  expect with_invoices([first, Invoice { ..first, dealer: "Hill Ag" }]).mistake() is none
  expect "{Mistake.repeated_invoice("7-1")}" == "invoice 7-1 was entered twice"
}

test "a mistake in an invoice names the invoice" {
  wrong = Invoice { ..invoice_for([job("GEARBOX", 10)]), total: 11 }
  expect with_invoices([wrong]).mistake() == :in_invoice("71", :wrong_total(10))
}

test "a payer has one spelling" {
  goodwill = Goodwill { payer: " ANN", amount: 1 }
  expect Claim { ..complete_claim(), goodwill: [goodwill] }.mistake()
    == :two_spellings("Ann", " ANN")
}

test "amounts that would overflow are refused" {
  most = Money.units(Int.max_value())
  huge = Invoice { ..invoice_for([]), jobs: [job("GEARBOX", most, labor: most)] }
  expect with_invoices([huge]).mistake() == :too_much_money
}

import ./examples { claim_with, gearbox, outcome, owed, pump }
import ./invoice { Payment }
import ./money { Money }
import ./samples { complete_claim, date, invoice_for, job, payment }

test "missing evidence isn't a mistake" {
  expect complete_claim().mistake() is none
  expect Claim {}.mistake() is none
}

test "delivery, failure and invoices come in that order" {
  expect Claim { ..complete_claim(), failed_on: date("2021-03-31") }.mistake()
    == :failed_before_delivery
  expect Claim { ..complete_claim(), failed_on: date("2021-04-01") }.mistake() is none
  expect Claim { ..complete_claim(), failed_on: date("2025-10-02") }.mistake() is none
  expect Claim { ..complete_claim(), failed_on: date("2025-10-03") }.mistake()
    == :invoiced_before_failure("7731")
}

test "a meter change has its date to itself" {
  change = MeterChange { date: date("2025-01-10"), old_hours: 100 }
  expect Claim { ..complete_claim(), meter_changes: [change] }.mistake() is none
  expect Claim { ..complete_claim(), meter_changes: [change, change] }.mistake()
    == :two_changes_on(change.date)
  when_read = MeterChange { date: date("2025-06-11"), old_hours: 2000 }
  expect Claim { ..complete_claim(), meter_changes: [change, when_read] }.mistake()
    == :read_on_change_date(when_read.date)
}

test "a mistake in an invoice names the invoice" {
  wrong = Invoice { ..invoice_for([job("GEARBOX", 10)]), total: 11 }
  expect claim_with([wrong]).mistake() == :in_invoice("7731", :wrong_total(10))
}

test "amounts that would overflow are refused" {
  most = Money.units(Int.max_value())
  huge = Invoice { ..invoice_for([]), jobs: [job("GEARBOX", most, labor: most)] }
  expect claim_with([huge]).mistake() == :too_much_money
}

// Double entries. Those that turn on spelling are in src/spelling.tests.

test "an invoice can't be entered twice, but two dealers may use one number" {
  first = invoice_for([job("GEARBOX", 10)])
  expect claim_with([first, Invoice { ..first, dealer: "valley  AG", number: "77-31" }]).mistake()
    == :repeated_invoice("77-31")
  elsewhere = Invoice { ..first, dealer: "Hill Ag" }
  expect claim_with([first, elsewhere]).mistake() == :repeated_invoice("7731")
  expect claim_with([first, Invoice { ..elsewhere, date: date("2025-10-03") }]).mistake() is none
  expect "{Mistake.repeated_invoice("77-31")}" == "invoice 77-31 was entered twice"
}

test "an invoice isn't paid twice for its leading zeros, or another form of its dealer's name" {
  first = invoice_for([gearbox()])
  padded = Invoice { ..first, number: "007731" }
  expect outcome(claim_with([first, padded])) fails Mistake.repeated_invoice("007731")
  renamed = Invoice { ..first, dealer: "Valley Ag Inc." }
  expect outcome(claim_with([first, renamed])) fails Mistake.repeated_invoice("7731")
}

test "another dealer may use the same number on the same date" {
  var other = invoice_for([pump(900, true)], payments: [payment("Bo", 900)])
  other.dealer = "Hill Farm Supply"
  expect owed(claim_with([invoice_for([gearbox()]), other])) == "Ann 4000.00, Bo 900.00"
}

fn paid_in_halves(first_proof: Str, second_proof: Str) -> Claim {
  payments = [first_proof, second_proof].map(proof => Payment { payer: "Ann", amount: 2000, proof })
  claim_with([invoice_for([gearbox()], payments: payments)])
}

test "a check isn't paid twice for being entered twice" {
  expect outcome(paid_in_halves("check 1042", "Check 1042")) fails Mistake.in_invoice(
    "7731",
    :repeated_payment("Ann"),
  )
  expect owed(paid_in_halves("check 1042", "check 1043")) == "Ann 4000.00"
}

// Each field has few values, so that entries often agree in some of them.
type Bit = Int where 0 <= it <= 1
type Zeros = Int where 0 <= it <= 3

table Number  | text: Str {
  plain       | "771"
  zero_inside | "7701"
  zero_after  | "7710"
  zero        | "0"
}

data InvoiceEntry { zeros: Zeros, number: Number, dealer: Bit, day: Bit, total: Bit }

fn InvoiceEntry.invoice(self) -> Invoice {
  Invoice {
    ..invoice_for([job("GEARBOX", Money(10 + @total))]),
    number: "0-".repeat(@zeros) + @number.text,
    dealer: "Dealer {@dealer}",
    date: date("2025-10-0{2 + @day}"),
  }
}

// These invoices all have the same payer and proof, which is no mistake.
test "an invoice is refused just when it repeats an earlier one" (entries: List<InvoiceEntry>) {
  var expected: Mistake? = none
  for at, later in reverse entries {
    is_repeat = entries[..at].any(first => {
      first.number == later.number
        and (first.dealer == later.dealer
          or (first.day == later.day and first.total == later.total))
    })

    if is_repeat { expected = :repeated_invoice(later.invoice().number) }
  }

  expect claim_with(entries.map(entry => entry.invoice())).mistake() == expected
}

data PaymentEntry { payer: Bit, cents: Bit, check: Bit? }

test "a payment is refused just when it repeats an earlier one's payer, amount and proof" (
  entries: List<PaymentEntry>,
) {
  var expected: Text? = none
  for at, later in reverse entries {
    if later.check is not none and entries[..at].has(later) {
      expected = "invoice 7731: a payment by Payer {later.payer} was entered twice"
    }
  }

  var filed = complete_claim()
  filed.invoices[0].payments = entries.map(entry => Payment {
    payer: "Payer {entry.payer}",
    amount: Money.units(entry.cents),
    proof: if entry.check is some(check) { "check {check}" } else { none },
  })

  expect filed.mistake().map(mistake => "{mistake}") == expected
}

// Turns separated invoices into what's owed to each payer.
import json { Json }
import ./invoice { Invoice, Payment }
import ./money { Amount, Money, share_out }
import ./program { Name }
import ./work { Line }

// Money that the maker has already given a payer for this failure.
pub data Goodwill is Json { payer: Name, amount: Amount }

// One invoice, with its work separated and priced.
pub data Bill {
  number: Text,
  lines: List<Line>,
  eligible: Amount,  // The reimbursed lines, with their part of the tax and the discount.
  goodwill_credit: Amount,
  payments: List<Payment>,
  unpaid: Amount,
}

pub data Reimbursement {
  payer: Text,
  paid: Money,
  share: Money,  // Their part of what's payable.
  goodwill: Money,
  owed: Money,
}

pub data Settlement {
  bills: List<Bill>,
  eligible: Money,
  over_cap: Money,
  goodwill_credit: Money,
  payable: Money,  // What's left to share among those who paid, and any unpaid balance.
  reimbursements: List<Reimbursement>,
}

// What one payment earns its payer.
data Share { payer: Text, paid: Money, amount: Money }

pub fn Bill.new(invoice: Invoice, take lines: List<Line>) -> Bill {
  require invoice.paid() <= invoice.total

  charges = lines.sum(line => line.amount)
  reimbursed = lines.sum(line => if line.category.is_reimbursed { line.amount } else { 0 })
  price = invoice.total + invoice.goodwill_credit
  eligible = if charges == 0 {
    Money(0)
  } else {
    price.mul_div(reimbursed.units, charges.units, :half_up) else panic("it's at most the price")
  }

  Bill {
    number: invoice.number,
    lines,
    eligible,
    goodwill_credit: invoice.goodwill_credit,
    payments: invoice.payments,
    unpaid: invoice.total - invoice.paid(),
  }
}

// What the customer was left to pay for eligible work.
fn Bill.uncredited(self) -> Amount { max(@eligible - @goodwill_credit, 0) }

// The unpaid balance takes a share too, which nobody gets. So a payer's share stays the same, but
// for rounding, when someone else pays the rest.
fn Bill.shares(self, payable: Amount) -> List<Share> {
  amounts = share_out(payable, @payments.map(payment => payment.amount) + [@unpaid])
  var shares = List<Share>()
  for i, payment in @payments {
    shares.push(Share { payer: payment.payer, paid: payment.amount, amount: amounts[i] })
  }

  shares
}

pub fn settle(take bills: List<Bill>, goodwill: [Goodwill], cap: Amount?) -> Settlement {
  eligible = bills.sum(bill => bill.eligible)
  allowed = if cap is some(most) { min(eligible, most) } else { eligible }
  goodwill_credit = bills.sum(bill => bill.goodwill_credit)
  payable = max(allowed - goodwill_credit, 0)

  payable_by_bill = share_out(payable, bills.map(bill => bill.uncredited()))
  var shares = List<Share>()
  for i, bill in bills { shares.append(bill.shares(payable_by_bill[i])) }

  Settlement {
    bills,
    eligible,
    over_cap: eligible - allowed,
    goodwill_credit,
    payable,
    reimbursements: by_payer(shares, goodwill),
  }
}

// Lists the payers in the order of their first payments.
fn by_payer(shares: [Share], goodwill: [Goodwill]) -> List<Reimbursement> {
  var payers = List<Text>()
  for share in shares { payers.push_unique(share.payer) }
  payers.map(payer => reimbursement(payer, shares, goodwill))
}

// Goodwill beyond a payer's share isn't asked back, and costs the other payers nothing.
fn reimbursement(payer: Str, shares: [Share], goodwill: [Goodwill]) -> Reimbursement {
  paid = shares.sum(each => if each.payer == payer { each.paid } else { 0 })
  share = shares.sum(each => if each.payer == payer { each.amount } else { 0 })
  received = goodwill.sum(each => if each.payer == payer { each.amount } else { 0 })
  Reimbursement { payer, paid, share, goodwill: received, owed: max(share - received, 0) }
}

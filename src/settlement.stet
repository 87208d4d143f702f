// Turns separated invoices into what's owed to each payer.
part settlement_lemmas

import ./filing { Goodwill }
import ./invoice { Invoice, Payment }
import ./money { Amount, Money, share_out }
import ./program { Catalog }
import ./rules { rounded_down, rounded_up }
import ./work { Line }

// One invoice, with its work separated and priced. Only `Bill.new` makes one, since `settle` relies
// on its amounts agreeing with each other.
pub type Bill {
  pub readonly number: Text,
  pub readonly lines: List<Line>,
  pub readonly eligible: Amount,  // The reimbursed lines, with their part of the tax and discount.
  pub readonly goodwill_credit: Amount,
  pub readonly excess_parts: List<Goodwill>,  // Each payment's part of the credit's excess, if any.
  pub readonly payments: List<Payment>,
  pub readonly unpaid: Amount,
}
  claim @excess_parts.sum(part => part.amount) <= max(@goodwill_credit - @eligible, 0)

pub data Reimbursement {
  payer: Text,
  paid: Money,
  share: Money,  // Their part of what's payable.
  goodwill: Money,
  owed: Money,
}

pub data Settlement {
  bills: List<Bill>,
  eligible: Money,
  over_cap: Money,
  goodwill_credit: Money,  // Without each credit's excess, which is among the payers' goodwill.
  payable: Money,          // What's left to share among those who paid, and any unpaid balance.
  reimbursements: List<Reimbursement>,
  cut: Money,  // What came off the amounts owed, as earlier goodwill counts toward the cap.
  rounded_up: Money = 0,  // What rounding to whole dollars then added to them.
}

// What one payment earns its payer.
data Share { payer: Text, paid: Money, amount: Money }

pub spec fn paid_by(payer: Str, payments: [Payment]) -> Money {
  payments.sum(payment => if payment.payer == payer { payment.amount } else { 0 })
}

pub spec fn paid_toward_work(payer: Str, bill: Bill) -> Money {
  if bill.eligible > 0 { paid_by(payer, bill.payments) } else { 0 }
}

pub spec fn given_to(payer: Str, goodwill: [Goodwill]) -> Money {
  goodwill.sum(earlier => if earlier.payer == payer { earlier.amount } else { 0 })
}

// What a payer was given directly, and their part of each credit's excess.
pub spec fn goodwill_of(payer: Str, bills: [Bill], goodwill: [Goodwill]) -> Money {
  given_to(payer, goodwill) + bills.sum(bill => given_to(payer, bill.excess_parts))
}

// Whether all of the excess went to the payments, in proportion to their amounts but for rounding.
spec fn are_parts_of(parts: [Goodwill], excess: Money, payments: [Payment]) -> Bool {
  opaque
  if excess == 0 or payments.is_empty() { return parts.is_empty() }

  paid = payments.sum(payment => payment.amount)
  parts.size == payments.size
    and parts.sum(part => part.amount) == excess
    and (paid > 0 or parts[0].amount == excess)
    and every i in 0..parts.size {
      parts[i].payer == payments[i].payer
        and is_in_proportion(parts[i].amount, payments[i].amount, excess, paid)
    }
}

pub spec fn has_each_payer_once(list: [Reimbursement]) -> Bool {
  every i in 0..list.size {
    every j in 0..i { list[i].payer != list[j].payer }
  }
}

pub spec fn is_listed(payer: Str, list: [Reimbursement]) -> Bool {
  any each in list { each.payer == payer }
}

// Whether the bill has the invoice's payments and charges, and counts as eligible just what's due.
spec fn is_bill_for(bill: Bill, invoice: Invoice, catalog: Catalog) -> Bool {
  bill.payments == invoice.payments
    and bill.unpaid == rules.unpaid(invoice)
    and bill.goodwill_credit == invoice.goodwill_credit
    and are_parts_of(bill.excess_parts, excess_of(bill), bill.payments)
    and work.total(bill.lines).units == rules.charges(invoice)
    and work.reimbursed(bill.lines).units == rules.due_for_work(invoice, catalog)
    and work.reimbursed(bill.lines).units <= rules.all_but_routine(invoice, catalog)
    and bill.eligible.units == rules.eligible(invoice, catalog)
}

pub spec fn are_bills_for(bills: [Bill], invoices: [Invoice], catalog: Catalog) -> Bool {
  bills.size == invoices.size
    and every i in 0..bills.size { is_bill_for(bills[i], invoices[i], catalog) }
}

pub spec fn up_to(cap: Amount?, amount: Money) -> Money {
  if cap is some(most) { min(amount, most) } else { amount }
}

// Whether a payer's share is in proportion, but for rounding. What's payable goes to the bills by
// the eligible work that wasn't credited, and each bill's part goes to its payments by their
// amounts.
pub spec fn is_fair_share(each: Reimbursement, bills: [Bill], payable: Money) -> Bool {
  whole = bills.sum(bill => borne(bill))
  bills.sum(bill => least_from(bill, each.payer, payable, whole))
    <= each.share.units
    <= bills.sum(bill => most_from(bill, each.payer, payable, whole))
}

spec fn borne(bill: Bill) -> Int { max(bill.eligible - bill.goodwill_credit, 0).units }

spec fn excess_of(bill: Bill) -> Money { max(bill.goodwill_credit - bill.eligible, 0) }

spec fn billed(bill: Bill) -> Int { (bill.payments.sum(each => each.amount) + bill.unpaid).units }

// A payer's part of the eligible work that wasn't credited, with each payment's rounded down.
pub spec fn borne_by(payer: Str, bill: Bill) -> Int {
  least_of(borne(bill), payer, bill.payments, billed(bill))
}

spec fn least_from(bill: Bill, payer: Str, payable: Money, whole: Int) -> Int {
  least_of(rounded_down(payable.units, borne(bill), whole), payer, bill.payments, billed(bill))
}

spec fn most_from(bill: Bill, payer: Str, payable: Money, whole: Int) -> Int {
  most_of(rounded_up(payable.units, borne(bill), whole), payer, bill.payments, billed(bill))
}

spec fn least_of(cents: Int, payer: Str, payments: [Payment], total: Int) -> Int {
  payments.sum(each => if each.payer == payer {
    rounded_down(cents, each.amount.units, total)
  } else {
    0
  })
}

spec fn most_of(cents: Int, payer: Str, payments: [Payment], total: Int) -> Int {
  payments.sum(each => if each.payer == payer {
    rounded_up(cents, each.amount.units, total)
  } else {
    0
  })
}

// What a payer is owed before any cut.
pub spec fn due(each: Reimbursement) -> Money { max(each.share - each.goodwill, 0) }

// Whether the share is within a cent of being the same part of what's shared as the weight is of
// the whole.
pub spec fn is_in_proportion(share: Money, weight: Money, shared: Money, whole: Money) -> Bool {
  whole == 0 or (share.units * whole.units - shared.units * weight.units).abs() < whole.units
}

spec fn has_share(payer: Str, shares: [Share]) -> Bool {
  any share in shares { share.payer == payer }
}

spec fn earned_by(payer: Str, shares: [Share]) -> Money {
  shares.sum(share => if share.payer == payer { share.amount } else { 0 })
}

spec fn spent_by(payer: Str, shares: [Share]) -> Money {
  shares.sum(share => if share.payer == payer { share.paid } else { 0 })
}

pub fn Bill.new(invoice: Invoice, take lines: List<Line>) -> Bill {
  require invoice.paid() <= invoice.total

  claim result.unpaid + invoice.payments.sum(payment => payment.amount) == invoice.total
  claim result.goodwill_credit == invoice.goodwill_credit
  claim are_parts_of(result.excess_parts, excess_of(result), result.payments)
  claim result.payments == invoice.payments and result.lines == old lines
  claim result.eligible.units == rules.nearest(
    (invoice.total + invoice.goodwill_credit).units,
    work.reimbursed(result.lines).units,
    work.total(result.lines).units,
  )

  charges = lines.sum(line => line.amount)
  reimbursed = lines.sum(line => if line.category.is_reimbursed { line.amount } else { 0 })
  price = invoice.total + invoice.goodwill_credit
  eligible = if charges == 0 {
    Money(0)
  } else {
    price.mul_div(reimbursed.units, charges.units, :half_up) else panic("it's at most the price")
  }

  Bill {
    number: invoice.number,
    lines,
    eligible,
    goodwill_credit: invoice.goodwill_credit,
    excess_parts: share_excess(max(invoice.goodwill_credit - eligible, 0), invoice.payments),
    payments: invoice.payments,
    unpaid: invoice.total - invoice.paid(),
  }
}

// Spare cents go to the largest remainders, and on a tie to the earlier payment.
fn share_excess(excess: Amount, payments: [Payment]) -> List<Goodwill> {
  claim are_parts_of(result, excess, payments)
  claim result.sum(part => part.amount) <= excess

  if excess == 0 or payments.is_empty() { return [] }

  var weights = payments.map(payment => payment.amount.units)
  if weights.sum() == 0 { weights[0] = 1 }  // If nothing was paid, the first takes it all.
  amounts = excess.split_by_weights(weights) else panic("some weight is above zero")
  List.filled_by(payments.size, i => Goodwill { payer: payments[i].payer, amount: amounts[i] })
}

// The part of the goodwill credit that's above the eligible amount.
pub fn Bill.excess(self) -> Amount { max(@goodwill_credit - @eligible, 0) }

// What the customer was left to pay for eligible work.
fn Bill.uncredited(self) -> Amount { max(@eligible - @goodwill_credit, 0) }

// The unpaid balance takes a share too, which nobody gets. So a payer's share stays the same, but
// for rounding, when someone else pays the rest.
fn Bill.shares(self, payable: Amount) -> List<Share> {
  claim payable - @unpaid <= result.sum(share => share.amount) <= payable
  claim every share in result { share.amount >= 0 }
  claim every payment in @payments { has_share(payment.payer, result) }
  claim every payer: Text { spent_by(payer, result) == paid_by(payer, @payments) }
  claim every payer: Text {
    earned_by(payer, result) <= min(paid_by(payer, @payments), payable)
  }

  claim every payer: Text {
    least_of(payable.units, payer, @payments, billed(self))
      <= earned_by(payer, result).units
      <= most_of(payable.units, payer, @payments, billed(self))
  }

  amounts = share_out(payable, @payments.map(payment => payment.amount) + [@unpaid])
  var shares = List<Share>()
  for i, payment in @payments {
    invariant shares.size == i and every j in 0..i { shares[j].payer == @payments[j].payer }
    invariant every payer: Text { spent_by(payer, shares) == paid_by(payer, @payments[..i]) }
    invariant every payer: Text { earned_by(payer, shares) <= paid_by(payer, @payments[..i]) }
    invariant every payer: Text {
      least_of(payable.units, payer, @payments[..i], billed(self))
        <= earned_by(payer, shares).units
        <= most_of(payable.units, payer, @payments[..i], billed(self))
    }

    proof rounds_either_way(amounts[i].units, payable.units, payment.amount.units, billed(self))
    shares.push(Share { payer: payment.payer, paid: payment.amount, amount: amounts[i] })
  }

  shares
}

pub fn settle(take bills: List<Bill>, goodwill: [Goodwill], cap: Amount?) -> Settlement {
  claim every each in result.reimbursements {
    outlay = (old bills).sum(bill => paid_by(each.payer, bill.payments))
    0 <= each.owed <= max(outlay - goodwill_of(each.payer, old bills, goodwill), 0)
  }

  claim every each in result.reimbursements {
    each.share <= (old bills).sum(bill => paid_toward_work(each.payer, bill))
  }

  claim every each in result.reimbursements {
    each.paid == (old bills).sum(bill => paid_by(each.payer, bill.payments))
      and each.goodwill == goodwill_of(each.payer, old bills, goodwill)
  }

  claim has_each_payer_once(result.reimbursements)
  claim result.bills == old bills and result.rounded_up == 0
  claim every bill in result.bills {
    every payment in bill.payments { is_listed(payment.payer, result.reimbursements) }
  }

  claim every each in result.reimbursements { is_fair_share(each, result.bills, result.payable) }
  claim if result.over_cap == 0 {
    every each in result.reimbursements {
      each.share.units >= result.bills.sum(bill => borne_by(each.payer, bill))
    }
  } by {
    each_bill_gets_its_own(result.bills, result.payable)
  }

  spec all_owed = result.reimbursements.sum(each => each.owed)
  claim all_owed <= result.payable
  claim result.payable <= (old bills).sum(bill => bill.eligible)
  claim if cap is some(most) { result.payable <= most }

  // What's payable is all that's eligible, up to the cap, less what was credited toward it.
  claim result.eligible == (old bills).sum(bill => bill.eligible)
  claim result.goodwill_credit == (old bills).sum(bill => min(bill.goodwill_credit, bill.eligible))
  claim result.over_cap == result.eligible - up_to(cap, result.eligible)
  claim result.payable == max(up_to(cap, result.eligible) - result.goodwill_credit, 0)

  // Only goodwill and unpaid balances keep what's owed below that.
  spec all_given =
    goodwill.sum(earlier => earlier.amount) + (old bills).sum(bill => excess_of(bill))
  claim all_owed + all_given + (old bills).sum(bill => bill.unpaid) >= result.payable

  // All that's payable reaches the payers, less their goodwill and the cut, unless a balance is
  // unpaid.
  claim result.payable - (old bills).sum(bill => bill.unpaid)
    <= result.reimbursements.sum(each => each.share)
    <= result.payable
  claim all_owed + result.cut == result.reimbursements.sum(each => due(each))
  claim every each in result.reimbursements {
    if result.cut == 0 { each.owed == due(each) } else { each.owed <= due(each) }
  }

  claim every each in result.reimbursements {
    is_in_proportion(each.owed, due(each), all_owed, all_owed + result.cut)
  }

  // The cut is no more and no less than the cap calls for.
  claim if cap is some(most) {
    given = (old bills).sum(bill => bill.goodwill_credit) + goodwill.sum(earlier => earlier.amount)
    all_owed == min(all_owed + result.cut, max(most - given, 0))
  } else {
    result.cut == 0
  }

  eligible = bills.sum(bill => bill.eligible)
  allowed = if cap is some(most) { min(eligible, most) } else { eligible }
  goodwill_credit = bills.sum(bill => bill.goodwill_credit - bill.excess())
  payable = max(allowed - goodwill_credit, 0)

  uncut = by_payer(shares_of(bills, payable), with_excess(goodwill, bills))
  reimbursements = if cap is some(most) {
    cut_to_fit(uncut, room_under(most, bills, goodwill))
  } else {
    uncut
  }

  Settlement {
    bills,
    eligible,
    over_cap: eligible - allowed,
    goodwill_credit,
    payable,
    reimbursements,
    cut: uncut.sum(each => each.owed) - reimbursements.sum(each => each.owed),
  }
}

// What earlier goodwill of both kinds leaves of the cap.
pub fn room_under(cap: Amount, bills: [Bill], goodwill: [Goodwill]) -> Amount {
  all_goodwill = bills.sum(bill => bill.goodwill_credit) + goodwill.sum(earlier => earlier.amount)
  max(cap - all_goodwill, 0)
}

// The excess of a credit counts as goodwill that was given directly.
fn with_excess(goodwill: [Goodwill], bills: [Bill]) -> List<Goodwill> {
  claim every payer: Text {
    given_to(payer, result) == goodwill_of(payer, bills, goodwill)
  }

  claim result.sum(each => each.amount)
    <= goodwill.sum(each => each.amount) + bills.sum(bill => excess_of(bill))

  var all = copy goodwill
  for bill in bills { all.extend(bill.excess_parts) }
  all
}

// Shares what's payable among the bills, and each bill's part among its payments.
fn shares_of(bills: [Bill], payable: Amount) -> List<Share> {
  spec whole = bills.sum(bill => borne(bill))

  claim payable - bills.sum(bill => bill.unpaid) <= result.sum(share => share.amount) <= payable
  claim every share in result { share.amount >= 0 }
  claim every bill in bills {
    every payment in bill.payments { has_share(payment.payer, result) }
  }

  claim every payer: Text {
    spent_by(payer, result) == bills.sum(bill => paid_by(payer, bill.payments))
      and earned_by(payer, result) <= bills.sum(bill => paid_by(payer, bill.payments))
      and earned_by(payer, result) <= bills.sum(bill => paid_toward_work(payer, bill))
  }

  claim every payer: Text {
    bills.sum(bill => least_from(bill, payer, payable, whole))
      <= earned_by(payer, result).units
      <= bills.sum(bill => most_from(bill, payer, payable, whole))
  }

  payable_by_bill = share_out(payable, bills.map(bill => bill.uncredited()))
  prove bills.map(bill => bill.uncredited()).sum().units == whole
  var shares = List<Share>()
  for i, bill in bills {
    invariant payable_by_bill[..i].sum() - bills[..i].sum(each => each.unpaid)
      <= shares.sum(share => share.amount)
      <= payable_by_bill[..i].sum()

    invariant every payer: Text {
      bills[..i].sum(each => least_from(each, payer, payable, whole))
        <= earned_by(payer, shares).units
        <= bills[..i].sum(each => most_from(each, payer, payable, whole))
    }

    proof rounds_either_way(payable_by_bill[i].units, payable.units, borne(bill), whole)
    proof part_is_fair(bill, payable_by_bill[i].units, payable, whole)
    shares.append(bill.shares(payable_by_bill[i]))
  }

  shares
}

// If the amounts owed come to more than the room, shares the room in proportion to them.
fn cut_to_fit(uncut: [Reimbursement], room: Amount) -> List<Reimbursement> {
  require uncut.all(each => each.owed >= 0)

  claim result.size == uncut.size
  claim result.sum(each => each.owed) == min(uncut.sum(each => each.owed), room)
  claim every i in 0..uncut.size {
    result[i] == Reimbursement { ..uncut[i], owed: result[i].owed }
      and 0 <= result[i].owed <= uncut[i].owed
  }

  claim every i in 0..uncut.size {
    is_in_proportion(
      result[i].owed,
      uncut[i].owed,
      result.sum(each => each.owed),
      uncut.sum(each => each.owed),
    )
  }

  var reimbursements = copy uncut
  if uncut.sum(each => each.owed) <= room { return reimbursements }

  amounts = share_out(room, uncut.map(each => each.owed))
  for i, amount in amounts { reimbursements[i].owed = amount }
  reimbursements
}

// Lists the payers in the order of their first payments.
fn by_payer(shares: [Share], goodwill: [Goodwill]) -> List<Reimbursement> {
  claim every each in result {
    each.share == earned_by(each.payer, shares)
      and each.paid == spent_by(each.payer, shares)
      and each.goodwill == given_to(each.payer, goodwill)
      and each.owed == max(each.share - given_to(each.payer, goodwill), 0)
  }

  claim result.sum(each => each.share) == shares.sum(share => share.amount)

  claim has_each_payer_once(result)
  claim every share in shares { is_listed(share.payer, result) }
  claim if shares.all(share => share.amount >= 0) {
    result.sum(each => each.owed) <= shares.sum(share => share.amount)
  }

  claim result.sum(each => each.owed) + goodwill.sum(earlier => earlier.amount)
      >= shares.sum(share => share.amount) by {
    goodwill_comes_off_once(result, goodwill)
  }

  var earned = Map<Text, Money>()
  for at, share in shares {
    invariant every payer: Text { (earned.get(payer) else 0) == earned_by(payer, shares[..at]) }
    invariant every each in shares[..at] { earned.has(each.payer) }
    invariant earned.values().sum() == shares[..at].sum(each => each.amount)
    invariant if shares.all(each => each.amount >= 0) {
      every _, amount in earned { amount >= 0 }
    }

    earned.get_or_insert(share.payer, 0) += share.amount
  }

  earned.entry_list().map(entry => reimbursement(entry.key, entry.value, shares, goodwill))
}

// Goodwill beyond a payer's share isn't asked back.
fn reimbursement(payer: Str, share: Money, shares: [Share], goodwill: [Goodwill]) -> Reimbursement {
  paid = shares.sum(each => if each.payer == payer { each.paid } else { 0 })
  received = goodwill.sum(each => if each.payer == payer { each.amount } else { 0 })
  Reimbursement { payer, paid, share, goodwill: received, owed: max(share - received, 0) }
}

// Steps for the proofs in settlement.stet.
part of settlement

proof fn goodwill_comes_off_once(list: [Reimbursement], goodwill: [Goodwill]) {
  require has_each_payer_once(list)

  claim list.sum(each => given_to(each.payer, goodwill)) <= goodwill.sum(earlier => earlier.amount)

  if goodwill.last() is some(last) {
    rest = goodwill[..goodwill.size - 1]
    goodwill_comes_off_once(list, rest)
    gift_has_one_payer(list, last)
  }
}

proof fn gift_has_one_payer(list: [Reimbursement], gift: Goodwill) {
  require has_each_payer_once(list)

  claim list.sum(each => if gift.payer == each.payer { gift.amount } else { 0 }) <= gift.amount
}

proof fn rounds_either_way(share: Int, cents: Int, part: Int, whole: Int) {
  require cents >= 0, 0 <= share <= part <= whole
  require whole == 0 or (share * whole - cents * part).abs() < whole

  claim 0 <= rounded_down(cents, part, whole) <= share <= rounded_up(cents, part, whole)
}

proof fn more_earns_more(less: Int, more: Int, payer: Str, payments: [Payment], total: Int) {
  require 0 <= less <= more

  claim least_of(less, payer, payments, total) <= least_of(more, payer, payments, total)
  claim most_of(less, payer, payments, total) <= most_of(more, payer, payments, total)
}

proof fn part_is_fair(bill: Bill, part: Int, payable: Money, whole: Int) {
  require 0 <= rounded_down(payable.units, borne(bill), whole) <= part
  require part <= rounded_up(payable.units, borne(bill), whole)

  spec total = billed(bill)
  claim every payer: Text {
    least_from(bill, payer, payable, whole) <= least_of(part, payer, bill.payments, total)
      and most_of(part, payer, bill.payments, total) <= most_from(bill, payer, payable, whole)
  } by {
    more_earns_more(
      rounded_down(payable.units, borne(bill), whole),
      part,
      payer,
      bill.payments,
      total,
    )
    more_earns_more(
      part,
      rounded_up(payable.units, borne(bill), whole),
      payer,
      bill.payments,
      total,
    )
  }
}

proof fn each_bill_gets_its_own(bills: [Bill], payable: Money) {
  require payable.units == bills.sum(bill => borne(bill))

  claim every payer: Text {
    bills.sum(bill => least_from(bill, payer, payable, payable.units))
      == bills.sum(bill => borne_by(payer, bill))
  }

  prove every bill in bills {
    rounded_down(payable.units, borne(bill), payable.units) == borne(bill)
  }
}

// Whatever `settle` claims of the bills' totals holds of the invoices too.
pub proof fn totals_agree(bills: [Bill], invoices: [Invoice], catalog: Catalog) {
  require are_bills_for(bills, invoices, catalog)
  require every invoice in invoices {
    rules.eligible(invoice, catalog) <= 0 or rules.has_proofs(invoice)
  }

  claim bills.sum(bill => bill.eligible).units
    == invoices.sum(each => rules.eligible(each, catalog))
  claim bills.sum(bill => bill.goodwill_credit) == invoices.sum(each => each.goodwill_credit)
  claim bills.sum(bill => min(bill.goodwill_credit, bill.eligible)).units
    == invoices.sum(each => each.goodwill_credit.units - rules.excess(each, catalog))
  claim bills.sum(bill => excess_of(bill)).units
    == invoices.sum(each => rules.excess(each, catalog))
  claim bills.sum(bill => bill.unpaid) == invoices.sum(each => rules.unpaid(each))
  claim every payer: Text {
    bills.sum(bill => paid_by(payer, bill.payments))
      == invoices.sum(each => paid_by(payer, each.payments))
  }

  claim every payer: Text {
    bills.sum(bill => paid_toward_work(payer, bill))
      == invoices.sum(each => rules.proven_outlay(payer, each, catalog))
  }

  if bills.size > 0 {
    last = bills.size - 1
    totals_agree(bills[..last], invoices[..last], catalog)
    prove every payer: Text {
      paid_toward_work(payer, bills[last]) == rules.proven_outlay(payer, invoices[last], catalog)
    }
  }
}

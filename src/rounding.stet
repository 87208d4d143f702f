// Rounds what's owed up to whole dollars, as the last step of a settlement.
import ./filing { Goodwill }
import ./invoice { Invoice, Payment }
import ./money { Amount, Money }
import ./program { Catalog, Program }
import ./rules
import ./settlement {
  Bill, Reimbursement, Settlement, are_bills_for, borne_by, due, goodwill_of, has_each_payer_once,
  is_fair_share, is_listed, paid_by, paid_toward_work, room_under, settle,
}

// What a payer has proof of paying.
pub spec fn paid_with_proof(payer: Str, payments: [Payment]) -> Money {
  payments.sum(each => if each.payer == payer and each.proof is not none { each.amount } else { 0 })
}

// The cents that an amount lacks of a whole number of dollars.
pub spec fn cents_short(amount: Money) -> Int { amount.units.ceil_div(100) * 100 - amount.units }

// Whether all that differs is what's owed, which is the same or else the next whole dollar.
spec fn is_raised_from(each: Reimbursement, exact: Reimbursement) -> Bool {
  each == Reimbursement { ..exact, owed: each.owed }
    and exact.owed <= each.owed < exact.owed + 1
    and (each.owed == exact.owed or cents_short(each.owed) == 0)
}

// Whether all that differs is that some amounts owed were rounded up, by the total that's given.
pub spec fn is_rounded_from(rounded: Settlement, exact: Settlement) -> Bool {
  opaque
  (list, rounded_up) = (rounded.reimbursements, rounded.rounded_up)
  identical(rounded, Settlement { ..exact, reimbursements: list, rounded_up })
    and list.sum(each => each.owed) == exact.reimbursements.sum(each => each.owed) + rounded_up
    and list.size == exact.reimbursements.size
    and every i in 0..list.size { is_raised_from(list[i], exact.reimbursements[i]) }
}

// Whether what `settle` claims of each payer's row still holds, apart from what they're owed.
spec fn keeps_each_share(settlement: Settlement, goodwill: [Goodwill]) -> Bool {
  (list, bills) = (settlement.reimbursements, settlement.bills)
  are_all_listed = every bill in bills {
    every payment in bill.payments { is_listed(payment.payer, list) }
  }

  are_all_listed and has_each_payer_once(list) and every each in list {
    each.paid == bills.sum(bill => paid_by(each.payer, bill.payments))
      and each.goodwill == goodwill_of(each.payer, bills, goodwill)
      and each.share <= bills.sum(bill => paid_toward_work(each.payer, bill))
      and is_fair_share(each, bills, settlement.payable)
      and (settlement.over_cap != 0
        or each.share.units >= bills.sum(bill => borne_by(each.payer, bill)))
  }
}

// Whether rounding stayed within each payer's outlay and the cap, and only those held it back.
spec fn rounds_as_far_as_allowed(
  settlement: Settlement,
  program: Program,
  goodwill: [Goodwill],
) -> Bool {
  owed = settlement.reimbursements.sum(each => each.owed)
  spent = owed
    + settlement.bills.sum(bill => bill.goodwill_credit)
    + goodwill.sum(earlier => earlier.amount)
  is_over_cap = program.cap is some(cap) and owed != 0 and spent > cap
  not is_over_cap and every each in settlement.reimbursements {
    short = cents_short(each.owed)
    outlay = settlement.bills.sum(bill => paid_with_proof(each.payer, bill.payments))
    is_held_back = (each.owed + each.goodwill).units + short > outlay.units
      or (program.cap is some(cap) and spent.units + short > cap.units)
    each.owed >= 0
      and (each.owed <= due(each) or each.owed + each.goodwill <= outlay)
      and (not program.whole_dollars or short == 0 or is_held_back)
  }
}

// Settles the bills under the program's cap, and then rounds if the program asks for it.
pub fn settle_under(program: Program, take bills: List<Bill>, goodwill: [Goodwill]) -> Settlement {
  spec before = settle(old bills, goodwill, program.cap)
  spec list = result.reimbursements

  claim is_rounded_from(result, before)
  claim result.bills == old bills and result.payable == before.payable
  claim list.sum(each => each.share) == before.reimbursements.sum(each => each.share)
  claim list.sum(each => each.owed) - result.rounded_up
    == before.reimbursements.sum(each => each.owed)
  claim keeps_each_share(result, goodwill)
  claim rounds_as_far_as_allowed(result, program, goodwill)
  claim if result.rounded_up == 0 { identical(result, before) }
  claim if result.rounded_up != 0 {
    program.whole_dollars
      and result.cut == 0
      and list.sum(each => each.owed) == list.sum(each => due(each)) + result.rounded_up
      and every each in list { due(each) <= each.owed < due(each) + 1 }
  }

  exact = settle(bills, goodwill, program.cap)
  if program.whole_dollars { round_up(exact, goodwill, program.cap) } else { exact }
}

// An amount keeps its cents if rounding it would take its payer past their outlay, or the maker
// past its cap. Those listed first have the first call on the room under the cap.
fn round_up(exact: Settlement, goodwill: [Goodwill], cap: Amount?) -> Settlement {
  claim is_rounded_from(result, exact) and result.rounded_up >= 0
  claim result.reimbursements.sum(each => due(each)) == exact.reimbursements.sum(each => due(each))
  claim if result.rounded_up == 0 { result.reimbursements == exact.reimbursements }

  // Nothing is added past a payer's outlay, or past the cap.
  claim every i, each in result.reimbursements {
    each.owed == exact.reimbursements[i].owed
      or each.owed + each.goodwill
        <= exact.bills.sum(bill => paid_with_proof(each.payer, bill.payments))
  }

  spec all_owed = result.reimbursements.sum(each => each.owed)
  claim if cap is some(most) and result.rounded_up > 0 {
    all_owed <= room_under(most, exact.bills, goodwill)
  }

  // Nothing else keeps an amount from being rounded.
  claim every each in result.reimbursements {
    short = cents_short(each.owed)
    outlay = exact.bills.sum(bill => paid_with_proof(each.payer, bill.payments))
    short == 0
      or (each.owed + each.goodwill).units + short > outlay.units
      or (cap is some(most)
        and all_owed.units + short > room_under(most, exact.bills, goodwill).units)
  }

  outlays = proven_outlays(exact.bills)
  owed = exact.reimbursements.sum(each => each.owed)
  spare = cap.map(most => room_under(most, exact.bills, goodwill) - owed)

  var reimbursements = copy exact.reimbursements, rounded_up = Money(0)
  for i, each in exact.reimbursements {
    extra = to_next_dollar(each.owed)
    if each.owed + extra > (outlays.get(each.payer) else 0) - each.goodwill { continue }
    if spare is some(room) and rounded_up + extra > room { continue }

    reimbursements[i].owed += extra
    rounded_up += extra
  }

  Settlement { ..exact, reimbursements, rounded_up }
}

fn to_next_dollar(amount: Money) -> Money {
  claim result.units == cents_short(amount)

  Money.units((-amount.units).floor_mod(100))
}

fn proven_outlays(bills: [Bill]) -> Map<Text, Money> {
  claim every payer: Text {
    (result.get(payer) else 0) == bills.sum(bill => paid_with_proof(payer, bill.payments))
  }

  var outlays = Map<Text, Money>()
  for bill in bills {
    for payment in bill.payments {
      if payment.proof is not none { outlays.get_or_insert(payment.payer, 0) += payment.amount }
    }
  }

  outlays
}

// What `round_up` claims of the bills' payments with proof holds of the invoices too.
pub proof fn proven_outlays_agree(bills: [Bill], invoices: [Invoice], catalog: Catalog) {
  require are_bills_for(bills, invoices, catalog)

  claim every payer: Text {
    bills.sum(bill => paid_with_proof(payer, bill.payments))
      == invoices.sum(invoice => paid_with_proof(payer, invoice.payments))
  }

  claim every payer: Text {
    invoices.sum(invoice => rules.proven_outlay(payer, invoice, catalog))
      <= invoices.sum(invoice => paid_with_proof(payer, invoice.payments))
  }
}

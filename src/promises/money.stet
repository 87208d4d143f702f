// What `assess` promises about the amounts.
part of repairs

import ../filing { Claim }
import ../program { Catalog, Program }
import ../rounding { cents_short, is_rounded_from, paid_with_proof }
import ../rules
import ../settlement {
  Settlement, are_bills_for, borne_by, due, goodwill_of, has_each_payer_once, is_fair_share,
  is_in_proportion, is_listed, paid_by, up_to,
}

// Even with rounding, nobody recovers more than they have proof of paying, less their goodwill. So
// someone who paid nothing gets nothing.
spec fn is_within_outlays(settlement: Settlement, filed: Claim) -> Bool {
  every each in settlement.reimbursements {
    outlay = filed.invoices.sum(invoice => paid_with_proof(each.payer, invoice.payments))
    0 <= each.owed <= max(outlay - each.goodwill, 0)
  }
}

// Each payment toward an invoice with anything eligible has proof. Nobody's share has a cent for a
// payment without proof, or for an invoice with nothing eligible.
spec fn rests_on_proofs(settlement: Settlement, filed: Claim, catalog: Catalog) -> Bool {
  has_proofs = every invoice in filed.invoices {
    rules.eligible(invoice, catalog) <= 0 or rules.has_proofs(invoice)
  }

  has_proofs and every each in settlement.reimbursements {
    each.share <= filed.invoices.sum(invoice => rules.proven_outlay(each.payer, invoice, catalog))
  }
}

// Everyone who paid is listed, and just once.
spec fn lists_each_payer_once(settlement: Settlement, filed: Claim) -> Bool {
  has_each_payer_once(settlement.reimbursements) and every invoice in filed.invoices {
    every payment in invoice.payments { is_listed(payment.payer, settlement.reimbursements) }
  }
}

// What's listed as paid and as earlier goodwill is what was entered, with their part of any excess.
spec fn lists_what_was_entered(settlement: Settlement, filed: Claim) -> Bool {
  every each in settlement.reimbursements {
    each.paid == filed.invoices.sum(invoice => paid_by(each.payer, invoice.payments))
      and each.goodwill == goodwill_of(each.payer, settlement.bills, filed.goodwill)
  }
}

// Each invoice that was entered has its own bill, whose eligible amount is just what's due. The
// excess of its credit goes to its own payments alone, by their amounts. What's payable is all
// that's due on those invoices, up to the cap, less the dealers' credits without their excess.
spec fn makes_payable_what_is_due(
  settlement: Settlement,
  program: Program,
  filed: Claim,
  catalog: Catalog,
) -> Bool {
  credited = settlement.goodwill_credit
  are_bills_for(settlement.bills, filed.invoices, catalog)
    and settlement.eligible.units == filed.invoices.sum(invoice => rules.eligible(invoice, catalog))
    and credited.units
      == filed.invoices.sum(each => each.goodwill_credit.units - rules.excess(each, catalog))
    and settlement.payable == max(up_to(program.cap, settlement.eligible) - credited, 0)
}

// Before rounding, the payers get no more than what's payable. Only their goodwill and unpaid
// balances leave them with less.
spec fn owes_what_is_payable(settlement: Settlement, filed: Claim, catalog: Catalog) -> Bool {
  owed = settlement.reimbursements.sum(each => each.owed) - settlement.rounded_up
  given = filed.goodwill.sum(earlier => earlier.amount)
  unpaid = filed.invoices.sum(invoice => rules.unpaid(invoice))
  excess = filed.invoices.sum(invoice => rules.excess(invoice, catalog))
  (settlement.payable - given - unpaid).units - excess <= owed.units <= settlement.payable.units
}

// No cent of what's payable is lost or invented in the sharing, but an unpaid balance may take
// some.
spec fn shares_every_cent(settlement: Settlement, filed: Claim) -> Bool {
  shared = settlement.reimbursements.sum(each => each.share)
  unpaid = filed.invoices.sum(invoice => rules.unpaid(invoice))
  settlement.payable - unpaid <= shared <= settlement.payable
}

// Each payer's share is in proportion to what they paid toward the eligible work. While that work
// is within the cap, nothing on other people's invoices takes from it.
spec fn shares_fairly(settlement: Settlement) -> Bool {
  every each in settlement.reimbursements {
    is_fair_share(each, settlement.bills, settlement.payable)
      and (settlement.over_cap != 0
        or each.share.units >= settlement.bills.sum(bill => borne_by(each.payer, bill)))
  }
}

// Unless something was rounded, each is owed their share less their goodwill, or if there's a cut,
// their part of what it leaves.
spec fn deducts_goodwill(settlement: Settlement) -> Bool {
  if settlement.rounded_up != 0 { return true }

  owed = settlement.reimbursements.sum(each => each.owed)
  uncut = settlement.reimbursements.sum(each => due(each))
  owed + settlement.cut == uncut and every each in settlement.reimbursements {
    each.owed <= due(each)
      and (settlement.cut != 0 or each.owed == due(each))
      and is_in_proportion(each.owed, due(each), owed, uncut)
  }
}

// No payment takes the maker over its cap, counting all that it has given for this failure. And
// nobody loses anything to a cut while there's room under the cap.
spec fn keeps_to_the_cap(settlement: Settlement, program: Program, filed: Claim) -> Bool {
  cap = program.cap else return settlement.cut == 0
  owed = settlement.reimbursements.sum(each => each.owed)
  given = filed.invoices.sum(invoice => invoice.goodwill_credit)
    + filed.goodwill.sum(earlier => earlier.amount)
  (owed == 0 or owed + given <= cap) and (settlement.cut == 0 or owed == max(cap - given, 0))
}

// If something was rounded, the program asked for it and there's no cut. Each gains less than a
// dollar, and the total is what they gained.
spec fn rounds_only_up(settlement: Settlement, program: Program) -> Bool {
  if settlement.rounded_up == 0 { return true }

  owed = settlement.reimbursements.sum(each => each.owed)
  program.whole_dollars
    and settlement.cut == 0
    and owed == settlement.reimbursements.sum(each => due(each)) + settlement.rounded_up
    and every each in settlement.reimbursements { due(each) <= each.owed < due(each) + 1 }
}

// In whole dollars, an amount has cents only if the next dollar would take its payer past the
// outlay that they have proof of, or the maker past its cap.
spec fn rounds_all_it_can(settlement: Settlement, program: Program, filed: Claim) -> Bool {
  if not program.whole_dollars { return true }

  spent = settlement.reimbursements.sum(each => each.owed)
    + filed.invoices.sum(invoice => invoice.goodwill_credit)
    + filed.goodwill.sum(earlier => earlier.amount)
  every each in settlement.reimbursements {
    short = cents_short(each.owed)
    outlay = filed.invoices.sum(invoice => paid_with_proof(each.payer, invoice.payments))
    short == 0
      or (each.owed + each.goodwill).units + short > outlay.units
      or (program.cap is some(cap) and spent.units + short > cap.units)
  }
}

// The amounts that are owed, or at stake.
spec fn amounts(outcome: Outcome) -> Settlement? {
  match outcome {
    :approved(settlement) => settlement
    :referred(referral) => if referral.if_within is :at_stake(settlement) {
      settlement
    } else {
      none
    }
    :needs_evidence(_) | :declined(_) => none
  }
}

// Whether they're the same one of the four outcomes.
spec fn is_alike(one: Outcome, other: Outcome) -> Bool {
  match one {
    :approved(_) => other is :approved(_)
    :needs_evidence(_) => other is :needs_evidence(_)
    :referred(_) => other is :referred(_)
    :declined(_) => other is :declined(_)
  }
}

// Compares a program with the same one without `whole_dollars`.
pub proof fn rounding_only_raises_amounts(program: Program, filed: Claim) {
  claim if assess(program, filed) returns after
      and assess(Program { ..program, whole_dollars: false }, filed) returns before {
    is_alike(after.outcome, before.outcome)
  }

  claim if assess(program, filed) returns after
      and assess(Program { ..program, whole_dollars: false }, filed) returns before {
    if amounts(after.outcome) is some(rounded) {
      amounts(before.outcome) is some(exact) and is_rounded_from(rounded, exact)
    }
  }

  // Both go by the same hours, and have the same grounds and the same evidence.
  plain = Program { ..program, whole_dollars: false }
  prove if assess(program, filed) returns after and assess(plain, filed) returns before {
    after.review == before.review and after.hours == before.hours
  }

  prove if Catalog(program.parts) returns catalog {
    rules.has_other_ground(program, filed, catalog) == rules.has_other_ground(plain, filed, catalog)
      and rules.is_complete(program, filed, catalog) == rules.is_complete(plain, filed, catalog)
  }
}

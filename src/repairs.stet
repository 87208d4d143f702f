// The library's way in: `assess` decides one claim under one program.
part grounds, outcome

import time { Date }
import ./covered_repair { prospect_of }
import ./filing { Claim, Goodwill, spells_each_payer_one_way }
import ./gathering { bill_each, missing_facts }
import ./hours { Judgment, hours_standing, judge, standing_by_review }
import ./invoice { Invoice }
import ./meter {
  MachineReading, MeterTenths, Standing, all_agree, could_have_shown, hours_at_failure,
  is_conflict_in, machine_readings,
}
import ./program { Catalog, Program }
import ./review { Review }
import ./rounding { cents_short, is_rounded_from, paid_with_proof, round_up }
import ./rules
import ./settlement {
  Bill, Settlement, are_bills_for, borne_by, due, goodwill_of, has_each_payer_once, is_fair_share,
  is_in_proportion, is_listed, paid_by, paid_toward_work, settle, totals_agree, up_to,
}

// Whether the claim has readings, and they allow these hours at the failure.
spec fn may_have_run(filed: Claim, readings: [MachineReading], hours: MeterTenths) -> Bool {
  filed.failed_on is some(failed_on)
    and not readings.is_empty()
    and could_have_shown(readings, failed_on, hours)
}

// The hours that a review found, if it was used.
spec fn hours_found(assessment: Assessment) -> MeterTenths? {
  if assessment.review is some(:used(review)) and review.hours is some(found) {
    found
  } else {
    none
  }
}

// Where the machine stands against the hour limit, by the readings and any hours found.
spec fn final_standing(assessment: Assessment, program: Program) -> Standing? {
  found = hours_found(assessment) else return hours_standing(assessment.hours, program)
  if assessment.hours is some(:known(span, _)) and span.at_least <= found <= span.at_most {
    if found <= program.hour_limit { :within } else { :over }
  } else {
    :unclear
  }
}

// The amounts that are owed, or at stake.
spec fn amounts(outcome: Outcome) -> Settlement? {
  match outcome {
    :approved(settlement) => settlement
    :referred(referral) => if referral.if_within is :at_stake(settlement) {
      settlement
    } else {
      none
    }
    :needs_evidence(_) | :declined(_) => none
  }
}

// Whether they're the same one of the four outcomes.
spec fn is_alike(one: Outcome, other: Outcome) -> Bool {
  match one {
    :approved(_) => other is :approved(_)
    :needs_evidence(_) => other is :needs_evidence(_)
    :referred(_) => other is :referred(_)
    :declined(_) => other is :declined(_)
  }
}

spec fn asks_just_if_missing(
  outcome: Outcome,
  program: Program,
  filed: Claim,
  catalog: Catalog,
) -> Bool {
  opaque
  is_missing = not rules.is_complete(program, filed, catalog)
  match outcome {
    :approved(_) => not is_missing
    :needs_evidence(needed) => is_missing and not needed.is_empty()
    :referred(referral) => match referral.if_within {
      :at_stake(_) => not is_missing
      :also_needed(needed) => is_missing and not needed.is_empty()
    }
    :declined(_) => true
  }
}

// Fails if the program's lists, or the claim's entries, contradict each other.
pub fn assess(program: Program, filed: Claim) -> Assessment {
  // Nobody recovers more than their own outlay, so someone who paid nothing gets nothing.
  claim if succeeds and result.outcome is :approved(settlement) {
    has_each_payer_once(settlement.reimbursements) and every each in settlement.reimbursements {
      outlay = filed.invoices.sum(invoice => paid_by(each.payer, invoice.payments))
      0 <= each.owed <= max(outlay - goodwill_of(each.payer, settlement.bills, filed.goodwill), 0)
    }
  }

  // Nor can they by having their payments and goodwill under two spellings of their name.
  claim if succeeds { spells_each_payer_one_way(filed) }

  // Each payment toward an invoice with anything eligible has proof.
  claim if succeeds and result.outcome is :approved(_) {
    every invoice in filed.invoices {
      rules.eligible(invoice, Catalog(program.parts)) <= 0 or rules.has_proofs(invoice)
    }
  }

  // Nobody's share has a cent for a payment without proof, or for an invoice with nothing eligible.
  claim if succeeds and result.outcome is :approved(settlement) {
    catalog = Catalog(program.parts)
    every each in settlement.reimbursements {
      each.share <= filed.invoices.sum(invoice => rules.proven_outlay(each.payer, invoice, catalog))
    }
  }

  // Even with rounding, nobody recovers more than they have proof of paying.
  claim if succeeds and result.outcome is :approved(settlement) {
    every each in settlement.reimbursements {
      outlay = filed.invoices.sum(invoice => paid_with_proof(each.payer, invoice.payments))
      each.owed <= max(outlay - each.goodwill, 0)
    }
  }

  // Each invoice that was entered has its own bill, whose eligible amount is just what's due. The
  // excess of its credit goes to its own payments alone, by their amounts.
  claim if succeeds and result.outcome is :approved(settlement) {
    are_bills_for(settlement.bills, filed.invoices, Catalog(program.parts))
  }

  // What's payable is all that's due on those invoices, up to the cap, less the dealers' credits
  // without their excess.
  claim if succeeds and result.outcome is :approved(settlement) {
    catalog = Catalog(program.parts)
    credited = settlement.goodwill_credit
    settlement.eligible.units == filed.invoices.sum(invoice => rules.eligible(invoice, catalog))
      and credited.units
        == filed.invoices.sum(each => each.goodwill_credit.units - rules.excess(each, catalog))
      and settlement.payable == max(up_to(program.cap, settlement.eligible) - credited, 0)
  }

  // Before rounding, the payers get no more than that. Only their goodwill and unpaid balances
  // leave them with less.
  claim if succeeds and result.outcome is :approved(settlement) {
    owed = settlement.reimbursements.sum(each => each.owed) - settlement.rounded_up
    given = filed.goodwill.sum(earlier => earlier.amount)
    unpaid = filed.invoices.sum(invoice => rules.unpaid(invoice))
    catalog = Catalog(program.parts)
    excess = filed.invoices.sum(invoice => rules.excess(invoice, catalog))
    (settlement.payable - given - unpaid).units - excess <= owed.units <= settlement.payable.units
  }

  // No cent of it is lost or invented in the sharing, but an unpaid balance may take some.
  claim if succeeds and result.outcome is :approved(settlement) {
    shared = settlement.reimbursements.sum(each => each.share)
    unpaid = filed.invoices.sum(invoice => rules.unpaid(invoice))
    settlement.payable - unpaid <= shared <= settlement.payable
  }

  // Each payer's share of it is in proportion to what they paid toward the eligible work.
  claim if succeeds and result.outcome is :approved(settlement) {
    every each in settlement.reimbursements {
      is_fair_share(each, settlement.bills, settlement.payable)
    }
  }

  // While the work is within the cap, nothing on other people's invoices takes from a payer's
  // share.
  claim if succeeds and result.outcome is :approved(settlement) and settlement.over_cap == 0 {
    every each in settlement.reimbursements {
      each.share.units >= settlement.bills.sum(bill => borne_by(each.payer, bill))
    }
  }

  // What's shown as paid and as earlier goodwill is what was entered, with their part of any
  // excess.
  claim if succeeds and result.outcome is :approved(settlement) {
    every each in settlement.reimbursements {
      each.paid == filed.invoices.sum(invoice => paid_by(each.payer, invoice.payments))
        and each.goodwill == goodwill_of(each.payer, settlement.bills, filed.goodwill)
    }
  }

  // Nobody who paid is left out.
  claim if succeeds and result.outcome is :approved(settlement) {
    every invoice in filed.invoices {
      every payment in invoice.payments { is_listed(payment.payer, settlement.reimbursements) }
    }
  }

  // Unless something was rounded, each is owed their share less their goodwill, or if there's a
  // cut, their part of what it leaves.
  claim if succeeds and result.outcome is :approved(settlement) and settlement.rounded_up == 0 {
    owed = settlement.reimbursements.sum(each => each.owed)
    uncut = settlement.reimbursements.sum(each => due(each))
    owed + settlement.cut == uncut and every each in settlement.reimbursements {
      each.owed <= due(each)
        and (settlement.cut != 0 or each.owed == due(each))
        and is_in_proportion(each.owed, due(each), owed, uncut)
    }
  }

  // If something was, the program asked for it and there's no cut. Each gains less than a dollar,
  // and the total is what they gained.
  claim if succeeds and result.outcome is :approved(settlement) and settlement.rounded_up != 0 {
    owed = settlement.reimbursements.sum(each => each.owed)
    program.whole_dollars
      and settlement.cut == 0
      and owed == settlement.reimbursements.sum(each => due(each)) + settlement.rounded_up
      and every each in settlement.reimbursements { due(each) <= each.owed < due(each) + 1 }
  }

  // In whole dollars, an amount has cents only if the next dollar would take its payer past the
  // outlay that they have proof of, or the maker past its cap.
  claim if succeeds and result.outcome is :approved(settlement) and program.whole_dollars {
    spent = settlement.reimbursements.sum(each => each.owed)
      + filed.invoices.sum(invoice => invoice.goodwill_credit)
      + filed.goodwill.sum(earlier => earlier.amount)
    every each in settlement.reimbursements {
      short = cents_short(each.owed)
      outlay = filed.invoices.sum(invoice => paid_with_proof(each.payer, invoice.payments))
      short == 0
        or (each.owed + each.goodwill).units + short > outlay.units
        or (program.cap is some(cap) and spent.units + short > cap.units)
    }
  }

  // No payment takes the maker over its cap, counting all that it has given for this failure.
  claim if succeeds and result.outcome is :approved(settlement) and program.cap is some(cap) {
    owed = settlement.reimbursements.sum(each => each.owed)
    credited = filed.invoices.sum(invoice => invoice.goodwill_credit)
    owed == 0 or owed + credited + filed.goodwill.sum(earlier => earlier.amount) <= cap
  }

  // Nobody loses anything to a cut while there's room under the cap.
  claim if succeeds and result.outcome is :approved(settlement) and settlement.cut != 0 {
    credited = filed.invoices.sum(invoice => invoice.goodwill_credit)
    given = credited + filed.goodwill.sum(earlier => earlier.amount)
    program.cap is some(cap)
      and settlement.reimbursements.sum(each => each.owed) == max(cap - given, 0)
  }

  // Nothing is approved for a machine that isn't known to be in the program.
  claim if succeeds and result.outcome is :approved(_) {
    filed.serial is some(serial) and program.covers_serial(serial)
  }

  // Nothing is approved without a covered repair, not even resulting damage.
  claim if succeeds and result.outcome is :approved(_) {
    any invoice in filed.invoices { rules.has_covered_repair(invoice, Catalog(program.parts)) }
  }

  // Repairs on different dates are never paid as one failure without the dealer's word on the
  // later.
  claim if succeeds and result.outcome is :approved(_) {
    rules.has_later_findings(filed.invoices, Catalog(program.parts))
  }

  // A job goes unpaid only on the dealer's word, for a routine part, or if no part of it is listed.
  claim if succeeds and result.outcome is :approved(_) {
    rules.writes_nothing_off(filed.invoices, Catalog(program.parts))
  }

  // A claim is declined for the lack of a covered repair just when no evidence about its invoices
  // could show one.
  claim if succeeds {
    (result.outcome is :declined(grounds) and grounds.has(:no_covered_work))
      == rules.lacks_covered_repair(filed.invoices, Catalog(program.parts))
  }

  // Nobody is told that they had no covered repair on a guess. Each job's own parts, or the dealer,
  // say that it wasn't one.
  claim if succeeds and result.outcome is :declined(grounds) and grounds.has(:no_covered_work) {
    catalog = Catalog(program.parts)
    every invoice in filed.invoices {
      not invoice.jobs.is_empty() and every job in invoice.jobs {
        job.caused_by_failure == false
          or (not job.parts.is_empty() and not rules.has_part(job, :covered, catalog))
      }
    }
  }

  // Under a month limit, nothing is approved without both dates, or for a failure after it ended.
  claim if succeeds and result.outcome is :approved(_) and program.month_limit is not none {
    filed.delivered_on is not none
      and filed.failed_on is not none
      and not rules.is_too_old(program, filed)
  }

  // A claim is declined for its age if the failure came after the month limit, and only then.
  claim if succeeds {
    rules.is_too_old(program, filed)
      == (result.outcome is :declined(grounds) and grounds.any(ground => ground is :too_old(_)))
  }

  // The claims on hours go by the readings that count, which are those kept if a review was used.
  spec readings = machine_readings(
    if result.review is some(:used(review)) { review.kept(filed.readings) } else { filed.readings },
    filed.meter_changes,
  )

  // Whatever the outcome, the span is just the hours that the readings allow, with the estimate
  // among them.
  claim if succeeds {
    (result.hours is none) == (filed.failed_on is none)
      and (result.hours is some(:no_readings))
        == (filed.failed_on is not none and readings.is_empty())
  }

  claim if succeeds and result.hours is some(:known(span, estimate)) {
    span.at_least <= estimate <= span.at_most and every hours: MeterTenths {
      (span.at_least <= hours <= span.at_most) == may_have_run(filed, readings, hours)
    }
  }

  // With no hours found, a claim is paid, or declined for its hours, only if the readings leave no
  // doubt.
  claim if succeeds and result.outcome is :approved(_) {
    result.hours is some(:known(_, estimate)) and may_have_run(filed, readings, estimate)
  }

  claim if succeeds and hours_found(result) is none {
    (result.outcome is :declined(grounds) and grounds.has(:over_hour_limit))
      == (result.hours is some(:known(span, _)) and span.at_least > program.hour_limit)
  }

  claim every hours: MeterTenths {
    if succeeds and hours_found(result) is none and may_have_run(filed, readings, hours) {
      match result.outcome {
        :approved(_) | :needs_evidence(_) => hours <= program.hour_limit
        :declined(grounds) => hours > program.hour_limit or not grounds.has(:over_hour_limit)
        :referred(_) => true
      }
    }
  }

  // Even with a review, nothing is paid, or declined for its hours, against the readings it keeps.
  claim if succeeds and result.outcome is :approved(_) {
    all_agree(readings)
      and result.hours is some(:known(span, _))
      and span.at_least <= program.hour_limit
  }

  claim if succeeds and result.outcome is :declined(grounds) and grounds.has(:over_hour_limit) {
    all_agree(readings)
      and result.hours is some(:known(span, _))
      and span.at_most > program.hour_limit
  }

  // A review is used just when the readings as entered are unclear, and nothing else declines the
  // claim.
  claim if succeeds {
    as_entered = machine_readings(filed.readings, filed.meter_changes)
    needs_review = filed.failed_on is some(failed_on)
      and hours_standing(hours_at_failure(as_entered, failed_on), program) == :unclear
      and not rules.has_other_ground(program, filed, Catalog(program.parts))
    is_referred = result.outcome is :referred(_)
    match result.review {
      none => filed.review is none and is_referred == needs_review
      some(:used(review)) => filed.review == review and needs_review
      some(:not_used(review)) => filed.review == review and not needs_review and not is_referred
    }
  }

  // The amounts, whether owed or at stake, come from the invoices, the goodwill and the program
  // alone.
  claim if succeeds and amounts(result.outcome) is some(settlement) {
    bills = bill_each(filed.invoices, Catalog(program.parts)).0
    identical(settlement, settle_under(program, bills, filed.goodwill))
  }

  // Rounding is the last step, and is left out unless the program asks for it.
  claim if succeeds and amounts(result.outcome) is some(settlement) {
    exact = settle(bill_each(filed.invoices, Catalog(program.parts)).0, filed.goodwill, program.cap)
    is_rounded_from(settlement, exact) and (program.whole_dollars or identical(settlement, exact))
  }

  // Hours that a review found decide if the readings allow them. Otherwise the claim stays
  // referred.
  claim if succeeds and hours_found(result) is some(found) {
    is_allowed = all_agree(readings) and may_have_run(filed, readings, found)
    match result.outcome {
      :approved(_) | :needs_evidence(_) => is_allowed and found <= program.hour_limit
      :declined(grounds) =>
        is_allowed and found > program.hour_limit and grounds == [:over_hour_limit]
      :referred(_) => not is_allowed
    }
  }

  claim if succeeds and result.outcome is :referred(referral) {
    referral.are_hours_ruled_out == (hours_found(result) is not none)
  }

  // The readings conflict just when no meter could have shown two of them. Then nothing is paid or
  // declined by them.
  claim if succeeds and filed.failed_on is not none {
    (result.hours is some(:conflicting(_, _))) == not all_agree(readings)
      and (all_agree(readings) or result.outcome is :referred(_) | :declined(_))
  }

  // The two readings that the reviewer is pointed to were entered, and do conflict.
  claim if succeeds and result.hours is some(:conflicting(first, second)) {
    is_conflict_in(readings, first, second)
  }

  // With no hours found, it's referred only if the readings conflict, or allow hours on both sides
  // of the limit.
  claim if succeeds and hours_found(result) is none and result.outcome is :referred(_) {
    result.hours is some(:conflicting(_, _))
      or (result.hours is some(:known(span, _))
        and span.at_least <= program.hour_limit < span.at_most
        and may_have_run(filed, readings, span.at_least)
        and may_have_run(filed, readings, span.at_most))
  }

  // A referral suggests a later reading just when the readings agree and are all before the
  // failure.
  claim if succeeds and result.outcome is :referred(referral) {
    is_wanted = all_agree(readings)
      and filed.failed_on is some(failed_on)
      and every reading in readings { reading.date < failed_on }
    referral.reading_from == if is_wanted { filed.failed_on } else { none }
  }

  // Nothing is paid or at stake while evidence is missing, and nobody is asked for more when none
  // is.
  claim if succeeds {
    asks_just_if_missing(result.outcome, program, filed, Catalog(program.parts))
  }

  // No amount has a say in whether a claim is declined or referred.
  claim if succeeds {
    standing = final_standing(result, program)
    is_declined =
      standing == :over or rules.has_other_ground(program, filed, Catalog(program.parts))
    (result.outcome is :declined(_)) == is_declined
      and (result.outcome is :referred(_)) == (standing == :unclear and not is_declined)
  }

  // Nobody is turned away without a ground.
  claim if succeeds and result.outcome is :declined(grounds) { not grounds.is_empty() }

  // A claim is declined for its serial number if that isn't in the program, and only then.
  claim if succeeds {
    (result.outcome is :declined(grounds) and grounds.has(:serial_not_covered))
      == rules.is_outside(program, filed)
  }

  // Every claim gets an answer, unless the checks on the lists or on the entries find a mistake.
  claim succeeds == (Catalog(program.parts) succeeds and filed.mistake() is none)

  catalog = Catalog(program.parts)
  if filed.mistake() is some(mistake) { fail mistake }

  entered = judge(filed.readings, filed)
  outcome =
    decide(program, catalog, filed, hours_standing(entered.hours, program), entered.reading_from)
  review = filed.review else return Assessment { hours: entered.hours, outcome }
  match take outcome {
    :referred(referral) => {
      prove filed.failed_on is not none
      prove not rules.has_other_ground(program, filed, catalog)
      kept = judge(review.kept(filed.readings), filed)
      Assessment {
        hours: kept.hours,
        review: :used(review),
        outcome: reconsider(program, review, kept, referral.if_within),
      }
    }
    other => Assessment { hours: entered.hours, review: :not_used(review), outcome: other }
  }
}

// Compares a claim that has a review with the same claim without it.
pub proof fn review_decides_only_the_hours(program: Program, filed: Claim) {
  claim if assess(program, filed) returns after
      and assess(program, Claim { ..filed, review: none }) returns before {
    is_used = after.review is some(:used(_))
    is_used == (filed.review is not none and before.outcome is :referred(_))
  }

  // It never excuses missing evidence, and what it approves is just what was at stake.
  claim if assess(program, filed) returns after
      and assess(program, Claim { ..filed, review: none }) returns before {
    if amounts(after.outcome) is some(settlement) {
      amounts(before.outcome) is some(at_stake) and identical(settlement, at_stake)
    }
  }
}

// Whatever its readings, changes or review, a claim has the same amounts if it has any.
pub proof fn hours_never_alter_an_amount(program: Program, one: Claim, other: Claim) {
  require identical(one.invoices, other.invoices), identical(one.goodwill, other.goodwill)

  claim if assess(program, one) returns first and assess(program, other) returns second {
    if amounts(first.outcome) is some(a) and amounts(second.outcome) is some(b) { identical(a, b) }
  }
}

// Compares a program with the same one without `whole_dollars`.
pub proof fn rounding_only_raises_amounts(program: Program, filed: Claim) {
  claim if assess(program, filed) returns after
      and assess(Program { ..program, whole_dollars: false }, filed) returns before {
    is_alike(after.outcome, before.outcome)
  }

  claim if assess(program, filed) returns after
      and assess(Program { ..program, whole_dollars: false }, filed) returns before {
    if amounts(after.outcome) is some(rounded) {
      amounts(before.outcome) is some(exact) and is_rounded_from(rounded, exact)
    }
  }

  // Both go by the same hours, and have the same grounds and the same evidence.
  plain = Program { ..program, whole_dollars: false }
  prove if assess(program, filed) returns after and assess(plain, filed) returns before {
    after.review == before.review and after.hours == before.hours
  }

  prove if Catalog(program.parts) returns catalog {
    rules.has_other_ground(program, filed, catalog) == rules.has_other_ground(plain, filed, catalog)
      and rules.is_complete(program, filed, catalog) == rules.is_complete(plain, filed, catalog)
  }
}

fn decide(
  program: Program,
  catalog: Catalog,
  filed: Claim,
  standing: Standing?,
  reading_from: Date?,
) -> Outcome {
  claim asks_just_if_missing(result, program, filed, catalog)
  claim (result is :referred(_))
    == (standing == :unclear and not rules.has_other_ground(program, filed, catalog))
  claim (result is :declined(_))
    == (standing == :over or rules.has_other_ground(program, filed, catalog))
  claim if result is :referred(referral) {
    referral.reading_from == reading_from and not referral.are_hours_ruled_out
  }

  claim if amounts(result) is some(settlement) {
    identical(
      settlement,
      settle_under(program, bill_each(filed.invoices, catalog).0, filed.goodwill),
    )
  }

  claim if amounts(result) is some(settlement) { has_each_payer_once(settlement.reimbursements) }
  claim if amounts(result) is not none {
    any invoice in filed.invoices { rules.has_covered_repair(invoice, catalog) }
  }

  claim if amounts(result) is not none { rules.has_later_findings(filed.invoices, catalog) } by {
    rules.second_failure_is_never_assumed(filed.invoices, catalog)
  }

  claim if amounts(result) is not none { rules.writes_nothing_off(filed.invoices, catalog) } by {
    rules.work_is_never_written_off(filed.invoices, catalog)
  }

  // Nobody is sent looking for papers, or made to wait for a review, that can't help them.
  prospect = prospect_of(filed.invoices, catalog)
  grounds = grounds_to_decline(program, filed, standing, prospect)
  if not grounds.is_empty() { return :declined(grounds) }

  (bills, for_invoices) = bill_each(filed.invoices, catalog)
  needed = missing_facts(program, filed, prospect) + for_invoices
  if_within: IfWithin = if needed.is_empty() {
    proof totals_agree(bills, filed.invoices, catalog)
    proof proven_outlays_agree(bills, filed.invoices, catalog)
    :at_stake(settle_under(program, bills, filed.goodwill))
  } else {
    prove not rules.is_complete(program, filed, catalog)
    :also_needed(needed)
  }

  if standing == :unclear { return :referred(Referral { if_within, reading_from }) }
  if_within.outcome()
}

// Decides the hours of a referred claim by its review. All else about it has been decided already.
fn reconsider(
  program: Program,
  review: Review,
  kept: Judgment,
  take if_within: IfWithin,
) -> Outcome {
  claim match result {
    :approved(settlement) =>
      old if_within is :at_stake(at_stake) and identical(settlement, at_stake)
    :needs_evidence(needed) => old if_within is :also_needed(also) and needed == also
    :referred(referral) => identical(referral.if_within, old if_within)
    :declined(grounds) => grounds == [:over_hour_limit]
  }

  claim if review.hours is none {
    by_readings = hours_standing(kept.hours, program)
    (result is :declined(_)) == (by_readings == :over)
      and (result is :referred(_)) == (by_readings == :unclear)
  }

  claim if review.hours is some(found) {
    is_allowed = kept.hours is some(:known(span, _)) and span.at_least <= found <= span.at_most
    (result is :referred(_)) == not is_allowed
      and (result is :declined(_)) == (is_allowed and found > program.hour_limit)
  }

  claim if result is :referred(referral) { referral.reading_from == kept.reading_from }

  match standing_by_review(review, kept, program) {
    :within => if_within.outcome()
    :over => :declined([:over_hour_limit])
    :unclear => :referred(Referral {
      if_within,
      reading_from: kept.reading_from,
      are_hours_ruled_out: review.is_ruled_out_by(kept.hours),
    })
  }
}

// What `settle_under` claims of the bills' proved payments holds of the invoices too.
proof fn proven_outlays_agree(bills: [Bill], invoices: [Invoice], catalog: Catalog) {
  require are_bills_for(bills, invoices, catalog)

  claim every payer: Text {
    bills.sum(bill => paid_with_proof(payer, bill.payments))
      == invoices.sum(invoice => paid_with_proof(payer, invoice.payments))
  }

  claim every payer: Text {
    invoices.sum(invoice => rules.proven_outlay(payer, invoice, catalog))
      <= invoices.sum(invoice => paid_with_proof(payer, invoice.payments))
  }
}

fn settle_under(program: Program, take bills: List<Bill>, goodwill: [Goodwill]) -> Settlement {
  spec list = result.reimbursements
  spec all_owed = list.sum(each => each.owed)
  spec all_due = list.sum(each => due(each))
  spec before = settle(old bills, goodwill, program.cap)

  claim is_rounded_from(result, before)
  claim all_owed - result.rounded_up == before.reimbursements.sum(each => each.owed)
  claim result.payable == before.payable
  claim if result.rounded_up == 0 { identical(result, before) }
  claim result.bills == old bills and has_each_payer_once(list)

  // Rounding keeps what `settle` claims of each payer.
  claim every each in list {
    outlay = (old bills).sum(bill => paid_by(each.payer, bill.payments))
    0 <= each.owed <= max(outlay - each.goodwill, 0)
      and each.paid == outlay
      and each.goodwill == goodwill_of(each.payer, old bills, goodwill)
  }

  claim every each in list {
    each.share <= (old bills).sum(bill => paid_toward_work(each.payer, bill))
  }

  claim every each in list {
    each.owed <= due(each)
      or each.owed + each.goodwill
        <= (old bills).sum(bill => paid_with_proof(each.payer, bill.payments))
  }

  claim every each in list { is_fair_share(each, result.bills, result.payable) }
  claim if result.over_cap == 0 {
    every each in list {
      each.share.units >= result.bills.sum(bill => borne_by(each.payer, bill))
    }
  }

  claim every bill in result.bills {
    every payment in bill.payments { is_listed(payment.payer, list) }
  }

  claim list.sum(each => each.share) == before.reimbursements.sum(each => each.share)
  claim if result.rounded_up != 0 {
    program.whole_dollars
      and result.cut == 0
      and all_owed == all_due + result.rounded_up
      and every each in list { due(each) <= each.owed < due(each) + 1 }
  }

  spec spent = all_owed
    + (old bills).sum(bill => bill.goodwill_credit)
    + goodwill.sum(earlier => earlier.amount)
  claim if program.cap is some(cap) { all_owed == 0 or spent <= cap }
  claim if program.whole_dollars {
    every each in list {
      short = cents_short(each.owed)
      outlay = (old bills).sum(bill => paid_with_proof(each.payer, bill.payments))
      short == 0
        or (each.owed + each.goodwill).units + short > outlay.units
        or (program.cap is some(cap) and spent.units + short > cap.units)
    }
  }

  exact = settle(bills, goodwill, program.cap)
  if program.whole_dollars { round_up(exact, goodwill, program.cap) } else { exact }
}

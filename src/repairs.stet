// The library's way in: `assess` decides one claim under one program.
part grounds, outcome
part promises/hours, promises/money, promises/outcome

import time { Date }
import ./filing { Claim, spells_each_payer_one_way }
import ./gathering { bill_each, missing_facts }
import ./hours { Judgment, hours_standing, judge, standing_by_review }
import ./meter { Standing, hours_at_failure, machine_readings }
import ./program { Catalog, Program }
import ./review { Review }
import ./rounding { is_rounded_from, proven_outlays_agree, settle_under }
import ./rules
import ./settlement { has_each_payer_once, settle, totals_agree }

// Fails if the program's lists, or the claim's entries, contradict each other.
pub fn assess(program: Program, filed: Claim) -> Assessment {
  // Every claim gets an answer, unless the checks on the lists or on the entries find a mistake.
  claim succeeds == (Catalog(program.parts) succeeds and filed.mistake() is none)

  // The outcome, as promises/outcome.stet spells out.
  claim if succeeds {
    asks_just_if_missing(result.outcome, program, filed, Catalog(program.parts))
  }

  claim if succeeds {
    goes_by_grounds_then_hours(result, program, filed, Catalog(program.parts))
  }

  claim if succeeds { keeps_to_the_serials(result.outcome, program, filed) }
  claim if succeeds { keeps_to_the_month_limit(result.outcome, program, filed) }
  claim if succeeds {
    needs_a_covered_repair(result.outcome, filed, Catalog(program.parts))
  }

  claim if succeeds {
    denies_no_repair_on_a_guess(result.outcome, filed, Catalog(program.parts))
  }

  // Repairs on different dates are never paid as one failure without the dealer's word on the
  // later.
  claim if succeeds and result.outcome is :approved(_) {
    rules.has_later_findings(filed.invoices, Catalog(program.parts))
  }

  // A job goes unpaid only on the dealer's word, for a routine part, or if no part of it is listed.
  claim if succeeds and result.outcome is :approved(_) {
    rules.writes_nothing_off(filed.invoices, Catalog(program.parts))
  }

  // The hours, as promises/hours.stet spells out.
  spec readings = machine_readings(
    if result.review is some(:used(review)) { review.kept(filed.readings) } else { filed.readings },
    filed.meter_changes,
  )

  claim if succeeds { gives_the_hours_allowed(result, filed, readings) }
  claim if succeeds { finds_just_real_conflicts(result, filed, readings) }
  claim if succeeds { decides_only_beyond_doubt(result, program, filed, readings) }
  claim if succeeds { never_goes_against_the_readings(result, program, readings) }
  claim if succeeds { refers_only_unclear_hours(result, program, filed, readings) }
  claim if succeeds { suggests_a_reading(result.outcome, filed, readings) }
  claim if succeeds { goes_by_the_hours_found(result, program, filed, readings) }

  // A review is used just when the readings as entered are unclear, and nothing else declines the
  // claim.
  claim if succeeds {
    as_entered = machine_readings(filed.readings, filed.meter_changes)
    needs_review = filed.failed_on is some(failed_on)
      and hours_standing(hours_at_failure(as_entered, failed_on), program) == :unclear
      and not rules.has_other_ground(program, filed, Catalog(program.parts))
    uses_a_review_just_if(needs_review, result, filed)
  }

  // The money, as promises/money.stet spells out. First, nobody recovers more than their outlay,
  // not even by having their payments and goodwill under two spellings of their name.
  claim if succeeds { spells_each_payer_one_way(filed) }
  claim if succeeds and result.outcome is :approved(settlement) {
    is_within_outlays(settlement, filed)
      and rests_on_proofs(settlement, filed, Catalog(program.parts))
  }

  claim if succeeds and result.outcome is :approved(settlement) {
    lists_each_payer_once(settlement, filed) and lists_what_was_entered(settlement, filed)
  }

  // What's due is paid, and shared among those who bore it.
  claim if succeeds and result.outcome is :approved(settlement) {
    makes_payable_what_is_due(settlement, program, filed, Catalog(program.parts))
      and owes_what_is_payable(settlement, filed, Catalog(program.parts))
  }

  claim if succeeds and result.outcome is :approved(settlement) {
    shares_every_cent(settlement, filed) and shares_fairly(settlement)
  }

  claim if succeeds and result.outcome is :approved(settlement) {
    deducts_goodwill(settlement) and keeps_to_the_cap(settlement, program, filed)
  }

  claim if succeeds and result.outcome is :approved(settlement) {
    rounds_only_up(settlement, program) and rounds_all_it_can(settlement, program, filed)
  }

  // The amounts, whether owed or at stake, come from the invoices, the goodwill and the program
  // alone.
  claim if succeeds and amounts(result.outcome) is some(settlement) {
    bills = bill_each(filed.invoices, Catalog(program.parts)).0
    identical(settlement, settle_under(program, bills, filed.goodwill))
  }

  // Rounding is the last step, and is left out unless the program asks for it.
  claim if succeeds and amounts(result.outcome) is some(settlement) {
    exact = settle(bill_each(filed.invoices, Catalog(program.parts)).0, filed.goodwill, program.cap)
    is_rounded_from(settlement, exact) and (program.whole_dollars or identical(settlement, exact))
  }

  catalog = Catalog(program.parts)
  if filed.mistake() is some(mistake) { fail mistake }

  entered = judge(filed.readings, filed)
  outcome =
    decide(program, catalog, filed, hours_standing(entered.hours, program), entered.reading_from)
  review = filed.review else return Assessment { hours: entered.hours, outcome }
  match take outcome {
    :referred(referral) => {
      prove filed.failed_on is not none
      prove not rules.has_other_ground(program, filed, catalog)
      kept = judge(review.kept(filed.readings), filed)
      Assessment {
        hours: kept.hours,
        review: :used(review),
        outcome: reconsider(program, review, kept, referral.if_within),
      }
    }
    other => Assessment { hours: entered.hours, review: :not_used(review), outcome: other }
  }
}

fn decide(
  program: Program,
  catalog: Catalog,
  filed: Claim,
  standing: Standing?,
  reading_from: Date?,
) -> Outcome {
  claim asks_just_if_missing(result, program, filed, catalog)
  claim (result is :referred(_))
    == (standing == :unclear and not rules.has_other_ground(program, filed, catalog))
  claim (result is :declined(_))
    == (standing == :over or rules.has_other_ground(program, filed, catalog))
  claim if result is :referred(referral) {
    referral.reading_from == reading_from and not referral.are_hours_ruled_out
  }

  claim if amounts(result) is some(settlement) {
    identical(
      settlement,
      settle_under(program, bill_each(filed.invoices, catalog).0, filed.goodwill),
    )
  }

  claim if amounts(result) is some(settlement) { has_each_payer_once(settlement.reimbursements) }
  claim if amounts(result) is not none {
    any invoice in filed.invoices { rules.has_covered_repair(invoice, catalog) }
  } by {
    // The proof is found without this, but only by the longer search.
    prove rules.any_may_list_covered_repair(filed.invoices, catalog)
    unfold rules.any_may_list_covered_repair(filed.invoices, catalog)
    rules.repair_is_never_assumed(filed.invoices, catalog)
  }

  claim if amounts(result) is not none { rules.has_later_findings(filed.invoices, catalog) } by {
    rules.second_failure_is_never_assumed(filed.invoices, catalog)
  }

  claim if amounts(result) is not none { rules.writes_nothing_off(filed.invoices, catalog) } by {
    rules.work_is_never_written_off(filed.invoices, catalog)
  }

  // Nobody is sent looking for papers, or made to wait for a review, that can't help them.
  grounds = grounds_to_decline(program, catalog, filed, standing)
  if not grounds.is_empty() { return :declined(grounds) }

  (bills, for_invoices) = bill_each(filed.invoices, catalog)
  needed = missing_facts(program, catalog, filed) + for_invoices
  if_within: IfWithin = if needed.is_empty() {
    // The proof is found without this step, but only by the longer search.
    prove rules.is_complete(program, filed, catalog)
    proof totals_agree(bills, filed.invoices, catalog)
    proof proven_outlays_agree(bills, filed.invoices, catalog)
    :at_stake(settle_under(program, bills, filed.goodwill))
  } else {
    prove not rules.is_complete(program, filed, catalog)
    :also_needed(needed)
  }

  if standing == :unclear { return :referred(Referral { if_within, reading_from }) }
  if_within.outcome()
}

// Decides the hours of a referred claim by its review. All else about it has been decided already.
fn reconsider(
  program: Program,
  review: Review,
  kept: Judgment,
  take if_within: IfWithin,
) -> Outcome {
  claim match result {
    :approved(settlement) =>
      old if_within is :at_stake(at_stake) and identical(settlement, at_stake)
    :needs_evidence(needed) => old if_within is :also_needed(also) and needed == also
    :referred(referral) => identical(referral.if_within, old if_within)
    :declined(grounds) => grounds == [:over_hour_limit]
  }

  claim if review.hours is none {
    by_readings = hours_standing(kept.hours, program)
    (result is :declined(_)) == (by_readings == :over)
      and (result is :referred(_)) == (by_readings == :unclear)
  }

  claim if review.hours is some(found) {
    is_allowed = kept.hours is some(:known(span, _)) and span.at_least <= found <= span.at_most
    (result is :referred(_)) == not is_allowed
      and (result is :declined(_)) == (is_allowed and found > program.hour_limit)
  }

  claim if result is :referred(referral) { referral.reading_from == kept.reading_from }

  match standing_by_review(review, kept, program) {
    :within => if_within.outcome()
    :over => :declined([:over_hour_limit])
    :unclear => :referred(Referral {
      if_within,
      reading_from: kept.reading_from,
      are_hours_ruled_out: review.is_ruled_out_by(kept.hours),
    })
  }
}

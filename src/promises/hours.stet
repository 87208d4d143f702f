// What `assess` promises about the machine's hours, referrals and reviews. The readings here are
// those that count, which are those kept if a review was used.
part of repairs

import ../filing { Claim }
import ../hours { hours_standing }
import ../meter {
  MachineReading, MeterTenths, Standing, all_agree, could_have_shown, is_conflict_in,
}
import ../program { Program }

// Whether the claim has readings, and they allow these hours at the failure.
spec fn may_have_run(filed: Claim, readings: [MachineReading], hours: MeterTenths) -> Bool {
  filed.failed_on is some(failed_on)
    and not readings.is_empty()
    and could_have_shown(readings, failed_on, hours)
}

// The hours that a review found, if it was used.
spec fn hours_found(assessment: Assessment) -> MeterTenths? {
  if assessment.review is some(:used(review)) and review.hours is some(found) {
    found
  } else {
    none
  }
}

// Where the machine stands against the hour limit, by the readings and any hours found.
spec fn final_standing(assessment: Assessment, program: Program) -> Standing? {
  found = hours_found(assessment) else return hours_standing(assessment.hours, program)
  if assessment.hours is some(:known(span, _)) and span.at_least <= found <= span.at_most {
    if found <= program.hour_limit { :within } else { :over }
  } else {
    :unclear
  }
}

// Whatever the outcome, the span is just the hours that the readings allow, with the estimate among
// them.
spec fn gives_the_hours_allowed(
  answer: Assessment,
  filed: Claim,
  readings: [MachineReading],
) -> Bool {
  given = answer.hours else return filed.failed_on is none
  if filed.failed_on is none or (given is :no_readings) != readings.is_empty() { return false }

  :known(span, estimate) = given else return true
  span.at_least <= estimate <= span.at_most and every hours: MeterTenths {
    (span.at_least <= hours <= span.at_most) == may_have_run(filed, readings, hours)
  }
}

// The readings conflict just when no meter could have shown two of them. Then nothing is paid or
// declined by them, and the two that the reviewer is pointed to were entered, and do conflict.
spec fn finds_just_real_conflicts(
  answer: Assessment,
  filed: Claim,
  readings: [MachineReading],
) -> Bool {
  if answer.hours is some(:conflicting(first, second)) {
    not all_agree(readings)
      and is_conflict_in(readings, first, second)
      and answer.outcome is :referred(_) | :declined(_)
  } else {
    filed.failed_on is none or all_agree(readings)
  }
}

// With no hours found, a claim is paid, or declined for its hours, only if the readings leave no
// doubt. And it's declined for them whenever they're surely over.
spec fn decides_only_beyond_doubt(
  answer: Assessment,
  program: Program,
  filed: Claim,
  readings: [MachineReading],
) -> Bool {
  if hours_found(answer) is not none { return true }

  is_over = answer.hours is some(:known(span, _)) and span.at_least > program.hour_limit
  is_declined = answer.outcome is :declined(grounds) and grounds.has(:over_hour_limit)
  is_declined == is_over and every hours: MeterTenths {
    not may_have_run(filed, readings, hours) or match answer.outcome {
      :approved(_) | :needs_evidence(_) => hours <= program.hour_limit
      :declined(_) => hours > program.hour_limit or not is_declined
      :referred(_) => true
    }
  }
}

// Even with a review, nothing is paid, or declined for its hours, against the readings it keeps.
spec fn never_goes_against_the_readings(
  answer: Assessment,
  program: Program,
  readings: [MachineReading],
) -> Bool {
  match answer.outcome {
    :approved(_) => all_agree(readings)
      and answer.hours is some(:known(span, _))
      and span.at_least <= program.hour_limit
    :declined(grounds) => not grounds.has(:over_hour_limit)
      or (all_agree(readings)
        and answer.hours is some(:known(span, _))
        and span.at_most > program.hour_limit)
    :needs_evidence(_) | :referred(_) => true
  }
}

// With no hours found, a claim is referred only if the readings conflict, or allow hours on both
// sides of the limit.
spec fn refers_only_unclear_hours(
  answer: Assessment,
  program: Program,
  filed: Claim,
  readings: [MachineReading],
) -> Bool {
  if hours_found(answer) is not none or answer.outcome is not :referred(_) { return true }

  answer.hours is some(:conflicting(_, _))
    or (answer.hours is some(:known(span, _))
      and span.at_least <= program.hour_limit < span.at_most
      and may_have_run(filed, readings, span.at_least)
      and may_have_run(filed, readings, span.at_most))
}

// A referral suggests a later reading just when the readings agree and are all before the failure.
spec fn suggests_a_reading(outcome: Outcome, filed: Claim, readings: [MachineReading]) -> Bool {
  :referred(referral) = outcome else return true
  is_wanted = all_agree(readings)
    and filed.failed_on is some(failed_on)
    and every reading in readings { reading.date < failed_on }
  referral.reading_from == if is_wanted { filed.failed_on } else { none }
}

// A review is used if the claim needs one, and otherwise the claim isn't referred.
spec fn uses_a_review_just_if(needs_review: Bool, answer: Assessment, filed: Claim) -> Bool {
  is_referred = answer.outcome is :referred(_)
  match answer.review {
    none => filed.review is none and is_referred == needs_review
    some(:used(review)) => filed.review == review and needs_review
    some(:not_used(review)) => filed.review == review and not needs_review and not is_referred
  }
}

// Hours that a review found decide if the readings allow them. Otherwise the claim stays referred,
// and only then says that they aren't allowed.
spec fn goes_by_the_hours_found(
  answer: Assessment,
  program: Program,
  filed: Claim,
  readings: [MachineReading],
) -> Bool {
  is_ruled_out = answer.outcome is :referred(referral) and referral.are_hours_ruled_out
  found = hours_found(answer) else return not is_ruled_out
  is_allowed = all_agree(readings) and may_have_run(filed, readings, found)
  match answer.outcome {
    :approved(_) | :needs_evidence(_) => is_allowed and found <= program.hour_limit
    :declined(grounds) =>
      is_allowed and found > program.hour_limit and grounds == [:over_hour_limit]
    :referred(_) => not is_allowed and is_ruled_out
  }
}

// Compares a claim that has a review with the same claim without it.
pub proof fn review_decides_only_the_hours(program: Program, filed: Claim) {
  claim if assess(program, filed) returns after
      and assess(program, Claim { ..filed, review: none }) returns before {
    is_used = after.review is some(:used(_))
    is_used == (filed.review is not none and before.outcome is :referred(_))
  }

  // It never excuses missing evidence, and what it approves is just what was at stake.
  claim if assess(program, filed) returns after
      and assess(program, Claim { ..filed, review: none }) returns before {
    if amounts(after.outcome) is some(settlement) {
      amounts(before.outcome) is some(at_stake) and identical(settlement, at_stake)
    }
  }
}

// Whatever its readings, changes or review, a claim has the same amounts if it has any.
pub proof fn hours_never_alter_an_amount(program: Program, one: Claim, other: Claim) {
  require identical(one.invoices, other.invoices), identical(one.goodwill, other.goodwill)

  claim if assess(program, one) returns first and assess(program, other) returns second {
    if amounts(first.outcome) is some(a) and amounts(second.outcome) is some(b) { identical(a, b) }
  }
}

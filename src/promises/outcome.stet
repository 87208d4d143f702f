// What `assess` promises about when a claim is approved, is declined or waits for evidence.
part of repairs

import ../filing { Claim }
import ../program { Catalog, Program }
import ../rules

// Nothing is paid or at stake while evidence is missing, and nobody is asked for more when none is.
spec fn asks_just_if_missing(
  outcome: Outcome,
  program: Program,
  filed: Claim,
  catalog: Catalog,
) -> Bool {
  opaque
  is_missing = not rules.is_complete(program, filed, catalog)
  match outcome {
    :approved(_) => not is_missing
    :needs_evidence(needed) => is_missing and not needed.is_empty()
    :referred(referral) => match referral.if_within {
      :at_stake(_) => not is_missing
      :also_needed(needed) => is_missing and not needed.is_empty()
    }
    :declined(_) => true
  }
}

// A claim is declined just when it has a ground, and is otherwise referred just when its hours are
// unclear. So no amount has a say in either, and nobody is turned away without being told why.
spec fn goes_by_grounds_then_hours(
  answer: Assessment,
  program: Program,
  filed: Claim,
  catalog: Catalog,
) -> Bool {
  standing = final_standing(answer, program)
  is_declined = standing == :over or rules.has_other_ground(program, filed, catalog)
  (answer.outcome is :declined(_)) == is_declined
    and (answer.outcome is :referred(_)) == (standing == :unclear and not is_declined)
    and not (answer.outcome is :declined(grounds) and grounds.is_empty())
}

// Nothing is approved for a machine that isn't known to be in the program. A claim is declined for
// its serial number if that isn't in the program, and only then.
spec fn keeps_to_the_serials(outcome: Outcome, program: Program, filed: Claim) -> Bool {
  is_in_program = filed.serial is some(serial) and program.covers_serial(serial)
  is_declined = outcome is :declined(grounds) and grounds.has(:serial_not_covered)
  (is_in_program or outcome is not :approved(_)) and is_declined == rules.is_outside(program, filed)
}

// Under a month limit, nothing is approved without both dates, or for a failure after it ended. A
// claim is declined for its age if the failure came after the limit, and only then.
spec fn keeps_to_the_month_limit(outcome: Outcome, program: Program, filed: Claim) -> Bool {
  is_too_old = rules.is_too_old(program, filed)
  is_in_time = program.month_limit is none
    or (filed.delivered_on is not none and filed.failed_on is not none and not is_too_old)
  is_declined = outcome is :declined(grounds) and grounds.any(ground => ground is :too_old(_))
  (is_in_time or outcome is not :approved(_)) and is_declined == is_too_old
}

// Nothing is approved without a covered repair, not even resulting damage. A claim is declined for
// the lack of one just when no evidence about its invoices could show one.
spec fn needs_a_covered_repair(outcome: Outcome, filed: Claim, catalog: Catalog) -> Bool {
  has_one = any invoice in filed.invoices { rules.has_covered_repair(invoice, catalog) }
  is_declined = outcome is :declined(grounds) and grounds.has(:no_covered_work)
  (has_one or outcome is not :approved(_))
    and is_declined == rules.lacks_covered_repair(filed.invoices, catalog)
}

// Nobody is told that they had no covered repair on a guess. Each job's own parts, or the dealer,
// say that it wasn't one.
spec fn denies_no_repair_on_a_guess(outcome: Outcome, filed: Claim, catalog: Catalog) -> Bool {
  is_declined = outcome is :declined(grounds) and grounds.has(:no_covered_work)
  not is_declined or every invoice in filed.invoices {
    not invoice.jobs.is_empty() and every job in invoice.jobs {
      job.caused_by_failure == false
        or (not job.parts.is_empty() and not rules.has_part(job, :covered, catalog))
    }
  }
}

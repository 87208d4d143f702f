// What's due on the entries as they were made, for claims to hold the library to. None of this
// runs, and it mustn't call the code that it judges, or one slip would change both.
import time { Date }
import ./filing { Claim }
import ./invoice { Invoice, Job, SharedLabor }
import ./money { Money }
import ./program { Catalog, Listing, Program }

// One job

pub spec fn charged(job: Job) -> Money { job.parts.sum(part => part.amount) + job.labor }

pub spec fn has_part(job: Job, listing: Listing, catalog: Catalog) -> Bool {
  job.parts.any(part => catalog.listing(part.number) == listing)
}

// Whether the job was for the failure, as a covered repair or as resulting damage. Without the
// dealer's finding, that takes a covered part.
pub spec fn is_reimbursed(job: Job, catalog: Catalog) -> Bool {
  job.caused_by_failure else has_part(job, :covered, catalog)
}

pub spec fn needs_finding(job: Job, catalog: Catalog, is_later: Bool) -> Bool {
  may_be_second_failure = is_later and has_part(job, :covered, catalog)
  is_supplies_job = has_part(job, :supplies, catalog)
    and not has_part(job, :covered, catalog)
    and not has_part(job, :routine, catalog)
  job.caused_by_failure is none
    and (job.parts.is_empty()
      or is_supplies_job
      or has_part(job, :resulting_damage, catalog)
      or may_be_second_failure)
}

pub spec fn needs_split(job: Job, catalog: Catalog) -> Bool {
  if is_reimbursed(job, catalog) {
    has_part(job, :routine, catalog)
  } else {
    has_part(job, :covered, catalog) and has_part(job, :resulting_damage, catalog)
  }
}

pub spec fn is_decided(job: Job, catalog: Catalog, is_later: Bool) -> Bool {
  not needs_finding(job, catalog, is_later) and not needs_split(job, catalog)
}

// Covered repairs

pub spec fn has_covered_repair(invoice: Invoice, catalog: Catalog) -> Bool {
  any job in invoice.jobs {
    has_part(job, :covered, catalog) and job.caused_by_failure != false
  }
}

// Whether an invoice with an earlier date already has a covered repair.
pub spec fn follows_repair(invoice: Invoice, invoices: [Invoice], catalog: Catalog) -> Bool {
  any other in invoices {
    other.date < invoice.date and has_covered_repair(other, catalog)
  }
}

// Whether it has a covered repair, or one could turn up when the dealer itemizes it or splits a
// job.
pub spec fn may_list_covered_repair(invoice: Invoice, catalog: Catalog) -> Bool {
  invoice.jobs.is_empty() or has_covered_repair(invoice, catalog) or any job in invoice.jobs {
    has_part(job, :covered, catalog) and needs_split(job, catalog)
  }
}

// Whether some job that the failure may have caused lists no parts.
spec fn has_lump_sum(invoices: [Invoice]) -> Bool {
  any invoice in invoices {
    any job in invoice.jobs { job.parts.is_empty() and job.caused_by_failure != false }
  }
}

pub spec fn any_may_list_covered_repair(invoices: [Invoice], catalog: Catalog) -> Bool {
  opaque
  any invoice in invoices { may_list_covered_repair(invoice, catalog) }
}

// Whether only a job with no parts could be the covered repair.
pub spec fn needs_parts(invoices: [Invoice], catalog: Catalog) -> Bool {
  not any_may_list_covered_repair(invoices, catalog) and has_lump_sum(invoices)
}

// Whether no evidence about these invoices could show a covered repair.
pub spec fn lacks_covered_repair(invoices: [Invoice], catalog: Catalog) -> Bool {
  not invoices.is_empty()
    and not any_may_list_covered_repair(invoices, catalog)
    and not has_lump_sum(invoices)
}

// What's due for parts and labor

// A reimbursed job's labor and listed parts, in cents.
pub spec fn due_for_job(job: Job, catalog: Catalog) -> Int {
  listed = job.parts.sum(part => {
    if catalog.listing(part.number) != :unlisted { part.amount.units } else { 0 }
  })

  if is_reimbursed(job, catalog) { listed + job.labor.units } else { 0 }
}

pub spec fn served_by(shared: SharedLabor, jobs: [Job]) -> [Job] {
  jobs.filter(job => shared.jobs.is_empty() or shared.jobs.has(job.name))
}

pub spec fn hours_of(job: Job) -> Int { job.hours?.units else 0 }

// The proportion to the nearest cent, with half a cent rounded up.
pub spec fn nearest(cents: Int, part: Int, whole: Int) -> Int {
  if whole <= 0 { 0 } else { (2 * cents * part + whole) / (2 * whole) }
}

pub spec fn rounded_down(cents: Int, part: Int, whole: Int) -> Int {
  if whole <= 0 { 0 } else { cents * part / whole }
}

pub spec fn rounded_up(cents: Int, part: Int, whole: Int) -> Int {
  if whole <= 0 { 0 } else { (cents * part + whole - 1) / whole }
}

pub spec fn reimbursed_hours(jobs: [Job], catalog: Catalog) -> Int {
  jobs.sum(job => if is_reimbursed(job, catalog) { hours_of(job) } else { 0 })
}

pub spec fn by_hours(shared: SharedLabor, served: [Job], catalog: Catalog) -> Int {
  nearest(shared.amount.units, reimbursed_hours(served, catalog), served.sum(job => hours_of(job)))
}

pub spec fn are_on_both_sides(jobs: [Job], catalog: Catalog) -> Bool {
  jobs.any(job => is_reimbursed(job, catalog)) and jobs.any(job => not is_reimbursed(job, catalog))
}

// The reimbursed jobs' side of shared labor, in cents.
pub spec fn due_for_shared(shared: SharedLabor, jobs: [Job], catalog: Catalog) -> Int {
  opaque
  served = served_by(shared, jobs)
  if are_on_both_sides(served, catalog) { return by_hours(shared, served, catalog) }
  if served.any(job => is_reimbursed(job, catalog)) { shared.amount.units } else { 0 }
}

pub spec fn needs_hours(shared: SharedLabor, jobs: [Job], catalog: Catalog) -> Bool {
  served = served_by(shared, jobs)
  are_on_both_sides(served, catalog) and served.any(job => job.hours is none)
}

pub spec fn can_be_separated(invoice: Invoice, catalog: Catalog, is_later: Bool) -> Bool {
  not invoice.jobs.is_empty()
    and invoice.jobs.all(job => is_decided(job, catalog, is_later))
    and invoice.shared_labor.all(shared => not needs_hours(shared, invoice.jobs, catalog))
}

// The parts and labor that are reimbursed, in cents and before tax and discount.
pub spec fn due_for_work(invoice: Invoice, catalog: Catalog) -> Int {
  invoice.jobs.sum(job => due_for_job(job, catalog))
    + invoice.shared_labor.sum(shared => due_for_shared(shared, invoice.jobs, catalog))
}

// All the parts and labor, in cents.
pub spec fn charges(invoice: Invoice) -> Int {
  invoice.jobs.sum(job => charged(job)).units
    + invoice.shared_labor.sum(shared => shared.amount).units
}

// An invoice's price, credit and payments

// The reimbursed work's part of the price, in cents. The price has the tax and the discount in it,
// and is what the customer would have been asked for without a goodwill credit.
pub spec fn eligible(invoice: Invoice, catalog: Catalog) -> Int {
  price = invoice.total + invoice.goodwill_credit
  nearest(price.units, due_for_work(invoice, catalog), charges(invoice))
}

// The cents of the goodwill credit that are above the invoice's own eligible amount.
pub spec fn excess(invoice: Invoice, catalog: Catalog) -> Int {
  max(invoice.goodwill_credit.units - eligible(invoice, catalog), 0)
}

// Whether it's known who had the credit's excess, or else there's nobody to pay.
pub spec fn is_excess_placed(invoice: Invoice, invoices: [Invoice], catalog: Catalog) -> Bool {
  excess(invoice, catalog) == 0
    or not invoice.payments.is_empty()
    or every other in invoices { other.payments.is_empty() }
}

pub spec fn unpaid(invoice: Invoice) -> Money {
  invoice.total - invoice.payments.sum(payment => payment.amount)
}

// Whether it's known who paid, and each payment has proof.
pub spec fn has_proofs(invoice: Invoice) -> Bool {
  (invoice.total == 0 or not invoice.payments.is_empty())
    and every payment in invoice.payments { payment.proof is not none }
}

// Whether nothing more is needed for one of a claim's invoices.
pub spec fn has_all_evidence(invoice: Invoice, invoices: [Invoice], catalog: Catalog) -> Bool {
  can_be_separated(invoice, catalog, follows_repair(invoice, invoices, catalog))
    and (eligible(invoice, catalog) <= 0 or has_proofs(invoice))
    and is_excess_placed(invoice, invoices, catalog)
}

// What this payer has proof of paying, if the invoice has anything eligible.
pub spec fn proven_outlay(payer: Str, invoice: Invoice, catalog: Catalog) -> Money {
  if eligible(invoice, catalog) <= 0 { return 0 }
  invoice.payments.sum(each => if each.payer == payer and each.proof is not none {
    each.amount
  } else {
    0
  })
}

// The claim as a whole

pub spec fn is_outside(program: Program, filed: Claim) -> Bool {
  filed.serial is some(serial) and not program.covers_serial(serial)
}

// The day that ends the limit is within it. If the last month is too short to have that day, all of
// the month is.
spec fn is_within_months(delivered_on: Date, failed_on: Date, limit: Int) -> Bool {
  months = (failed_on.year - delivered_on.year) * 12 + failed_on.month - delivered_on.month
  months < limit or (months == limit and failed_on.day <= delivered_on.day)
}

pub spec fn is_too_old(program: Program, filed: Claim) -> Bool {
  program.month_limit is some(limit)
    and filed.delivered_on is some(delivered_on)
    and filed.failed_on is some(failed_on)
    and not is_within_months(delivered_on, failed_on, limit)
}

// Whether it's to be declined whatever its hours.
pub spec fn has_other_ground(program: Program, filed: Claim, catalog: Catalog) -> Bool {
  is_outside(program, filed)
    or is_too_old(program, filed)
    or lacks_covered_repair(filed.invoices, catalog)
}

pub spec fn has_all_facts(program: Program, filed: Claim, catalog: Catalog) -> Bool {
  filed.serial is not none
    and filed.failed_on is not none
    and (filed.delivered_on is not none or program.month_limit is none)
    and filed.readings.size + filed.meter_changes.size > 0
    and not filed.invoices.is_empty()
    and not needs_parts(filed.invoices, catalog)
    and every earlier in filed.goodwill { is_payer(earlier.payer, filed) }
}

spec fn is_payer(name: Str, filed: Claim) -> Bool {
  any invoice in filed.invoices {
    any payment in invoice.payments { payment.payer == name }
  }
}

pub spec fn is_complete(program: Program, filed: Claim, catalog: Catalog) -> Bool {
  opaque
  has_all_facts(program, filed, catalog)
    and every invoice in filed.invoices { has_all_evidence(invoice, filed.invoices, catalog) }
}

// The harm that the rules above must never do

// Routine service has a routine part. Or it uses up supplies, as an oil change does, and neither a
// covered part nor the dealer's finding ties it to the failure.
spec fn is_routine(job: Job, catalog: Catalog) -> Bool {
  is_tied = job.caused_by_failure == true or has_part(job, :covered, catalog)
  has_part(job, :routine, catalog) or (has_part(job, :supplies, catalog) and not is_tied)
}

// The routine jobs' side of shared labor, rounded down to a cent.
spec fn routine_side(shared: SharedLabor, jobs: [Job], catalog: Catalog) -> Int {
  opaque
  served = served_by(shared, jobs)
  if served.all(job => is_routine(job, catalog)) { return shared.amount.units }

  hours = served.sum(job => if is_routine(job, catalog) { hours_of(job) } else { 0 })
  rounded_down(shared.amount.units, hours, served.sum(job => hours_of(job)))
}

// The cents that were charged for anything but routine service. A routine job is left out whole,
// with its labor, its supplies and its side of shared labor.
pub spec fn all_but_routine(invoice: Invoice, catalog: Catalog) -> Int {
  invoice.jobs.sum(job => if is_routine(job, catalog) { 0 } else { charged(job).units })
    + invoice.shared_labor.sum(shared => {
      shared.amount.units - routine_side(shared, invoice.jobs, catalog)
    })
}

pub proof fn routine_is_never_due(invoice: Invoice, catalog: Catalog) {
  require every job in invoice.jobs { not needs_split(job, catalog) }

  claim due_for_work(invoice, catalog) <= all_but_routine(invoice, catalog)

  prove every shared in invoice.shared_labor {
    due_for_shared(shared, invoice.jobs, catalog) + routine_side(shared, invoice.jobs, catalog)
      <= shared.amount.units
  } by {
    sides_are_apart(shared, invoice.jobs, catalog)
  }
}

proof fn sides_are_apart(shared: SharedLabor, jobs: [Job], catalog: Catalog) {
  require every job in jobs { not needs_split(job, catalog) }

  claim due_for_shared(shared, jobs, catalog) + routine_side(shared, jobs, catalog)
    <= shared.amount.units

  unfold due_for_shared(shared, jobs, catalog)
  unfold routine_side(shared, jobs, catalog)
  served = served_by(shared, jobs)
  prove every job in served {
    not (is_routine(job, catalog) and is_reimbursed(job, catalog))
  }

  routine = served.sum(job => if is_routine(job, catalog) { hours_of(job) } else { 0 })
  prove 0 <= routine and 0 <= reimbursed_hours(served, catalog)
  prove routine + reimbursed_hours(served, catalog) <= served.sum(job => hours_of(job))
  prove if served.all(job => is_routine(job, catalog)) {
    due_for_shared(shared, jobs, catalog) == 0
  }

  prove if served.all(job => is_reimbursed(job, catalog)) { routine == 0 }
  shares_are_apart(
    shared.amount.units,
    reimbursed_hours(served, catalog),
    routine,
    served.sum(job => hours_of(job)),
  )
}

proof fn shares_are_apart(cents: Int, part: Int, other: Int, whole: Int) {
  require cents >= 0, part >= 0, other >= 0, part + other <= whole

  claim nearest(cents, part, whole) + rounded_down(cents, other, whole) <= cents
  claim rounded_down(cents, other, whole) <= cents and rounded_down(cents, 0, whole) == 0
}

spec fn excluded_parts(job: Job, catalog: Catalog) -> Money {
  job.parts.sum(part => if catalog.listing(part.number) is :routine | :unlisted {
    part.amount
  } else {
    0
  })
}

// What the failure cost the owner in this job, by the dealer's finding.
spec fn caused_work(job: Job, catalog: Catalog) -> Money {
  listed =
    job.parts.sum(part => if catalog.listing(part.number) != :unlisted { part.amount } else { 0 })
  if job.caused_by_failure == true { listed + job.labor } else { 0 }
}

// However the jobs are arranged, the price of the routine and unlisted parts is left over.
pub proof fn excluded_parts_are_never_due(invoice: Invoice, catalog: Catalog) {
  require every job in invoice.jobs { not needs_split(job, catalog) }

  claim due_for_work(invoice, catalog) + invoice.jobs.sum(job => excluded_parts(job, catalog)).units
    <= charges(invoice)

  prove every shared in invoice.shared_labor {
    due_for_shared(shared, invoice.jobs, catalog) <= shared.amount.units
  } by {
    due_is_within_charge(shared, invoice.jobs, catalog)
  }
}

// Work that the dealer found the failure caused is never written off.
pub proof fn caused_work_is_always_due(invoice: Invoice, catalog: Catalog) {
  claim due_for_work(invoice, catalog) >= invoice.jobs.sum(job => caused_work(job, catalog)).units

  prove every shared in invoice.shared_labor {
    due_for_shared(shared, invoice.jobs, catalog) >= 0
  } by {
    due_is_within_charge(shared, invoice.jobs, catalog)
  }
}

proof fn due_is_within_charge(shared: SharedLabor, jobs: [Job], catalog: Catalog) {
  claim 0 <= due_for_shared(shared, jobs, catalog) <= shared.amount.units

  served = served_by(shared, jobs)
  prove 0 <= reimbursed_hours(served, catalog) <= served.sum(job => hours_of(job))
}

// Once its evidence is in, an invoice that may list a covered repair does have one.
pub proof fn repair_is_never_assumed(invoices: [Invoice], catalog: Catalog) {
  require every invoice in invoices { has_all_evidence(invoice, invoices, catalog) }

  claim every invoice in invoices {
    may_list_covered_repair(invoice, catalog) == has_covered_repair(invoice, catalog)
  }
}

// Whether each reimbursed job, after the date of a covered repair, has the dealer's finding.
pub spec fn has_later_findings(invoices: [Invoice], catalog: Catalog) -> Bool {
  opaque
  every first in invoices {
    every later in invoices {
      if first.date < later.date and has_covered_repair(first, catalog) {
        every job in later.jobs {
          job.caused_by_failure is not none or not is_reimbursed(job, catalog)
        }
      }
    }
  }
}

pub proof fn second_failure_is_never_assumed(invoices: [Invoice], catalog: Catalog) {
  require every invoice in invoices { has_all_evidence(invoice, invoices, catalog) }

  claim has_later_findings(invoices, catalog)
}

// Whether each job that isn't paid has something against it: the dealer's finding, a routine part,
// or parts that the program knows nothing of.
pub spec fn writes_nothing_off(invoices: [Invoice], catalog: Catalog) -> Bool {
  opaque
  every invoice in invoices {
    every job in invoice.jobs {
      is_unknown = not job.parts.is_empty()
        and every part in job.parts { catalog.listing(part.number) == :unlisted }
      is_reimbursed(job, catalog)
        or job.caused_by_failure == false
        or has_part(job, :routine, catalog)
        or is_unknown
    }
  }
}

pub proof fn work_is_never_written_off(invoices: [Invoice], catalog: Catalog) {
  require every invoice in invoices { has_all_evidence(invoice, invoices, catalog) }

  claim writes_nothing_off(invoices, catalog)
}

// A covered repair is a job with a covered part, unless the dealer found that the failure didn't
// cause it. A claim needs one, and any on a later date may be for a second failure.
import time { Date }
import ./evidence { Evidence }
import ./invoice { Invoice, Job }
import ./program { Catalog }
import ./rules
import ./work { job_status }

// Whether an invoice could have a covered repair, once all its evidence is in. A claim goes by the
// best prospect among its invoices.
type Prospect =
  | listed     // It lists one, or may once it's itemized or split. The claim goes on.
  | lump_sum   // Only a job with no parts could be one. See `missing_parts`.
  | ruled_out  // No evidence could show one. See `is_repair_ruled_out`.

fn prospect_of(invoice: Invoice, catalog: Catalog) -> Prospect {
  claim (result == :listed) == rules.may_list_covered_repair(invoice, catalog)

  // A split may undo the dealer's "no". Being later doesn't matter to a job that has its finding.
  is_listed = invoice.jobs.is_empty() or invoice.jobs.any(job => {
    has_covered_part(job, catalog)
      and (job.caused_by_failure != false or job_status(job, catalog, is_later: false) == :mixed)
  })

  if is_listed { return :listed }
  if invoice.jobs.any(job => may_be_lump_sum(job)) { :lump_sum } else { :ruled_out }
}

// Whether the claim is to be declined. One with no invoice yet is asked for it instead.
pub fn is_repair_ruled_out(invoices: [Invoice], catalog: Catalog) -> Bool {
  claim result == rules.lacks_covered_repair(invoices, catalog)

  not invoices.is_empty() and invoices.all(invoice => prospect_of(invoice, catalog) == :ruled_out)
}

// Beside a covered repair, a job with no parts is only a tow or the like, so nothing is asked.
pub fn missing_parts(invoices: [Invoice], catalog: Catalog) -> List<Evidence> {
  claim result.is_empty() == not rules.needs_parts(invoices, catalog)

  if invoices.any(invoice => prospect_of(invoice, catalog) == :listed) { return [] }

  invoices.flat_map(invoice => {
    lump_sums = invoice.jobs.filter(job => may_be_lump_sum(job))
    lump_sums.map(job => Evidence.parts_used(invoice.number, job.name))
  })
}

// Whether it could be the covered repair, billed without its parts.
fn may_be_lump_sum(job: Job) -> Bool { job.parts.is_empty() and job.caused_by_failure != false }

// The earliest date of an invoice with a covered repair.
pub fn first_repaired_on(invoices: [Invoice], catalog: Catalog) -> Date? {
  claim every invoice in invoices {
    (result is some(first) and first < invoice.date)
      == rules.follows_repair(invoice, invoices, catalog)
  }

  var first: Date? = none
  for at, invoice in invoices {
    invariant every each in invoices[..at] {
      not rules.has_covered_repair(each, catalog) or (first is some(date) and date <= each.date)
    }

    invariant first is none or any each in invoices[..at] {
      first == each.date and rules.has_covered_repair(each, catalog)
    }

    if first is some(date) and date <= invoice.date { continue }
    if invoice.jobs.any(job => job.caused_by_failure != false and has_covered_part(job, catalog)) {
      first = invoice.date
    }
  }

  first
}

fn has_covered_part(job: Job, catalog: Catalog) -> Bool {
  job.parts.any(part => catalog.listing(part.number) == :covered)
}

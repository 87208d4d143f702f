// A covered repair is a job with a covered part, unless the dealer found that the failure didn't
// cause it. A claim needs one, and any on a later date may be for a second failure.
import time { Date }
import ./evidence { Evidence }
import ./invoice { Invoice, Job }
import ./program { Catalog }
import ./rules
import ./work { job_status }

// Whether a claim could have a covered repair, once all its evidence is in.
pub type Prospect =
  | open  // One is listed, or the dealer's invoice, copy or split may list one.
  | lump_sums(List<Evidence>)  // Only a job with no parts could be one, so each is asked about.
  | ruled_out

pub fn prospect_of(invoices: [Invoice], catalog: Catalog) -> Prospect {
  claim (result is :ruled_out) == rules.lacks_covered_repair(invoices, catalog)
  claim (result is :lump_sums(_)) == rules.needs_parts(invoices, catalog)
  claim if result is :lump_sums(needed) { not needed.is_empty() }

  // Beside a covered repair, a job with no parts is only a tow or the like, so nothing is asked.
  if invoices.is_empty() or invoices.any(invoice => may_list_covered_repair(invoice, catalog)) {
    return :open
  }

  needed = invoices.flat_map(invoice => {
    lump_sums = invoice.jobs.filter(job => may_be_lump_sum(job))
    lump_sums.map(job => Evidence.parts_used(invoice.number, job.name))
  })

  if needed.is_empty() { :ruled_out } else { :lump_sums(needed) }
}

// Whether it has a covered repair, or one could turn up when the dealer itemizes it or splits a
// job.
fn may_list_covered_repair(invoice: Invoice, catalog: Catalog) -> Bool {
  claim result == rules.may_list_covered_repair(invoice, catalog)

  // A split may undo the dealer's "no". Being later doesn't matter to a job that has its finding.
  invoice.jobs.is_empty() or invoice.jobs.any(job => {
    has_covered_part(job, catalog)
      and (job.caused_by_failure != false or job_status(job, catalog, is_later: false) == :mixed)
  })
}

// Whether it could be the covered repair, billed without its parts.
fn may_be_lump_sum(job: Job) -> Bool { job.parts.is_empty() and job.caused_by_failure != false }

// The earliest date of an invoice with a covered repair.
pub fn first_repaired_on(invoices: [Invoice], catalog: Catalog) -> Date? {
  claim every invoice in invoices {
    (result is some(first) and first < invoice.date)
      == rules.follows_repair(invoice, invoices, catalog)
  }

  var first: Date? = none
  for at, invoice in invoices {
    invariant every each in invoices[..at] {
      not rules.has_covered_repair(each, catalog) or (first is some(date) and date <= each.date)
    }

    invariant first is none or any each in invoices[..at] {
      first == each.date and rules.has_covered_repair(each, catalog)
    }

    if first is some(date) and date <= invoice.date { continue }
    if invoice.jobs.any(job => job.caused_by_failure != false and has_covered_part(job, catalog)) {
      first = invoice.date
    }
  }

  first
}

fn has_covered_part(job: Job, catalog: Catalog) -> Bool {
  job.parts.any(part => catalog.listing(part.number) == :covered)
}

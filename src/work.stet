// Separates an invoice's covered work and resulting damage from everything else on it.
import time { Date }
import ./evidence { Evidence }
import ./invoice { HourHundredths, Invoice, Job, SharedLabor }
import ./money { Amount, Money }
import ./program { Catalog, Listing }
import ./rules { charged }

pub table Category | is_reimbursed: Bool | label: Str {
  covered          | true                | "covered"
  resulting_damage | true                | "resulting damage"
  routine          | false               | "routine service"
  other            | false               | "not covered"
}

pub data Line { description: Text, category: Category, amount: Amount }

pub type Separation = separated(List<Line>) | needs(List<Evidence>)

type JobStatus =
  | decided(Category)
  | no_finding  // Only the dealer can say whether the failure caused it.
  | mixed       // Part of its labor was for the failure, and part wasn't.

pub spec fn total(lines: [Line]) -> Money { lines.sum(line => line.amount) }

pub spec fn reimbursed(lines: [Line]) -> Money {
  lines.sum(line => if line.category.is_reimbursed { line.amount } else { 0 })
}

// An invoice is later if one with an earlier date already has a covered repair.
pub fn separate(invoice: Invoice, catalog: Catalog, is_later: Bool) -> Separation {
  claim if result is :separated(lines) {
    total(lines)
      == invoice.jobs.sum(job => charged(job)) + invoice.shared_labor.sum(shared => shared.amount)
  }

  // An invoice is never set aside without something to ask for.
  claim if result is :needs(needed) { not needed.is_empty() }

  // Just the repairs are reimbursed: their labor, their listed parts and their side of shared
  // labor.
  claim if result is :separated(lines) {
    reimbursed(lines).units == rules.due_for_work(invoice, catalog)
  }

  // A routine job's labor, supplies and side of shared labor are never reimbursed.
  claim if result is :separated(lines) {
    reimbursed(lines).units <= rules.all_but_routine(invoice, catalog)
  }

  // Nothing is sorted out on a guess, and nothing is asked for unless some evidence is missing.
  claim (result is :separated(_)) == rules.can_be_separated(invoice, catalog, is_later)

  if invoice.jobs.is_empty() { return :needs([:itemized_invoice(invoice.number)]) }

  var lines = List<Line>(), needed = List<Evidence>()
  for at, job in invoice.jobs {
    invariant if needed.is_empty() {
      total(lines) == invoice.jobs[..at].sum(each => charged(each))
        and reimbursed(lines).units
          == invoice.jobs[..at].sum(each => rules.due_for_job(each, catalog))
    }

    invariant needed.is_empty()
      == invoice.jobs[..at].all(each => rules.is_decided(each, catalog, is_later))

    match job_status(job, catalog, is_later) {
      :decided(category) => lines.append(job_lines(job, category, catalog))
      :no_finding => needed.push(:dealer_finding(invoice.number, job.name))
      :mixed => needed.push(:itemized_job(invoice.number, job.name))
    }
  }

  var untimed = Set<Text>()
  for at, shared in invoice.shared_labor {
    invariant if needed.is_empty() and untimed.is_empty() {
      total(lines)
          == invoice.jobs.sum(job => charged(job))
            + invoice.shared_labor[..at].sum(each => each.amount)
        and reimbursed(lines).units
          == invoice.jobs.sum(job => rules.due_for_job(job, catalog))
            + invoice.shared_labor[..at].sum(
              each => rules.due_for_shared(each, invoice.jobs, catalog)
            )
    }

    invariant if needed.is_empty() {
      untimed.is_empty() == invoice.shared_labor[..at].all(
        each => not rules.needs_hours(each, invoice.jobs, catalog)
      )
    }

    served = invoice.jobs.filter(job => shared.jobs.is_empty() or shared.jobs.has(job.name))
    prove served == rules.served_by(shared, invoice.jobs)
    prove if needed.is_empty() { served.all(job => rules.is_decided(job, catalog, is_later)) }
    if not may_be_on_both_sides(served, catalog, is_later) {
      is_covered = served.any(job => is_reimbursed(job, catalog, is_later) == true)
      category: Category = if is_covered { :covered } else { :other }
      prove if needed.is_empty() {
        is_covered == served.any(job => rules.is_repair(job, catalog))
      }

      prove if needed.is_empty() {
        rules.due_for_shared(shared, invoice.jobs, catalog)
          == if is_covered { shared.amount.units } else { 0 }
      }

      lines.push(Line { description: shared.name, category, amount: shared.amount })
    } else if apportion(shared, served, catalog, is_later) is some(shares) {
      prove if needed.is_empty() {
        rules.due_for_shared(shared, invoice.jobs, catalog) == reimbursed(shares).units
      }

      lines.append(shares)
    } else {
      untimed.extend(served.filter(job => job.hours is none).map(job => job.name))
      prove not untimed.is_empty()
      prove if needed.is_empty() { rules.needs_hours(shared, invoice.jobs, catalog) }
    }
  }

  for name in untimed { needed.push(:job_hours(invoice.number, name)) }
  if not needed.is_empty() { return :needs(needed) }

  proof rules.routine_is_never_due(invoice, catalog)
  :separated(lines)
}

// False if no finding or split could make any of its jobs a covered repair, with the parts listed.
pub fn may_have_covered_work(invoice: Invoice, catalog: Catalog) -> Bool {
  claim result == rules.may_have_covered_repair(invoice, catalog)

  // Being later only ever calls for a finding, which leaves the same hope.
  invoice.jobs.is_empty() or invoice.jobs.any(job => {
    has_covered_part(job, catalog)
      and job_status(job, catalog, is_later: false) is :decided(:covered) | :no_finding | :mixed
  })
}

// Whether it could be the covered repair, billed without its parts.
pub fn may_be_lump_sum(job: Job) -> Bool { job.parts.is_empty() and job.caused_by_failure != false }

// The earliest date of an invoice with a covered part, in a job that the failure may have caused.
pub fn first_repaired_on(invoices: [Invoice], catalog: Catalog) -> Date? {
  claim every invoice in invoices {
    (result is some(first) and first < invoice.date)
      == rules.follows_repair(invoice, invoices, catalog)
  }

  var first: Date? = none
  for at, invoice in invoices {
    invariant every each in invoices[..at] {
      not rules.has_covered_repair(each, catalog) or (first is some(date) and date <= each.date)
    }

    invariant first is none or any each in invoices[..at] {
      first == each.date and rules.has_covered_repair(each, catalog)
    }

    if first is some(date) and date <= invoice.date { continue }
    if invoice.jobs.any(job => job.caused_by_failure != false and has_covered_part(job, catalog)) {
      first = invoice.date
    }
  }

  first
}

fn has_covered_part(job: Job, catalog: Catalog) -> Bool {
  job.parts.any(part => catalog.listing(part.number) == :covered)
}

fn job_status(job: Job, catalog: Catalog, is_later: Bool) -> JobStatus {
  claim match result {
    :no_finding => rules.needs_finding(job, catalog, is_later)
    :mixed => rules.needs_split(job, catalog) and not rules.needs_finding(job, catalog, is_later)
    :decided(category) => rules.is_decided(job, catalog, is_later)
      and category.is_reimbursed == rules.is_repair(job, catalog)
  }

  listings = job.parts.map(part => catalog.listing(part.number))
  status_by(
    job.caused_by_failure,
    is_later,
    has_covered: listings.has(:covered),
    has_damage: listings.has(:resulting_damage),
    has_routine: listings.has(:routine),
    has_supplies: listings.has(:supplies),
    has_parts: not listings.is_empty(),
  )
}

// The first row that matches decides.
table status_by(
  finding: Bool?,
  is_later: Bool,
  has_covered: Bool,
  has_damage: Bool,
  has_routine: Bool,
  has_supplies: Bool,
  has_parts: Bool,
) -> JobStatus {
  // Only the dealer can tell resulting damage from wear, a later repair from a second failure,
  // fitting with a gasket from an oil change, or what a job with no parts was for.
  none               | _    | _     | true | _     | _    | _     => :no_finding
  none               | true | true  | _    | _     | _    | _     => :no_finding
  none               | _    | false | _    | false | true | _     => :no_finding
  none               | _    | _     | _    | _     | _    | false => :no_finding

  // A covered part ties a job to the failure, unless the dealer says no. That "no" may be about a
  // damaged part alone, so it mustn't cost the owner the repair.
  none or some(true) | _    | true  | _    | true  | _    | _     => :mixed
  none or some(true) | _    | true  | _    | _     | _    | _     => :decided(:covered)
  some(false)        | _    | true  | true | _     | _    | _     => :mixed

  // Parts lists can't tell a clamp from a clutch, so without a covered part the finding decides.
  some(true)         | _    | _     | _    | true  | _    | _     => :mixed
  some(true)         | _    | _     | _    | _     | _    | _     => :decided(:resulting_damage)

  // Nothing ties the rest to the failure.
  _                  | _    | _     | _    | true  | _    | _     => :decided(:routine)
  _                  | _    | _     | _    | _     | true | _     => :decided(:routine)
  _                  | _    | _     | _    | _     | _    | _     => :decided(:other)
}

// A job's labor, its other parts and its side of shared labor all follow from its status.
pub proof fn unlisted_part_is_ignored(
  job: Job,
  with_part: Job,
  at: Int,
  catalog: Catalog,
  is_later: Bool,
) {
  require job.caused_by_failure == true, with_part.caused_by_failure == true
  require 0 <= at < with_part.parts.size, with_part.parts.without(at) == job.parts
  require catalog.listing(with_part.parts[at].number) == :unlisted

  claim job_status(with_part, catalog, is_later) == job_status(job, catalog, is_later)

  listings = job.parts.map(part => catalog.listing(part.number))
  with_listing = with_part.parts.map(part => catalog.listing(part.number))
  prove with_listing.without(at) == listings
  prove with_listing.has(:covered) == listings.has(:covered)
}

table part_category(listing: Listing, job: Category) -> Category {
  :routine          | _                  => :routine
  :unlisted         | _                  => :other
  :supplies         | _                  => job
  _                 | :routine or :other => :other
  :covered          | _                  => :covered
  :resulting_damage | _                  => :resulting_damage
}

fn job_lines(job: Job, category: Category, catalog: Catalog) -> List<Line> {
  claim total(result) == charged(job)
  claim every is_later: Bool {
    if job_status(job, catalog, is_later) == :decided(category) {
      reimbursed(result).units == rules.due_for_job(job, catalog)
    }
  }

  var lines = job.parts.map(part => Line {
    description: "{job.name}: part {part.number}",
    category: part_category(catalog.listing(part.number), category),
    amount: part.amount,
  })

  if job.labor > 0 {
    lines.push(Line { description: "{job.name}: labor", category, amount: job.labor })
  }

  lines
}

// Returns none until the job is decided.
fn is_reimbursed(job: Job, catalog: Catalog, is_later: Bool) -> Bool? {
  if job_status(job, catalog, is_later) is :decided(category) {
    category.is_reimbursed
  } else {
    none
  }
}

// An undecided job could fall on either side. Asking for hours now saves a second call to the
// dealer.
fn may_be_on_both_sides(jobs: [Job], catalog: Catalog, is_later: Bool) -> Bool {
  claim if jobs.all(job => rules.is_decided(job, catalog, is_later)) {
    result == rules.are_on_both_sides(jobs, catalog)
  }

  jobs.size > 1
    and jobs.any(job => is_reimbursed(job, catalog, is_later) != true)
    and jobs.any(job => is_reimbursed(job, catalog, is_later) != false)
}

// Shares the labor between the reimbursed jobs and the rest, by the hours that the jobs take.
// Returns none if a job's hours weren't given.
fn apportion(shared: SharedLabor, served: [Job], catalog: Catalog, is_later: Bool) -> List<Line>? {
  require not served.is_empty()

  claim (result is none) == served.any(job => job.hours is none)
  claim if result is some(lines) {
    0 <= reimbursed(lines) <= total(lines) and total(lines) == shared.amount
  }

  claim if result is some(lines) and served.all(job => rules.is_decided(job, catalog, is_later)) {
    reimbursed(lines).units == rules.by_hours(shared, served, catalog)
  }

  var covered_hours = HourHundredths(0), all_hours = HourHundredths(0)
  for at, job in served {
    invariant all_hours.units == served[..at].sum(each => rules.hours_of(each))
    invariant if served.all(each => rules.is_decided(each, catalog, is_later)) {
      covered_hours.units == rules.repair_hours(served[..at], catalog)
    }

    hours = try job.hours
    all_hours += hours
    if is_reimbursed(job, catalog, is_later) == true { covered_hours += hours }
  }

  share = shared.amount.mul_div(covered_hours.units, all_hours.units, :half_up)
    else panic("every job takes some time")
  [
    Line {
      description: "{shared.name}: {covered_hours} of {all_hours} h",
      category: :covered,
      amount: share,
    },
    Line {
      description: "{shared.name}: {all_hours - covered_hours} of {all_hours} h",
      category: :other,
      amount: shared.amount - share,
    },
  ]
}

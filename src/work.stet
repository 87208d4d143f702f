// Separates an invoice's covered repairs and resulting damage from everything else on it.
import ./evidence { Evidence }
import ./invoice { HourHundredths, Invoice, Job, SharedLabor }
import ./money { Amount, Money }
import ./program { Catalog, Listing, Name }
import ./rules { charged }

pub table Category | is_reimbursed: Bool | label: Str {
  covered          | true                | "covered"
  resulting_damage | true                | "resulting damage"
  routine          | false               | "routine service"
  other            | false               | "not covered"
}

pub data Line { description: Text, category: Category, amount: Amount }

pub type Separation = separated(List<Line>) | needs(List<Evidence>)

pub type JobStatus =
  | decided(Category)
  | no_finding  // Only the dealer can say whether the failure caused it.
  | mixed       // Part of its labor was for the failure, and part wasn't.

data SortedJob { job: read Job, status: JobStatus }

// The lines for one charge of shared labor, or else the jobs whose hours it needs.
type Sharing = shared(List<Line>) | untimed(List<Name>)

pub spec fn total(lines: [Line]) -> Money { lines.sum(line => line.amount) }

pub spec fn reimbursed(lines: [Line]) -> Money {
  lines.sum(line => if line.category.is_reimbursed { line.amount } else { 0 })
}

spec fn jobs_of(sorted: [SortedJob]) -> [Job] { sorted.map(each => each.job) }

// Whether each job has been put on the side where the rules have it.
spec fn are_decided(sorted: [SortedJob], catalog: Catalog) -> Bool {
  every each in sorted {
    each.is_reimbursed() == rules.is_reimbursed(each.job, catalog)
      and not rules.needs_split(each.job, catalog)
  }
}

// An invoice is later if one with an earlier date already has a covered repair.
pub fn separate(invoice: Invoice, catalog: Catalog, is_later: Bool) -> Separation {
  claim if result is :separated(lines) {
    total(lines)
      == invoice.jobs.sum(job => charged(job)) + invoice.shared_labor.sum(shared => shared.amount)
  }

  // An invoice is never set aside without something to ask for.
  claim if result is :needs(needed) { not needed.is_empty() }

  // Just the jobs that were for the failure are reimbursed: their labor, their listed parts and
  // their side of shared labor.
  claim if result is :separated(lines) {
    reimbursed(lines).units == rules.due_for_work(invoice, catalog)
  }

  // A routine job's labor, supplies and side of shared labor are never reimbursed.
  claim if result is :separated(lines) {
    reimbursed(lines).units <= rules.all_but_routine(invoice, catalog)
  }

  // Nothing is sorted out on a guess, and nothing is asked for unless some evidence is missing.
  claim (result is :separated(_)) == rules.can_be_separated(invoice, catalog, is_later)

  if invoice.jobs.is_empty() { return :needs([:itemized_invoice(invoice.number)]) }

  sorted = invoice.jobs.map(job => SortedJob { job, status: job_status(job, catalog, is_later) })
  prove jobs_of(sorted) == invoice.jobs
  for_jobs = separate_jobs(invoice.number, sorted, catalog)
  prove (for_jobs is :separated(_))
    == invoice.jobs.all(job => rules.is_decided(job, catalog, is_later))
  prove if for_jobs is :separated(_) { are_decided(sorted, catalog) }
  for_shared = separate_shared_labor(invoice, sorted, proof_only(catalog))
  match take (for_jobs, for_shared) {
    (:separated(own), :separated(shared)) => {
      proof rules.routine_is_never_due(invoice, catalog)
      :separated(own + shared)
    }
    (:needs(findings), :needs(hours)) => :needs(findings + hours)
    (:needs(needed), _) | (_, :needs(needed)) => :needs(needed)
  }
}

// Each job's own parts and labor.
fn separate_jobs(number: Str, sorted: [SortedJob], catalog: Catalog) -> Separation {
  claim (result is :separated(_)) == sorted.all(each => each.status is :decided(_))
  claim if result is :needs(needed) { not needed.is_empty() }
  claim if result is :separated(lines) { total(lines) == jobs_of(sorted).sum(job => charged(job)) }
  claim if result is :separated(lines) and are_decided(sorted, catalog) {
    reimbursed(lines).units == jobs_of(sorted).sum(job => rules.due_for_job(job, catalog))
  }

  var lines = List<Line>(), needed = List<Evidence>()
  for each in sorted {
    match each.status {
      :decided(category) => lines.append(job_lines(each.job, category, catalog))
      :no_finding => needed.push(:dealer_finding(number, each.job.name))
      :mixed => needed.push(:itemized_job(number, each.job.name))
    }
  }

  if needed.is_empty() { :separated(lines) } else { :needs(needed) }
}

// A job's hours are asked for once, however many charges need them.
fn separate_shared_labor(
  invoice: Invoice,
  sorted: [SortedJob],
  catalog: ProofOnly<Catalog>,
) -> Separation {
  spec jobs = jobs_of(sorted)
  spec is_decided = are_decided(sorted, catalog)

  claim if result is :needs(needed) { not needed.is_empty() }
  claim if result is :separated(lines) {
    total(lines) == invoice.shared_labor.sum(shared => shared.amount)
  }

  claim if is_decided {
    (result is :separated(_))
      == invoice.shared_labor.all(shared => not rules.needs_hours(shared, jobs, catalog))
  }

  claim if is_decided and result is :separated(lines) {
    reimbursed(lines).units
      == invoice.shared_labor.sum(shared => rules.due_for_shared(shared, jobs, catalog))
  }

  var lines = List<Line>(), untimed = Set<Text>()
  for at, shared in invoice.shared_labor {
    invariant if untimed.is_empty() {
      total(lines) == invoice.shared_labor[..at].sum(each => each.amount)
    }

    invariant if is_decided {
      untimed.is_empty()
        == invoice.shared_labor[..at].all(each => not rules.needs_hours(each, jobs, catalog))
    }

    invariant if is_decided and untimed.is_empty() {
      reimbursed(lines).units
        == invoice.shared_labor[..at].sum(each => rules.due_for_shared(each, jobs, catalog))
    }

    match share_labor(shared, sorted, catalog) {
      :shared(shares) => lines.append(shares)
      :untimed(names) => {
        untimed.extend(names)
        prove not untimed.is_empty()
      }
    }
  }

  if untimed.is_empty() { return :separated(lines) }
  :needs(untimed.map(name => Evidence.job_hours(invoice.number, name)))
}

pub fn job_status(job: Job, catalog: Catalog, is_later: Bool) -> JobStatus {
  claim match result {
    :no_finding => rules.needs_finding(job, catalog, is_later)
    :mixed => rules.needs_split(job, catalog) and not rules.needs_finding(job, catalog, is_later)
    :decided(category) => rules.is_decided(job, catalog, is_later)
      and category.is_reimbursed == rules.is_reimbursed(job, catalog)
  }

  listings = job.parts.map(part => catalog.listing(part.number))
  status_by(
    job.caused_by_failure,
    is_later,
    has_covered: listings.has(:covered),
    has_damage: listings.has(:resulting_damage),
    has_routine: listings.has(:routine),
    has_supplies: listings.has(:supplies),
    has_parts: not listings.is_empty(),
  )
}

// The first row that matches decides.
table status_by(
  finding: Bool?,
  is_later: Bool,
  has_covered: Bool,
  has_damage: Bool,
  has_routine: Bool,
  has_supplies: Bool,
  has_parts: Bool,
) -> JobStatus {
  // The columns are: finding, later, covered, damage, routine, supplies, any part.

  // Only the dealer can tell resulting damage from wear, a later repair from a second failure,
  // fitting with a gasket from an oil change, or what a job with no parts was for.
  none               | _    | _     | true | _     | _    | _     => :no_finding
  none               | true | true  | _    | _     | _    | _     => :no_finding
  none               | _    | false | _    | false | true | _     => :no_finding
  none               | _    | _     | _    | _     | _    | false => :no_finding

  // A covered part ties a job to the failure, unless the dealer says no. That "no" may be about a
  // damaged part alone, so it mustn't cost the owner the repair.
  none or some(true) | _    | true  | _    | true  | _    | _     => :mixed
  none or some(true) | _    | true  | _    | _     | _    | _     => :decided(:covered)
  some(false)        | _    | true  | true | _     | _    | _     => :mixed

  // Parts lists can't tell a clamp from a clutch, so without a covered part the finding decides.
  some(true)         | _    | _     | _    | true  | _    | _     => :mixed
  some(true)         | _    | _     | _    | _     | _    | _     => :decided(:resulting_damage)

  // Nothing ties the rest to the failure.
  _                  | _    | _     | _    | true  | _    | _     => :decided(:routine)
  _                  | _    | _     | _    | _     | true | _     => :decided(:routine)
  _                  | _    | _     | _    | _     | _    | _     => :decided(:other)
}

// A job's labor, its other parts and its side of shared labor all follow from its status.
pub proof fn unlisted_part_is_ignored(
  job: Job,
  with_part: Job,
  at: Int,
  catalog: Catalog,
  is_later: Bool,
) {
  require job.caused_by_failure == true, with_part.caused_by_failure == true
  require 0 <= at < with_part.parts.size, with_part.parts.without(at) == job.parts
  require catalog.listing(with_part.parts[at].number) == :unlisted

  claim job_status(with_part, catalog, is_later) == job_status(job, catalog, is_later)

  listings = job.parts.map(part => catalog.listing(part.number))
  with_listing = with_part.parts.map(part => catalog.listing(part.number))
  prove with_listing.without(at) == listings
  prove with_listing.has(:covered) == listings.has(:covered)
}

table part_category(listing: Listing, job: Category) -> Category {
  :routine          | _                  => :routine
  :unlisted         | _                  => :other
  :supplies         | _                  => job
  _                 | :routine or :other => :other
  :covered          | _                  => :covered
  :resulting_damage | _                  => :resulting_damage
}

fn job_lines(job: Job, category: Category, catalog: Catalog) -> List<Line> {
  claim total(result) == charged(job)
  claim if category.is_reimbursed == rules.is_reimbursed(job, catalog)
      and not rules.needs_split(job, catalog) {
    reimbursed(result).units == rules.due_for_job(job, catalog)
  }

  var lines = job.parts.map(part => Line {
    description: "{job.name}: part {part.number}",
    category: part_category(catalog.listing(part.number), category),
    amount: part.amount,
  })

  if job.labor > 0 {
    lines.push(Line { description: "{job.name}: labor", category, amount: job.labor })
  }

  lines
}

// Returns none until the job is decided.
fn SortedJob.is_reimbursed(self) -> Bool? {
  if @status is :decided(category) { category.is_reimbursed } else { none }
}

fn share_labor(shared: SharedLabor, sorted: [SortedJob], catalog: ProofOnly<Catalog>) -> Sharing {
  spec jobs = jobs_of(sorted)
  spec is_decided = are_decided(sorted, catalog)

  claim if result is :shared(lines) { total(lines) == shared.amount }
  claim if result is :untimed(names) { not names.is_empty() }
  claim if is_decided {
    (result is :untimed(_)) == rules.needs_hours(shared, jobs, catalog)
  }

  claim if is_decided and result is :shared(lines) {
    reimbursed(lines).units == rules.due_for_shared(shared, jobs, catalog)
  } by {
    unfold rules.due_for_shared(shared, jobs, catalog)
  }

  served = jobs_served(shared, sorted)
  prove if is_decided { are_decided(served, catalog) }
  prove if is_decided {
    may_be_on_both_sides(served) == rules.are_on_both_sides(rules.served_by(shared, jobs), catalog)
  }

  if not may_be_on_both_sides(served) {
    is_reimbursed = served.any(each => each.is_reimbursed() == true)
    prove if is_decided {
      is_reimbursed == jobs_of(served).any(job => rules.is_reimbursed(job, catalog))
    }

    category: Category = if is_reimbursed { :covered } else { :other }
    return :shared([Line { description: shared.name, category, amount: shared.amount }])
  }

  if apportion(shared, served, catalog) is some(lines) {
    prove if is_decided {
      reimbursed(lines).units == rules.by_hours(shared, jobs_of(served), catalog)
    }

    prove if is_decided {
      reimbursed(lines).units == rules.by_hours(shared, rules.served_by(shared, jobs), catalog)
    }

    return :shared(lines)
  }

  :untimed(served.filter(each => each.job.hours is none).map(each => each.job.name))
}

fn jobs_served(shared: SharedLabor, sorted: [SortedJob]) -> List<SortedJob> {
  claim identical(jobs_of(result), rules.served_by(shared, jobs_of(sorted)))

  proof filter_keeps_jobs(shared, sorted)
  sorted.filter(each => shared.jobs.is_empty() or shared.jobs.has(each.job.name))
}

proof fn filter_keeps_jobs(shared: SharedLabor, sorted: [SortedJob]) {
  claim jobs_of(sorted.filter(each => shared.jobs.is_empty() or shared.jobs.has(each.job.name)))
    == rules.served_by(shared, jobs_of(sorted))

  if sorted.size > 0 { filter_keeps_jobs(shared, sorted[..sorted.size - 1]) }
}

// An undecided job could fall on either side. Asking for hours now saves a second call to the
// dealer.
fn may_be_on_both_sides(served: [SortedJob]) -> Bool {
  served.size > 1
    and served.any(each => each.is_reimbursed() != true)
    and served.any(each => each.is_reimbursed() != false)
}

// Shares the labor between the reimbursed jobs and the rest, by the hours that the jobs take.
// Returns none if a job's hours weren't given.
fn apportion(shared: SharedLabor, served: [SortedJob], catalog: ProofOnly<Catalog>) -> List<Line>? {
  require not served.is_empty()

  claim (result is none) == served.any(each => each.job.hours is none)
  claim if result is some(lines) {
    0 <= reimbursed(lines) <= total(lines) and total(lines) == shared.amount
  }

  claim if result is some(lines) and are_decided(served, catalog) {
    reimbursed(lines).units == rules.by_hours(shared, jobs_of(served), catalog)
  }

  var reimbursed_hours = HourHundredths(0), all_hours = HourHundredths(0)
  for at, each in served {
    invariant all_hours.units == jobs_of(served)[..at].sum(job => rules.hours_of(job))
    invariant if are_decided(served, catalog) {
      reimbursed_hours.units == rules.reimbursed_hours(jobs_of(served)[..at], catalog)
    }

    hours = try each.job.hours
    all_hours += hours
    if each.is_reimbursed() == true { reimbursed_hours += hours }
  }

  share = shared.amount.mul_div(reimbursed_hours.units, all_hours.units, :half_up)
    else panic("every job takes some time")
  [
    Line {
      description: "{shared.name}: {reimbursed_hours} of {all_hours} h",
      category: :covered,
      amount: share,
    },
    Line {
      description: "{shared.name}: {all_hours - reimbursed_hours} of {all_hours} h",
      category: :other,
      amount: shared.amount - share,
    },
  ]
}

// Sorts each job onto the reimbursed side or the other, and writes its lines.
part of work

pub type JobStatus =
  | decided(Category)
  | no_finding  // Only the dealer can say whether the failure caused it.
  | mixed       // Part of its labor was for the failure, and part wasn't.

data SortedJob { job: read Job, status: JobStatus }

spec fn jobs_of(sorted: [SortedJob]) -> [Job] { sorted.map(each => each.job) }

// Whether each job has been put on the side where the rules have it.
spec fn are_decided(sorted: [SortedJob], catalog: Catalog) -> Bool {
  every each in sorted {
    each.is_reimbursed() == rules.is_reimbursed(each.job, catalog)
      and not rules.needs_split(each.job, catalog)
  }
}

// Returns none until the job is decided.
fn SortedJob.is_reimbursed(self) -> Bool? {
  if @status is :decided(category) { category.is_reimbursed } else { none }
}

pub fn job_status(job: Job, catalog: Catalog, is_later: Bool) -> JobStatus {
  claim match result {
    :no_finding => rules.needs_finding(job, catalog, is_later)
    :mixed => rules.needs_split(job, catalog) and not rules.needs_finding(job, catalog, is_later)
    :decided(category) => rules.is_decided(job, catalog, is_later)
      and category.is_reimbursed == rules.is_reimbursed(job, catalog)
  }

  listings = job.parts.map(part => catalog.listing(part.number))
  status_by(
    job.caused_by_failure,
    is_later,
    has_covered: listings.has(:covered),
    has_damage: listings.has(:resulting_damage),
    has_routine: listings.has(:routine),
    has_supplies: listings.has(:supplies),
    has_parts: not listings.is_empty(),
  )
}

// The first row that matches decides.
table status_by(
  finding: Bool?,
  is_later: Bool,
  has_covered: Bool,
  has_damage: Bool,
  has_routine: Bool,
  has_supplies: Bool,
  has_parts: Bool,
) -> JobStatus {
  // The columns are: finding, later, covered, damage, routine, supplies, any part.

  // Only the dealer can tell resulting damage from wear, a later repair from a second failure,
  // fitting with a gasket from an oil change, or what a job with no parts was for.
  none               | _    | _     | true | _     | _    | _     => :no_finding
  none               | true | true  | _    | _     | _    | _     => :no_finding
  none               | _    | false | _    | false | true | _     => :no_finding
  none               | _    | _     | _    | _     | _    | false => :no_finding

  // A covered part ties a job to the failure, unless the dealer says no. That "no" may be about a
  // damaged part alone, so it mustn't cost the owner the repair.
  none or some(true) | _    | true  | _    | true  | _    | _     => :mixed
  none or some(true) | _    | true  | _    | _     | _    | _     => :decided(:covered)
  some(false)        | _    | true  | true | _     | _    | _     => :mixed

  // Parts lists can't tell a clamp from a clutch, so without a covered part the finding decides.
  some(true)         | _    | _     | _    | true  | _    | _     => :mixed
  some(true)         | _    | _     | _    | _     | _    | _     => :decided(:resulting_damage)

  // Nothing ties the rest to the failure.
  _                  | _    | _     | _    | true  | _    | _     => :decided(:routine)
  _                  | _    | _     | _    | _     | true | _     => :decided(:routine)
  _                  | _    | _     | _    | _     | _    | _     => :decided(:other)
}

// A job's labor, its other parts and its side of shared labor all follow from its status.
pub proof fn unlisted_part_is_ignored(
  job: Job,
  with_part: Job,
  at: Int,
  catalog: Catalog,
  is_later: Bool,
) {
  require job.caused_by_failure == true, with_part.caused_by_failure == true
  require 0 <= at < with_part.parts.size, with_part.parts.without(at) == job.parts
  require catalog.listing(with_part.parts[at].number) == :unlisted

  claim job_status(with_part, catalog, is_later) == job_status(job, catalog, is_later)

  listings = job.parts.map(part => catalog.listing(part.number))
  with_listing = with_part.parts.map(part => catalog.listing(part.number))
  prove with_listing.without(at) == listings
  prove with_listing.has(:covered) == listings.has(:covered)
}

// Each job's own parts and labor.
fn separate_jobs(number: Str, sorted: [SortedJob], catalog: Catalog) -> Separation {
  claim (result is :separated(_)) == sorted.all(each => each.status is :decided(_))
  claim if result is :needs(needed) { not needed.is_empty() }
  claim if result is :separated(lines) { total(lines) == jobs_of(sorted).sum(job => charged(job)) }
  claim if result is :separated(lines) and are_decided(sorted, catalog) {
    reimbursed(lines).units == jobs_of(sorted).sum(job => rules.due_for_job(job, catalog))
  }

  var lines = List<Line>(), needed = List<Evidence>()
  for each in sorted {
    match each.status {
      :decided(category) => lines.append(job_lines(each.job, category, catalog))
      :no_finding => needed.push(:dealer_finding(number, each.job.name))
      :mixed => needed.push(:itemized_job(number, each.job.name))
    }
  }

  if needed.is_empty() { :separated(lines) } else { :needs(needed) }
}

fn job_lines(job: Job, category: Category, catalog: Catalog) -> List<Line> {
  claim total(result) == charged(job)
  claim if category.is_reimbursed == rules.is_reimbursed(job, catalog)
      and not rules.needs_split(job, catalog) {
    reimbursed(result).units == rules.due_for_job(job, catalog)
  }

  var lines = job.parts.map(part => Line {
    description: "{job.name}: part {part.number}",
    category: part_category(catalog.listing(part.number), category),
    amount: part.amount,
  })

  if job.labor > 0 {
    lines.push(Line { description: "{job.name}: labor", category, amount: job.labor })
  }

  lines
}

table part_category(listing: Listing, job: Category) -> Category {
  :routine          | _                  => :routine
  :unlisted         | _                  => :other
  :supplies         | _                  => job
  _                 | :routine or :other => :other
  :covered          | _                  => :covered
  :resulting_damage | _                  => :resulting_damage
}

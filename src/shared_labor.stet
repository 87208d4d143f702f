// Divides shared labor between the reimbursed jobs and the rest, once the jobs are sorted. The
// catalog is passed along only for the claims, which compare the result with the rules.
part of work

// The lines for one charge of shared labor, or else the jobs whose hours it needs.
type Sharing = shared(List<Line>) | untimed(List<Name>)

// A job's hours are asked for once, however many charges need them.
fn separate_shared_labor(
  invoice: Invoice,
  sorted: [SortedJob],
  catalog: ProofOnly<Catalog>,
) -> Separation {
  spec jobs = jobs_of(sorted)
  spec is_decided = are_decided(sorted, catalog)

  claim if result is :needs(needed) { not needed.is_empty() }
  claim if result is :separated(lines) {
    total(lines) == invoice.shared_labor.sum(shared => shared.amount)
  }

  claim if is_decided {
    (result is :separated(_))
      == invoice.shared_labor.all(shared => not rules.needs_hours(shared, jobs, catalog))
  }

  claim if is_decided and result is :separated(lines) {
    reimbursed(lines).units
      == invoice.shared_labor.sum(shared => rules.due_for_shared(shared, jobs, catalog))
  }

  var lines = List<Line>(), untimed = Set<Text>()
  for at, shared in invoice.shared_labor {
    invariant if untimed.is_empty() {
      total(lines) == invoice.shared_labor[..at].sum(each => each.amount)
    }

    invariant if is_decided {
      untimed.is_empty()
        == invoice.shared_labor[..at].all(each => not rules.needs_hours(each, jobs, catalog))
    }

    invariant if is_decided and untimed.is_empty() {
      reimbursed(lines).units
        == invoice.shared_labor[..at].sum(each => rules.due_for_shared(each, jobs, catalog))
    }

    match share_labor(shared, sorted, catalog) {
      :shared(shares) => lines.append(shares)
      :untimed(names) => {
        untimed.extend(names)
        prove not untimed.is_empty()
      }
    }
  }

  if untimed.is_empty() { return :separated(lines) }
  :needs(untimed.map(name => Evidence.job_hours(invoice.number, name)))
}

fn share_labor(shared: SharedLabor, sorted: [SortedJob], catalog: ProofOnly<Catalog>) -> Sharing {
  spec jobs = jobs_of(sorted)
  spec is_decided = are_decided(sorted, catalog)

  claim if result is :shared(lines) { total(lines) == shared.amount }
  claim if result is :untimed(names) { not names.is_empty() }
  claim if is_decided {
    (result is :untimed(_)) == rules.needs_hours(shared, jobs, catalog)
  }

  claim if is_decided and result is :shared(lines) {
    reimbursed(lines).units == rules.due_for_shared(shared, jobs, catalog)
  } by {
    unfold rules.due_for_shared(shared, jobs, catalog)
  }

  served = jobs_served(shared, sorted)
  prove if is_decided { are_decided(served, catalog) }
  prove if is_decided {
    may_be_on_both_sides(served) == rules.are_on_both_sides(rules.served_by(shared, jobs), catalog)
  }

  if not may_be_on_both_sides(served) {
    is_reimbursed = served.any(each => each.is_reimbursed() == true)
    category: Category = if is_reimbursed { :covered } else { :other }
    return :shared([Line { description: shared.name, category, amount: shared.amount }])
  }

  if apportion(shared, served, catalog) is some(lines) { return :shared(lines) }
  :untimed(served.filter(each => each.job.hours is none).map(each => each.job.name))
}

fn jobs_served(shared: SharedLabor, sorted: [SortedJob]) -> List<SortedJob> {
  claim identical(jobs_of(result), rules.served_by(shared, jobs_of(sorted)))

  proof filter_keeps_jobs(shared, sorted)
  sorted.filter(each => shared.jobs.is_empty() or shared.jobs.has(each.job.name))
}

proof fn filter_keeps_jobs(shared: SharedLabor, sorted: [SortedJob]) {
  claim jobs_of(sorted.filter(each => shared.jobs.is_empty() or shared.jobs.has(each.job.name)))
    == rules.served_by(shared, jobs_of(sorted))

  if sorted.size > 0 { filter_keeps_jobs(shared, sorted[..sorted.size - 1]) }
}

// An undecided job could fall on either side. Asking for hours now saves a second call to the
// dealer.
fn may_be_on_both_sides(served: [SortedJob]) -> Bool {
  served.size > 1
    and served.any(each => each.is_reimbursed() != true)
    and served.any(each => each.is_reimbursed() != false)
}

// Shares the labor between the reimbursed jobs and the rest, by the hours that the jobs take.
// Returns none if a job's hours weren't given.
fn apportion(shared: SharedLabor, served: [SortedJob], catalog: ProofOnly<Catalog>) -> List<Line>? {
  require not served.is_empty()

  claim (result is none) == served.any(each => each.job.hours is none)
  claim if result is some(lines) {
    0 <= reimbursed(lines) <= total(lines) and total(lines) == shared.amount
  }

  claim if result is some(lines) and are_decided(served, catalog) {
    reimbursed(lines).units == rules.by_hours(shared, jobs_of(served), catalog)
  }

  var reimbursed_hours = HourHundredths(0), all_hours = HourHundredths(0)
  for at, each in served {
    invariant all_hours.units == jobs_of(served)[..at].sum(job => rules.hours_of(job))
    invariant if are_decided(served, catalog) {
      reimbursed_hours.units == rules.reimbursed_hours(jobs_of(served)[..at], catalog)
    }

    hours = try each.job.hours
    all_hours += hours
    if each.is_reimbursed() == true { reimbursed_hours += hours }
  }

  share = shared.amount.mul_div(reimbursed_hours.units, all_hours.units, :half_up)
    else panic("every job takes some time")
  [
    Line {
      description: "{shared.name}: {reimbursed_hours} of {all_hours} h",
      category: :covered,
      amount: share,
    },
    Line {
      description: "{shared.name}: {all_hours - reimbursed_hours} of {all_hours} h",
      category: :other,
      amount: shared.amount - share,
    },
  ]
}

// Separates an invoice's covered work and resulting damage from everything else on it.
import ./evidence { Evidence }
import ./invoice { Invoice, Job }
import ./money { Amount }
import ./program { Catalog, Listing }

pub table Category | is_reimbursed: Bool | label: Str {
  covered          | true                | "covered"
  resulting_damage | true                | "resulting damage"
  routine          | false               | "routine service"
  other            | false               | "not covered"
}

pub data Line { description: Text, category: Category, amount: Amount }

pub type Separation = separated(List<Line>) | needs(List<Evidence>)

type JobStatus =
  | decided(Category)
  | no_finding  // Only the dealer can say whether the failure caused it.
  | mixed       // Part of its labor was for the failure, and part wasn't.

pub fn separate(invoice: Invoice, catalog: Catalog) -> Separation {
  if invoice.jobs.is_empty() { return :needs([:itemized_invoice(invoice.number)]) }

  var lines = List<Line>(), needed = List<Evidence>()
  for job in invoice.jobs {
    match job_status(job, catalog) {
      :decided(category) => lines.append(job_lines(job, category, catalog))
      :no_finding => needed.push(:dealer_finding(invoice.number, job.name))
      :mixed => needed.push(:itemized_job(invoice.number, job.name))
    }
  }

  if needed.is_empty() { :separated(lines) } else { :needs(needed) }
}

// False if no further evidence about its jobs could make any of them a covered repair.
pub fn may_have_covered_work(invoice: Invoice, catalog: Catalog) -> Bool {
  invoice.jobs.is_empty() or invoice.jobs.any(job => {
    job.parts.any(part => catalog.listing(part.number) == :covered)
      and job_status(job, catalog) is :decided(:covered) | :no_finding | :mixed
  })
}

fn job_status(job: Job, catalog: Catalog) -> JobStatus {
  listings = job.parts.map(part => catalog.listing(part.number))
  has_covered = listings.has(:covered)
  has_damage = listings.has(:resulting_damage)
  has_routine = listings.has(:routine)
  is_servicing = has_routine or listings.has(:supplies)
  unrelated: JobStatus = :decided(if is_servicing { :routine } else { :other })

  match job.caused_by_failure {
    none => if has_damage or listings.is_empty() { return :no_finding }

    // This "no" may be about the damaged part alone, so it mustn't cost the owner the repair.
    some(false) => return if has_covered and has_damage { :mixed } else { unrelated }
    some(true) => {}
  }

  // Towing and flushing have no parts, or only supplies.
  is_consequence =
    job.caused_by_failure == true and (has_damage or listings.all(listing => listing == :supplies))
  if not has_covered and not is_consequence { return unrelated }
  if has_routine { return :mixed }
  :decided(if has_covered { :covered } else { :resulting_damage })
}

table part_category(listing: Listing, job: Category) -> Category {
  :routine          | _                  => :routine
  :unlisted         | _                  => :other
  :supplies         | _                  => job
  _                 | :routine or :other => :other
  :covered          | _                  => :covered
  :resulting_damage | _                  => :resulting_damage
}

fn job_lines(job: Job, category: Category, catalog: Catalog) -> List<Line> {
  var lines = job.parts.map(part => Line {
    description: "{job.name}: part {part.number}",
    category: part_category(catalog.listing(part.number), category),
    amount: part.amount,
  })

  if job.labor > 0 {
    lines.push(Line { description: "{job.name}: labor", category, amount: job.labor })
  }

  lines
}

// Separates an invoice's covered repairs and resulting damage from everything else on it.
part jobs, shared_labor

import ./evidence { Evidence }
import ./invoice { HourHundredths, Invoice, Job, SharedLabor }
import ./money { Amount, Money }
import ./program { Catalog, Listing, Name }
import ./rules { charged }

pub table Category | is_reimbursed: Bool | label: Str {
  covered          | true                | "covered"
  resulting_damage | true                | "resulting damage"
  routine          | false               | "routine service"
  other            | false               | "not covered"
}

pub data Line { description: Text, category: Category, amount: Amount }

pub type Separation = separated(List<Line>) | needs(List<Evidence>)

pub spec fn total(lines: [Line]) -> Money { lines.sum(line => line.amount) }

pub spec fn reimbursed(lines: [Line]) -> Money {
  lines.sum(line => if line.category.is_reimbursed { line.amount } else { 0 })
}

// An invoice is later if one with an earlier date already has a covered repair.
pub fn separate(invoice: Invoice, catalog: Catalog, is_later: Bool) -> Separation {
  claim if result is :separated(lines) {
    total(lines)
      == invoice.jobs.sum(job => charged(job)) + invoice.shared_labor.sum(shared => shared.amount)
  }

  // An invoice is never set aside without something to ask for.
  claim if result is :needs(needed) { not needed.is_empty() }

  // Just the jobs that were for the failure are reimbursed: their labor, their listed parts and
  // their side of shared labor.
  claim if result is :separated(lines) {
    reimbursed(lines).units == rules.due_for_work(invoice, catalog)
  }

  // A routine job's labor, supplies and side of shared labor are never reimbursed.
  claim if result is :separated(lines) {
    reimbursed(lines).units <= rules.all_but_routine(invoice, catalog)
  }

  // Nothing is sorted out on a guess, and nothing is asked for unless some evidence is missing.
  claim (result is :separated(_)) == rules.can_be_separated(invoice, catalog, is_later)

  if invoice.jobs.is_empty() { return :needs([:itemized_invoice(invoice.number)]) }

  sorted = invoice.jobs.map(job => SortedJob { job, status: job_status(job, catalog, is_later) })
  prove jobs_of(sorted) == invoice.jobs
  for_jobs = separate_jobs(invoice.number, sorted, catalog)
  prove (for_jobs is :separated(_))
    == invoice.jobs.all(job => rules.is_decided(job, catalog, is_later))
  prove if for_jobs is :separated(_) { are_decided(sorted, catalog) }
  for_shared = separate_shared_labor(invoice, sorted, proof_only(catalog))
  match take (for_jobs, for_shared) {
    (:separated(own), :separated(shared)) => {
      proof rules.routine_is_never_due(invoice, catalog)
      :separated(own + shared)
    }
    (:needs(findings), :needs(hours)) => :needs(findings + hours)
    (:needs(needed), _) | (_, :needs(needed)) => :needs(needed)
  }
}

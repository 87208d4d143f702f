// A dealer's invoice as it was entered, and the checks that it was entered correctly.
import json { Json }
import time { Date }
import ./money { Amount, Money }
import ./program { Name }
import ./spelling { key_of }

pub data Invoice is Json {
  dealer: Name,
  number: Name,
  date: Date,
  jobs: List<Job> = [],  // Empty if there's only a total so far.
  shared_labor: List<SharedLabor> = [],
  tax: Amount = 0,
  discount: Amount = 0,         // Off the whole invoice.
  goodwill_credit: Amount = 0,  // What the maker paid the dealer toward the failure.
  total: Amount,                // What the customer was asked to pay.
  payments: List<Payment> = [],
}

pub data Job is Json {
  name: Name,
  parts: List<Part> = [],
  labor: Amount = 0,                // The charge for this job alone.
  hours: JobHours? = none,          // How long the job takes, which sets its part of shared labor.
  caused_by_failure: Bool? = none,  // The dealer's finding.
}

pub type HourHundredths = Decimal(2)

// The calendar has fewer hours than this, so no real job is refused.
pub type JobHours = HourHundredths where 0 < it <= 100_000_000

// The amount is for the whole line, whatever the quantity.
pub data Part is Json { number: Name, amount: Amount }

// A charge that served several jobs, such as splitting the tractor. If it names none, it served
// all.
pub data SharedLabor is Json { name: Name, amount: Amount, jobs: List<Name> = [] }

// The proof is a reference to a receipt or a bank record that staff have seen.
pub data Payment is Json { payer: Name, amount: Amount, proof: Name? = none }

pub type InvoiceMistake =
  | repeated_job(name: Text)
  | unknown_job(name: Text)
  | wrong_total(worked_out: Money)
  | repeated_payment(payer: Text)
  | overpaid(paid: Money)

InvoiceMistake is Shown {
  fn text(self) -> Text {
    match self {
      :repeated_job(name) => "it has two jobs named \"{name}\""
      :unknown_job(name) => "its shared labor names \"{name}\", which isn't one of its jobs"
      :wrong_total(worked_out) => "its lines add up to {worked_out}, which isn't its total"
      :repeated_payment(payer) => "a payment by {payer} was entered twice"
      :overpaid(paid) => "its payments add up to {paid}, which is more than its total"
    }
  }
}

pub fn Job.charges(self) -> Money { @parts.sum(part => part.amount) + @labor }

// The parts and labor, before tax, discount and goodwill.
pub fn Invoice.charges(self) -> Money {
  @jobs.sum(job => job.charges()) + @shared_labor.sum(shared => shared.amount)
}

pub fn Invoice.paid(self) -> Money { @payments.sum(payment => payment.amount) }

pub fn Invoice.mistake(self) -> InvoiceMistake? {
  var names = Set<Text>()
  for job in @jobs {
    if not names.add(job.name) { return :repeated_job(job.name) }
  }

  for shared in @shared_labor {
    if shared.jobs.first_where(name => not names.has(name)) is some(name) {
      return :unknown_job(name)
    }
  }

  worked_out = @charges() + @tax - @discount - @goodwill_credit
  if not @jobs.is_empty() and worked_out != @total { return :wrong_total(worked_out) }

  // This comes before the payments are added up, since a repeat is often why they're too much.
  var seen = Set<(Text, Amount, Text)>()
  for payment in @payments {
    if payment.proof is some(proof)
        and not seen.add((payment.payer, payment.amount, key_of(proof))) {
      return :repeated_payment(payment.payer)
    }
  }

  if @paid() > @total { return :overpaid(@paid()) }
  none
}

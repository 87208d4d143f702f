// Drafts of invoices that tests can generate, and the claims that staff would enter for them.
import ./filing { Claim }
import ./invoice { HourHundredths, Invoice, Job, Part, Payment, SharedLabor }
import ./money { Money }
import ./samples { complete_claim, date, invoice_for }

// Each is also a part number. The sample program has a list for each but the strap.
pub type Kind = gearbox | pump | oil | filter | strap

pub type Payer = ann | bo | insurer
type Percent = Int where 0 <= it <= 100
type Day = Int where 20 <= it <= 22
type WholeHours = Int where 1 <= it <= 20

// Amounts are in cents.
pub data DraftPart { kind: Kind, cents: u16 }

pub data DraftJob {
  slots: [DraftPart?; 4],  // As a list this deep in a draft, it would never get three parts.
  labor: u16,
  hours: WholeHours,
  is_timed: Bool,  // Whether its hours are on the invoice.
  finding: Bool?,
  finding_if_asked: Bool,
}

// It names the jobs at these positions, counted round and round.
pub data DraftShared { cents: u16, named: List<u8> } where named.size <= 3

// Each installment pays a percentage of what's still due.
pub data Installment { payer: Payer, percent: Percent, has_proof: Bool }

pub data DraftInvoice {
  day: Day,  // In June 2025.
  jobs: List<DraftJob>,
  shared: List<DraftShared>,
  tax: Percent,
  discount: Percent,
  credit: Percent,
  installments: List<Installment>,
} where 1 <= jobs.size <= 5 and shared.size <= 3 and installments.size <= 4

pub type Drafts = List<DraftInvoice> where 1 <= it.size <= 3

pub fn DraftJob.parts(self) -> List<DraftPart> { @slots.filter_map(slot => slot) }

pub fn DraftJob.has(self, kind: Kind) -> Bool { @parts().any(part => part.kind == kind) }

pub fn DraftJob.entered(self, name: Str) -> Job {
  Job {
    name,
    parts: @parts().map(part => Part { number: part.kind.name, amount: Money.units(part.cents) }),
    labor: Money.units(@labor),
    hours: if @is_timed { HourHundredths(@hours) } else { none },
    caused_by_failure: @finding,
  }
}

pub fn DraftInvoice.charges(self) -> Int {
  parts = @jobs.sum(job => job.parts().sum(part => Int(part.cents)))
  parts + @jobs.sum(job => Int(job.labor)) + @shared.sum(shared => Int(shared.cents))
}

pub fn DraftInvoice.named_by(self, shared: DraftShared) -> List<Int> {
  shared.named.map(n => Int(n) % @jobs.size)
}

// Jobs are named, and invoices numbered, by their positions.
fn entered(draft: DraftInvoice, number: Int) -> Invoice {
  jobs = List.filled_by(draft.jobs.size, i => draft.jobs[i].entered("{i}"))
  shared_labor = draft.shared.map(shared => SharedLabor {
    name: "Travel",
    amount: Money.units(shared.cents),
    jobs: draft.named_by(shared).map(i => "{i}"),
  })

  tax = draft.charges() * draft.tax / 100
  discount = draft.charges() * draft.discount / 100
  credit = (draft.charges() + tax - discount) * draft.credit / 100
  var due = draft.charges() + tax - discount - credit
  var invoice = Invoice {
    ..invoice_for(jobs, shared_labor),
    number: "{number}",
    date: date("2025-06-{draft.day}"),
    tax: Money.units(tax),
    discount: Money.units(discount),
    goodwill_credit: Money.units(credit),
    total: Money.units(due),
    payments: [],
  }

  for i, installment in draft.installments {
    cents = due * installment.percent / 100
    invoice.payments.push(Payment {
      payer: installment.payer.name,
      amount: Money.units(cents),
      proof: if installment.has_proof { "receipt {i}" } else { none },
    })

    due -= cents
  }

  invoice
}

pub fn drafted_claim(drafts: [DraftInvoice]) -> Claim {
  var invoices = List<Invoice>()
  for i, draft in drafts { invoices.push(entered(draft, i)) }
  Claim { ..complete_claim(), invoices }
}

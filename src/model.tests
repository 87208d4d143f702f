// Tries whole claims against a plain model in cents, which shares no code with the library.
import ./filing { Claim }
import ./invoice { HourHundredths, Invoice, Job, SharedLabor }
import ./money { Money }
import ./program { Program }
import ./repairs { assess }
import ./samples { complete_claim, gearbox_program, invoice_for, job, payment }
import ./settlement { Goodwill, Reimbursement }
import ./statement { statement }

table Task    | part: Str | finding: Bool? | is_paid_for: Bool | is_part_paid_for: Bool {
  gearbox     | "GEARBOX" | none           | true              | true
  ruined_pump | "PUMP"    | true           | true              | true
  worn_pump   | "PUMP"    | false          | false             | false
  flush       | "OIL"     | true           | true              | true
  tow         | "STRAP"   | true           | true              | false
  clutch      | "CLUTCH"  | none           | false             | false
  service     | "FILTER"  | none           | false             | false
}

type Payer = ann | bo | insurer
type Percent = Int where 0 <= it <= 100
type WholeHours = Int where 1 <= it <= 20

// Amounts are in cents. Each installment pays a percentage of what's still due.
data DraftJob { task: Task, part: u16, labor: u16, hours: WholeHours }
data Installment { payer: Payer, percent: Percent }

data DraftInvoice {
  jobs: List<DraftJob>,
  shared: u16,
  tax: Percent,
  discount: Percent,
  credit: Percent,
  installments: List<Installment>,
} where 1 <= jobs.size <= 5 and 1 <= installments.size <= 4

type Drafts = List<DraftInvoice> where 1 <= it.size <= 3

fn charges(draft: DraftInvoice) -> Int {
  draft.jobs.sum(each => Int(each.part) + each.labor) + draft.shared
}

fn entered(draft: DraftInvoice, number: Int) -> Invoice {
  var jobs = List<Job>()
  for i, each in draft.jobs {
    jobs.push(Job {
      ..job(each.task.part, Money.units(each.part), Money.units(each.labor)),
      name: "Job {i}",
      hours: HourHundredths(each.hours),
      caused_by_failure: each.task.finding,
    })
  }

  tax = charges(draft) * draft.tax / 100
  discount = charges(draft) * draft.discount / 100
  credit = (charges(draft) + tax - discount) * draft.credit / 100
  var due = charges(draft) + tax - discount - credit
  var invoice = Invoice {
    ..invoice_for(jobs, [SharedLabor { name: "Travel", amount: Money.units(draft.shared) }]),
    number: "{number}",
    tax: Money.units(tax),
    discount: Money.units(discount),
    goodwill_credit: Money.units(credit),
    total: Money.units(due),
    payments: [],
  }

  for installment in draft.installments {
    cents = due * installment.percent / 100
    invoice.payments.push(payment(installment.payer.name, Money.units(cents)))
    due -= cents
  }

  invoice
}

fn claim_for(drafts: Drafts) -> Claim {
  var invoices = List<Invoice>()
  for i, draft in drafts { invoices.push(entered(draft, i)) }
  Claim { ..complete_claim(), invoices }
}

// Half a cent is rounded up.
fn model_part(cents: Int, part: Int, whole: Int) -> Int {
  if whole == 0 { return 0 }
  cents * part / whole + if cents * part % whole * 2 >= whole { 1 } else { 0 }
}

// Rounds each part of the room down, and hands out the spare cents one at a time.
fn model_split(due: [Int], room: Int) -> List<Int> {
  whole = due.sum()
  if whole <= room { return copy due }

  var owed = due.map(each => each * room / whole)
  while owed.sum() < room {
    var neediest = 0
    for i in 1..due.size {
      if due[i] * room - owed[i] * whole > due[neediest] * room - owed[neediest] * whole {
        neediest = i
      }
    }

    owed[neediest] += 1
  }

  owed
}

fn model_eligible(draft: DraftInvoice, invoice: Invoice) -> Int {
  repair = draft.jobs.filter(each => each.task.is_paid_for)
  hours = repair.sum(each => each.hours)
  shared = model_part(draft.shared, hours, draft.jobs.sum(each => each.hours))
  parts = draft.jobs.filter(each => each.task.is_part_paid_for).sum(each => Int(each.part))
  work = parts + repair.sum(each => Int(each.labor)) + shared
  model_part(charges(draft) + invoice.tax.units - invoice.discount.units, work, charges(draft))
}

// Lists the payers in the order of their first payments.
fn model_shares(drafts: Drafts, invoices: [Invoice], cap: u16?) -> List<(Text, Int)> {
  var left = 0, borne = List<Int>()
  for i, invoice in invoices {
    eligible = model_eligible(drafts[i], invoice)
    left += eligible
    borne.push(max(eligible - invoice.goodwill_credit.units, 0))
  }

  if cap is some(most) { left = min(left, most) }
  left -= invoices.sum(invoice => invoice.goodwill_credit.units)

  var shares = Map<Text, Int>()
  for i, for_invoice in model_split(borne, max(left, 0)) {
    paid = invoices[i].payments.map(each => each.amount.units)
    amounts = model_split(paid + [invoices[i].total.units - paid.sum()], for_invoice)
    for j, each in invoices[i].payments { shares.get_or_insert(each.payer, 0) += amounts[j] }
  }

  shares.map((payer, share) => (payer, share))
}

fn capped(cap: u16?) -> Program {
  Program { ..gearbox_program(), cap: cap.map(n => Money.units(n)) }
}

fn reimbursements(program: Program, filed: Claim) -> List<Reimbursement>? {
  :approved(settlement) = assess(program, filed).outcome else return none
  settlement.reimbursements
}

test "each payer's share is the model's to the cent" (drafts: Drafts, cap: u16?) {
  filed = claim_for(drafts)
  if not drafts.any(draft => draft.jobs.any(each => each.task == :gearbox)) {
    expect assess(capped(cap), filed).outcome == :declined([:no_covered_work])
    return
  }

  found = reimbursements(capped(cap), filed) else panic("nothing is missing from the claim")
  expect found.map(each => (each.payer, each.share.units))
    == model_shares(drafts, filed.invoices, cap)
}

// Each gift goes to whoever made one of the payments.
data Gift { payment: u8, cents: u16 }

fn with_gifts(filed: Claim, gifts: [Gift]) -> Claim {
  payers = filed.payers()
  Claim {
    ..filed,
    goodwill: gifts.map(gift => Goodwill {
      payer: payers[Int(gift.payment) % payers.size],
      amount: Money.units(gift.cents),
    }),
  }
}

test "goodwill changes no share, and what's owed is the model's to the cent" (
  drafts: Drafts,
  gifts: List<Gift>,
  cap_above_goodwill: i16,
) {
  filed = with_gifts(claim_for(drafts), gifts)
  given =
    filed.invoices.sum(each => each.goodwill_credit.units) + gifts.sum(gift => Int(gift.cents))
  cap = max(given + cap_above_goodwill, 0)
  program = Program { ..gearbox_program(), cap: Money.units(cap) }
  before = reimbursements(program, claim_for(drafts)) else return
  :approved(settlement) = assess(program, filed).outcome else panic("only payers had goodwill")

  due = before.map(each => {
    received = filed.goodwill.filter(earlier => earlier.payer == each.payer)
    max(each.share.units - received.sum(earlier => earlier.amount.units), 0)
  })

  owed = model_split(due, max(cap - given, 0))
  expect settlement.reimbursements.map(each => each.share) == before.map(each => each.share)
  expect settlement.reimbursements.map(each => each.owed.units) == owed
  expect settlement.cut.units == due.sum() - owed.sum()
}

test "once what's owed is entered as goodwill, nothing more is owed" (drafts: Drafts, cap: u16?) {
  filed = claim_for(drafts)
  first = reimbursements(capped(cap), filed) else return
  goodwill = first.map(each => Goodwill { payer: each.payer, amount: each.owed })
  expect reimbursements(capped(cap), Claim { ..filed, goodwill })
    == first.map(each => Reimbursement { ..each, goodwill: each.owed, owed: 0 })
}

test "any program and claim are refused or written out" (program: Program, filed: Claim) {
  assessment = assess(program, filed) catch _ { return }
  expect statement(program, assessment).ends_with("\n")
}

test "the largest amounts are paid exactly" {
  // The amount is entered three times: as the part, the total and the payment.
  most = Money.units(Int.max_value() / 3)
  filed = Claim { ..complete_claim(), invoices: [invoice_for([job("GEARBOX", most)])] }
  expect reimbursements(gearbox_program(), filed)
    == [Reimbursement { payer: "Ann", paid: most, share: most, goodwill: 0, owed: most }]
}

test "the largest amounts are cut exactly" {
  // Three of these are entered as the part, three as the total, three as payments and one as
  // goodwill.
  tenth = Money.units(Int.max_value() / 10)
  invoice = Invoice {
    ..invoice_for([job("GEARBOX", tenth * 3)]),
    payments: [payment("Ann", 0), payment("Bo", tenth), payment("Cy", tenth * 2)],
  }

  filed = Claim {
    ..complete_claim(),
    invoices: [invoice],
    goodwill: [Goodwill { payer: "Ann", amount: tenth }],
  }

  found = reimbursements(Program { ..gearbox_program(), cap: tenth * 3 }, filed)
    else panic("nothing is missing from the claim")
  expect found.map(each => each.owed.units)
    == [0, 614_891_469_123_651_720, 1_229_782_938_247_303_440]
}

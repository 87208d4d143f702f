// Tries whole claims against a plain model in cents, which shares no code with the library.
import ./drafts { DraftInvoice, DraftJob, DraftShared, Drafts, Installment, drafted_claim }
import ./evidence { Evidence }
import ./filing { Claim, Goodwill }
import ./invoice { Invoice }
import ./meter { Reading }
import ./money { Money }
import ./program { Program }
import ./repairs { IfWithin, Referral, assess }
import ./samples { date, gearbox_program }
import ./settlement { Reimbursement }

type Verdict = paid_for | not_paid_for | needs_finding | needs_split

table verdict_on(
  finding: Bool?,
  is_later: Bool,
  has_parts: Bool,
  has_gearbox: Bool,
  has_pump: Bool,
  has_filter: Bool,
  has_oil: Bool,
) -> Verdict {
  some(true)  | _    | _     | _     | _    | true  | _    => :needs_split
  some(true)  | _    | _     | _     | _    | _     | _    => :paid_for
  some(false) | _    | _     | true  | true | _     | _    => :needs_split
  some(false) | _    | _     | _     | _    | _     | _    => :not_paid_for
  none        | _    | false | _     | _    | _     | _    => :needs_finding
  none        | _    | _     | _     | true | _     | _    => :needs_finding
  none        | _    | _     | false | _    | false | true => :needs_finding
  none        | true | _     | true  | _    | _     | _    => :needs_finding
  none        | _    | _     | true  | _    | true  | _    => :needs_split
  none        | _    | _     | true  | _    | _     | _    => :paid_for
  none        | _    | _     | _     | _    | _     | _    => :not_paid_for
}

fn verdict(draft: DraftJob, is_later: Bool = false) -> Verdict {
  verdict_on(
    draft.finding,
    is_later,
    has_parts: not draft.parts().is_empty(),
    has_gearbox: draft.has(:gearbox),
    has_pump: draft.has(:pump),
    has_filter: draft.has(:filter),
    has_oil: draft.has(:oil),
  )
}

fn has_earlier_gearbox(draft: DraftInvoice, drafts: [DraftInvoice]) -> Bool {
  earlier = drafts.filter(other => other.day < draft.day)
  earlier.any(other => other.jobs.any(each => each.has(:gearbox) and each.finding != false))
}

fn has_no_covered_repair(drafts: [DraftInvoice]) -> Bool {
  drafts.all(draft => draft.jobs.all(each => {
    not each.has(:gearbox) or verdict(each) == :not_paid_for
  }))
}

// What's asked for in place of declining the claim for no covered repair.
fn model_parts_needed(drafts: [DraftInvoice]) -> List<Evidence> {
  var needed = List<Evidence>()
  if not has_no_covered_repair(drafts) { return needed }

  for at, draft in drafts {
    for i, each in draft.jobs {
      if each.parts().is_empty() and each.finding is none | some(true) {
        needed.push(:parts_used("{at}", "{i}"))
      }
    }
  }

  needed
}

fn served_by(shared: DraftShared, draft: DraftInvoice) -> List<Int> {
  List
    .filled_by(draft.jobs.size, i => i)
    .filter(i => shared.named.is_empty() or draft.named_by(shared).has(i))
}

// Whether some shared labor served this job, and may have served one that's paid for and another
// that isn't.
fn needs_hours(at: Int, draft: DraftInvoice, is_later: Bool = false) -> Bool {
  draft.shared.any(shared => {
    served = served_by(shared, draft)
    served.has(at) and served.any(i => served.any(j => {
      i != j
        and verdict(draft.jobs[i], is_later) != :not_paid_for
        and verdict(draft.jobs[j], is_later) != :paid_for
    }))
  })
}

// Half a cent is rounded up.
fn model_part(cents: Int, part: Int, whole: Int) -> Int {
  if whole == 0 { return 0 }
  cents * part / whole + if cents * part % whole * 2 >= whole { 1 } else { 0 }
}

// Rounds each part down, and hands out the spare cents one at a time.
fn model_spread(weights: [Int], cents: Int) -> List<Int> {
  whole = weights.sum()
  var parts = weights.map(each => each * cents / whole)
  while parts.sum() < cents {
    lost = List.filled_by(parts.size, i => weights[i] * cents - parts[i] * whole)
    var neediest = 0
    for i in 1..parts.size {
      if lost[i] > lost[neediest] { neediest = i }
    }

    parts[neediest] += 1
  }

  parts
}

fn model_split(due: [Int], room: Int) -> List<Int> {
  if due.sum() <= room { copy due } else { model_spread(due, room) }
}

// The model knows every job's hours, even those that the invoice leaves out.
fn model_eligible(draft: DraftInvoice) -> Int {
  var work = 0
  for each in draft.jobs.filter(each => verdict(each) == :paid_for) {
    work += each.parts().filter(part => part.kind != :strap).sum(part => Int(part.cents))
      + each.labor
  }

  for shared in draft.shared {
    served = served_by(shared, draft).map(i => draft.jobs[i])
    hours = served.filter(each => verdict(each) == :paid_for).sum(each => each.hours)
    work += model_part(shared.cents, hours, served.sum(each => each.hours))
  }

  model_part(model_price(draft), work, draft.charges())
}

fn model_price(draft: DraftInvoice) -> Int {
  charges = draft.charges()
  charges + charges * draft.tax / 100 - charges * draft.discount / 100
}

fn model_credit(draft: DraftInvoice) -> Int { model_price(draft) * draft.credit / 100 }

fn model_excess(draft: DraftInvoice) -> Int { max(model_credit(draft) - model_eligible(draft), 0) }

// What a payer had of the credits' excess.
fn model_excess_for(payer: Str, drafts: [DraftInvoice], invoices: [Invoice]) -> Int {
  var cents = 0
  for i, invoice in invoices {
    first = invoice.payments.first() else continue
    paid = invoice.payments.map(each => each.amount.units)
    if paid.sum() == 0 {
      if first.payer == payer { cents += model_excess(drafts[i]) }
      continue
    }

    for j, part in model_spread(paid, model_excess(drafts[i])) {
      if invoice.payments[j].payer == payer { cents += part }
    }
  }

  cents
}

fn model_needs(drafts: [DraftInvoice], at: Int) -> List<Evidence> {
  (draft, number) = (drafts[at], "{at}")
  is_later = has_earlier_gearbox(draft, drafts)
  var needed = List<Evidence>()
  for i, each in draft.jobs {
    if verdict(each, is_later) == :needs_finding { needed.push(:dealer_finding(number, "{i}")) }
    if verdict(each, is_later) == :needs_split { needed.push(:itemized_job(number, "{i}")) }
    if not each.is_timed and needs_hours(i, draft, is_later) {
      needed.push(:job_hours(number, "{i}"))
    }
  }

  is_separated = needed.is_empty()
  needs_proofs = not is_separated or model_eligible(draft) > 0
  if draft.installments.is_empty() {
    if needs_proofs and model_price(draft) > model_credit(draft) {
      needed.push(:who_paid(number))
    } else if is_separated and model_excess(draft) > 0 {
      if drafts.any(other => other.installments.size > 0) { needed.push(:who_had_credit(number)) }
    }
  } else if needs_proofs {
    for installment in draft.installments.filter(each => not each.has_proof) {
      needed.push_unique(:proof_of_payment(number, installment.payer.name))
    }
  }

  needed
}

// The invoice once the evidence that it may need has come in, and no more than that. The dealer
// splits a job by moving its other work to an invoice that isn't part of the claim.
fn answered_invoice(take draft: DraftInvoice, is_later: Bool) -> DraftInvoice {
  for i in 0..draft.jobs.size {
    var each = draft.jobs[i]
    if verdict(each, is_later) == :needs_finding { each.finding = each.finding_if_asked }
    if verdict(each) == :needs_split {
      is_pump_unrelated = each.finding == false
      for edit slot in each.slots {
        if slot?.kind == :filter or (slot?.kind == :pump and is_pump_unrelated) { slot = none }
      }

      each.finding = true
    }

    draft.jobs[i] = each
  }

  for i in 0..draft.jobs.size {
    if needs_hours(i, draft) { draft.jobs[i].is_timed = true }
  }

  is_wanted = model_eligible(draft) > 0 or model_excess(draft) > 0
  if is_wanted and draft.installments.is_empty() {
    draft.installments.push(Installment { payer: :bo, percent: 100, has_proof: false })
  }

  if model_eligible(draft) > 0 {
    for i in 0..draft.installments.size { draft.installments[i].has_proof = true }
  }

  draft
}

// The earlier invoices are answered first, since that settles what the later ones need.
fn answered(drafts: Drafts) -> List<DraftInvoice> {
  var complete: List<DraftInvoice> = drafts
  for i in List.filled_by(drafts.size, i => i).sorted_by(i => drafts[i].day) {
    complete[i] = answered_invoice(drafts[i], has_earlier_gearbox(drafts[i], complete))
  }

  complete
}

fn answered_claim(drafts: Drafts) -> Claim { drafted_claim(answered(drafts)) }

// Lists the payers in the order of their first payments.
fn model_shares(drafts: [DraftInvoice], invoices: [Invoice], cap: u16?) -> List<(Text, Int)> {
  var left = 0, borne = List<Int>()
  for i, invoice in invoices {
    eligible = model_eligible(drafts[i])
    left += eligible
    borne.push(max(eligible - invoice.goodwill_credit.units, 0))
  }

  if cap is some(most) { left = min(left, most) }
  left -= drafts.sum(draft => model_credit(draft) - model_excess(draft))

  var shares = Map<Text, Int>()
  for i, for_invoice in model_split(borne, max(left, 0)) {
    paid = invoices[i].payments.map(each => each.amount.units)
    amounts = model_split(paid + [invoices[i].total.units - paid.sum()], for_invoice)
    for j, each in invoices[i].payments { shares.get_or_insert(each.payer, 0) += amounts[j] }
  }

  shares.map((payer, share) => (payer, share))
}

fn capped(cap: u16?) -> Program {
  Program { ..gearbox_program(), cap: cap.map(n => Money.units(n)) }
}

fn reimbursements(program: Program, filed: Claim) -> List<Reimbursement>? {
  :approved(settlement) = assess(program, filed).outcome else return none
  settlement.reimbursements
}

// The order of the requests is left open.
fn requests(needed: [Evidence]) -> List<Text> { needed.map(evidence => "{evidence}").sorted() }

test "the evidence that's asked for is the model's, whether or not the claim is referred" (
  drafts: Drafts,
) {
  filed = drafted_claim(drafts)
  outcome = assess(gearbox_program(), filed).outcome
  var expected = model_parts_needed(drafts)
  if has_no_covered_repair(drafts) and expected.is_empty() {
    expect outcome == :declined([:no_covered_work])
    return
  }

  for i in 0..drafts.size { expected.append(model_needs(drafts, i)) }
  needed: List<Evidence> = if outcome is :needs_evidence(list) { list } else { [] }
  expect requests(needed) == requests(expected)
  expect (outcome is :approved(_)) == expected.is_empty()

  unclear = Claim { ..filed, readings: [Reading { date: date("2025-06-10"), hours: 2990 }] }
  if_within: IfWithin = if outcome is :approved(settlement) {
    :at_stake(settlement)
  } else {
    :also_needed(needed)
  }

  expect assess(gearbox_program(), unclear).outcome
    == :referred(Referral { if_within, reading_from: filed.failed_on })
}

test "each payer's share is the model's to the cent" (drafts: Drafts, cap: u16?) {
  complete = answered(drafts)
  filed = drafted_claim(complete)
  if has_no_covered_repair(complete) {
    parts = model_parts_needed(complete)
    expect assess(capped(cap), filed).outcome
      == if parts.is_empty() { :declined([:no_covered_work]) } else { :needs_evidence(parts) }
    return
  }

  found = reimbursements(capped(cap), filed) else panic("nothing is missing from the claim")
  expect found.map(each => (each.payer, each.share.units))
    == model_shares(complete, filed.invoices, cap)
}

// Each gift goes to whoever made one of the payments.
data Gift { payment: u8, cents: u16 }

fn with_gifts(filed: Claim, gifts: [Gift]) -> Claim {
  payers = filed.payers()
  if payers.is_empty() { return filed }

  Claim {
    ..filed,
    goodwill: gifts.map(gift => Goodwill {
      payer: payers[Int(gift.payment) % payers.size],
      amount: Money.units(gift.cents),
    }),
  }
}

test "goodwill changes no share, and what's owed is the model's to the cent" (
  drafts: Drafts,
  gifts: List<Gift>,
  cap_above_goodwill: i16,
) {
  complete = answered(drafts)
  filed = with_gifts(drafted_claim(complete), gifts)
  given = filed.invoices.sum(each => each.goodwill_credit.units)
    + filed.goodwill.sum(earlier => earlier.amount.units)
  cap = max(given + cap_above_goodwill, 0)
  program = Program { ..gearbox_program(), cap: Money.units(cap) }
  before = reimbursements(program, answered_claim(drafts)) else return
  :approved(settlement) = assess(program, filed).outcome else panic("only payers had goodwill")

  received = before.map(each => {
    direct = filed.goodwill.filter(earlier => earlier.payer == each.payer)
    direct.sum(earlier => earlier.amount.units)
      + model_excess_for(each.payer, complete, filed.invoices)
  })

  due = List.filled_by(before.size, i => max(before[i].share.units - received[i], 0))
  owed = model_split(due, max(cap - given, 0))
  expect settlement.reimbursements.map(each => each.goodwill.units) == received
  expect settlement.reimbursements.map(each => each.share) == before.map(each => each.share)
  expect settlement.reimbursements.map(each => each.owed.units) == owed
  expect settlement.cut.units == due.sum() - owed.sum()
}

// Raises each amount a cent at a time, and puts it back if that breaks a rule.
fn model_rounded(exact: [Reimbursement], filed: Claim, room: Int?) -> List<Int> {
  proven = filed.invoices.flat_map(invoice => invoice.payments.filter(each => each.proof != none))
  var owed = exact.map(each => each.owed.units)
  for i, each in exact {
    while owed[i] % 100 != 0 { owed[i] += 1 }
    outlay = proven.filter(paid => paid.payer == each.payer).sum(paid => paid.amount.units)
    if owed[i] + each.goodwill.units > outlay or (room is some(most) and owed.sum() > most) {
      owed[i] = each.owed.units
    }
  }

  owed
}

// The cap is drawn close to what's paid without one, where it decides who is rounded.
type CentsToSpare = Int where -50 <= it <= 250

test "whole dollars are the model's to the cent, and nothing else changes" (
  drafts: Drafts,
  gift: Gift?,
  spare: CentsToSpare?,
) {
  filed = with_gifts(answered_claim(drafts), if gift is some(one) { [one] } else { [] })
  uncapped = reimbursements(gearbox_program(), filed) else return
  given = filed.invoices.sum(each => each.goodwill_credit.units)
    + filed.goodwill.sum(earlier => earlier.amount.units)
  room = spare.map(cents => max(uncapped.sum(each => each.owed.units) + cents, 0))
  program = Program { ..gearbox_program(), cap: room.map(cents => Money.units(given + cents)) }
  :approved(exact) = assess(program, filed).outcome else panic("a cap changes no outcome")

  var expected = exact
  for i, cents in model_rounded(exact.reimbursements, filed, room) {
    expected.rounded_up += Money.units(cents) - exact.reimbursements[i].owed
    expected.reimbursements[i].owed = Money.units(cents)
  }

  expect assess(Program { ..program, whole_dollars: true }, filed).outcome == :approved(expected)
}

test "whole dollars change no request for evidence, and no ground to decline" (drafts: Drafts) {
  filed = drafted_claim(drafts)
  before = assess(gearbox_program(), filed)
  after = assess(Program { ..gearbox_program(), whole_dollars: true }, filed)
  expect after == before or (before.outcome is :approved(_) and after.outcome is :approved(_))
}

test "the excess of a credit costs those who aren't on its invoice only room under the cap" (
  drafts: Drafts,
  cap: u16?,
) {
  filed = answered_claim(drafts)
  :approved(settlement) = assess(capped(cap), filed).outcome else return

  // Had the dealer not credited the excess, it would be an unpaid balance.
  var without = filed, favored = Set<Text>()
  for i, draft in answered(drafts) {
    edit invoice = without.invoices[i]
    excess = Money.units(model_excess(draft))
    if excess == 0 { continue }

    invoice.goodwill_credit -= excess
    invoice.total += excess
    favored.extend(invoice.payments.map(each => each.payer))
  }

  before =
    reimbursements(capped(cap), without) else panic("each invoice with an excess has a payer")
  expect settlement.reimbursements.map(each => each.share) == before.map(each => each.share)
  if settlement.cut == 0 {
    expect settlement.reimbursements.filter(each => not favored.has(each.payer))
      == before.filter(each => not favored.has(each.payer))
  }
}

test "once what's owed is entered as goodwill, nothing more is owed" (drafts: Drafts, cap: u16?) {
  filed = answered_claim(drafts)
  first = reimbursements(capped(cap), filed) else return
  goodwill = first.map(each => Goodwill { payer: each.payer, amount: each.owed })
  expect reimbursements(capped(cap), Claim { ..filed, goodwill })
    == first.map(each => Reimbursement { ..each, goodwill: each.goodwill + each.owed, owed: 0 })
}

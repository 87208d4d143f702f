// Gathers a claim's bills, and lists the evidence that it still lacks.
import ./covered_repair { first_repaired_on, missing_parts }
import ./evidence { Evidence }
import ./filing { Claim }
import ./invoice { Invoice }
import ./program { Catalog, Program }
import ./rules
import ./settlement { Bill, are_bills_for }
import ./work { separate }

pub fn missing_facts(program: Program, catalog: Catalog, filed: Claim) -> List<Evidence> {
  claim result.is_empty() == rules.has_all_facts(program, filed, catalog)

  var needed = List<Evidence>()
  if filed.serial is none { needed.push(:serial_number) }
  if filed.failed_on is none { needed.push(:failure_date) }
  if filed.delivered_on is none and program.month_limit is not none { needed.push(:delivery_date) }
  if filed.readings.is_empty() and filed.meter_changes.is_empty() { needed.push(:meter_reading) }
  if filed.invoices.is_empty() { needed.push(:repair_invoice) }
  needed.append(missing_parts(filed.invoices, catalog))

  // This is often a payer under another name, who'd be paid twice if the goodwill were ignored.
  payers = Set.of(filed.payers())
  for earlier in filed.goodwill {
    if not payers.has(earlier.payer) { needed.push_unique(:goodwill_payer(earlier.payer)) }
  }

  needed
}

// Returns the bills of the invoices that could be separated, and the evidence that any still needs.
pub fn bill_each(invoices: [Invoice], catalog: Catalog) -> (List<Bill>, List<Evidence>) {
  claim if result.1.is_empty() { are_bills_for(result.0, invoices, catalog) }
  claim result.1.is_empty()
    == invoices.all(invoice => rules.has_all_evidence(invoice, invoices, catalog))

  repaired_on = first_repaired_on(invoices, catalog)
  has_payers = invoices.any(invoice => not invoice.payments.is_empty())
  var bills = List<Bill>(), needed = List<Evidence>()
  for at, invoice in invoices {
    invariant if needed.is_empty() { are_bills_for(bills, invoices[..at], catalog) }
    invariant needed.is_empty()
      == invoices[..at].all(each => rules.has_all_evidence(each, invoices, catalog))

    is_later = repaired_on is some(first) and first < invoice.date
    match separate(invoice, catalog, is_later) {
      :separated(lines) => {
        bill = Bill(invoice, lines)
        proofs: List<Evidence> = if bill.eligible > 0 { missing_proofs(invoice) } else { [] }

        // Whoever had the excess may be a payer on another invoice, and it comes off their share.
        is_unplaced = bill.excess() > 0 and invoice.payments.is_empty() and has_payers
        if is_unplaced and proofs.is_empty() { needed.push(:who_had_credit(invoice.number)) }
        needed.append(proofs)
        bills.push(bill)
      }
      :needs(evidence) => needed.append(evidence + missing_proofs(invoice))
    }
  }

  (bills, needed)
}

fn missing_proofs(invoice: Invoice) -> List<Evidence> {
  claim result.is_empty() == rules.has_proofs(invoice)

  if invoice.payments.is_empty() and invoice.total > 0 { return [:who_paid(invoice.number)] }

  var needed = List<Evidence>()
  for payment in invoice.payments {
    if payment.proof is none {
      needed.push_unique(:proof_of_payment(invoice.number, payment.payer))
    }
  }

  needed
}

// What the hotline may still have to ask for. Invoices are named by their numbers.

pub type Evidence =
  | serial_number
  | failure_date
  | delivery_date
  | meter_reading
  | repair_invoice
  | itemized_invoice(invoice: Text)
  | itemized_job(invoice: Text, job: Text)
  | parts_used(invoice: Text, job: Text)
  | dealer_finding(invoice: Text, job: Text)
  | job_hours(invoice: Text, job: Text)
  | who_paid(invoice: Text)
  | who_had_credit(invoice: Text)
  | proof_of_payment(invoice: Text, payer: Text)
  | goodwill_payer(payer: Text)

pub Evidence is Shown {
  fn text(self) -> Text {
    match self {
      :serial_number => "the machine's serial number"
      :failure_date => "the date of the failure"
      :delivery_date => "the date when the machine was first delivered"
      :meter_reading => "a dated hour meter reading, as near to the failure as possible"
      :repair_invoice => "the dealer's invoice for the repair"
      :itemized_invoice(invoice) => "an itemized copy of invoice {invoice}"
      :itemized_job(invoice, job) =>
        "the dealer's split of \"{job}\" on invoice {invoice} into the repair and other work"
      :parts_used(invoice, job) =>
        "the parts used in \"{job}\" on invoice {invoice}, or the invoice for the covered repair"
      :dealer_finding(invoice, job) =>
        "the dealer's finding on whether the failure caused \"{job}\" on invoice {invoice}"
      :job_hours(invoice, job) =>
        "the hours for \"{job}\" on invoice {invoice}, to apportion shared labor"
      :who_paid(invoice) => "a record of who paid invoice {invoice}"
      :who_had_credit(invoice) => "who had the goodwill credit on invoice {invoice}"
      :proof_of_payment(invoice, payer) => "proof that {payer} paid toward invoice {invoice}"
      :goodwill_payer(payer) => "a payment by {payer}, who had goodwill but isn't among the payers"
    }
  }
}

// What the hotline may still have to ask for. Invoices are named by their numbers.

pub type Evidence =
  | itemized_invoice(invoice: Text)
  | itemized_job(invoice: Text, job: Text)
  | dealer_finding(invoice: Text, job: Text)
  | job_hours(invoice: Text, job: Text)

pub Evidence is Shown {
  fn text(self) -> Text {
    match self {
      :itemized_invoice(invoice) => "an itemized copy of invoice {invoice}"
      :itemized_job(invoice, job) =>
        "the dealer's split of \"{job}\" on invoice {invoice} into the repair and other work"
      :dealer_finding(invoice, job) =>
        "the dealer's finding on whether the failure caused \"{job}\" on invoice {invoice}"
      :job_hours(invoice, job) =>
        "the hours for \"{job}\" on invoice {invoice}, to apportion shared labor"
    }
  }
}

// A claim as the hotline entered it, and the checks for entries that contradict each other.
import json { Json }
import time { Date }
import ./invoice { Invoice, InvoiceMistake }
import ./meter { MeterChange, Reading }
import ./money { Amount }
import ./program { Name }
import ./review { Review, ReviewMistake, leaves_a_reading }
import ./spelling { invoice_key_of, key_of, payer_key_of }

// One failure of one machine. It names no owner, since only who paid matters. Whatever the caller
// doesn't have yet may be left out.
pub data Claim is Json {
  serial: Name? = none,
  delivered_on: Date? = none,  // To the machine's first owner.
  failed_on: Date? = none,
  readings: List<Reading> = [],
  meter_changes: List<MeterChange> = [],
  invoices: List<Invoice> = [],
  goodwill: List<Goodwill> = [],
  review: Review? = none,
}

// Money that the maker has already given a payer for this failure.
pub data Goodwill is Json { payer: Name, amount: Amount }

pub type Mistake =
  | too_much_money
  | failed_before_delivery
  | two_changes_on(Date)
  | read_on_change_date(Date)
  | in_review(ReviewMistake)
  | invoiced_before_failure(invoice: Text)
  | repeated_invoice(invoice: Text)
  | in_invoice(invoice: Text, mistake: InvoiceMistake)
  | two_spellings(first: Text, second: Text)

pub Mistake is Shown {
  fn text(self) -> Text {
    match self {
      :too_much_money => "the amounts are too large to add up"
      :failed_before_delivery => "the failure is dated before the delivery"
      :two_changes_on(date) => "two meter changes are dated {date}"
      :read_on_change_date(date) => "a reading and a meter change are both dated {date}"
      :in_review(mistake) => "the review: {mistake}"
      :invoiced_before_failure(invoice) => "invoice {invoice} is dated before the failure"
      :repeated_invoice(invoice) => "invoice {invoice} was entered twice"
      :in_invoice(invoice, mistake) => "invoice {invoice}: {mistake}"
      :two_spellings(first, second) => "one payer is spelled both \"{first}\" and \"{second}\""
    }
  }
}

// Whether it's on a payment or on some goodwill.
spec fn is_named(name: Str, filed: Claim) -> Bool {
  filed.invoices.any(invoice => invoice.payments.any(payment => payment.payer == name))
    or filed.goodwill.any(earlier => earlier.payer == name)
}

// Whether all that's entered for a payer, under any spelling of their name, is under just one.
pub spec fn spells_each_payer_one_way(filed: Claim) -> Bool {
  opaque
  every first: Name, second: Name {
    if is_named(first, filed) and is_named(second, filed) {
      first == second or payer_key_of(first) != payer_key_of(second)
    }
  }
}

// Returns the first mistake that these checks find, so their order decides which one staff see.
pub fn Claim.mistake(self) -> Mistake? {
  claim if result is none { spells_each_payer_one_way(self) }
  claim if result is none and @review is some(review) {
    leaves_a_reading(review, @readings, @meter_changes)
  }

  // This comes first, since it's what keeps every later sum from overflowing.
  if @all_cents() > Int.max_value() { return :too_much_money }

  if @failed_on is some(failed) and @delivered_on is some(delivered) and failed < delivered {
    return :failed_before_delivery
  }

  if @meter_date_mistake() is some(mistake) { return mistake }
  if @review is some(review) and review.mistake(@readings, @meter_changes) is some(mistake) {
    return :in_review(mistake)
  }

  @invoice_mistake() else @misspelling()
}

// A meter change has its date to itself. Entries have no time of day, so otherwise nothing would
// say which meter was meant.
fn Claim.meter_date_mistake(self) -> Mistake? {
  var changed_on = Set<Date>()
  for change in @meter_changes {
    if not changed_on.add(change.date) { return :two_changes_on(change.date) }
  }

  for reading in @readings {
    if changed_on.has(reading.date) { return :read_on_change_date(reading.date) }
  }

  none
}

// Names the first invoice that has a mistake of any kind.
fn Claim.invoice_mistake(self) -> Mistake? {
  var seen = SeenInvoices {}
  for invoice in @invoices {
    number = invoice.number
    if invoice.mistake() is some(mistake) { return :in_invoice(number, mistake) }
    if @failed_on is some(failed) and invoice.date < failed {
      return :invoiced_before_failure(number)
    }

    if not seen.add(invoice) { return :repeated_invoice(number) }
  }

  none
}

// An invoice is known by its number and dealer. A dealer may go by two names, so it's also known by
// its number, date and total.
type SeenInvoices {
  by_dealer: Set<(Text, Text)> = Set(),
  by_date_and_total: Set<(Text, Date, Amount)> = Set(),
}

// Returns false if the invoice repeats an earlier one.
fn SeenInvoices.add(edit self, invoice: Invoice) -> Bool {
  number = invoice_key_of(invoice.number)
  @by_dealer.add((number, key_of(invoice.dealer)))
    and @by_date_and_total.add((number, invoice.date, invoice.total))
}

// If two spellings counted as two payers, one's goodwill wouldn't come off the other's share.
fn Claim.misspelling(self) -> Mistake? {
  claim (result is none) == spells_each_payer_one_way(self)

  names = @payers() + @goodwill.map(earlier => earlier.payer)
  prove every name: Name { is_named(name, self) == names.has(name) }
  var spellings = Map<Text, Text>()
  for at, payer in names {
    invariant every name in names[..at] { spellings.get(payer_key_of(name)) == name }
    invariant every key, name in spellings { names.has(name) and payer_key_of(name) == key }

    first = spellings.get_or_insert(payer_key_of(payer), payer)
    if first != payer { return :two_spellings(first, payer) }
  }

  none
}

// Has a name for each payment, so one may be repeated.
pub fn Claim.payers(self) -> List<Name> {
  @invoices.flat_map(invoice => invoice.payments.map(payment => payment.payer))
}

fn Claim.all_cents(self) -> i128 {
  var amounts: List<Amount> = @goodwill.map(earlier => earlier.amount)
  for invoice in @invoices {
    amounts.extend([invoice.tax, invoice.discount, invoice.goodwill_credit, invoice.total])
    amounts.extend(invoice.shared_labor.map(shared => shared.amount))
    amounts.extend(invoice.payments.map(payment => payment.amount))
    for job in invoice.jobs {
      amounts.push(job.labor)
      amounts.extend(job.parts.map(part => part.amount))
    }
  }

  amounts.sum(amount => i128(amount.units))
}

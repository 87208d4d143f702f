// Builders for the entries on a claim. There's also a plain program, whose part numbers are words
// and which has no cap or month limit, and a claim under it.
import time { Date }
import ./filing { Claim, Goodwill }
import ./invoice { Invoice, Job, Part, Payment, SharedLabor }
import ./meter { Hours, MeterChange, Reading }
import ./money { Amount }
import ./program { Catalog, PartsLists, Program, SerialRange }

pub fn date(text: Str) -> Date { Date.parse(text) else panic("{text} isn't a date") }

pub fn on(day: Str, hours: Hours) -> Reading { Reading { date: date(day), hours } }

pub fn change(day: Str, old_hours: Hours, new_hours: Hours = 0) -> MeterChange {
  MeterChange { date: date(day), old_hours, new_hours }
}

pub fn gearbox_program() -> Program {
  Program {
    name: "Gearbox extension",
    serials: [SerialRange { prefix: "GX", first: 1000, last: 1999 }],
    hour_limit: 3000,
    parts: PartsLists {
      covered: ["GEARBOX"],
      resulting_damage: ["PUMP"],
      supplies: ["OIL"],
      routine: ["FILTER"],
    },
  }
}

pub fn gearbox_catalog() -> Catalog {
  Catalog(gearbox_program().parts) catch _ { panic("the lists are apart") }
}

// A job with one part, which it's named for.
pub fn job(part: Str, amount: Amount, labor: Amount = 0) -> Job {
  Job { name: part, parts: [Part { number: part, amount }], labor }
}

// A job with these parts, such as "GEARBOX OIL".
pub fn job_with(parts: Str, finding: Bool?) -> Job {
  Job {
    name: "Job",
    parts: parts.words().map(number => Part { number, amount: 10 }),
    labor: 100,
    caused_by_failure: finding,
  }
}

pub fn payment(payer: Str, amount: Amount) -> Payment {
  Payment { payer, amount, proof: "receipt" }
}

pub fn goodwill_to(payer: Str, amount: Amount) -> Goodwill { Goodwill { payer, amount } }

// An invoice that adds up. Unless it's given payments, Ann has paid all of it.
pub fn invoice_for(
  take jobs: List<Job>,
  take shared_labor: List<SharedLabor> = [],
  take payments: List<Payment>? = none,
  number: Str = "7731",
  credit: Amount = 0,
) -> Invoice {
  var invoice = Invoice {
    dealer: "Valley Ag",
    number,
    date: date("2025-10-02"),
    jobs,
    shared_labor,
    goodwill_credit: credit,
    total: 0,
  }

  invoice.total = invoice.charges() - credit
  invoice.payments = payments else [payment("Ann", invoice.total)]
  invoice
}

// A claim with nothing missing, for 4,000 of covered work that Ann paid for at 2,000 hours.
pub fn complete_claim() -> Claim {
  Claim {
    serial: "GX1500",
    delivered_on: date("2021-04-01"),
    failed_on: date("2025-06-11"),
    readings: [Reading { date: date("2025-06-11"), hours: 2000 }],
    invoices: [invoice_for([job("GEARBOX", 3400, labor: 600), job("FILTER", 1000)])],
  }
}

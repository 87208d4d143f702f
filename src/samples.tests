// Helpers and sample data that the tests share.
import time { Date }
import ./filing { Claim }
import ./invoice { Invoice, Job, Part, Payment, SharedLabor }
import ./meter { Hours, MeterChange, Reading }
import ./money { Amount }
import ./program { PartsLists, Program, SerialRange }

pub fn date(text: Str) -> Date { Date.parse(text) else panic("{text} isn't a date") }

pub fn on(day: Str, hours: Hours) -> Reading { Reading { date: date(day), hours } }

pub fn change(day: Str, old_hours: Hours, new_hours: Hours = 0) -> MeterChange {
  MeterChange { date: date(day), old_hours, new_hours }
}

pub fn gearbox_program() -> Program {
  Program {
    name: "Gearbox extension",
    serials: [SerialRange { prefix: "GX", first: 1000, last: 1999 }],
    hour_limit: 3000,
    parts: PartsLists {
      covered: ["GEARBOX"],
      resulting_damage: ["PUMP"],
      supplies: ["OIL"],
      routine: ["FILTER"],
    },
  }
}

// A job with one part, which it's named for.
pub fn job(part: Str, amount: Amount, labor: Amount = 0) -> Job {
  Job { name: part, parts: [Part { number: part, amount }], labor }
}

pub fn payment(payer: Str, amount: Amount) -> Payment {
  Payment { payer, amount, proof: "receipt" }
}

// An invoice that adds up, and that Ann has paid.
pub fn invoice_for(take jobs: List<Job>, take shared_labor: List<SharedLabor> = []) -> Invoice {
  var invoice = Invoice {
    dealer: "Valley Ag",
    number: "71",
    date: date("2025-06-20"),
    jobs,
    shared_labor,
    total: 0,
  }

  invoice.total = invoice.charges()
  invoice.payments = [payment("Ann", invoice.total)]
  invoice
}

// A claim with nothing missing, for 4,000 of covered work that Ann paid for at 2,000 hours.
pub fn complete_claim() -> Claim {
  Claim {
    serial: "GX1500",
    delivered_on: date("2021-04-01"),
    failed_on: date("2025-06-11"),
    readings: [Reading { date: date("2025-06-11"), hours: 2000 }],
    invoices: [invoice_for([job("GEARBOX", 3400, labor: 600), job("FILTER", 1000)])],
  }
}

// Helpers and sample data that the tests share.
import time { Date }
import ./invoice { Invoice, Job, Part, Payment, SharedLabor }
import ./money { Amount }
import ./program { PartsLists, Program, SerialRange }

pub fn date(text: Str) -> Date { Date.parse(text) else panic("{text} isn't a date") }

pub fn gearbox_program() -> Program {
  Program {
    name: "Gearbox extension",
    serials: [SerialRange { prefix: "GX", first: 1000, last: 1999 }],
    hour_limit: 3000,
    parts: PartsLists {
      covered: ["GEARBOX"],
      resulting_damage: ["PUMP"],
      supplies: ["OIL"],
      routine: ["FILTER"],
    },
  }
}

// A job with one part, which it's named for.
pub fn job(part: Str, amount: Amount, labor: Amount = 0) -> Job {
  Job { name: part, parts: [Part { number: part, amount }], labor }
}

pub fn payment(payer: Str, amount: Amount) -> Payment {
  Payment { payer, amount, proof: "receipt" }
}

// An invoice that adds up, and that Ann has paid.
pub fn invoice_for(take jobs: List<Job>, take shared_labor: List<SharedLabor> = []) -> Invoice {
  var invoice = Invoice {
    dealer: "Valley Ag",
    number: "71",
    date: date("2025-06-20"),
    jobs,
    shared_labor,
    total: 0,
  }

  invoice.total = invoice.charges()
  invoice.payments = [payment("Ann", invoice.total)]
  invoice
}

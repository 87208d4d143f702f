// The owner's worked cases. Each has the example program, whose cap is 12,000, and the example
// claim's serial number, dates and readings.
import json
import ./filing { Claim }
import ./invoice { Invoice, Job, Part, SharedLabor }
import ./money { Amount }
import ./program { Program }
import ./repairs { Outcome, assess }
import ./samples { date, invoice_for, job }
import ./settlement { Settlement }

const program_json: Str = embed "../examples/program.json"
const claim_json: Str = embed "../examples/claim.json"

fn example_program() -> Program { json.decode_strict<Program>(program_json) }

fn claim_for(invoice: Invoice) -> Claim {
  Claim {
    ..json.decode_strict<Claim>(claim_json),
    invoices: [Invoice { ..invoice, date: date("2025-10-02") }],
    goodwill: [],
  }
}

fn outcome(filed: Claim) -> Outcome { assess(example_program(), filed).outcome }

fn settled(filed: Claim) -> Settlement {
  :approved(settlement) = outcome(filed) else panic("nothing is missing from the claim")
  settlement
}

fn owed(filed: Claim) -> Text {
  settled(filed).reimbursements.map(each => "{each.payer} {each.owed}").join(", ")
}

fn counted(filed: Claim) -> List<Text> {
  settled(filed).bills[0].lines
    .map(line => "{line.description}, {line.amount}, {line.category.label}")
}

fn gearbox() -> Job { Job { ..job("GB-4410", 5200, labor: 900), name: "Gearbox" } }

fn flush_with(number: Str, amount: Amount, finding: Bool?) -> Job {
  Job {
    name: "Flush",
    parts: [Part { number: "TO-20L", amount: 300 }, Part { number, amount }],
    labor: 400,
    caused_by_failure: finding,
  }
}

test "a flush that the failure caused is paid, but for its clamp" {
  filed = claim_for(invoice_for([gearbox(), flush_with("CLAMP-2", 4, true)]))
  expect owed(filed) == "Ann 6800.00"
  expect counted(filed)[2..] == [
    "Flush: part TO-20L, 300.00, resulting damage",
    "Flush: part CLAMP-2, 4.00, not covered",
    "Flush: labor, 400.00, resulting damage",
  ]
}

test "a tow with a strap is paid if the failure caused it" {
  tow = Job { ..job("STRAP", 5, labor: 600), name: "Tow" }
  expect owed(claim_for(invoice_for([gearbox(), Job { ..tow, caused_by_failure: true }])))
    == "Ann 6700.00"
  expect owed(claim_for(invoice_for([gearbox(), tow]))) == "Ann 6100.00"
}

test "a flush with a filter needs the dealer's split if the failure caused it" {
  expect outcome(claim_for(invoice_for([gearbox(), flush_with("EF-10", 40, true)])))
    == :needs_evidence([:itemized_job("71", "Flush")])
  expect owed(claim_for(invoice_for([gearbox(), flush_with("EF-10", 40, none)]))) == "Ann 6100.00"
}

test "a flush with a clamp takes its part of the shared labor" {
  jobs: List<Job> = [
    Job { ..gearbox(), hours: 9 },
    Job { ..flush_with("CLAMP-2", 4, true), hours: 1 },
    Job { ..job("CL-90", 800, labor: 500), name: "Clutch", hours: 5 },
  ]

  filed = claim_for(invoice_for(jobs, [SharedLabor { name: "Split tractor", amount: 1200 }]))
  expect counted(filed).has("Split tractor: 10.00 of 15.00 h, 800.00, covered")
  expect owed(filed) == "Ann 7600.00"
}

test "a flush that the failure caused isn't paid without a covered repair" {
  for flush in [flush_with("CLAMP-2", 4, true), flush_with("EF-10", 40, true)] {
    expect outcome(claim_for(invoice_for([flush]))) == :declined([:no_covered_work])
  }
}

// The files in examples/, claims that are built on them, and the helpers that read an answer. Those
// go by the example program unless they're given another. Its cap is 12,000, and its limits are
// 3,000 hours and 60 months.
import json
import ./filing { Claim, Goodwill }
import ./invoice { Invoice, Job }
import ./money { Amount }
import ./program { Program }
import ./repairs { Assessment, Outcome, assess }
import ./samples { invoice_for, job, payment }
import ./settlement { Settlement }
import ./statement { statement }

pub const program_json: Str = embed "../examples/program.json"
pub const claim_json: Str = embed "../examples/claim.json"
pub const example_statement: Str = embed "../examples/statement.txt"

pub fn example_program() -> Program { json.decode_strict<Program>(program_json) }

// The machine failed on 2025-09-18. Ann Okafor is owed 4,800, and Prairie Mutual 2,100.
pub fn example_claim() -> Claim { json.decode_strict<Claim>(claim_json) }

// The example claim's serial number, dates and readings, with other invoices and goodwill.
pub fn claim_with(take invoices: List<Invoice>, take goodwill: List<Goodwill> = []) -> Claim {
  Claim { ..example_claim(), invoices, goodwill }
}

// The same with one invoice, which Ann has paid.
pub fn claim_with_jobs(take jobs: List<Job>) -> Claim { claim_with([invoice_for(jobs)]) }

// The example program covers the gearbox, and lists the pump as damage and the service as routine.
pub fn gearbox(finding: Bool? = none) -> Job {
  Job { ..job("GB-4410", 4000), name: "Gearbox", caused_by_failure: finding }
}

pub fn pump(price: Amount, finding: Bool?) -> Job {
  Job { ..job("HP-220", price), name: "Pump", caused_by_failure: finding }
}

pub fn service(price: Amount) -> Job { Job { ..job("EF-10", price), name: "Service" } }

// Damage that showed up after Bo had bought the machine.
pub fn bos_pump() -> Invoice {
  invoice_for([pump(900, true)], payments: [payment("Bo", 900)], number: "7802")
}

pub fn assessed(filed: Claim, program: Program = example_program()) -> Assessment {
  assess(program, filed)
}

pub fn outcome(filed: Claim, program: Program = example_program()) -> Outcome {
  assess(program, filed).outcome
}

pub fn settled(filed: Claim, program: Program = example_program()) -> Settlement {
  :approved(settlement) = outcome(filed, program) else panic("the claim isn't approved")
  settlement
}

// Lists what each payer is owed, as in "Ann 4000.00, Bo 900.00".
pub fn owed_in(settlement: Settlement) -> Text {
  settlement.reimbursements.map(each => "{each.payer} {each.owed}").join(", ")
}

pub fn owed(filed: Claim, program: Program = example_program()) -> Text {
  owed_in(settled(filed, program))
}

pub fn printed(filed: Claim, program: Program = example_program()) -> Text {
  statement(program, assess(program, filed))
}

// The statement without its heading.
pub fn printed_outcome(filed: Claim) -> Text {
  (_, some(rest)) = printed(filed).cut_text("\n\n") else panic("a blank line follows the heading")
  rest
}

// The files in examples/, and the helpers that read an answer. They go by the example program
// unless they're given another. Its cap is 12,000, and its limits are 3,000 hours and 60 months.
import json
import ./filing { Claim }
import ./program { Program }
import ./repairs { Assessment, Outcome, assess }
import ./settlement { Settlement }
import ./statement { statement }

pub const program_json: Str = embed "../examples/program.json"
pub const claim_json: Str = embed "../examples/claim.json"
pub const example_statement: Str = embed "../examples/statement.txt"

pub fn example_program() -> Program { json.decode_strict<Program>(program_json) }

// The machine failed on 2025-09-18. Ann Okafor is owed 4,800, and Prairie Mutual 2,100.
pub fn example_claim() -> Claim { json.decode_strict<Claim>(claim_json) }

pub fn assessed(filed: Claim, program: Program = example_program()) -> Assessment {
  assess(program, filed)
}

pub fn outcome(filed: Claim, program: Program = example_program()) -> Outcome {
  assess(program, filed).outcome
}

pub fn settled(filed: Claim, program: Program = example_program()) -> Settlement {
  :approved(settlement) = outcome(filed, program) else panic("the claim isn't approved")
  settlement
}

// Lists what each payer is owed, as in "Ann 4000.00, Bo 900.00".
pub fn owed_in(settlement: Settlement) -> Text {
  settlement.reimbursements.map(each => "{each.payer} {each.owed}").join(", ")
}

pub fn owed(filed: Claim, program: Program = example_program()) -> Text {
  owed_in(settled(filed, program))
}

pub fn printed(filed: Claim, program: Program = example_program()) -> Text {
  statement(program, assess(program, filed))
}

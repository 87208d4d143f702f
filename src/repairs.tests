// The outcome as a whole. Each rule has its cases in the tests of its own subject.
import ./examples { bos_pump, claim_with, claim_with_jobs, example_program, outcome, owed, service }
import ./filing { Mistake }
import ./program { PartOnTwoLists, PartsLists }
import ./samples { complete_claim, date, gearbox_program, goodwill_to, job, on }
import ./statement { statement }

// Ann paid 5,000, of which 4,000 was for the covered repair.
fn ordinary() -> Claim {
  claim_with_jobs([job("GB-4410", 3400, labor: 600), service(1000)])
}

test "a complete claim is paid, less goodwill and within the cap" {
  expect owed(ordinary()) == "Ann 4000.00"
  helped = Claim { ..ordinary(), goodwill: [goodwill_to("Ann", 750)] }
  expect owed(helped) == "Ann 3250.00"
  expect owed(helped, Program { ..example_program(), cap: 1000 }) == "Ann 250.00"
}

test "a seller gets the repair, and the buyer the damage that showed up later" {
  expect owed(claim_with(ordinary().invoices + [bos_pump()])) == "Ann 4000.00, Bo 900.00"
  expect outcome(claim_with([bos_pump()])) == :declined([:no_covered_work])
}

test "every ground for declining is given" {
  hopeless = Claim {
    ..claim_with_jobs([job("TO-20L", 9)]),
    serial: "X",
    readings: [on("2025-09-17", 4000), on("2025-10-07", 4001)],
  }

  expect outcome(hopeless, Program { ..example_program(), month_limit: 12 }) == :declined([
    :serial_not_covered,
    :too_old(date("2023-03-15")),
    :over_hour_limit,
    :no_covered_work,
  ])
}

test "contradictions are refused" {
  expect outcome(
    claim_with(ordinary().invoices + ordinary().invoices)
  ) fails Mistake.repeated_invoice("7731")
  parts = PartsLists { covered: ["A"], supplies: ["A"] }
  expect outcome(ordinary(), Program { ..example_program(), parts }) fails PartOnTwoLists {
    number: "A",
  }
}

fn is_refused_or_written(program: Program, filed: Claim) -> Bool {
  assessment = assess(program, filed) catch _ { return true }
  statement(program, assessment).ends_with("\n")
}

test "any program and claim are refused or written out" (program: Program, filed: Claim) {
  expect is_refused_or_written(program, filed)

  // Nearly every drawn claim has a mistake, so its entries about hours are also tried by
  // themselves.
  about_hours = Claim {
    ..complete_claim(),
    readings: filed.readings,
    meter_changes: filed.meter_changes,
  }

  expect is_refused_or_written(gearbox_program(), about_hours)
  review = filed.review else return
  set_aside = copy filed.readings.first_items(review.set_aside.size)
  expect is_refused_or_written(gearbox_program(), Claim {
    ..about_hours,
    review: Review { ..review, set_aside },
  })
}

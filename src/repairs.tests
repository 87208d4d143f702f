import ./examples { bos_pump, claim_with, claim_with_jobs, example_program, outcome, owed, service }
import ./filing { Mistake }
import ./meter { Hours, MeterChange }
import ./program { PartOnTwoLists, PartsLists }
import ./samples { complete_claim, date, gearbox_program, goodwill_to, invoice_for, job, on }
import ./statement { statement }

// Ann paid 5,000, of which 4,000 was for the covered repair.
fn ordinary() -> Claim {
  claim_with_jobs([job("GB-4410", 3400, labor: 600), service(1000)])
}

// Returns none unless the claim is referred.
fn also_needed(filed: Claim) -> List<Evidence>? {
  :referred(referral) = outcome(filed) else return none
  if referral.if_within is :also_needed(needed) { needed } else { List<Evidence>() }
}

// The first reading is from the day before the failure.
fn read_around(first: Hours, last: Hours) -> Claim {
  Claim { ..ordinary(), readings: [on("2025-09-17", first), on("2025-10-07", last)] }
}

test "a complete claim is paid, less goodwill and within the cap" {
  expect owed(ordinary()) == "Ann 4000.00"
  helped = Claim { ..ordinary(), goodwill: [goodwill_to("Ann", 750)] }
  expect owed(helped) == "Ann 3250.00"
  expect owed(helped, Program { ..example_program(), cap: 1000 }) == "Ann 250.00"
}

test "a seller gets the repair, and the buyer the damage that showed up later" {
  expect owed(claim_with(ordinary().invoices + [bos_pump()])) == "Ann 4000.00, Bo 900.00"
  expect outcome(claim_with([bos_pump()])) == :declined([:no_covered_work])
}

test "the hour limit is judged by what the readings allow, and not by the estimate" {
  expect owed(read_around(2900, 3000)) == "Ann 4000.00"
  expect owed(read_around(2952, 3100)) == "Ann 4000.00"  // Two days can't add more than 48 hours.
  expect also_needed(read_around(2952.1, 3100)) == []
  expect also_needed(read_around(3000, 3400)) == []
  expect outcome(read_around(3000.1, 3100)) == :declined([:over_hour_limit])
}

test "conflicting readings are referred, on whichever side of the limit they are" {
  expect also_needed(read_around(1200, 30)) == []
  expect also_needed(read_around(9000, 4000)) == []
}

test "a referral lists the other evidence too, and gives way to a sure refusal" {
  unclear = read_around(2990, 3010)
  expect also_needed(Claim { ..unclear, serial: none }) == [:serial_number]
  expect outcome(Claim { ..unclear, serial: "GX48000" }) == :declined([:serial_not_covered])
}

fn reading_from(take readings: List<Reading>, take meter_changes: List<MeterChange> = []) -> Date? {
  :referred(referral) = outcome(Claim { ..ordinary(), readings, meter_changes })
    else panic("the readings leave the hours unclear")
  referral.reading_from
}

test "a later reading is suggested only if the readings agree and are all before the failure" {
  before = Reading { date: date("2025-09-17"), hours: 2990 }
  expect reading_from([before]) == date("2025-09-18")
  expect reading_from([before, Reading { date: date("2025-09-08"), hours: 2995 }]) is none
  expect reading_from(read_around(2990, 3010).readings) is none

  that_day = Reading { date: date("2025-09-18"), hours: 2995 }
  expect reading_from([before, that_day, Reading { ..that_day, hours: 3005 }]) is none
  expect reading_from([], [MeterChange { date: before.date, old_hours: 2990 }])
    == date("2025-09-18")
  expect reading_from([before], [MeterChange { date: date("2025-10-07"), old_hours: 3010 }]) is none
}

test "every ground for declining is given" {
  hopeless = Claim {
    ..read_around(4000, 4001),
    serial: "X",
    invoices: [invoice_for([job("TO-20L", 9)])],
  }

  expect outcome(hopeless, Program { ..example_program(), month_limit: 12 }) == :declined([
    :serial_not_covered,
    :too_old(date("2023-03-15")),
    :over_hour_limit,
    :no_covered_work,
  ])
}

test "contradictions are refused" {
  expect outcome(
    claim_with(ordinary().invoices + ordinary().invoices)
  ) fails Mistake.repeated_invoice("7731")
  parts = PartsLists { covered: ["A"], supplies: ["A"] }
  expect outcome(ordinary(), Program { ..example_program(), parts }) fails PartOnTwoLists {
    number: "A",
  }
}

fn is_refused_or_written(program: Program, filed: Claim) -> Bool {
  assessment = assess(program, filed) catch _ { return true }
  statement(program, assessment).ends_with("\n")
}

test "any program and claim are refused or written out" (program: Program, filed: Claim) {
  expect is_refused_or_written(program, filed)

  // Nearly every drawn claim has a mistake, so its entries about hours are also tried by
  // themselves.
  about_hours = Claim {
    ..complete_claim(),
    readings: filed.readings,
    meter_changes: filed.meter_changes,
  }

  expect is_refused_or_written(gearbox_program(), about_hours)
  review = filed.review else return
  set_aside = copy filed.readings.first_items(review.set_aside.size)
  expect is_refused_or_written(gearbox_program(), Claim {
    ..about_hours,
    review: Review { ..review, set_aside },
  })
}

import ./examples { assessed, claim_with_jobs, example_claim, gearbox, printed, printed_outcome }
import ./filing { Claim, Mistake }
import ./hours {
  is_at_stake, is_over_limit, is_paid, later_reading, near_limit, range, read_as,
  with_falling_meter, with_new_meter, with_typo, without_anns_proof,
}
import ./samples { date, on }

fn to_set_aside(take set_aside: List<Reading>) -> Review {
  Review { reviewer: "Desk 4", reason: "fuel log", set_aside }
}

test "only a reading with the same date and hours is set aside" {
  typo = on("2025-01-01", 9000)
  others: List<Reading> = [
    Reading { ..typo, hours: 900 },
    Reading { ..typo, date: date("2025-01-02") },
  ]
  expect to_set_aside([typo]).kept([typo] + others + [typo]) == others
  expect to_set_aside([typo]).mistake(others, []) == :not_entered(typo)
}

test "a meter change can't be set aside, but may be all that's left" {
  reading = on("2025-01-01", 10)
  change = MeterChange { date: date("2025-02-01"), old_hours: 20 }
  expect to_set_aside([reading]).mistake([reading], [change]) is none
  expect to_set_aside([reading]).mistake([reading, reading], []) == :leaves_no_reading

  last = Reading { date: change.date, hours: change.old_hours }
  expect to_set_aside([last]).mistake([reading], [change]) == :not_entered(last)
}

test "hours found are no substitute for a reading" {
  review = Review { reviewer: "Di", reason: "fuel log", hours: 10 }
  expect review.mistake([], []) == :leaves_no_reading
}

// Whole claims, which build on the referrals of src/hours.tests

fn setting_aside(take set_aside: List<Reading>, take filed: Claim) -> Claim {
  Claim { ..filed, review: to_set_aside(set_aside) }
}

test "setting a typo aside leaves out every copy of it" {
  filed = setting_aside([on("2024-04-01", 9000)], with_typo())
  expect is_paid(filed) and range(filed) == "2310.0 to 2620.0"
  expect assessed(filed).review is some(:used(_))
  expect printed(filed).contains("\nSet aside: 9000.0 on 2024-04-01\n")
}

test "a review can't set aside a reading that wasn't entered, or all that were" {
  other = on("2024-04-01", 9001)
  expect assessed(setting_aside([other], with_typo())) fails Mistake.in_review(:not_entered(other))
  all = setting_aside(example_claim().readings + [on("2024-04-01", 9000)], with_typo())
  expect assessed(all) fails Mistake.in_review(:leaves_no_reading)
}

test "the readings that are left decide, so a claim may stay referred" {
  paid = setting_aside([on("2025-10-02", 250)], with_falling_meter(1500))
  expect is_paid(paid) and range(paid) == "1800.0 to 2976.0"

  unclear = setting_aside([on("2025-10-02", 250)], with_falling_meter(1600))
  expect is_at_stake(unclear) and range(unclear) == "1900.0 to 3076.0"
  expect printed(unclear).contains(later_reading)

  expect is_over_limit(setting_aside([on("2025-10-02", 250)], with_falling_meter(2800)))
}

test "a review can't set aside the readings that decline a claim" {
  readings: List<Reading> = [on("2025-08-01", 3005), on("2025-10-02", 3010)]
  filed = setting_aside([readings[0]], read_as(readings))
  expect is_over_limit(filed) and range(filed) == "3005.0 to 3010.0"
  expect assessed(filed).review is some(:not_used(_))
}

fn finding(hours: Hours, take filed: Claim, take set_aside: List<Reading> = []) -> Claim {
  Claim { ..filed, review: Review { reviewer: "Desk 4", reason: "fuel log", set_aside, hours } }
}

fn is_ruled_out(filed: Claim) -> Bool {
  is_at_stake(filed) and printed(filed).contains("\nThe readings don't allow the hours found.\n")
}

fn is_not_used(filed: Claim) -> Bool {
  assessed(filed).review is some(:not_used(_))
    and printed(filed).lines()[2..5]
      == ["Hour limit: 3000.0", "Review by Desk 4 not used, as the claim wouldn't be referred.", ""]
}

test "hours found within the range decide, ends included" {
  filed = finding(3000, near_limit())
  expect is_paid(filed) and range(filed) == "2800.0 to 3010.0"
  expect printed(filed).contains("\nReviewed by Desk 4: fuel log\nHours found: 3000.0\n")
  expect is_paid(finding(2800, near_limit()))
  expect is_over_limit(finding(3000.1, near_limit())) and is_over_limit(finding(3010, near_limit()))
}

test "hours found outside the range leave a claim referred" {
  expect is_ruled_out(finding(2799.9, near_limit())) and is_ruled_out(finding(3010.1, near_limit()))
  expect is_ruled_out(finding(2960, read_as(near_limit().readings + [on("2025-09-10", 2990)])))
}

test "hours that the readings don't allow are reported, and then the reading that may settle it" {
  filed =
    finding(3200, Claim { ..claim_with_jobs([gearbox()]), readings: [on("2025-09-10", 2900)] })
  expect printed(filed).lines()[1] == "Hours at failure: about 2900.0 (from 2900.0 to 3116.0)"
  expect printed_outcome(filed).starts_with("""
    REFERRED FOR REVIEW
    The readings don't show whether the machine was within the hour limit.
    The readings don't allow the hours found.
    A reading from 2025-09-18 or later may settle it.

    """)
  expect printed(filed).ends_with("At stake\nAnn    4,000.00  4,000.00      0.00  4,000.00\n")
}

test "a review doesn't excuse missing evidence" {
  expect assessed(finding(2960, without_anns_proof(near_limit()))).outcome
    == :needs_evidence([:proof_of_payment("7731", "Ann Okafor")])
}

test "a review isn't used if the readings decide, either way" {
  over = finding(2960, read_as(near_limit().readings + [on("2025-09-18", 3005)]))
  expect is_over_limit(over) and is_not_used(over)
  expect is_paid(finding(3100, example_claim())) and is_not_used(finding(3100, example_claim()))
}

test "a review isn't used on a claim that's declined on another ground, or has no date" {
  outside = finding(3005, Claim { ..near_limit(), serial: "GX-50000" })
  expect assessed(outside).outcome == :declined([:serial_not_covered]) and is_not_used(outside)
  undated = finding(2960, Claim { ..near_limit(), failed_on: none })
  expect assessed(undated).outcome == :needs_evidence([:failure_date]) and is_not_used(undated)
}

test "hours found don't settle a conflict, and must fit the readings that are left" {
  expect is_ruled_out(finding(2550, with_typo()))
  expect is_paid(finding(2550, with_typo(), [on("2024-04-01", 9000)]))

  // The readings that are left would have had it paid.
  expect is_ruled_out(finding(2700, with_typo(), [on("2024-04-01", 9000)]))
}

test "the hours found are the machine's, and not the new meter's" {
  expect is_paid(finding(2990, with_new_meter(2800, 200)))
  expect is_ruled_out(finding(390, with_new_meter(2800, 200)))
}

// The owner's worked cases about hours. Each is the example claim under the example program, with
// some changes. It failed on 2025-09-18, and the limit is 3,000 hours.
import ./examples { assessed, example_claim, owed_in, printed }
import ./filing { Claim, Mistake }
import ./meter { Hours, MeterChange, Reading }
import ./review { Review }
import ./samples { change, date, on }
import ./settlement { Settlement }

fn read_as(take readings: List<Reading>, take meter_changes: List<MeterChange> = []) -> Claim {
  Claim { ..example_claim(), readings, meter_changes }
}

fn range(filed: Claim) -> Text {
  some(:known(span, _)) = assessed(filed).hours else return "unknown"
  "{span.at_least} to {span.at_most}"
}

fn has_usual_amounts(settlement: Settlement) -> Bool {
  owed_in(settlement) == "Ann Okafor 4800.00, Prairie Mutual 2100.00"
}

fn is_paid(filed: Claim) -> Bool {
  assessed(filed).outcome is :approved(settlement) and has_usual_amounts(settlement)
}

fn is_referred(filed: Claim) -> Bool { assessed(filed).outcome is :referred(_) }

fn is_over_limit(filed: Claim) -> Bool { assessed(filed).outcome == :declined([:over_hour_limit]) }

fn with_new_meter(old_hours: Hours, new_hours: Hours = 0) -> Claim {
  readings: List<Reading> = [on("2024-04-01", 900), on("2025-08-01", 300), on("2025-10-02", 520)]
  read_as(readings, [change("2025-01-10", old_hours, new_hours)])
}

test "the old meter's hours count toward the limit" {
  expect is_paid(with_new_meter(1500))
  expect printed(with_new_meter(1500)).contains("about 1970.3 (from 1800.0 to 2020.0)\n")
  expect is_over_limit(with_new_meter(2800)) and range(with_new_meter(2800)) == "3100.0 to 3320.0"
}

test "the hours that a new meter came with don't count" {
  filed = with_new_meter(2800, 200)
  expect is_referred(filed) and range(filed) == "2900.0 to 3120.0"
}

test "two changes add up, in whatever order they're entered" {
  filed = read_as(
    [on("2025-08-01", 300), on("2025-10-02", 520)],
    [change("2025-01-10", 700, 50), change("2024-06-01", 1000)],
  )

  expect is_paid(filed) and range(filed) == "1950.0 to 2170.0"
}

test "a change counts as a reading, and no other may have its date" {
  var filed = read_as([on("2025-08-01", 2310)], [change("2025-10-02", 2620)])
  expect is_paid(filed) and range(filed) == "2310.0 to 2620.0"
  expect is_paid(Claim { ..filed, readings: [] })

  filed.readings.push(on("2025-10-02", each(0, 2620)))
  expect assessed(filed) fails Mistake.read_on_change_date(date("2025-10-02"))
}

fn with_falling_meter(old_hours: Hours) -> Claim {
  read_as([on("2025-08-01", 300), on("2025-10-02", 250)], [change("2025-01-10", old_hours)])
}

test "a conflict names its readings as they were entered" {
  expect is_referred(with_falling_meter(1500))
  expect printed(with_falling_meter(1500))
    .contains("as no meter could show 300.0 on 2025-08-01 and 250.0 on 2025-10-02\n")
}

const later_reading = "\nA reading from 2025-09-18 or later may settle it.\n"

fn is_at_stake(filed: Claim) -> Bool {
  assessed(filed).outcome is :referred(referral)
    and referral.if_within is :at_stake(settlement)
    and has_usual_amounts(settlement)
}

fn without_anns_proof(take filed: Claim) -> Claim {
  filed.invoices[0].payments[0].proof = none
  filed
}

test "a referral suggests a later reading, and shows the amounts unless evidence is missing" {
  filed = read_as([on("2025-04-01", 900)])
  expect is_at_stake(filed) and range(filed) == "900.0 to 5004.0"
  expect printed(filed).contains(later_reading)
  expect printed(without_anns_proof(filed))
    .ends_with(later_reading + "\nAlso needed:\n- proof that Ann Okafor paid toward invoice 7731\n")
}

fn near_limit() -> Claim { read_as([on("2025-08-01", 2800), on("2025-10-02", 3010)]) }

test "with a reading on each side, a referral suggests no other" {
  expect is_at_stake(near_limit()) and not printed(near_limit()).contains("A reading from")
}

fn with_typo() -> Claim {
  read_as(example_claim().readings + [on("2024-04-01", 9000), on("2024-04-01", 9000)])
}

test "a referral for a conflict shows the amounts too" {
  expect is_at_stake(with_typo()) and assessed(with_typo()).hours is some(:conflicting(_, _))
}

fn setting_aside(take set_aside: List<Reading>, take filed: Claim) -> Claim {
  Claim { ..filed, review: Review { reviewer: "Desk 4", reason: "fuel log", set_aside } }
}

test "setting a typo aside leaves out every copy of it" {
  filed = setting_aside([on("2024-04-01", 9000)], with_typo())
  expect is_paid(filed) and range(filed) == "2310.0 to 2620.0"
  expect assessed(filed).review is some(:used(_))
  expect printed(filed).contains("\nSet aside: 9000.0 on 2024-04-01\n")
}

test "a review can't set aside a reading that wasn't entered, or all that were" {
  other = on("2024-04-01", 9001)
  expect assessed(setting_aside([other], with_typo())) fails Mistake.in_review(:not_entered(other))
  all = setting_aside(example_claim().readings + [on("2024-04-01", 9000)], with_typo())
  expect assessed(all) fails Mistake.in_review(:leaves_no_reading)
}

test "the readings that are left decide, so a claim may stay referred" {
  paid = setting_aside([on("2025-10-02", 250)], with_falling_meter(1500))
  expect is_paid(paid) and range(paid) == "1800.0 to 2976.0"

  unclear = setting_aside([on("2025-10-02", 250)], with_falling_meter(1600))
  expect is_at_stake(unclear) and range(unclear) == "1900.0 to 3076.0"
  expect printed(unclear).contains(later_reading)

  expect is_over_limit(setting_aside([on("2025-10-02", 250)], with_falling_meter(2800)))
}

test "a review can't set aside the readings that decline a claim" {
  readings: List<Reading> = [on("2025-08-01", 3005), on("2025-10-02", 3010)]
  filed = setting_aside([readings[0]], read_as(readings))
  expect is_over_limit(filed) and range(filed) == "3005.0 to 3010.0"
  expect assessed(filed).review is some(:not_used(_))
}

fn finding(hours: Hours, take filed: Claim, take set_aside: List<Reading> = []) -> Claim {
  Claim { ..filed, review: Review { reviewer: "Desk 4", reason: "fuel log", set_aside, hours } }
}

fn is_ruled_out(filed: Claim) -> Bool {
  is_at_stake(filed) and printed(filed).contains("\nThe readings don't allow the hours found.\n")
}

fn is_not_used(filed: Claim) -> Bool {
  assessed(filed).review is some(:not_used(_))
    and printed(filed).lines()[2..5]
      == ["Hour limit: 3000.0", "Review by Desk 4 not used, as the claim wouldn't be referred.", ""]
}

test "hours found within the range decide, ends included" {
  filed = finding(3000, near_limit())
  expect is_paid(filed) and range(filed) == "2800.0 to 3010.0"
  expect printed(filed).contains("\nReviewed by Desk 4: fuel log\nHours found: 3000.0\n")
  expect is_paid(finding(2800, near_limit()))
  expect is_over_limit(finding(3000.1, near_limit())) and is_over_limit(finding(3010, near_limit()))
}

test "hours found outside the range leave a claim referred" {
  expect is_ruled_out(finding(2799.9, near_limit())) and is_ruled_out(finding(3010.1, near_limit()))
  expect is_ruled_out(finding(2960, read_as(near_limit().readings + [on("2025-09-10", 2990)])))
}

test "a review doesn't excuse missing evidence" {
  expect assessed(finding(2960, without_anns_proof(near_limit()))).outcome
    == :needs_evidence([:proof_of_payment("7731", "Ann Okafor")])
}

test "a review isn't used if the readings decide, either way" {
  over = finding(2960, read_as(near_limit().readings + [on("2025-09-18", 3005)]))
  expect is_over_limit(over) and is_not_used(over)
  expect is_paid(finding(3100, example_claim())) and is_not_used(finding(3100, example_claim()))
}

test "a review isn't used on a claim that's declined on another ground, or has no date" {
  outside = finding(3005, Claim { ..near_limit(), serial: "GX-50000" })
  expect assessed(outside).outcome == :declined([:serial_not_covered]) and is_not_used(outside)
  undated = finding(2960, Claim { ..near_limit(), failed_on: none })
  expect assessed(undated).outcome == :needs_evidence([:failure_date]) and is_not_used(undated)
}

test "hours found don't settle a conflict, and must fit the readings that are left" {
  expect is_ruled_out(finding(2550, with_typo()))
  expect is_paid(finding(2550, with_typo(), [on("2024-04-01", 9000)]))

  // The readings that are left would have had it paid.
  expect is_ruled_out(finding(2700, with_typo(), [on("2024-04-01", 9000)]))
}

test "the hours found are the machine's, and not the new meter's" {
  expect is_paid(finding(2990, with_new_meter(2800, 200)))
  expect is_ruled_out(finding(390, with_new_meter(2800, 200)))
}

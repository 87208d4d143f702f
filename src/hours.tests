// The hour limit, replaced meters and referrals. Each case is the example claim under the example
// program, with some changes. It failed on 2025-09-18, and the limit is 3,000 hours.
import time { Date }
import ./examples {
  assessed, claim_with_jobs, example_claim, gearbox, outcome, owed, owed_in, printed,
}
import ./filing { Mistake }
import ./meter { Hours, MeterChange }
import ./samples { change, date, on }
import ./settlement { Settlement }

pub fn read_as(take readings: List<Reading>, take meter_changes: List<MeterChange> = []) -> Claim {
  Claim { ..example_claim(), readings, meter_changes }
}

pub fn range(filed: Claim) -> Text {
  some(:known(span, _)) = assessed(filed).hours else return "unknown"
  "{span.at_least} to {span.at_most}"
}

fn has_usual_amounts(settlement: Settlement) -> Bool {
  owed_in(settlement) == "Ann Okafor 4800.00, Prairie Mutual 2100.00"
}

pub fn is_paid(filed: Claim) -> Bool {
  outcome(filed) is :approved(settlement) and has_usual_amounts(settlement)
}

fn is_referred(filed: Claim) -> Bool { outcome(filed) is :referred(_) }

pub fn is_at_stake(filed: Claim) -> Bool {
  outcome(filed) is :referred(referral)
    and referral.if_within is :at_stake(settlement)
    and has_usual_amounts(settlement)
}

pub fn is_over_limit(filed: Claim) -> Bool { outcome(filed) == :declined([:over_hour_limit]) }

// The limit

// The first reading is from the day before the failure.
fn read_around(first: Hours, last: Hours) -> Claim {
  read_as([on("2025-09-17", first), on("2025-10-07", last)])
}

test "the hour limit is judged by what the readings allow, and not by the estimate" {
  expect is_paid(read_around(2900, 3000))
  expect is_paid(read_around(2952, 3100))  // Two days can't add more than 48 hours.
  expect is_at_stake(read_around(2952.1, 3100))
  expect is_at_stake(read_around(3000, 3400))
  expect is_over_limit(read_around(3000.1, 3100))
}

test "conflicting readings are referred, on whichever side of the limit they are" {
  expect is_at_stake(read_around(1200, 30))
  expect is_at_stake(read_around(9000, 4000))
}

test "with readings from just one day, the estimate is the one nearest to the failure" {
  (readings, hours) = each(
    ([on("2025-09-10", 2300), on("2025-09-10", 2310)], "about 2310.0 (from 2310.0 to 2516.0)"),
    ([on("2025-10-02", 2600), on("2025-10-02", 2620)], "about 2600.0 (from 2260.0 to 2600.0)"),
  )

  filed = Claim { ..claim_with_jobs([gearbox()]), readings }
  expect printed(filed).lines()[1] == "Hours at failure: {hours}"
  expect owed(filed) == "Ann 4000.00"
}

// A replaced meter

pub fn with_new_meter(old_hours: Hours, new_hours: Hours = 0) -> Claim {
  readings: List<Reading> = [on("2024-04-01", 900), on("2025-08-01", 300), on("2025-10-02", 520)]
  read_as(readings, [change("2025-01-10", old_hours, new_hours)])
}

test "the old meter's hours count toward the limit" {
  expect is_paid(with_new_meter(1500))
  expect printed(with_new_meter(1500)).contains("about 1970.3 (from 1800.0 to 2020.0)\n")
  expect is_over_limit(with_new_meter(2800)) and range(with_new_meter(2800)) == "3100.0 to 3320.0"
}

test "the hours that a new meter came with don't count" {
  filed = with_new_meter(2800, 200)
  expect is_referred(filed) and range(filed) == "2900.0 to 3120.0"
}

test "two changes add up, in whatever order they're entered" {
  filed = read_as(
    [on("2025-08-01", 300), on("2025-10-02", 520)],
    [change("2025-01-10", 700, 50), change("2024-06-01", 1000)],
  )

  expect is_paid(filed) and range(filed) == "1950.0 to 2170.0"
}

test "a change counts as a reading, and no other may have its date" {
  var filed = read_as([on("2025-08-01", 2310)], [change("2025-10-02", 2620)])
  expect is_paid(filed) and range(filed) == "2310.0 to 2620.0"
  expect is_paid(Claim { ..filed, readings: [] })

  filed.readings.push(on("2025-10-02", each(0, 2620)))
  expect assessed(filed) fails Mistake.read_on_change_date(date("2025-10-02"))
}

pub fn with_falling_meter(old_hours: Hours) -> Claim {
  read_as([on("2025-08-01", 300), on("2025-10-02", 250)], [change("2025-01-10", old_hours)])
}

test "a conflict names its readings as they were entered" {
  expect is_referred(with_falling_meter(1500))
  expect printed(with_falling_meter(1500))
    .contains("as no meter could show 300.0 on 2025-08-01 and 250.0 on 2025-10-02\n")
}

// Referrals

pub const later_reading = "\nA reading from 2025-09-18 or later may settle it.\n"

pub fn without_anns_proof(take filed: Claim) -> Claim {
  filed.invoices[0].payments[0].proof = none
  filed
}

test "a referral suggests a later reading, and shows the amounts unless evidence is missing" {
  filed = read_as([on("2025-04-01", 900)])
  expect is_at_stake(filed) and range(filed) == "900.0 to 5004.0"
  expect printed(filed).contains(later_reading)
  expect printed(without_anns_proof(filed))
    .ends_with(later_reading + "\nAlso needed:\n- proof that Ann Okafor paid toward invoice 7731\n")
}

pub fn near_limit() -> Claim { read_as([on("2025-08-01", 2800), on("2025-10-02", 3010)]) }

test "with a reading on each side, a referral suggests no other" {
  expect is_at_stake(near_limit()) and not printed(near_limit()).contains("A reading from")
}

pub fn with_typo() -> Claim {
  read_as(example_claim().readings + [on("2024-04-01", 9000), on("2024-04-01", 9000)])
}

test "a referral for a conflict shows the amounts too" {
  expect is_at_stake(with_typo()) and assessed(with_typo()).hours is some(:conflicting(_, _))
}

test "a referral lists the other evidence too, and gives way to a sure refusal" {
  unclear = read_around(2990, 3010)
  expect outcome(Claim { ..unclear, serial: none }) is :referred(referral)
    and referral.if_within == :also_needed([:serial_number])
  expect outcome(Claim { ..unclear, serial: "GX48000" }) == :declined([:serial_not_covered])
}

fn reading_from(take readings: List<Reading>, take meter_changes: List<MeterChange> = []) -> Date? {
  :referred(referral) =
    outcome(read_as(readings, meter_changes)) else panic("the readings leave the hours unclear")
  referral.reading_from
}

test "a later reading is suggested only if the readings agree and are all before the failure" {
  before = on("2025-09-17", 2990)
  expect reading_from([before]) == date("2025-09-18")
  expect reading_from([before, on("2025-09-08", 2995)]) is none
  expect reading_from(read_around(2990, 3010).readings) is none

  that_day = on("2025-09-18", 2995)
  expect reading_from([before, that_day, Reading { ..that_day, hours: 3005 }]) is none
  expect reading_from([], [change("2025-09-17", 2990)]) == date("2025-09-18")
  expect reading_from([before], [change("2025-10-07", 3010)]) is none
}

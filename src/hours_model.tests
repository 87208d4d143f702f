// Tries readings, meter changes and reviews against a plain model in tenths of an hour, which
// shares no code with the library.
import time { Date }
import ./filing { Claim }
import ./meter { Hours, MeterChange, MeterTenths, Reading }
import ./program { Program }
import ./repairs { assess }
import ./review { Review }
import ./samples { complete_claim, date, gearbox_program }

const limit = 1000

type Day = Int where -5 <= it <= 3  // Counted from the failure.
type Nudge = Int where -2 <= it <= 2

// The machine runs 10 hours a day, and reaches the limit at the failure. Entries are nudged from
// that in steps of 6 hours, so they often tie, conflict or just meet a bound.
data Entry { day: Day, nudge: Nudge, new_meter: u8?, is_set_aside: Bool }

data History { entries: List<Entry>, found: (Nudge, Nudge)?, has_serial: Bool }
  where 1 <= entries.size <= 5

fn date_of(day: Int) -> Date {
  date("2025-06-11").plus_days(day) else panic("that's in the calendar")
}

fn tenths(count: Int) -> Hours { MeterTenths.units(count) }

// A change is entered only if it has its day to itself.
fn History.filed(self) -> Claim {
  var filed = Claim { ..complete_claim(), readings: [] }, set_aside = List<Reading>(), unseen = 0
  for entry in @entries.sorted_by(entry => entry.day) {
    shown = max(limit + 100 * entry.day + 60 * entry.nudge - unseen, 0)
    reading = Reading { date: date_of(entry.day), hours: tenths(shown) }
    if entry.new_meter is some(first) and @entries.count(other => other.day == entry.day) == 1 {
      change = MeterChange {
        date: reading.date,
        old_hours: reading.hours,
        new_hours: tenths(first),
      }

      filed.meter_changes.insert(0, change)
      unseen += shown - first
    } else {
      filed.readings.insert(0, reading)
      if entry.is_set_aside { set_aside.push(reading) }
    }
  }

  hours = @found.map(((steps, extra)) => tenths(limit + 60 * steps + extra))
  if hours is not none or not set_aside.is_empty() {
    filed.review = Review { reviewer: "Di", reason: "fuel log", set_aside, hours }
  }

  if not @has_serial { filed.serial = none }
  filed
}

// The day and the machine's hours of each reading that's left, and of each change.
fn model_points(filed: Claim, set_aside: [Reading]) -> List<(Int, Int)> {
  var shown = filed.readings.filter(each => not set_aside.has(each))
  for change in filed.meter_changes {
    shown.push(Reading { date: change.date, hours: change.old_hours })
  }

  shown.map(each => {
    earlier = filed.meter_changes.filter(change => change.date < each.date)
    carried = earlier.sum(change => change.old_hours.units - change.new_hours.units)
    (time.days_between(date_of(0), each.date), each.hours.units + carried)
  })
}

// Returns none if the points conflict.
fn model_range(points: [(Int, Int)]) -> (Int, Int)? {
  var low = 0, high = Int.max_value()
  for (day, hours) in points {
    for (other_day, other) in points {
      if other_day > day and other < hours { return none }
      if other_day >= day and other - hours > 240 * (other_day - day + 1) { return none }
    }

    if day < 0 {
      low = max(low, hours)
      high = min(high, hours + 240 * (1 - day))
    }

    if day > 0 {
      low = max(low, hours - 240 * (1 + day))
      high = min(high, hours)
    }
  }

  that_day = points.filter(point => point.0 == 0).map(point => point.1)
  if that_day.min() is some(least) { low = max(low, least) }
  if that_day.max() is some(most) { high = min(high, most) }
  (low, high)
}

type Verdict = within | over | unclear | ruled_out

data Answer { range: (Int, Int)?, verdict: Verdict, is_review_used: Bool, wants_reading: Bool }

fn model_answer(points: [(Int, Int)], found: Int?, is_review_used: Bool) -> Answer {
  range = model_range(points)
  verdict: Verdict = match (range, found) {
    (some((low, high)), some(hours)) if low <= hours <= high => if hours <= limit {
      :within
    } else {
      :over
    }
    (_, some(_)) => :ruled_out
    (some((_, high)), none) if high <= limit => :within
    (some((low, _)), none) if low > limit => :over
    else => :unclear
  }

  wants_reading =
    verdict is :unclear | :ruled_out and range is not none and points.all(point => point.0 < 0)
  Answer { range, verdict, is_review_used, wants_reading }
}

// Returns none if the claim is to be refused.
fn model(filed: Claim) -> Answer? {
  unreviewed = model_answer(model_points(filed, []), none, false)
  review = filed.review else return unreviewed
  left = model_points(filed, review.set_aside)
  if left.is_empty() { return none }
  if unreviewed.verdict != :unclear { return unreviewed }
  model_answer(left, review.hours?.units, true)
}

fn terms() -> Program { Program { ..gearbox_program(), hour_limit: tenths(limit) } }

fn answer(filed: Claim) -> Answer? {
  assessment = assess(terms(), filed) catch _ { return none }
  Answer {
    range: if assessment.hours is some(:known(span, _)) {
      (span.at_least.units, span.at_most.units)
    } else {
      none
    },
    verdict: match assessment.outcome {
      :approved(_) | :needs_evidence(_) => :within
      :declined(_) => :over
      :referred(referral) => if referral.are_hours_ruled_out { :ruled_out } else { :unclear }
    },
    is_review_used: assessment.review is some(:used(_)),
    wants_reading: assessment.outcome is :referred(referral)
      and referral.reading_from == date_of(0),
  }
}

test "the range, the verdict on hours and the use of a review are the model's" (history: History) {
  expect answer(history.filed()) == model(history.filed())
}

test "a review changes nothing but what a referral comes to" (history: History) {
  filed = history.filed()
  after = assess(terms(), filed) catch _ { return }
  before = assess(terms(), Claim { ..filed, review: none })
  :referred(referral) = before.outcome else {
    expect after.hours == before.hours and after.outcome == before.outcome
    return
  }

  match after.outcome {
    :approved(settlement) => expect referral.if_within == :at_stake(settlement)
    :needs_evidence(needed) => expect referral.if_within == :also_needed(needed)
    :referred(again) => expect again.if_within == referral.if_within
    :declined(grounds) => expect grounds == [:over_hour_limit]
  }
}

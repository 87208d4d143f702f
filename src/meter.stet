// Works out a machine's hours at a failure, from dated hour meter readings.
import json { Json }
import time { Date }

pub type MeterTenths = Decimal(1)

// The calendar has fewer hours than this, so no real meter is refused.
pub type Hours = MeterTenths where 0 <= it <= 100_000_000

pub data Reading is Json { date: Date, hours: Hours }

pub Reading is Shown {
  fn text(self) -> Text { "{@hours} on {@date}" }
}

// The old meter's last reading, and the new meter's first.
pub data MeterChange is Json { date: Date, old_hours: Hours, new_hours: Hours = 0 }

// The machine's own hours at a reading, beside what the meter of the time showed. They're below
// zero if a new meter went back by more than the machine had run, which is a conflict.
pub data MachineReading { date: Date, hours: MeterTenths, shown: Hours }

// The hours that the readings allow, with both ends included.
pub data Span { at_least: MeterTenths, at_most: MeterTenths }

pub type HoursAtFailure =
  | no_readings
  | conflicting(first: Reading, second: Reading)  // No working meter could have shown both.
  | known(span: Span, estimate: MeterTenths)

pub type Standing = within | over | unclear

// Only the span decides. The estimate assumes steady use, which a harvest is anything but.
pub fn Span.standing(self, limit: Hours) -> Standing {
  if @at_most <= limit { :within } else if @at_least > limit { :over } else { :unclear }
}

// Whether the meter could have shown these hours at the failure. It never runs backward, and gains
// at most 24 hours on each day. If it was read on the day itself, the hours are among what was
// read.
pub spec fn could_have_shown(
  readings: [MachineReading],
  failed_on: Date,
  hours: MeterTenths,
) -> Bool {
  that_day = readings.filter(reading => reading.date == failed_on)
  is_as_read = that_day.any(low => low.hours <= hours) and that_day.any(high => high.hours >= hours)

  hours >= 0 and every reading in readings {
    days = time.days_between(reading.date, failed_on)
    tenths = hours.units - reading.hours.units
    if reading.date == failed_on {
      is_as_read
    } else if days > 0 {
      0 <= tenths <= 240 * (days + 1)
    } else {
      0 <= -tenths <= 240 * (1 - days)
    }
  }
}

// Whether a meter could have gone from the first reading to the second, if that isn't dated
// earlier.
spec fn could_follow(first: MachineReading, second: MachineReading) -> Bool {
  days = time.days_between(first.date, second.date)
  tenths = second.hours.units - first.hours.units
  days < 0 or (tenths <= 240 * (days + 1) and (days == 0 or tenths >= 0))
}

pub spec fn all_agree(readings: [MachineReading]) -> Bool {
  every first in readings {
    every second in readings { could_follow(first, second) }
  }
}

pub spec fn is_conflict_in(readings: [MachineReading], first: Reading, second: Reading) -> Bool {
  any a in readings {
    any b in readings {
      is_entered_as(a, first) and is_entered_as(b, second) and not could_follow(a, b)
    }
  }
}

spec fn is_entered_as(reading: MachineReading, entered: Reading) -> Bool {
  reading.date == entered.date and reading.shown == entered.hours
}

// What the machine had run by this date that its meter didn't show.
spec fn carried_over(changes: [MeterChange], date: Date) -> MeterTenths {
  changes.sum(change => if change.date < date { change.old_hours - change.new_hours } else { 0 })
}

// Whether any hours below zero come after some that aren't, so that they show up as a conflict.
spec fn starts_from_zero(readings: [MachineReading]) -> Bool {
  every reading in readings {
    reading.hours >= 0
      or any earlier in readings { earlier.date < reading.date and earlier.hours >= 0 }
  }
}

spec fn is_in_order(readings: [MachineReading]) -> Bool {
  every j in 0..readings.size {
    every i in 0..j {
      days = time.days_between(readings[i].date, readings[j].date)
      days > 0 or (days == 0 and readings[i].hours <= readings[j].hours)
    }
  }
}

spec fn never_falls(readings: [MachineReading]) -> Bool {
  every j in 0..readings.size {
    every i in 0..j { readings[i].hours <= readings[j].hours }
  }
}

// Each change counts as a reading of the old meter. Both lists may be in any order.
pub fn machine_readings(readings: [Reading], changes: [MeterChange]) -> List<MachineReading> {
  claim result.size == readings.size + changes.size
  claim every i, reading in readings { is_entered_as(result[i], reading) }
  claim every i, change in changes {
    is_entered_as(result[readings.size + i], Reading { date: change.date, hours: change.old_hours })
  }

  claim every reading in result {
    reading.hours == reading.shown + carried_over(changes, reading.date)
  }

  claim starts_from_zero(result) by { first_change_is_from_zero(result, changes) }

  // What's carried over by none of the changes, by the first, by the first two, and so on.
  in_order = changes.sorted_by(change => change.date.day_number())
  var carried: List<MeterTenths> = [0]
  for at, change in in_order {
    invariant every i in 0..=at {
      carried[i] == in_order[..i].sum(each => each.old_hours - each.new_hours)
    }

    carried.push(carried[at] + change.old_hours - change.new_hours)
  }

  // Sorting the changes doesn't alter what's carried over to any date.
  prove every date: Date { carried_over(in_order, date) == carried_over(changes, date) }
  prove every date: Date { in_order.is_partitioned(change => change.date < date) }

  last_readings = changes.map(change => Reading { date: change.date, hours: change.old_hours })
  (readings + last_readings).map(reading => {
    earlier = in_order.partition_point(change => change.date < reading.date)
    proof only_earlier_changes_count(in_order, earlier, reading.date)
    MachineReading {
      date: reading.date,
      hours: reading.hours + carried[earlier],
      shown: reading.hours,
    }
  })
}

proof fn only_earlier_changes_count(changes: [MeterChange], earlier: Int, date: Date) {
  require 0 <= earlier <= changes.size
  require every change in changes[..earlier] { change.date < date }
  require every change in changes[earlier..] { not (change.date < date) }

  claim carried_over(changes, date)
    == changes[..earlier].sum(each => each.old_hours - each.new_hours)
}

// Nothing is carried over until the first change, which is itself one of the readings.
proof fn first_change_is_from_zero(readings: [MachineReading], changes: [MeterChange]) {
  require every reading in readings {
    reading.hours == reading.shown + carried_over(changes, reading.date)
  }

  require every change in changes {
    any reading in readings { reading.date == change.date }
  }

  claim starts_from_zero(readings)

  if changes.min_by(change => change.date.day_number()) is some(first) {
    prove every reading in readings {
      first.date < reading.date or carried_over(changes, reading.date) == 0
    }

    prove any reading in readings { reading.date == first.date and reading.hours >= 0 }
  }
}

fn MachineReading.as_entered(self) -> Reading { Reading { date: @date, hours: @shown } }

// The readings may be in any order. A conflict names two of them as they were entered.
//
// `first_overrun` alone would find any meter that outran the clock. The two looks before it decide
// which pair is named when several conflict: first two neighbors, which point most closely to a
// typo, and then the two that leave no possible hours at the failure.
pub fn hours_at_failure(readings: [MachineReading], failed_on: Date) -> HoursAtFailure {
  proved require starts_from_zero(readings)

  claim (result is :no_readings) == readings.is_empty()
  claim (result is :conflicting(_, _)) == not all_agree(readings)
  claim if result is :conflicting(first, second) { is_conflict_in(readings, first, second) }
  claim if result is :known(span, estimate) { span.at_least <= estimate <= span.at_most }
  claim if result is :known(span, _) {
    every hours: MeterTenths {
      (span.at_least <= hours <= span.at_most) == could_have_shown(readings, failed_on, hours)
    }
  }

  in_order = readings.sorted_by(reading => (reading.date.day_number(), reading.hours))
  prove is_in_order(in_order)
  prove all_agree(in_order) == all_agree(readings)

  // Only this look finds a meter that went backward, and all that follows relies on there being
  // none.
  if first_bad_step(in_order) is some((first, second)) { return :conflicting(first, second) }

  prove every reading in in_order { reading.hours >= 0 }
  prove every reading in readings { reading.hours >= 0 }
  that_day = span_read_on(readings, failed_on)
  floor = readings.max_by(reading => allowed_by(reading, failed_on, that_day).at_least)
    else return :no_readings
  ceiling = readings.min_by(reading => allowed_by(reading, failed_on, that_day).at_most)
    else panic("there's a reading, since one gave the floor")
  span = Span {
    at_least: allowed_by(floor, failed_on, that_day).at_least,
    at_most: allowed_by(ceiling, failed_on, that_day).at_most,
  }

  // Each step from one reading to the next can be possible, though all of them together aren't.
  // If that empties the span, the two readings that set its ends are the ones to review.
  if span.at_least > span.at_most {
    prove not could_follow(ceiling, floor)
    return :conflicting(ceiling.as_entered(), floor.as_entered())
  }

  // It can also happen too far from the failure to show in the span.
  if first_overrun(in_order) is some((first, second)) { return :conflicting(first, second) }

  // Steady use can lead outside of what's possible, as to below zero before the first reading.
  :known(span, at_steady_use(in_order, failed_on).clamp(span.at_least, span.at_most))
}

// The most that a meter can gain between two dates. Both days count, as readings have no time.
fn most_gained(a: Date, b: Date) -> MeterTenths {
  MeterTenths(24) * (time.days_between(a, b).abs() + 1)
}

// Finds two neighbors between which the meter went backward or outran the clock.
fn first_bad_step(in_order: [MachineReading]) -> (Reading, Reading)? {
  claim if is_in_order(in_order) and result is some((first, second)) {
    is_conflict_in(in_order, first, second)
  }

  claim if result is none { never_falls(in_order) }

  for i in 1..in_order.size {
    first = in_order[i - 1]
    second = in_order[i]
    gained = second.hours - first.hours
    if gained < 0 or gained > most_gained(first.date, second.date) {
      return (first.as_entered(), second.as_entered())
    }
  }

  none
}

// Finds a reading that's too far above any earlier one, and not just the one before it.
fn first_overrun(in_order: [MachineReading]) -> (Reading, Reading)? {
  claim if is_in_order(in_order) and never_falls(in_order) {
    if result is some((first, second)) {
      is_conflict_in(in_order, first, second)
    } else {
      all_agree(in_order)
    }
  }

  // Of the readings so far, this one allows the fewest hours from here on.
  var strictest = try in_order.first()
  for at, reading in in_order {
    invariant in_order[..max(at, 1)].has(strictest)
    invariant every each in in_order[..at] {
      (strictest.hours - each.hours).units <= 240 * time.days_between(each.date, strictest.date)
    }

    invariant if is_in_order(in_order) and never_falls(in_order) { all_agree(in_order[..at]) }

    gained = reading.hours - strictest.hours
    if gained > most_gained(strictest.date, reading.date) {
      return (strictest.as_entered(), reading.as_entered())
    }

    if gained < MeterTenths(24) * time.days_between(strictest.date, reading.date) {
      strictest = reading
    }
  }

  none
}

fn span_read_on(readings: [MachineReading], date: Date) -> Span? {
  that_day = readings.filter(reading => reading.date == date)
  lowest = try that_day.min_by(reading => reading.hours)
  highest = try that_day.max_by(reading => reading.hours)
  Span { at_least: lowest.hours, at_most: highest.hours }
}

// What one reading says about the hours at the failure. Those from the day itself speak together,
// since any of them could be the one that was taken at the failure.
fn allowed_by(reading: MachineReading, failed_on: Date, that_day: Span?) -> Span {
  if reading.date == failed_on and that_day is some(span) { return span }

  gain = most_gained(reading.date, failed_on)
  if time.days_between(reading.date, failed_on) > 0 {
    Span { at_least: reading.hours, at_most: reading.hours + gain }
  } else {
    Span { at_least: max(reading.hours - gain, 0), at_most: reading.hours }
  }
}

// Follows the line through the readings on each side of the date. If they're all on one side, it
// follows the line through the first and the last, which evens out the seasons.
fn at_steady_use(in_order: [MachineReading], date: Date) -> MeterTenths {
  require not in_order.is_empty()

  later = in_order.count(reading => reading.date <= date)
  (from, to) = if 0 < later < in_order.size {
    (in_order[later - 1], in_order[later])
  } else {
    (in_order[0], in_order[in_order.size - 1])
  }

  days = time.days_between(from.date, to.date)
  if days == 0 {
    return if date < from.date { from.hours } else { to.hours }
  }

  gained = (to.hours - from.hours).mul_div(time.days_between(from.date, date), days, :half_up)
    else panic("the largest reading, times all the days of the calendar, fits in an Int")
  from.hours + gained
}

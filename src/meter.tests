import ./samples { change, date, on }

fn on_june_11(readings: [Reading], changes: [MeterChange] = []) -> HoursAtFailure {
  hours_at_failure(machine_readings(readings, changes), date("2025-06-11"))
}

fn between(at_least: Hours, at_most: Hours) -> Span { Span { at_least, at_most } }

expect on_june_11([]) == :no_readings

test "the estimate is on the line between the nearest readings, in whatever order they come" {
  readings = [on("2025-07-11", 1100), on("2024-01-01", 10), on("2025-06-01", 1000)]
  expect on_june_11(readings) == :known(between(1000, 1100), 1025)
}

test "readings on one side are bounded by 24 hours a day, and follow the average use" {
  expect on_june_11([on("2025-05-22", 950), on("2025-06-01", 1000)])
    == :known(between(1000, 1264), 1050)
  expect on_june_11([on("2025-06-21", 1000), on("2025-07-01", 1050)])
    == :known(between(736, 1000), 950)
  expect on_june_11([on("2025-06-01", 1000)]) == :known(between(1000, 1264), 1000)
}

test "the estimate is never below zero" {
  expect on_june_11([on("2025-08-01", 10), on("2025-08-02", 30)]) == :known(between(0, 10), 0)
}

test "readings on the day of the failure are the hours at the failure" {
  expect on_june_11([on("2025-06-01", 900), on("2025-06-11", 1000), on("2025-07-01", 1200)])
    == :known(between(1000, 1000), 1000)
  expect on_june_11([on("2025-06-11", 1000.5), on("2025-06-11", 998)])
    == :known(between(998, 1000.5), 1000.5)
}

test "a meter that goes back or outruns the clock is a conflict" {
  first = on("2025-01-01", 2900)
  for second in [on("2025-02-01", 40), on("2025-01-02", 2948.1), on("2025-01-01", 2924.1)] {
    expect on_june_11([second, first]) == :conflicting(first, second)
  }

  expect on_june_11([first, on("2025-01-02", 2948)]) is :known(_, _)
}

test "steps that are each possible can conflict together" {
  readings = [
    on("2025-06-08", 0),
    on("2025-06-09", 48),
    on("2025-06-10", 96),
    on("2025-06-11", 144),
  ]
  expect on_june_11(readings) == :conflicting(readings[0], readings[3])
}

test "two neighbors that conflict are named before any wider pair" {
  too_fast = [on("2025-01-01", 0), on("2025-01-02", 48), on("2025-01-03", 96)]
  (last_good, typo) = (on("2025-03-01", 100), on("2025-03-02", 1010))
  expect on_june_11(too_fast) == :conflicting(too_fast[0], too_fast[2])
  expect on_june_11(too_fast + [last_good, typo]) == :conflicting(last_good, typo)
}

test "a reading in between doesn't hide a meter that outran the clock, at any date" {
  for day in ["2025-01-0", "2025-12-0"] {
    (first, last) = (on("{day}1", 0), on("{day}3", 72.1))
    expect on_june_11([first, last]) == :conflicting(first, last)
    expect on_june_11([first, on("{day}2", 36), last]) == :conflicting(first, last)
    expect on_june_11([first, on("{day}2", 36), on("{day}3", 72)]) is :known(_, _)
  }

  one_day = [on("2025-06-11", 0), on("2025-06-11", 20), on("2025-06-11", 40)]
  expect on_june_11(one_day) == :conflicting(one_day[0], one_day[2])
}

test "the ends of the calendar don't overflow" {
  readings = [on("0000-01-01", 0), on("0000-01-02", 48)]
  expect hours_at_failure(machine_readings(readings, []), date("9999-12-31")) is :known(_, _)
}

test "the limit itself is within the limit" {
  expect between(2900, 3000).standing(3000) == :within
  expect between(3000, 3000.1).standing(3000) == :unclear
  expect between(3000.1, 3200).standing(3000) == :over
}

test "a change on the day of the failure gives the hours at the failure" {
  changes = [change("2025-06-11", 400, 9000), change("2024-01-01", 1000)]
  expect on_june_11([on("2025-07-01", 9010)], changes) == :known(between(1400, 1400), 1400)
}

test "a conflict with a change names the old meter's last reading" {
  changes = [change("2024-01-01", 1000), change("2025-01-10", 700)]
  expect on_june_11([on("2024-12-01", 710)], changes)
    == :conflicting(on("2024-12-01", 710), on("2025-01-10", 700))
}

test "a new meter that goes back is a conflict, even to below the machine's first hour" {
  shown: Hours = each(4999.9, 0)
  expect on_june_11([on("2025-02-01", shown)], [change("2025-01-10", 100, 5000)])
    == :conflicting(on("2025-01-10", 100), on("2025-02-01", shown))
}

test "the machine's hours may be more than one meter can show" {
  expect on_june_11([on("2025-06-11", 5)], [change("2025-06-10", 100_000_000)])
    == :known(Span { at_least: 100_000_005, at_most: 100_000_005 }, 100_000_005)
}

type HoursInDay = Int where 0 <= it <= 24

// A day's work, with what was run before and after the moment when the meter may have been read.
data Workday { morning: HoursInDay, afternoon: HoursInDay, is_read: Bool }
  where morning + afternoon <= 24

test "a working meter never conflicts, and the span has the true hours" (
  before: List<Workday>,
  failure: Workday,
  after: List<Workday>,
) {
  start = date("2025-01-01")
  var readings = List<Reading>(), run = 0, true_hours = MeterTenths(0)
  for index, day in before + [failure] + after {
    run += day.morning
    if index == before.size { true_hours = MeterTenths(run) }
    today = start.plus_days(index) else panic("that's in the calendar")
    if day.is_read {
      readings.push(Reading { date: today, hours: MeterTenths(run) })
    }

    run += day.afternoon
  }

  failed_on = start.plus_days(before.size) else panic("that's in the calendar")
  found = hours_at_failure(machine_readings(readings.reversed(), []), failed_on)
  if found is :known(span, estimate) {
    expect span.at_least <= true_hours <= span.at_most
    expect span.at_least <= estimate <= span.at_most
  } else {
    expect found == :no_readings and readings.is_empty()
  }
}

// If the day has a new meter's first reading, the meter is replaced when it would have been read.
data ShopDay { work: Workday, new_meter: u16? }

test "replacing a working meter tells just what reading it would have" (
  days: List<ShopDay>,
  failure_day: u8,
) {
  start = date("2025-01-01")
  var readings = List<Reading>(), changes = List<MeterChange>(), on_one_meter = List<Reading>()
  var run = MeterTenths(0), shown = MeterTenths(0)
  for index, day in days {
    today = start.plus_days(index) else panic("that's in the calendar")
    run += MeterTenths(day.work.morning)
    shown += MeterTenths(day.work.morning)
    if day.new_meter is some(first) {
      changes.push(MeterChange { date: today, old_hours: shown, new_hours: MeterTenths(first) })
      shown = MeterTenths(first)
    } else if day.work.is_read {
      readings.push(Reading { date: today, hours: shown })
    } else {
      continue
    }

    on_one_meter.push(Reading { date: today, hours: run })
    run += MeterTenths(day.work.afternoon)
    shown += MeterTenths(day.work.afternoon)
  }

  failed_on =
    start.plus_days(Int(failure_day) % (days.size + 1)) else panic("that's in the calendar")
  expect hours_at_failure(machine_readings(readings, changes.reversed()), failed_on)
    == hours_at_failure(machine_readings(on_one_meter, []), failed_on)
}

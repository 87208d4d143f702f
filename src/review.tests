import ./samples { date }

fn setting_aside(take set_aside: List<Reading>) -> Review {
  Review { reviewer: "Di", reason: "typo", set_aside }
}

test "only a reading with the same date and hours is set aside" {
  typo = Reading { date: date("2025-01-01"), hours: 9000 }
  others: List<Reading> = [
    Reading { ..typo, hours: 900 },
    Reading { ..typo, date: date("2025-01-02") },
  ]
  expect setting_aside([typo]).kept([typo] + others + [typo]) == others
  expect setting_aside([typo]).mistake(others, []) == :not_entered(typo)
}

test "a meter change can't be set aside, but may be all that's left" {
  reading = Reading { date: date("2025-01-01"), hours: 10 }
  change = MeterChange { date: date("2025-02-01"), old_hours: 20 }
  expect setting_aside([reading]).mistake([reading], [change]) is none
  expect setting_aside([reading]).mistake([reading, reading], []) == :leaves_no_reading

  last = Reading { date: change.date, hours: change.old_hours }
  expect setting_aside([last]).mistake([reading], [change]) == :not_entered(last)
}

test "hours found are no substitute for a reading" {
  review = Review { reviewer: "Di", reason: "fuel log", hours: 10 }
  expect review.mistake([], []) == :leaves_no_reading
}

// Judges a claim's hours against the limit, by its readings and then by any review.
import time { Date }
import ./filing { Claim }
import ./meter { HoursAtFailure, Reading, Span, Standing, hours_at_failure, machine_readings }
import ./program { Program }
import ./review { Review }

// What some of a claim's readings say, together with its meter changes.
pub data Judgment { hours: HoursAtFailure?, reading_from: Date? }

pub fn judge(readings: [Reading], filed: Claim) -> Judgment {
  on_machine = machine_readings(readings, filed.meter_changes)
  failed_on = filed.failed_on else return Judgment { hours: none, reading_from: none }
  hours = hours_at_failure(on_machine, failed_on)

  // Until there's a reading from the failure or after it, only 24 hours a day bounds the range.
  is_open = hours is :known(_, _) and on_machine.all(reading => reading.date < failed_on)
  Judgment { hours, reading_from: if is_open { failed_on } else { none } }
}

// Returns none if there's nothing to judge by yet.
pub fn hours_standing(hours: HoursAtFailure?, program: Program) -> Standing? {
  match try hours {
    :no_readings => none
    :conflicting(_, _) => :unclear
    :known(span, _) => span.standing(program.hour_limit)
  }
}

// Where a referred claim stands, by the readings that its review kept and any hours that it found.
pub fn standing_by_review(review: Review, kept: Judgment, program: Program) -> Standing {
  if review.is_ruled_out_by(kept.hours) { return :unclear }
  if review.hours is some(found) {
    return Span { at_least: found, at_most: found }.standing(program.hour_limit)
  }

  hours_standing(kept.hours, program) else panic("it was referred, and a reading is left")
}

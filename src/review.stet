// A reviewer's decision about the machine's hours, and the checks on how it was entered.
import json { Json }
import ./meter { Hours, HoursAtFailure, MeterChange, Reading }
import ./program { Name }

pub data Review is Json {
  reviewer: Name,
  reason: Name,
  set_aside: List<Reading> = [],  // The readings to ignore, as they were entered.
  hours: Hours? = none,           // The machine's hours at the failure, as the reviewer found them.
}

pub type ReviewMistake = decides_nothing | not_entered(Reading) | leaves_no_reading

pub ReviewMistake is Shown {
  fn text(self) -> Text {
    match self {
      :decides_nothing => "it has no hours and sets nothing aside"
      :not_entered(reading) => "it sets aside {reading}, which isn't one of the readings"
      :leaves_no_reading => "it leaves no reading or meter change"
    }
  }
}

pub spec fn leaves_a_reading(review: Review, readings: [Reading], changes: [MeterChange]) -> Bool {
  not changes.is_empty() or any reading in readings { not review.set_aside.has(reading) }
}

pub fn Review.mistake(self, readings: [Reading], changes: [MeterChange]) -> ReviewMistake? {
  claim (result is none)
    == ((@hours is not none or not @set_aside.is_empty())
      and @set_aside.all(reading => readings.has(reading))
      and leaves_a_reading(self, readings, changes))

  if @hours is none and @set_aside.is_empty() { return :decides_nothing }

  entered = Set.of(readings)
  for reading in @set_aside {
    if not entered.has(reading) { return :not_entered(reading) }
  }

  if changes.is_empty() and @kept(readings).is_empty() { return :leaves_no_reading }
  none
}

// Leaves out every copy of each reading that's set aside.
pub fn Review.kept(self, readings: [Reading]) -> List<Reading> {
  claim every reading: Reading {
    result.has(reading) == (readings.has(reading) and not @set_aside.has(reading))
  }

  claim result.is_empty() == readings.all(reading => @set_aside.has(reading))

  set_aside = Set.of(@set_aside)
  readings.filter(reading => not set_aside.has(reading))
}

// Whether it gives hours that the readings it keeps don't allow. Readings that conflict allow none.
pub fn Review.is_ruled_out_by(self, by_readings: HoursAtFailure?) -> Bool {
  found = @hours else return false
  not (by_readings is some(:known(span, _)) and span.at_least <= found <= span.at_most)
}

// What `assess` returns.
part of repairs

import ./evidence { Evidence }
import ./meter { HoursAtFailure }
import ./review { Review }
import ./settlement { Settlement }

pub data Assessment {
  hours: HoursAtFailure?,  // By the readings that count. It's none until the failure has a date.
  review: ReviewUse? = none,
  outcome: Outcome,
}

// A review is used only if the claim would be referred without it.
pub type ReviewUse = used(Review) | not_used(Review)

pub type Outcome =
  | approved(Settlement)
  | needs_evidence(List<Evidence>)
  | referred(Referral)  // The machine may or may not have been within its hours.
  | declined(List<Ground>)

pub data Referral {
  if_within: IfWithin,
  reading_from: Date?,  // A reading from this date or later may settle it.
  // Whether the readings don't allow the hours that a review found.
  are_hours_ruled_out: Bool = false,
}

// What a claim comes to if the machine was within the hour limit. Nothing is owed until that's
// known.
pub type IfWithin = at_stake(Settlement) | also_needed(List<Evidence>)

pub type Ground =
  | serial_not_covered
  | too_old(last_day: Date)
  | over_hour_limit
  | no_covered_work  // The invoices have no covered repair.

fn IfWithin.outcome(take self) -> Outcome {
  match take self {
    :at_stake(settlement) => :approved(settlement)
    :also_needed(needed) => :needs_evidence(needed)
  }
}

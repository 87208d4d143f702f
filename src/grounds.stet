// The sure grounds to decline a claim, in the order that they're given.
part of repairs

import ./covered_repair { Prospect }
import ./filing { Claim }
import ./meter { Standing }
import ./program { Program }
import ./rules

fn grounds_to_decline(
  program: Program,
  filed: Claim,
  standing: Standing?,
  prospect: Prospect,
) -> List<Ground> {
  claim result.has(:serial_not_covered) == rules.is_outside(program, filed)
  claim result.any(ground => ground is :too_old(_)) == rules.is_too_old(program, filed)
  claim result.has(:over_hour_limit) == (standing == :over)
  claim result.has(:no_covered_work) == (prospect is :ruled_out)
  claim result.is_empty()
    == not (rules.is_outside(program, filed)
      or rules.is_too_old(program, filed)
      or standing == :over
      or prospect is :ruled_out)

  var grounds = List<Ground>()
  if filed.serial is some(serial) and not program.covers_serial(serial) {
    grounds.push(:serial_not_covered)
  }

  if filed.delivered_on is some(delivered_on) and program.last_day(delivered_on) is some(last_day) {
    if filed.failed_on is some(failed_on) and failed_on > last_day {
      grounds.push(:too_old(last_day))
    }
  }

  if standing == :over { grounds.push(:over_hour_limit) }
  if prospect is :ruled_out { grounds.push(:no_covered_work) }
  grounds
}

// The sure grounds to decline a claim, in the order that they're given.
part of repairs

import ./covered_repair { is_repair_ruled_out }
import ./filing { Claim }
import ./meter { Standing }
import ./program { Catalog, Program }
import ./rules

fn grounds_to_decline(
  program: Program,
  catalog: Catalog,
  filed: Claim,
  standing: Standing?,
) -> List<Ground> {
  claim result.has(:serial_not_covered) == rules.is_outside(program, filed)
  claim result.any(ground => ground is :too_old(_)) == rules.is_too_old(program, filed)
  claim result.has(:over_hour_limit) == (standing == :over)
  claim result.has(:no_covered_work) == rules.lacks_covered_repair(filed.invoices, catalog)
  claim result.is_empty()
    == (standing != :over and not rules.has_other_ground(program, filed, catalog))

  var grounds = List<Ground>()
  if filed.serial is some(serial) and not program.covers_serial(serial) {
    grounds.push(:serial_not_covered)
  }

  if filed.delivered_on is some(delivered_on) and program.last_day(delivered_on) is some(last_day) {
    if filed.failed_on is some(failed_on) and failed_on > last_day {
      grounds.push(:too_old(last_day))
    }
  }

  if standing == :over { grounds.push(:over_hour_limit) }
  if is_repair_ruled_out(filed.invoices, catalog) { grounds.push(:no_covered_work) }
  grounds
}

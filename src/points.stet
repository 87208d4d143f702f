// Refuses money and hours that may have been written with a point for thousands, as in 1.500. This
// looks at the file itself, since zeros at the end are gone once a number has been read.
import json { Node }

// A number may be in quotes, so only its field tells it from a text such as invoice "7.731".
const money_and_hours: [Str] = [
  "amount", "cap", "discount", "goodwill_credit", "labor", "tax", "total",
  "hour_limit", "hours", "new_hours", "old_hours",
]

pub fn check_points(node: Node) {
  match node.value() {
    :list(items) => for item in items { check_points(item) }
    :object(members) => for member in members {
      if has_three_places(member.value) and money_and_hours.has(member.name) {
        fail member.value.error(
          "has three or more digits after the point. Write thousands without one"
        )
      }

      check_points(member.value)
    }
    else => {}
  }
}

fn has_three_places(node: Node) -> Bool {
  (:number(written) | :text(written)) = node.value() else return false
  (_, some(fraction)) = written.cut('.') else return false
  fraction.size >= 3 and fraction.bytes[..3].all(byte => byte.is_digit())
}

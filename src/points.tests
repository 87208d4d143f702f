import json
import server/scenarios { CommandResult, run_command, write_file }
import ./command { refusal, run_on, with_tool }
import ./examples { program_json }
import ./filing { Claim }
import ./program { Program }

// One gearbox at 4,000 that Ann paid for. Each field is as it's written in the file.
fn gearbox_claim(hours: Str = "2310", goodwill: Str = "0", number: Str = "7731") -> Text {
  `{ "serial": "GX-43127", "delivered_on": "2022-03-15", "failed_on": "2025-09-18",`
    + `"readings": [{ "date": "2025-09-18", "hours": HOURS }],`.replace("HOURS", hours)
    + `"goodwill": [{ "payer": "Ann", "amount": GOODWILL }],`.replace("GOODWILL", goodwill)
    + `"invoices": [{ "dealer": "Valley Ag", "number": "NUMBER",`.replace("NUMBER", number)
    + `"date": "2025-10-02", "total": 4000,`
    + `"jobs": [{ "name": "Gearbox", "parts": [{ "number": "GB-4410", "amount": 4000 }] }],`
    + `"payments": [{ "payer": "Ann", "amount": 4000, "proof": "check 1042" }] }] }`
}

fn too_many_places(file: Str, path: Str) -> CommandResult {
  reason = "has three or more digits after the point. Write thousands without one"
  refusal("in the {file}: \"{path}\": {reason}")
}

test "a point for thousands exits with 1, in quotes or not" with scenarios {
  with_tool(() => {
    for quote in ["", "\""] {
      expect run_on(gearbox_claim(goodwill: "{quote}1.500{quote}"))
        == too_many_places("claim", "goodwill[0].amount")
      expect run_on(gearbox_claim(hours: "{quote}3.100{quote}"))
        == too_many_places("claim", "readings[0].hours")
      expect run_on(gearbox_claim(), program_json.replace("12000", "{quote}12.000{quote}"))
        == too_many_places("program", "cap")
    }
  })
}

test "two zeros after the point are fine, and so are any in a text" with scenarios {
  with_tool(() => {
    expect run_on(gearbox_claim(goodwill: "1500.00")).stdout.ends_with("  2,500.00\n")
    expect run_on(gearbox_claim(hours: "2310.00")).stdout.ends_with("  0.00  4,000.00\n")
    expect run_on(gearbox_claim(number: "7.731")).stdout.ends_with("  0.00  4,000.00\n")
  })
}

// The rest write drawn programs and claims out, and retype one value at a time with more digits
// after its point. The fields are found from the types, so any that's added later is tried too.

data Value { path: Text, written: Text }

// Keeps the last value of each field. Money and hours are just the numbers that have a point.
fn add_values(edit found: Map<Text, Value>, node: Node, field: Str, path: Str) {
  match node.value() {
    :object(members) => for member in members {
      add_values(edit found, member.value, "{field}.{member.name}", "{path}.{member.name}")
    }
    :list(items) => for i, item in items.list() {
      add_values(edit found, item, field, "{path}[{i}]")
    }
    else => found[field] = Value { path, written: node.json() }
  }
}

fn values_in(file: Str) -> List<Value> {
  var found = Map<Text, Value>()
  add_values(edit found, json.parse(file).root(), "", "")
  found.values()
}

fn retyped(node: Node, path: Str, value: Value) -> Text {
  match node.value() {
    :object(members) => {
      inside = members.map(member => {
        "\"{member.name}\":" + retyped(member.value, "{path}.{member.name}", value)
      })

      "\{" + inside.join(",") + "}"
    }
    :list(items) => {
      var inside = List<Text>()
      for i, item in items.list() { inside.push(retyped(item, "{path}[{i}]", value)) }
      "[" + inside.join(",") + "]"
    }
    else => if path == value.path { value.written } else { node.json() }
  }
}

fn run_with(file: Str, contents: Str, value: Value) -> CommandResult {
  write_file(file, retyped(json.parse(contents).root(), "", value))
  run_command("program claim")
}

type Places = Int where 3 <= it <= 6

fn check_each_field(file: Str, contents: Str, places: Places, is_quoted: Bool) {
  quote = if is_quoted { "\"" } else { "" }
  for value in values_in(contents) {
    names_field = "repairs: in the {file}: \"{value.path[1..]}\": "
    if value.written.starts_with("\"") {
      // A text may look like anything, and a date is refused for not being one.
      result = run_with(file, contents, Value { ..value, written: `"7.731"` })
      expect not result.stderr.starts_with("{names_field}has three or more digits")
    } else if value.written.cut('.') is (whole, some(fraction)) {
      two = "{quote}{whole}.{fraction.pad_end(2, '0')}{quote}"
      expect run_with(file, contents, Value { ..value, written: two })
        == run_with(file, contents, value)

      more = "{quote}{whole}.{fraction.pad_end(places, '0')}{quote}"
      refused = run_with(file, contents, Value { ..value, written: more })
      expect refused.exit_code == 1 and refused.stdout == ""
      expect refused.stderr.starts_with(names_field)
    }
  }
}

test "a program's money and hours are refused just with three or more places" (
  terms: Program,
  places: Places,
  is_quoted: Bool,
) with scenarios {
  with_tool(() => check_each_field("program", json.encode(terms), places, is_quoted))
}

test "a claim's money and hours are refused just with three or more places" (
  filed: Claim,
  places: Places,
  is_quoted: Bool,
) with scenarios {
  with_tool(() => check_each_field("claim", json.encode(filed), places, is_quoted))
}

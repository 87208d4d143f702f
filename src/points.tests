// Writes drawn programs and claims out, and retypes one value at a time with more digits after its
// point. The fields are found from the types, so any that's added later is tried too.
import json
import server/scenarios { CommandResult, run_command, write_file }
import ./filing { Claim }
import ./main
import ./program { Program }
import ./samples { complete_claim, gearbox_program }

data Value { path: Text, written: Text }

// Keeps the last value of each field. Money and hours are just the numbers that have a point.
fn add_values(edit found: Map<Text, Value>, node: Node, field: Str, path: Str) {
  match node.value() {
    :object(members) => for member in members {
      add_values(edit found, member.value, "{field}.{member.name}", "{path}.{member.name}")
    }
    :list(items) => for i, item in items.list() {
      add_values(edit found, item, field, "{path}[{i}]")
    }
    else => found[field] = Value { path, written: node.json() }
  }
}

fn values_in(file: Str) -> List<Value> {
  var found = Map<Text, Value>()
  add_values(edit found, json.parse(file).root(), "", "")
  found.values()
}

fn retyped(node: Node, path: Str, value: Value) -> Text {
  match node.value() {
    :object(members) => {
      inside = members.map(member => {
        "\"{member.name}\":" + retyped(member.value, "{path}.{member.name}", value)
      })

      "\{" + inside.join(",") + "}"
    }
    :list(items) => {
      var inside = List<Text>()
      for i, item in items.list() { inside.push(retyped(item, "{path}[{i}]", value)) }
      "[" + inside.join(",") + "]"
    }
    else => if path == value.path { value.written } else { node.json() }
  }
}

fn run_with(file: Str, contents: Str, value: Value) -> CommandResult {
  write_file(file, retyped(json.parse(contents).root(), "", value))
  run_command("program claim")
}

type Places = Int where 3 <= it <= 6

fn check_each_field(file: Str, contents: Str, places: Places, is_quoted: Bool) {
  quote = if is_quoted { "\"" } else { "" }
  for value in values_in(contents) {
    names_field = "repairs: in the {file}: \"{value.path[1..]}\": "
    if value.written.starts_with("\"") {
      // A text may look like anything, and a date is refused for not being one.
      result = run_with(file, contents, Value { ..value, written: `"7.731"` })
      expect not result.stderr.starts_with("{names_field}has three or more digits")
    } else if value.written.cut('.') is (whole, some(fraction)) {
      two = "{quote}{whole}.{fraction.pad_end(2, '0')}{quote}"
      expect run_with(file, contents, Value { ..value, written: two })
        == run_with(file, contents, value)

      more = "{quote}{whole}.{fraction.pad_end(places, '0')}{quote}"
      refused = run_with(file, contents, Value { ..value, written: more })
      expect refused.exit_code == 1 and refused.stdout == ""
      expect refused.stderr.starts_with(names_field)
    }
  }
}

fn with_files(scene: fn()) {
  (terms, filed) = (json.encode(gearbox_program()), json.encode(complete_claim()))
  scenarios.run(main.main, autostart: false, files: [("program", terms), ("claim", filed)], scene)
}

test "a program's money and hours are refused just with three or more places" (
  terms: Program,
  places: Places,
  is_quoted: Bool,
) with scenarios {
  with_files(() => check_each_field("program", json.encode(terms), places, is_quoted))
}

test "a claim's money and hours are refused just with three or more places" (
  filed: Claim,
  places: Places,
  is_quoted: Bool,
) with scenarios {
  with_files(() => check_each_field("claim", json.encode(filed), places, is_quoted))
}

// repairs PROGRAM CLAIM
//
// Exits with 0 if the claim was assessed, whatever the outcome, with 1 if a file has a mistake in
// it, and with 2 if one can't be read or the command line is wrong.
import cli
import io
import json { Json }
import system
import ./filing { Claim }
import ./points { check_points }
import ./program { Program }
import ./repairs { assess }
import ./statement { statement }

// Says what each payer is owed for a past repair, or what evidence is still needed.
data Options {
  program: cli.File,  // the maker's parts lists and limits, as JSON
  filed: cli.File,    // one failure's readings, invoices and goodwill, as JSON
}

Options is cli.Cli { program as "PROGRAM", filed as "CLAIM" }

data Failure { exit_code: u8, message: Text }

// Unknown names are refused, since a misspelled "goodwill" would otherwise be paid again.
fn read_json<T: Json + Owned>(file: cli.File, what: Str) -> T {
  contents = io.read(file.path()) catch e { fail Failure { exit_code: 2, message: "{e}" } }
  value = json.decode_strict<T>(contents) catch e {
    fail Failure { exit_code: 1, message: "in the {what}: {e}" }
  }

  check_points(json.parse(contents).root()) catch e {
    fail Failure { exit_code: 1, message: "in the {what}: {e.public_message()}" }
  }

  value
}

fn run(options: Options) -> Text {
  terms = read_json<Program>(options.program, "program")
  filed = read_json<Claim>(options.filed, "claim")
  assessment = assess(terms, filed) catch e {
    fail Failure {
      exit_code: 1,
      message: match e {
        program.PartOnTwoLists(part) => "in the program: part {part.number} is on two lists"
        filing.Mistake(mistake) => "in the claim: {mistake}"
      },
    }
  }

  statement(terms, assessment)
}

fn main() -> u8 {
  options = cli.read<Options>("repairs") catch e { return cli.report(e) }
  text = run(options) catch e {
    return io.report(e.exit_code, "repairs: {system.unquoted_line(e.message)}")
  }

  Console.print(text.trim_end())
  0
}

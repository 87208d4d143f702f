// Helpers that run the real main on a simulated machine.
import server/scenarios { CommandResult, run_command, write_file }
import ./examples { claim_json, program_json }
import ./main

// The files "program" and "claim" start out as the examples.
pub fn with_tool(scene: fn()) {
  scenarios.run(
    main.main,
    autostart: false,
    files: [("program", program_json), ("claim", claim_json)],
    scene,
  )
}

pub fn run_on(filed: Str, terms: Str = program_json) -> CommandResult {
  write_file("program", terms)
  write_file("claim", filed)
  run_command("program claim")
}

pub fn refusal(message: Str) -> CommandResult {
  CommandResult { exit_code: 1, stderr: "repairs: {message}\n" }
}

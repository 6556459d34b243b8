// The tests in this folder run the real main on a simulated machine, through these helpers.
import server/scenarios { CommandResult, run_command }
import ../main

pub fn with_tool(scene: fn()) { scenarios.run(main.main, autostart: false, scene) }

pub fn refused(message: Str) -> CommandResult {
  CommandResult { exit_code: 2, stderr: "partfrac: {message}\n" }
}

// Returns what follows the heading "Answer".
pub fn answer(arguments: Str) -> Text {
  result = run_command(arguments)
  expect result.exit_code == 0 and result.stderr == ""
  (result.stdout.cut_text("\nAnswer\n   ").1 else "no answer").trim_end()
}

// Returns the one line that's printed.
pub fn only_line(arguments: Str) -> Text {
  result = run_command(arguments)
  (line, rest) = result.stdout.cut('\n')
  expect result.exit_code == 0 and result.stderr == "" and rest == ""
  line
}

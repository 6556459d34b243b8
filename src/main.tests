// These tests run the real main on a simulated machine.
import server/scenarios { CommandResult, run_command }

fn with_tool(scene: fn()) { scenarios.run(main, autostart: false, scene) }

fn refused(message: Str) -> CommandResult {
  CommandResult { exit_code: 2, stderr: "partfrac: {message}\n" }
}

test "a fraction may start with a minus, and use any letter" with scenarios {
  with_tool(() => {
    expect run_command("-t/t^2").stdout
      .starts_with("∫ -t/t^2 dt\n\n1. Cancel the common factor t\n   -t/t^2 = -1/t\n")
  })
}

test "a mistake is reported with its column, and nothing is printed" with scenarios {
  with_tool(() => {
    expect run_command("1/(x-x)") == refused("the fraction, column 3: this divides by zero")
    expect run_command("").exit_code == 2
    expect run_command("--help").stdout.contains("usage")
  })
}

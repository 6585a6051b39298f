// Helpers for the tests in command/, which run the real main on a simulated machine.
import server/scenarios { CommandResult, run_command }

pub fn with_tool(scene: fn()) { scenarios.run(main, autostart: false, scene) }

// Returns the lines of the report's section that has this title, with single spaces in them.
pub fn section_of(arguments: Str, plan: Str, title: Str) -> List<Text> {
  outcome = run_command("- {arguments}", input: plan)
  expect outcome.exit_code == 0 and outcome.stderr == ""
  section = outcome.stdout.split_text("\n\n").first_where(each => each.starts_with(title))
    else panic("the report has no section {title}")
  squeezed(section)
}

pub fn squeezed(section: Str) -> List<Text> {
  section.lines().map(line => line.words().list().join(" "))
}

pub fn refusal(message: Str) -> CommandResult {
  CommandResult { exit_code: 2, stderr: "standby: {message}\n" }
}

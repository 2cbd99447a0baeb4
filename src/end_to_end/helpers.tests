// What the tests that run the command share. Each runs inside main.tests's `with_tool`.
import server/scenarios { CommandResult, run_command }
import ./lines { purchase }

pub const demo_terms: [u8] = embed "../../demo/terms.json"
pub const demo_activity: [u8] = embed "../../demo/activity.jsonl"
pub const demo_report: [u8] = embed "../../test/demo.out"

pub fn refusal(exit_code: u8, message: Str) -> CommandResult {
  CommandResult { exit_code, stderr: "loyalty: {message}\n" }
}

// Returns what the command prints for these lines of activity, on the demo's terms.
pub fn shown_for(lines: [Text], options: Str) -> Text {
  run_command("terms - {options}", input: lines.join("\n")).stdout
}

pub fn losses_in(shown: Str) -> List<Text> {
  shown.lines().filter(line => line.contains(" in place of ")).map(line => "{line.trim()}")
}

// Eve earns Gold with two purchases.
pub fn eve_with(refunds: [Text]) -> List<Text> {
  [purchase("e1", "2026-02-01", 600), purchase("e2", "2026-03-01", 500)] + refunds
}

// Runs the real main, and the real Go, on a simulated machine. The tests that do so are in
// command/, by topic, and share these helpers.
import server/scenarios { CommandResult, run_command }

with scenarios

// Runs the scene on a machine that has the files "before" and "after".
pub fn with_files(before: Str, after: Str, scene: fn()) {
  scenarios.run(main, autostart: false, files: [("before", before), ("after", after)], scene)
}

// Runs the command once, on files with these contents.
pub fn run_on(before: Str, after: Str, options: Str = "") -> CommandResult {
  var result = CommandResult {}
  with_files(before, after, () => { result = run_command("{options} before after") })
  result
}

// `printed` is the whole report, less its last line ending.
pub fn reported(code: u8, printed: Str) -> CommandResult {
  CommandResult { exit_code: code, stdout: "{printed}\n" }
}

pub fn refusal(message: Str) -> CommandResult {
  CommandResult { exit_code: 2, stderr: "benchverdict: {message}\n" }
}

pub const steady = "a 100 101 102 103\n"
pub const slowed = "a 110 111 112 113\n"

const example_before: [u8] = embed "../examples/before.txt"
const example_after: [u8] = embed "../examples/after.txt"
const example_report: [u8] = embed "../examples/report.txt"

fn text(bytes: [u8]) -> Str { bytes.utf8() else panic("the examples are text") }

test "the example's whole report" {
  expect run_on(text(example_before), text(example_after))
    == CommandResult { exit_code: 1, stdout: text(example_report) }
}

// Builds the messages that the command is expected to print.
import server/scenarios { CommandResult }

pub fn warning(line: Int, message: Str) -> Text {
  "schedule-bars: warning: line {line}: {message}\n"
}

pub fn mistake(line: Int, message: Str) -> Text { "schedule-bars: line {line}: {message}\n" }

pub fn unused(heading: Str) -> Text { warning(1, "the column \"{heading}\" isn't used") }

pub fn unnamed(column: Int) -> Text { warning(1, "column {column} has no heading, and isn't used") }

// The result for a file that can't be charted, from its warnings and its mistakes.
pub fn refusal(remarks: [Text]) -> CommandResult {
  CommandResult { exit_code: 1, stderr: remarks.join("") }
}

// The result for any other failure.
pub fn failure(message: Str) -> CommandResult {
  CommandResult { exit_code: 2, stderr: "schedule-bars: {message}\n" }
}

pub fn not_ours(name: Str) -> CommandResult {
  failure("{name} wasn't made by this command, so move it or change --out")
}

// The tests in this folder run the real main on a simulated machine, with a file for each subject.
// Most of them name the rows that they're about, and then compare the whole output with a file in
// statements/.
import server/scenarios { CommandResult, run_command }
import ../example { Example }
import ../main { run_with_file }

const statements: [(Str, Str)] = embed "statements/"

// Runs the command on this project, with these options.
pub fn run(file: Example, options: Str = "") -> CommandResult {
  run_with_file(file.source(), "project.json {options}")
}

// What the command prints. It has to succeed, and say nothing on standard error.
pub fn printed(file: Example, options: Str = "") -> Text {
  result = run(file, options)
  expect result.exit_code == 0 and result.stderr == ""
  result.stdout
}

pub fn recorded(name: Str) -> Str {
  (_, statement) = statements.first_where(file => file.0 == name) else panic("no such statement")
  statement
}

// Expects these rows among the output's, in this order. Their columns are one space apart.
pub fn expect_rows(output: Str, rows: [Str]) {
  var found = List<Text>()
  for line in output.lines() {
    row = line.words().list().join(" ")
    if found.size < rows.size and row == rows[found.size] { found.push(row) }
  }

  expect found.join("\n") == rows.join("\n")
}

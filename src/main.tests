// The command's options and input. The tests in command/ check what it answers.
import server/scenarios { CommandResult, run_command }
import ./command/helpers { recorded }
import ./example { example }

const website: Str = embed "../examples/website.json"
const swapped: Str = embed "../examples/website-swapped.txt"

// Runs the real main on a simulated machine, whose project.json has this text.
pub fn run_with_file(source: Str, arguments: Str, input: Str = "") -> CommandResult {
  var result = CommandResult {}
  scenarios.run(main, autostart: false, files: [("project.json", source)], () => {
    result = run_command(arguments, input: input)
  })

  result
}

fn run(arguments: Str, input: Str = "") -> CommandResult {
  run_with_file(website, arguments, input)
}

test "a swap is priced the same as a quote and as history" with scenarios {
  expect run("project.json --drop shop --add booking") == CommandResult { stdout: swapped }

  agreed = example().then(`{"change": {"drop": ["shop"], "add": ["booking"]}}`)
  expect run("", input: agreed.source()) == CommandResult { stdout: swapped }
}

test "repeated options quote one change" with scenarios {
  drop_both = run("project.json --drop shop --drop pages")
  expect drop_both.stdout.starts_with("Drop shop, pages\n")

  emptied = example().then(`{"change": {"drop": ["shop", "pages"]}}`).source()
  expect run("", input: emptied) == drop_both
  expect run("--add shop --add booking", input: emptied).stdout.contains("\nAdd shop, booking\n")
}

test "a malformed price is a wrong option" with scenarios {
  price = each("", "lots", "7,000", "7000.001", "-1")
  result = run("project.json --price={price}")
  expect result.exit_code == 2 and result.stdout == "" and result.stderr.contains("--price")
}

test "a second price is a wrong option, even if it's the same" with scenarios {
  second = each("--price 7500", "--price 7000", "--drop shop --price=5000")
  result = run("project.json --price 7000 {second}")
  expect result.exit_code == 2 and result.stdout == "" and result.stderr.contains("--price")
}

test "a second --json changes nothing, and an empty change is listed" with scenarios {
  input = example().then(`{"change": {}}`).source()
  expect run("--json --json", input: input)
    == CommandResult { stdout: recorded("empty-change.json") }
}

test "a file that can't be read exits with 2" with scenarios {
  expect run("x")
    == CommandResult { exit_code: 2, stderr: "rescope: \"x\": no such file or folder\n" }
}

// These tests run the real main on a simulated machine.
import server/scenarios { CommandResult, run_command }
import ./money { Money }

const example: Str = embed "../examples/website.json"
const swapped: Str = embed "../examples/website-swapped.txt"

// Runs the command on a machine whose project.json has this text.
pub fn run_with_file(source: Str, arguments: Str, input: Str = "") -> CommandResult {
  var result = CommandResult {}
  scenarios.run(main, autostart: false, files: [("project.json", source)], () => {
    result = run_command(arguments, input: input)
  })

  result
}

fn with_tool(scene: fn()) {
  scenarios.run(main, autostart: false, files: [("website.json", example)], scene)
}

fn example_and(events: Str) -> Text { example.replace("50}}", "50}}, {events}") }

// The example's plan and agreement, with these events in place of its history.
fn example_with(events: Str) -> Text {
  (start, _) = example.cut_text(`"history"`)
  start + `"history": [` + events + "]}"
}

// Gives one task of a project's file a minimum fee.
fn with_minimum(source: Str, task: Str, fee: Money) -> Text {
  source.replace("\"name\": \"{task}\"", "\"name\": \"{task}\", \"minimum_fee\": {fee}")
}

test "a swap is priced the same as a quote and as history" with scenarios {
  with_tool(() => {
    expect run_command("website.json --drop shop --add booking")
      == CommandResult { stdout: swapped }
    expect run_command("", input: example_and(`{"change": {"drop": ["shop"], "add": ["booking"]}}`))
      == CommandResult { stdout: swapped }
  })
}

test "repeated options quote one change" with scenarios {
  with_tool(() => {
    drop_both = run_command("website.json --drop shop --drop pages")
    expect drop_both.stdout.starts_with("Drop shop, pages\n")

    emptied = example_and(`{"change": {"drop": ["shop", "pages"]}}`)
    expect run_command("", input: emptied) == drop_both
    expect run_command("--add shop --add booking", input: emptied).stdout
      .contains("\nAdd shop, booking\n")
  })
}

test "each refusal says what's wrong" with scenarios {
  with_tool(() => {
    (input, message) = each(
      (
        example.replace(`"name": "content"`, `"name": "design"`),
        `there are two tasks named "design"`,
      ),
      (
        example.replace(`"name": "booking"`, `"name": "shop"`),
        `there are two features named "shop"`,
      ),
      (example.replace(`["content"]`, `["copy"]`), `there's no task named "copy"`),
      (
        example.replace(`["pages", "shop"]`, `["pages", "blog"]`),
        `there's no feature named "blog"`,
      ),
      (
        example.replace(`["pages", "shop"]`, "[]"),
        "the agreed features need no task that has a list price",
      ),
      (
        example.replace("3500", "1000000000000000"),
        "the list prices add up to more than 1000000000000000.00",
      ),
      (
        with_minimum(example, "calendar", 3500.01),
        `the minimum fee of the task "calendar" is more than its list price`,
      ),
      (
        example_and(`{"payment": 1000000000000000}`),
        "history[2]: the payments add up to more than 1000000000000000.00",
      ),
      (
        example_and(`{"change": {"add": ["shop"]}}`),
        `history[2]: the feature "shop" is already part of the project`,
      ),
      (
        example_and(`{"change": {"drop": ["booking"]}}`),
        `history[2]: the feature "booking" isn't part of the project`,
      ),
      (
        example_and(`{"progress": {"calendar": 1}}`),
        `history[2]: no feature of the project needs the task "calendar"`,
      ),
      (
        example_and(
          `{"change": {"drop": ["shop"], "add": ["booking"], "price": 8000, `
            + `"milestones": [{"name": "Booking live", "amount": 8000}]}}`
        ),
        "history[2]: the milestones don't add up to the 5000.00 that's owed",
      ),
      (
        example_and(`{"change": {"drop": ["pages", "shop"], "milestones": []}}`),
        "history[2]: a change can't have milestones if no feature remains",
      ),
    )
    expect run_command("", input: input)
      == CommandResult { exit_code: 1, stderr: "rescope: {message}\n" }
  })
}

test "a project that's refused exits with 1, and a file that can't be read with 2" with scenarios {
  with_tool(() => {
    expect run_command("website.json --drop blog")
      == CommandResult { exit_code: 1, stderr: "rescope: there's no feature named \"blog\"\n" }
    expect run_command("", input: example_and(`{"refund": 1}`)) == CommandResult {
      exit_code: 1,
      stderr: "rescope: history[2]: the refund is more than the 0.00 that's due\n",
    }

    expect run_command("", input: example.replace("8000", "8001")) == CommandResult {
      exit_code: 1,
      stderr: "rescope: the milestones don't add up to the price of 8001.00\n",
    }

    expect run_command("x")
      == CommandResult { exit_code: 2, stderr: "rescope: \"x\": no such file or folder\n" }
  })
}

test "a price that's out of range is refused with both limits" with scenarios {
  with_tool(() => {
    price = each("0", "3999.99", "9780.01", "1000000000000000.01")
    expect run_command("website.json --drop shop --add booking --price {price}") == CommandResult {
      exit_code: 1,
      stderr: "rescope: the agreed price has to be between the 4000.00 that's built "
        + "and the quote of 9780.00\n",
    }
  })
}

test "a malformed price is a wrong option" with scenarios {
  with_tool(() => {
    price = each("", "lots", "7,000", "7000.001", "-1")
    result = run_command("website.json --price={price}")
    expect result.exit_code == 2 and result.stdout == "" and result.stderr.contains("--price")
  })
}

test "a second price is a wrong option, even if it's the same" with scenarios {
  with_tool(() => {
    second = each("--price 7500", "--price 7000", "--drop shop --price=5000")
    result = run_command("website.json --price 7000 {second}")
    expect result.exit_code == 2 and result.stdout == "" and result.stderr.contains("--price")
  })
}

test "editing an ordered task reprices the past, and new tasks in a new feature don't"
    with scenarios {
  with_tool(() => {
    agreed = example_and(
      `{"change": {"drop": ["shop"], "add": ["booking"]}}, `
        + `{"progress": {"calendar": 100, "reservations": 100}}`
    )
    expect run_command("", input: agreed.replace("3500", "4500")).stdout
      .contains("\n  Revised price  10,780.00\n")

    extended = agreed
      .replace(
        `"tasks": [`,
        `"tasks": [{"name": "sync", "list_price": 600, "needs": ["calendar"]},`,
      )
      .replace(`["reservations"]}`, `["reservations"]}, {"name": "sync", "needs": ["sync"]}`)
    expect run_command("", input: extended) == run_command("", input: agreed)
    expect run_command("--add sync", input: extended).stdout.contains("""
      Add sync
        Price before   9,780.00
        New work         600.00
        Price after   10,380.00
      """)
  })
}

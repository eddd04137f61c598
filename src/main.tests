// These tests run the real main on a simulated machine.
import server/scenarios { CommandResult, run_command }

const example: Str = embed "../examples/website.json"
const swapped: Str = embed "../examples/website-swapped.txt"

fn with_tool(scene: fn()) {
  scenarios.run(main, autostart: false, files: [("website.json", example)], scene)
}

fn example_and(events: Str) -> Text { example.replace("50}}", "50}}, {events}") }

test "a swap is priced the same as a quote and as history" with scenarios {
  with_tool(() => {
    expect run_command("website.json --drop shop --add booking")
      == CommandResult { stdout: swapped }
    expect run_command("", input: example_and(`{"change": {"drop": ["shop"], "add": ["booking"]}}`))
      == CommandResult { stdout: swapped }
  })
}

test "refunds are taken off the payments" with scenarios {
  with_tool(() => {
    input = example_and(`{"payment": 5500}, {"refund": 200}`)
    expect run_command("--drop shop", input: input).stdout.ends_with("""
      Payments
        Received        8,500.00
        Refunded         -200.00
        Refund due     -2,820.00
        Revised price   5,480.00

      If the client stops now, they get back 3,900.00.

      """)
  })
}

test "a name can't put control characters in the statement" with scenarios {
  with_tool(() => {
    input = example_and(`{"change": {"drop": ["shop"]}}`).replace("shop", `sh\u001bop`)
    expect run_command("", input: input).stdout.starts_with("Drop sh\u{fffd}op\n")
  })
}

test "a project that's refused exits with 1, and a file that can't be read with 2" with scenarios {
  with_tool(() => {
    expect run_command("website.json --drop blog")
      == CommandResult { exit_code: 1, stderr: "rescope: there's no feature named \"blog\"\n" }
    expect run_command("", input: example_and(`{"refund": 1}`)) == CommandResult {
      exit_code: 1,
      stderr: "rescope: history[2]: the refund is more than the 0.00 that's due\n",
    }

    expect run_command("", input: example.replace("8000", "8001")) == CommandResult {
      exit_code: 1,
      stderr: "rescope: the milestones don't add up to the price of 8001.00\n",
    }

    expect run_command("x")
      == CommandResult { exit_code: 2, stderr: "rescope: \"x\": no such file or folder\n" }
  })
}

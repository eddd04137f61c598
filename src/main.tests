// These tests run the real main on a simulated machine.
import server/scenarios { CommandResult, run_command }

const example: Str = embed "../examples/website.json"
const swapped: Str = embed "../examples/website-swapped.txt"

fn with_tool(scene: fn()) {
  scenarios.run(main, autostart: false, files: [("website.json", example)], scene)
}

fn example_and(events: Str) -> Text { example.replace("50}}", "50}}, {events}") }

test "a swap is priced the same as a quote and as history" with scenarios {
  with_tool(() => {
    expect run_command("website.json --drop shop --add booking")
      == CommandResult { stdout: swapped }
    expect run_command("", input: example_and(`{"change": {"drop": ["shop"], "add": ["booking"]}}`))
      == CommandResult { stdout: swapped }
  })
}

test "--json prints the same figures" with scenarios {
  with_tool(() => {
    expected = [
      `{"changes":[{"change":{"drop":["shop"],"add":[]},"repricing":{"old_price":8000.00,`,
      `"credit":2800.00,"cancellation_fee":280.00,"new_work":0.00,"discount":0.00,`,
      `"fee_waived":0.00},"new_price":5480.00}],"statement":{"features":[`,
      `{"name":"pages","status":"included"},{"name":"shop","status":"abandoned"}],"tasks":[`,
      `{"name":"design","status":"needed","percent_done":100,"built":1600.00,"charge":1600.00},`,
      `{"name":"content","status":"needed","percent_done":0,"built":0.00,"charge":1200.00},`,
      `{"name":"payments","status":"wasted","percent_done":100,"built":1200.00,"charge":1200.00},`,
      `{"name":"catalog","status":"wasted","percent_done":50,"built":1200.00,"charge":1320.00},`,
      `{"name":"checkout","status":"canceled","percent_done":0,"built":0.00,"charge":160.00}],`,
      `"revised_price":5480.00,"paid":3000.00,"refunded":0.00,"refund_due":0.00,"milestones":[`,
      `{"name":"Beta","amount":992.00},{"name":"Launch","amount":1488.00}],`,
      `"due_on_stopping":1400.00}}`,
    ].join("")
    expect run_command("website.json --drop shop --json")
      == CommandResult { stdout: "{expected}\n" }
  })
}

test "refunds are taken off the payments" with scenarios {
  with_tool(() => {
    input = example_and(`{"payment": 5500}, {"refund": 200}`)
    expect run_command("--drop shop", input: input).stdout.ends_with("""
      Payments
        Received        8,500.00
        Refunded         -200.00
        Refund due     -2,820.00
        Revised price   5,480.00

      If the client stops now, they get back 3,900.00.

      """)
  })
}

test "a name can't put control characters in the statement" with scenarios {
  with_tool(() => {
    input = example_and(`{"change": {"drop": ["shop"]}}`).replace("shop", `sh\u001bop`)
    expect run_command("", input: input).stdout.starts_with("Drop sh\u{fffd}op\n")
  })
}

test "a project that's refused exits with 1, and a file that can't be read with 2" with scenarios {
  with_tool(() => {
    expect run_command("website.json --drop blog")
      == CommandResult { exit_code: 1, stderr: "rescope: there's no feature named \"blog\"\n" }
    expect run_command("", input: example_and(`{"refund": 1}`)) == CommandResult {
      exit_code: 1,
      stderr: "rescope: history[2]: the refund is more than the 0.00 that's due\n",
    }

    expect run_command("", input: example.replace("8000", "8001")) == CommandResult {
      exit_code: 1,
      stderr: "rescope: the milestones don't add up to the price of 8001.00\n",
    }

    expect run_command("x")
      == CommandResult { exit_code: 2, stderr: "rescope: \"x\": no such file or folder\n" }
  })
}

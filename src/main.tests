// These tests run the real main on a simulated machine.
import server/scenarios { CommandResult, run_command }
import ./money { Money }

const example: Str = embed "../examples/website.json"
const swapped: Str = embed "../examples/website-swapped.txt"

// Runs the command on a machine whose project.json has this text.
pub fn run_with_file(source: Str, arguments: Str, input: Str = "") -> CommandResult {
  var result = CommandResult {}
  scenarios.run(main, autostart: false, files: [("project.json", source)], () => {
    result = run_command(arguments, input: input)
  })

  result
}

fn with_tool(scene: fn()) {
  scenarios.run(main, autostart: false, files: [("website.json", example)], scene)
}

fn example_and(events: Str) -> Text { example.replace("50}}", "50}}, {events}") }

// The example's plan and agreement, with these events in place of its history.
fn example_with(events: Str) -> Text {
  (start, _) = example.cut_text(`"history"`)
  start + `"history": [` + events + "]}"
}

// Gives one task of a project's file a minimum fee.
fn with_minimum(source: Str, task: Str, fee: Money) -> Text {
  source.replace("\"name\": \"{task}\"", "\"name\": \"{task}\", \"minimum_fee\": {fee}")
}

test "a swap is priced the same as a quote and as history" with scenarios {
  with_tool(() => {
    expect run_command("website.json --drop shop --add booking")
      == CommandResult { stdout: swapped }
    expect run_command("", input: example_and(`{"change": {"drop": ["shop"], "add": ["booking"]}}`))
      == CommandResult { stdout: swapped }
  })
}

test "repeated options quote one change" with scenarios {
  with_tool(() => {
    drop_both = run_command("website.json --drop shop --drop pages")
    expect drop_both.stdout.starts_with("Drop shop, pages\n")

    emptied = example_and(`{"change": {"drop": ["shop", "pages"]}}`)
    expect run_command("", input: emptied) == drop_both
    expect run_command("--add shop --add booking", input: emptied).stdout
      .contains("\nAdd shop, booking\n")
  })
}

test "--json prints the same figures" with scenarios {
  with_tool(() => {
    expected = [
      `{"changes":[{"change":{"drop":["shop"],"add":[]},"repricing":{"old_price":8000.00,`,
      `"credit":2800.00,"cancellation_fee":280.00,"new_work":0.00,"discount":0.00,`,
      `"fee_waived":0.00,"concession":0.00},"new_price":5480.00}],"statement":{"features":[`,
      `{"name":"pages","status":"included"},{"name":"shop","status":"abandoned"}],"tasks":[`,
      `{"name":"design","status":"needed","percent_done":100,"built":1600.00,"charge":1600.00},`,
      `{"name":"content","status":"needed","percent_done":0,"built":0.00,"charge":1200.00},`,
      `{"name":"payments","status":"wasted","percent_done":100,"built":1200.00,"charge":1200.00},`,
      `{"name":"catalog","status":"wasted","percent_done":50,"built":1200.00,"charge":1320.00},`,
      `{"name":"checkout","status":"canceled","percent_done":0,"built":0.00,"charge":160.00}],`,
      `"revised_price":5480.00,"paid":3000.00,"refunded":0.00,"refund_due":0.00,"milestones":[`,
      `{"name":"Beta","amount":992.00},{"name":"Launch","amount":1488.00}],`,
      `"due_on_stopping":1400.00,"conceded":0.00}}`,
    ].join("")
    expect run_command("website.json --drop shop --json")
      == CommandResult { stdout: "{expected}\n" }
  })
}

test "--json lists every change, and the feature that a milestone is for" with scenarios {
  with_tool(() => {
    input = example_and(`{"change": {"drop": ["shop"]}}`)
      .replace(`"name": "Beta"`, `"name": "Beta", "feature": "pages"`)
    output = run_command("--add shop --json", input: input).stdout
    expect output.contains(
      `"new_price":5480.00},{"change":{"drop":[],"add":["shop"]},"repricing":{"old_price":5480.00,`
        + `"credit":0.00,"cancellation_fee":0.00,"new_work":3500.00,"discount":0.00,`
        + `"fee_waived":280.00,"concession":0.00},"new_price":8700.00}]`
    )
    expect output.contains(
      `[{"name":"Beta","amount":992.00,"feature":"pages"},{"name":"Launch","amount":4708.00}]`
    )
  })
}

test "a feature is abandoned only for its own lost work, and no amount depends on that"
    with scenarios {
  with_tool(() => {
    swap = `{"change": {"drop": ["shop"], "add": ["booking"]}}`
    half_built = `{"progress": {"payments": 50}}`
    drop_shop = `{"change": {"drop": ["shop"]}}`
    (last_drop, input, features, payments) = each(
      (
        "booking",
        example_and(swap + `, {"progress": {"payments": 100}}`),
        "  pages    included\n  shop     abandoned\n  booking  dropped\n",
        "  Due at Beta    1,164.00\n  Due at Launch  1,746.00\n  Revised price  5,910.00\n",
      ),
      (
        "booking",
        example_with("{half_built}, {swap}, " + `{"progress": {"payments": 60}}`),
        "  pages    included\n  shop     abandoned\n  booking  abandoned\n",
        "  Due at Beta     1,092.00\n  Due at Launch   1,638.00\n  Revised price   4,368.00\n",
      ),
      (
        "pages",
        example_with(drop_shop + `, {"progress": {"design": 100}}`),
        "  pages  abandoned\n  shop   dropped\n",
        "  Received           0.00\n  Due now        2,240.00\n  Revised price  2,240.00\n",
      ),
      (
        "shop",
        example_with("{half_built}, {drop_shop}, " + `{"change": {"add": ["shop"]}}`),
        "  pages  included\n  shop   abandoned\n",
        "  Due at Beta       993.75\n  Due at Launch   1,490.62\n  Revised price   3,975.00\n",
      ),
    )
    output = run_command("--drop {last_drop}", input: input).stdout
    expect output.contains("\nFeatures\n{features}\n") and output.contains(payments)
  })
}

test "a name can't put control characters in the statement" with scenarios {
  with_tool(() => {
    input = example_and(`{"change": {"drop": ["shop"]}}`).replace("shop", `sh\u001bop`)
    expect run_command("", input: input).stdout.starts_with("Drop sh\u{fffd}op\n")
  })
}

test "no task, feature or milestone can forge a row, or hide one" with scenarios {
  with_tool(() => {
    name = each("design", "pages", "Launch")
    plain = run_command("", input: example).stdout
    forged = run_command("", input: example.replace(name, `a\nb\r\u001b`)).stdout
    expect forged.lines().size == plain.lines().size
    expect forged.chars.all(c => c == '\n' or not c.is_unsafe_to_print())
  })
}

test "each refusal says what's wrong" with scenarios {
  with_tool(() => {
    (input, message) = each(
      (
        example.replace(`"name": "content"`, `"name": "design"`),
        `there are two tasks named "design"`,
      ),
      (
        example.replace(`"name": "booking"`, `"name": "shop"`),
        `there are two features named "shop"`,
      ),
      (example.replace(`["content"]`, `["copy"]`), `there's no task named "copy"`),
      (
        example.replace(`["pages", "shop"]`, `["pages", "blog"]`),
        `there's no feature named "blog"`,
      ),
      (
        example.replace(`["pages", "shop"]`, "[]"),
        "the agreed features need no task that has a list price",
      ),
      (
        example.replace("3500", "1000000000000000"),
        "the list prices add up to more than 1000000000000000.00",
      ),
      (
        with_minimum(example, "calendar", 3500.01),
        `the minimum fee of the task "calendar" is more than its list price`,
      ),
      (
        example_and(`{"payment": 1000000000000000}`),
        "history[2]: the payments add up to more than 1000000000000000.00",
      ),
      (
        example_and(`{"change": {"add": ["shop"]}}`),
        `history[2]: the feature "shop" is already part of the project`,
      ),
      (
        example_and(`{"change": {"drop": ["booking"]}}`),
        `history[2]: the feature "booking" isn't part of the project`,
      ),
      (
        example_and(`{"progress": {"calendar": 1}}`),
        `history[2]: no feature of the project needs the task "calendar"`,
      ),
      (
        example_and(
          `{"change": {"drop": ["shop"], "add": ["booking"], "price": 8000, `
            + `"milestones": [{"name": "Booking live", "amount": 8000}]}}`
        ),
        "history[2]: the milestones don't add up to the 5000.00 that's owed",
      ),
      (
        example_and(`{"change": {"drop": ["pages", "shop"], "milestones": []}}`),
        "history[2]: a change can't have milestones if no feature remains",
      ),
    )
    expect run_command("", input: input)
      == CommandResult { exit_code: 1, stderr: "rescope: {message}\n" }
  })
}

test "a project that's refused exits with 1, and a file that can't be read with 2" with scenarios {
  with_tool(() => {
    expect run_command("website.json --drop blog")
      == CommandResult { exit_code: 1, stderr: "rescope: there's no feature named \"blog\"\n" }
    expect run_command("", input: example_and(`{"refund": 1}`)) == CommandResult {
      exit_code: 1,
      stderr: "rescope: history[2]: the refund is more than the 0.00 that's due\n",
    }

    expect run_command("", input: example.replace("8000", "8001")) == CommandResult {
      exit_code: 1,
      stderr: "rescope: the milestones don't add up to the price of 8001.00\n",
    }

    expect run_command("x")
      == CommandResult { exit_code: 2, stderr: "rescope: \"x\": no such file or folder\n" }
  })
}

test "a price that's out of range is refused with both limits" with scenarios {
  with_tool(() => {
    price = each("0", "3999.99", "9780.01", "1000000000000000.01")
    expect run_command("website.json --drop shop --add booking --price {price}") == CommandResult {
      exit_code: 1,
      stderr: "rescope: the agreed price has to be between the 4000.00 that's built "
        + "and the quote of 9780.00\n",
    }
  })
}

test "a malformed price is a wrong option" with scenarios {
  with_tool(() => {
    price = each("", "lots", "7,000", "7000.001", "-1")
    result = run_command("website.json --price={price}")
    expect result.exit_code == 2 and result.stdout == "" and result.stderr.contains("--price")
  })
}

test "a second price is a wrong option, even if it's the same" with scenarios {
  with_tool(() => {
    second = each("--price 7500", "--price 7000", "--drop shop --price=5000")
    result = run_command("website.json --price 7000 {second}")
    expect result.exit_code == 2 and result.stdout == "" and result.stderr.contains("--price")
  })
}

test "--json repeats a change's price and milestones, which a payment then settles" with scenarios {
  with_tool(() => {
    input = example_and(
      `{"change": {"drop": ["shop"], "add": ["booking"], "price": 8000, "milestones": [`
        + `{"name": "Booking deposit", "amount": 1000}, `
        + `{"name": "Pages live", "amount": 1500, "feature": "pages"}, `
        + `{"name": "Booking live", "amount": 2500, "feature": "booking"}]}}, {"payment": 1200}`
    )
    expected = [
      `{"changes":[{"change":{"drop":["shop"],"add":["booking"],"price":8000.00,`,
      `"milestones":[{"name":"Booking deposit","amount":1000.00},{"name":"Pages live",`,
      `"amount":1500.00,"feature":"pages"},{"name":"Booking live","amount":2500.00,`,
      `"feature":"booking"}]},"repricing":{"old_price":8000.00,"credit":2800.00,`,
      `"cancellation_fee":280.00,"new_work":5000.00,"discount":700.00,"fee_waived":0.00,`,
      `"concession":1780.00},"new_price":8000.00}],"statement":{"features":[{"name":"pages",`,
      `"status":"included"},{"name":"shop","status":"abandoned"},{"name":"booking",`,
      `"status":"included"}],"tasks":[{"name":"design","status":"needed","percent_done":100,`,
      `"built":1600.00,"charge":1600.00},{"name":"content","status":"needed","percent_done":0,`,
      `"built":0.00,"charge":1200.00},{"name":"payments","status":"reusable",`,
      `"percent_done":100,"built":1200.00,"charge":1200.00},{"name":"catalog",`,
      `"status":"wasted","percent_done":50,"built":1200.00,"charge":1320.00},`,
      `{"name":"checkout","status":"canceled","percent_done":0,"built":0.00,"charge":160.00},`,
      `{"name":"calendar","status":"needed","percent_done":0,"built":0.00,"charge":1764.00},`,
      `{"name":"reservations","status":"needed","percent_done":0,"built":0.00,`,
      `"charge":756.00}],"revised_price":8000.00,"paid":4200.00,"refunded":0.00,`,
      `"refund_due":0.00,"milestones":[{"name":"Pages live","amount":1300.00,`,
      `"feature":"pages"},{"name":"Booking live","amount":2500.00,"feature":"booking"}],`,
      `"due_on_stopping":452.00,"conceded":1780.00}}`,
    ].join("")
    expect run_command("--json", input: input) == CommandResult { stdout: "{expected}\n" }
  })
}

test "a recorded change's title names each feature once, in the order first given" with scenarios {
  with_tool(() => {
    input = example_and(
      `{"change": {"drop": ["shop", "pages", "pages", "shop"], "add": ["booking", "booking"]}}, `
        + `{"change": {"add": ["shop", "pages", "shop"]}}`
    )
    output = run_command("", input: input).stdout
    expect output.starts_with("Swap shop, pages for booking\n")
    expect output.contains("\nAdd shop, pages\n")
  })
}

test "editing an ordered task reprices the past, and new tasks in a new feature don't"
    with scenarios {
  with_tool(() => {
    agreed = example_and(
      `{"change": {"drop": ["shop"], "add": ["booking"]}}, `
        + `{"progress": {"calendar": 100, "reservations": 100}}`
    )
    expect run_command("", input: agreed.replace("3500", "4500")).stdout
      .contains("\n  Revised price  10,780.00\n")

    extended = agreed
      .replace(
        `"tasks": [`,
        `"tasks": [{"name": "sync", "list_price": 600, "needs": ["calendar"]},`,
      )
      .replace(`["reservations"]}`, `["reservations"]}, {"name": "sync", "needs": ["sync"]}`)
    expect run_command("", input: extended) == run_command("", input: agreed)
    expect run_command("--add sync", input: extended).stdout.contains("""
      Add sync
        Price before   9,780.00
        New work         600.00
        Price after   10,380.00
      """)
  })
}

test "a feature that's dropped twice is named once, and echoed as given" with scenarios {
  with_tool(() => {
    expect run_command("website.json --drop shop --drop shop").stdout.starts_with("Drop shop\n")
    expect run_command("website.json --drop shop --drop shop --json").stdout
      .starts_with(`{"changes":[{"change":{"drop":["shop","shop"],"add":[]},`)
  })
}

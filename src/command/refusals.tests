// A project that's refused exits with 1, prints no statement, and says what's wrong.
import server/scenarios { CommandResult }
import ../example { example, unstarted_example }
import ./helpers { run }

fn refusal(message: Str) -> CommandResult {
  CommandResult { exit_code: 1, stderr: "rescope: {message}\n" }
}

test "a wrong plan is refused" with scenarios {
  (file, message) = each(
    (example().renamed("content", "design"), `there are two tasks named "design"`),
    (example().renamed("booking", "shop"), `there are two features named "shop"`),
    (example().with_feature(`{"name": "blog", "needs": ["copy"]}`), `there's no task named "copy"`),
    (
      example().with_task_field("calendar", "list_price", "1000000000000000"),
      "the list prices add up to more than 1000000000000000.00",
    ),
    (
      example().with_minimum("calendar", 3500.01),
      `the minimum fee of the task "calendar" is more than its list price`,
    ),
  )
  expect run(file) == refusal(message)
}

test "a wrong agreement is refused" with scenarios {
  (field, value, message) = each(
    ("features", `["pages", "blog"]`, `there's no feature named "blog"`),
    ("features", "[]", "the agreed features need no task that has a list price"),
    ("price", "8001", "the milestones don't add up to the price of 8001.00"),
  )
  expect run(example().with_value("agreement.{field}", value)) == refusal(message)
}

test "a wrong event is refused, with its place in the history" with scenarios {
  (event, message) = each(
    (`{"payment": 1000000000000000}`, "the payments add up to more than 1000000000000000.00"),
    (`{"refund": 1}`, "the refund is more than the 0.00 that's due"),
    (`{"progress": {"calendar": 1}}`, `no feature of the project needs the task "calendar"`),
    (`{"change": {"add": ["shop"]}}`, `the feature "shop" is already part of the project`),
    (`{"change": {"drop": ["booking"]}}`, `the feature "booking" isn't part of the project`),
    (
      `{"change": {"drop": ["shop"], "add": ["booking"], "price": 8000, `
        + `"milestones": [{"name": "Booking live", "amount": 8000}]}}`,
      "the milestones don't add up to the 5000.00 that's owed",
    ),
    (
      `{"change": {"drop": ["pages", "shop"], "milestones": []}}`,
      "a change can't have milestones if no feature remains",
    ),
  )
  expect run(example().then(event)) == refusal("history[2]: {message}")
}

test "a refund that's a cent too large is refused" with scenarios {
  file = unstarted_example()
    .then(`{"payment": 3000}`)
    .then(`{"change": {"drop": ["pages", "shop"]}}`)
    .then(`{"refund": 2200.01}`)
  expect run(file) == refusal("history[2]: the refund is more than the 2200.00 that's due")
}

test "a quote for an unknown feature is refused" with scenarios {
  expect run(example(), "--drop blog") == refusal(`there's no feature named "blog"`)
}

test "a price that's out of range is refused with both limits" with scenarios {
  price = each("0", "3999.99", "9780.01", "1000000000000000.01")
  expect run(example(), "--drop shop --add booking --price {price}") == refusal(
    "the agreed price has to be between the 4000.00 that's built and the quote of 9780.00"
  )
}

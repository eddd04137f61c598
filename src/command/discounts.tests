// How the bid's price is shared out, and how much of its discount reaches new work. The example's
// bid has 20% off.
import json
import server/scenarios
import ../example { Example, example, unstarted_example }
import ./helpers { expect_rows, printed, recorded }

const swap = `{"change": {"drop": ["shop"], "add": ["booking"]}}`

fn example_covering(scope: Str) -> Example {
  example().with_value("agreement.terms.discount_covers", json.quote(scope))
}

test "all_work gives new work the bid's rate" with scenarios {
  output = printed(example_covering("all_work"), "--drop shop --add booking")
  expect_rows(output, ["New work 5,000.00", "Discount carried over -1,000.00"])
  expect output == recorded("all-work.txt")
}

test "bid_only charges new work at its list price" with scenarios {
  output = printed(example_covering("bid_only"), "--drop shop --add booking")
  expect_rows(output, ["calendar needed 0% 0.00 3,500.00", "reservations needed 0% 0.00 1,500.00"])
  expect not output.contains("Discount")
  expect output == recorded("bid-only.txt")
}

test "new work doesn't pay a bid's premium, but canceled work comes back with it" with scenarios {
  milestones = [
    `{"name": "Deposit", "amount": 3000}`,
    `{"name": "Beta", "amount": 2000}`,
    `{"name": "Launch", "amount": 7000}`,
  ]
  file = example_covering("all_work")
    .with_value("agreement.price", "12000")
    .with_milestones(milestones)
    .then(swap)
  output = printed(file, "--add shop")

  // Booking lists at 5,000, and the shop's unbuilt work at 3,500.
  expect_rows(output, ["New work 5,000.00", "Add shop", "New work 4,200.00"])
  expect output == recorded("bid-above-list-price.txt")
}

test "swapping back from larger work doesn't recover the whole discount" with scenarios {
  output = printed(example().then(swap), "--drop booking --add shop")
  expect_rows(output, [
    "Discount carried over -700.00",
    "Swap booking for shop",
    "Discount carried over -490.00",
  ])
  expect output == recorded("swapping-back.txt")
}

test "tasks that need each other go together, and spare cents go to the earlier shares"
    with scenarios {
  tasks = [
    `{"name": "logo", "list_price": 100, "needs": ["colors"]}`,
    `{"name": "colors", "list_price": 100, "needs": ["logo"]}`,
    `{"name": "cards", "list_price": 100}`,
  ]
  features = `[{"name": "brand", "needs": ["logo"]}, {"name": "print", "needs": ["cards"]}]`
  file = unstarted_example()
    .with_value("tasks", "[" + tasks.join(",") + "]")
    .with_value("features", features)
    .with_value("agreement.features", `["brand", "print"]`)
    .with_value("agreement.price", "200")
    .with_value("agreement.terms.cancellation_fee_percent", "15")
    .with_milestones([`{"name": "Draft", "amount": 100}`, `{"name": "Final", "amount": 100}`])
    .then(`{"progress": {"logo": 50}}`)
  output = printed(file, "--drop brand")
  expect_rows(output, [
    "logo wasted 50% 33.33 38.33",
    "colors canceled 0% 0.00 10.00",
    "cards needed 0% 0.00 66.66",
    "Due at Draft 57.50",
    "Due at Final 57.49",
  ])
  expect output == recorded("spare-cents.txt")
}

// How a statement is written: its titles, its names, and its form as JSON.
import server/scenarios
import ../example { example }
import ./helpers { printed, recorded }

test "a feature that's dropped twice is named once, and echoed as given" with scenarios {
  expect printed(example(), "--drop shop --drop shop").starts_with("Drop shop\n")
  expect printed(example(), "--drop shop --drop shop --json")
    .starts_with(`{"changes":[{"change":{"drop":["shop","shop"],"add":[]},`)
}

test "a recorded change's title names each feature once, in the order first given" with scenarios {
  file = example()
    .then(`{"change": {"drop": ["shop", "pages", "pages", "shop"], "add": ["booking", "booking"]}}`)
    .then(`{"change": {"add": ["shop", "pages", "shop"]}}`)
  output = printed(file)
  expect output.starts_with("Swap shop, pages for booking\n")
  expect output.contains("\nAdd shop, pages\n")
}

test "a name can't put control characters in the statement" with scenarios {
  file = example().then(`{"change": {"drop": ["shop"]}}`).renamed("shop", "sh\u{1b}op")
  expect printed(file).starts_with("Drop sh\u{fffd}op\n")
}

test "no task, feature or milestone can forge a row, or hide one" with scenarios {
  name = each("design", "pages", "Launch")
  forged = printed(example().renamed(name, "a\nb\r\u{1b}"))
  expect forged.lines().size == printed(example()).lines().size
  expect forged.chars.all(c => c == '\n' or not c.is_unsafe_to_print())
}

test "--json prints the same figures" with scenarios {
  output = printed(example(), "--drop shop --json")
  expect output.contains(`"new_price":5480.00`) and output.contains(`"due_on_stopping":1400.00`)
  expect output == recorded("drop.json")
}

test "--json lists every change, and the feature that a milestone is for" with scenarios {
  milestones = [
    `{"name": "Deposit", "amount": 3000}`,
    `{"name": "Beta", "amount": 2000, "feature": "pages"}`,
    `{"name": "Launch", "amount": 3000}`,
  ]
  file = example().with_milestones(milestones).then(`{"change": {"drop": ["shop"]}}`)
  output = printed(file, "--add shop --json")
  expect output.contains(
    `"new_price":5480.00},{"change":{"drop":[],"add":["shop"]},"repricing":{"old_price":5480.00,`
      + `"credit":0.00,"cancellation_fee":0.00,"new_work":3500.00,"discount":0.00,`
      + `"fee_waived":280.00,"concession":0.00},"new_price":8700.00}]`
  )
  expect output.contains(
    `[{"name":"Beta","amount":992.00,"feature":"pages"},{"name":"Launch","amount":4708.00}]`
  )
}

test "--json repeats a change's price and milestones, which a payment then settles" with scenarios {
  change = `{"change": {"drop": ["shop"], "add": ["booking"], "price": 8000, "milestones": [`
    + `{"name": "Booking deposit", "amount": 1000}, `
    + `{"name": "Pages live", "amount": 1500, "feature": "pages"}, `
    + `{"name": "Booking live", "amount": 2500, "feature": "booking"}]}}`
  output = printed(example().then(change).then(`{"payment": 1200}`), "--json")
  expect output.contains(
    `"price":8000.00,"milestones":[{"name":"Booking deposit","amount":1000.00}`
  )
  expect output.contains(`"refund_due":0.00,"milestones":[{"name":"Pages live","amount":1300.00,`)
  expect output == recorded("own-milestones.json")
}

// What falls due when. The example's milestones are a deposit of 3,000, Beta at 2,000 and Launch at
// 3,000.
import server/scenarios
import ../example { example, unstarted_example }
import ./helpers { expect_rows, printed, recorded }

test "refunds are taken off the payments" with scenarios {
  file = example().then(`{"payment": 5500}`).then(`{"refund": 200}`)
  expect printed(file, "--drop shop").ends_with("""
    Payments
      Received        8,500.00
      Refunded         -200.00
      Refund due     -2,820.00
      Revised price   5,480.00

    If the client stops now, they get back 3,900.00.

    """)
}

// Milestones that name a feature

const feature_milestones: [Str] = [
  `{"name": "Deposit", "amount": 3000}`,
  `{"name": "Pages live", "amount": 500, "feature": "pages"}`,
  `{"name": "Shop live", "amount": 4500, "feature": "shop"}`,
]

test "new work is due at the balance, and not at another feature's milestone" with scenarios {
  output = printed(example().with_milestones(feature_milestones), "--drop shop --add booking")
  expect_rows(output, ["Due at Pages live 500.00", "Due at Balance 6,280.00"])
  expect output == recorded("new-work-at-balance.txt")
}

test "a dropped feature's milestone goes, even if the feature is listed twice" with scenarios {
  output = printed(example().with_milestones(feature_milestones), "--drop shop --drop shop")
  expect_rows(output, ["Drop shop", "Due at Pages live 500.00", "Due at Balance 1,980.00"])
  expect output == recorded("dropped-twice.txt")
}

test "a feature's milestone that a concession lowered doesn't rise with new work" with scenarios {
  milestones = [
    `{"name": "Deposit", "amount": 3000}`,
    `{"name": "Beta", "amount": 1000}`,
    `{"name": "Pages live", "amount": 1000, "feature": "pages"}`,
    `{"name": "Launch", "amount": 3000}`,
  ]
  file = example().with_milestones(milestones).then(`{"change": {"price": 7000}}`)
  output = printed(file, "--add booking --json")
  expect output.contains(`{"name":"Pages live","amount":800.00,"feature":"pages"}`)
  expect output == recorded("lowered-milestone.json")
}

// Closing, when no feature remains

test "when the last feature goes, what's owed is due now" with scenarios {
  output = printed(example(), "--drop pages --drop shop")
  expect_rows(output, ["Due now 1,400.00", "If the client stops now, they owe 1,400.00."])
  expect output == recorded("closing.txt")
}

test "--json shows the closing payment, less what's been paid since" with scenarios {
  file = example().then(`{"change": {"drop": ["pages", "shop"]}}`).then(`{"payment": 1000}`)
  output = printed(file, "--json")
  expect output.contains(`"milestones":[{"name":"Closing","amount":400.00}]`)
  expect output == recorded("closing-partly-paid.json")
}

test "nothing is due now from a client who has paid more than the ended project cost"
    with scenarios {
  output = printed(unstarted_example().then(`{"payment": 3000}`), "--drop pages --drop shop")
  expect_rows(output, ["Refund due -2,200.00", "Revised price 800.00"])
  expect not output.contains("Due now")
  expect output == recorded("closing-overpaid.txt")
}

test "the unpaid milestones return when the client does" with scenarios {
  file = example().then(`{"change": {"drop": ["pages", "shop"]}}`).then(`{"payment": 200}`)
  output = printed(file, "--add pages")
  expect_rows(output, ["Due at Beta 774.00", "Due at Launch 1,806.00"])
  expect output == recorded("return-after-closing.txt")
}

test "an agreed milestone that's named Closing is an ordinary one" with scenarios {
  file = example().renamed("Launch", "Closing")

  // The payment settles Beta, so that it's the only milestone left.
  expect printed(file.then(`{"payment": 2000}`)).contains("\n  Due at Closing  3,000.00\n")
  expect printed(file, "--drop pages --drop shop") == recorded("closing.txt")
}

// Setting aside, while nothing is owed

test "the unpaid milestones return after a change that left nothing owed" with scenarios {
  file =
    unstarted_example().then(`{"payment": 3000}`).then(`{"change": {"drop": ["shop", "pages"]}}`)
  output = printed(file, "--add shop --add pages")
  expect_rows(output, ["Price after 800.00", "Due at Beta 2,800.00", "Due at Launch 4,200.00"])
  expect output == recorded("set-aside-return.txt")
}

test "a milestone that was paid off doesn't return with the others" with scenarios {
  file =
    unstarted_example().then(`{"payment": 5000}`).then(`{"change": {"drop": ["shop", "pages"]}}`)
  output = printed(file, "--add shop --add pages")
  expect_rows(output, ["Due at Launch 5,000.00"])
  expect not output.contains("Beta")
  expect output == recorded("set-aside-paid-off.txt")
}

test "milestones stay set aside through a refund and a concession, unless their feature has gone"
    with scenarios {
  milestones = [
    `{"name": "Deposit", "amount": 4000}`,
    `{"name": "Beta", "amount": 1000}`,
    `{"name": "Shop live", "amount": 1000, "feature": "shop"}`,
    `{"name": "Pages live", "amount": 500, "feature": "pages"}`,
    `{"name": "Launch", "amount": 1500}`,
  ]
  file = unstarted_example()
    .with_milestones(milestones)
    .then(`{"payment": 4000}`)
    .then(`{"change": {"drop": ["shop"]}}`)
    .then(`{"refund": 680}`)
    .then(`{"change": {"price": 3000}}`)
  output = printed(file, "--add shop")
  expect_rows(output, [
    "Due at Beta 2,192.00",
    "Due at Pages live 500.00",
    "Due at Launch 3,288.00",
  ])
  expect not output.contains("Shop live")
  expect output == recorded("set-aside-through-refund.txt")
}

test "an empty list of milestones replaces those that were set aside" with scenarios {
  file = unstarted_example()
    .then(`{"payment": 4000}`)
    .then(`{"change": {"drop": ["shop"]}}`)
    .then(`{"change": {"milestones": []}}`)
  output = printed(file, "--add booking")
  expect_rows(output, ["Due at Balance 5,700.00"])
  expect output == recorded("set-aside-replaced.txt")
}

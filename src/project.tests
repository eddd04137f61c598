import ./discount { DiscountScope }
import ./ledger { PriceOutOfRange }
import ./plan { PlanError }
import ./schedule { ScheduleError }
import ./statement { Statement }
import ./website { halfway_website, website_agreement, website_plan }

test "swapping a half-built shop for a booking page isn't an even trade" {
  var project = halfway_website()
  expect project.rescope(Change { drop: ["shop"], add: ["booking"] }) == Repricing {
    old_price: 8000,
    credit: 2800,
    cancellation_fee: 280,
    new_work: 5000,
    discount: 700,
  }

  expect project.price() == 9780
  expect project.schedule.due().map(milestone => milestone.amount) == [2712, 4068]

  // That's 4,000 built, and a tenth of the 8,300 that isn't, less the deposit.
  expect project.due_on_stopping() == 1830
}

test "the agreement decides how much of the discount the booking page gets" {
  (scope, price) = each((DiscountScope.bid_only, 10_480), (:all_work, 9480))
  var project = halfway_website(scope)
  _ = project.rescope(Change { drop: ["shop"], add: ["booking"] })
  expect project.price() == Money(price)
}

test "shared groundwork is credited only when its last feature goes" {
  var project = Project(website_plan(), website_agreement())
  expect project.rescope(Change { drop: ["shop"] }).credit == 5200
  expect project.rescope(Change { drop: ["pages"] }).credit == 1200 + 1600
  expect project.price() == 800
}

test "shared groundwork isn't charged again for a new feature" {
  var project = halfway_website()
  expect project.rescope(Change { add: ["booking"] })
    == Repricing { old_price: 8000, new_work: 5000 }
}

test "a client who stops before any work gets back the deposit, less the fee" {
  var project = Project(website_plan(), website_agreement())
  project.record_payment(3000)
  expect project.due_on_stopping() == -2200

  _ = project.rescope(Change { drop: ["shop", "pages"] })
  expect project.schedule.refund_due() == 2200
  project.record_refund(2200)
  expect project.due_on_stopping() == 0
}

test "a change has to drop what's there, and add what isn't" {
  var project = halfway_website()
  expect project.rescope(Change {
    drop: ["shop", "booking"],
  }) fails ProjectError.feature_not_included("booking")

  expect project.rescope(Change {
    drop: ["shop"],
    add: ["shop"],
  }) fails ProjectError.feature_already_included("shop")

  expect project.rescope(Change { drop: ["shop"], add: ["blog"] }) fails PlanError.unknown_feature(
    "blog"
  )
  expect project.price() == 8000
}

test "progress can't be undone, or made on work that isn't needed" {
  var project = halfway_website()
  expect project.record_progress("catalog", 49) fails ProjectError.progress_undone("catalog", 50)
  expect project.record_progress("calendar", 1) fails ProjectError.task_not_needed("calendar")

  _ = project.rescope(Change { drop: ["shop"] })
  expect project.record_progress("catalog", 51) fails ProjectError.task_not_needed("catalog")
  project.record_progress("catalog", 50)
}

test "a milestone can only name a feature of the bid" {
  var agreement = website_agreement()
  agreement.milestones[1].feature = "booking"
  expect Project(website_plan(), agreement) fails ProjectError.feature_not_included("booking")
}

test "a feature's milestone goes with it, even after a payment and another change" {
  var agreement = website_agreement()
  agreement.milestones[1].feature = "shop"
  var project = Project(website_plan(), agreement)
  project.record_payment(3500)
  _ = project.rescope(Change { add: ["booking"] })
  expect project.schedule.due() == [
    Milestone { name: "Beta", amount: 1500, feature: "shop" },
    Milestone { name: "Launch", amount: 8000 },
  ]

  _ = project.rescope(Change { drop: ["shop"] })
  expect project.schedule.due() == [Milestone { name: "Launch", amount: 5900 }]
}

fn charges(project: Project) -> List<Money> { project.ledger.lines.map(line => line.charge(10)) }

fn swap_at(price: NonNegativeMoney) -> Change { Change { drop: ["shop"], add: ["booking"], price } }

test "a concession comes off the ordered work, then the fees, then the other work" {
  (price, expected) = each(
    (Money(9780), [Money(1600), 1200, 1200, 1320, 160, 3010, 1290]),
    (8000, [1600, 1200, 1200, 1320, 160, 1764, 756]),
    (5300.01, [1600, 1200, 1200, 1242.86, 57.15, 0, 0]),
    (4500, [1600, 500, 1200, 1200, 0, 0, 0]),
    (4000, [1600, 0, 1200, 1200, 0, 0, 0]),
  )
  var project = halfway_website()
  expect project.rescope(swap_at(price)).concession == 9780 - price
  expect project.price() == price and charges(project) == expected
}

test "a price above the quote or below what's built is refused, and changes nothing" {
  price: NonNegativeMoney = each(0, 3999.99, 9780.01, Money.units(Int.max_value()))
  var project = halfway_website()
  expect project.rescope(swap_at(price)) fails PriceOutOfRange { built: 4000, quote: 9780 }
  expect charges(project) == charges(halfway_website())
  expect project.rescope(swap_at(8000)).old_price == 8000
}

test "a concession reduces the fees of an earlier change, and they stay reduced on stopping" {
  var project = halfway_website()
  _ = project.rescope(Change { drop: ["shop"] })
  _ = project.rescope(Change { price: 5340 })
  expect charges(project) == [1600, 1200, 1200, 1260, 80, 0, 0]
  expect project.due_on_stopping() == 4000 + 120 + 140 - 3000
}

test "a concession is never carried over as discount" {
  var project = halfway_website()
  _ = project.rescope(Change { price: 6000 })
  expect project.rescope(Change { drop: ["shop"], add: ["booking"] }) == Repricing {
    old_price: 6000,
    credit: 1400,
    cancellation_fee: 140,
    new_work: 5000,
    discount: 700,
  }
}

test "a change's milestones replace the unpaid ones, and are then like any others" {
  var project = halfway_website()
  _ = project.rescope(Change {
    add: ["booking"],
    milestones: [
      Milestone { name: "Start", amount: 1000 },
      Milestone { name: "Demo", amount: 0 },
      Milestone { name: "Booking live", amount: 5000, feature: "booking" },
      Milestone { name: "Shop live", amount: 4000, feature: "shop" },
    ],
  })

  expect project.schedule.due().map(due => due.name) == ["Start", "Booking live", "Shop live"]

  project.record_payment(1000)
  _ = project.rescope(Change { drop: ["booking"] })
  expect project.schedule.due() == [
    Milestone { name: "Shop live", amount: 4000, feature: "shop" },
    Milestone { name: "Balance", amount: 500 },
  ]
}

fn refusal(edit project: Project, change: Change) -> Text? {
  _ = project.rescope(change) catch e { return "{e}" }
  none
}

test "a change with wrong milestones changes nothing, even if its price is right" {
  (milestones, message) = each(
    (
      [Milestone { name: "All", amount: 5000, feature: "shop" }],
      `the feature "shop" isn't part of the project`,
    ),
    ([Milestone { name: "All", amount: 0, feature: "blog" }], `there's no feature named "blog"`),
    (
      [Milestone { name: "All", amount: 4999.99 }],
      "the milestones don't add up to the 5000.00 that's owed",
    ),
  )
  var project = halfway_website()
  expect refusal(edit project, Change { ..swap_at(8000), milestones }) == message
  expect Statement(project) == Statement(halfway_website())
}

test "a change that leaves no feature can't have milestones" {
  milestones: List<Milestone> = each([], [Milestone { name: "Closing", amount: 1400 }])
  var project = halfway_website()
  expect project.rescope(Change {
    drop: ["pages", "shop"],
    milestones,
  }) fails ProjectError.no_feature_remains
}

test "milestones add up to 0 if a refund is due" {
  var project = halfway_website()
  project.record_payment(2000)
  huge = Milestone { name: "Huge", amount: Money.units(Int.max_value()) }
  expect project.rescope(Change {
    price: 4500,
    milestones: [huge, huge],
  }) fails ScheduleError.not_what_is_owed(0)

  _ = project.rescope(Change { price: 4500, milestones: [] })
  expect project.schedule.due().is_empty() and project.schedule.refund_due() == 500
}

import ./discount { DiscountScope }
import ./plan { PlanError }
import ./website { halfway_website, website_agreement, website_plan }

test "swapping a half-built shop for a booking page isn't an even trade" {
  var project = halfway_website()
  expect project.rescope(Change { drop: ["shop"], add: ["booking"] }) == Repricing {
    old_price: 8000,
    credit: 2800,
    cancellation_fee: 280,
    new_work: 5000,
    discount: 700,
  }

  expect project.price() == 9780
  expect project.schedule.milestones.map(milestone => milestone.amount) == [2712, 4068]

  // That's 4,000 built, and a tenth of the 8,300 that isn't, less the deposit.
  expect project.due_on_stopping() == 1830
}

test "the agreement decides how much of the discount the booking page gets" {
  (scope, price) = each((DiscountScope.bid_only, 10_480), (:all_work, 9480))
  var project = halfway_website(scope)
  _ = project.rescope(Change { drop: ["shop"], add: ["booking"] })
  expect project.price() == Money(price)
}

test "shared groundwork is credited only when its last feature goes" {
  var project = Project(website_plan(), website_agreement())
  expect project.rescope(Change { drop: ["shop"] }).credit == 5200
  expect project.rescope(Change { drop: ["pages"] }).credit == 1200 + 1600
  expect project.price() == 800
}

test "shared groundwork isn't charged again for a new feature" {
  var project = halfway_website()
  expect project.rescope(Change { add: ["booking"] })
    == Repricing { old_price: 8000, new_work: 5000 }
}

test "a client who stops before any work gets back the deposit, less the fee" {
  var project = Project(website_plan(), website_agreement())
  project.record_payment(3000)
  expect project.due_on_stopping() == -2200

  _ = project.rescope(Change { drop: ["shop", "pages"] })
  expect project.schedule.refund_due() == 2200
  project.record_refund(2200)
  expect project.due_on_stopping() == 0
}

test "a change has to drop what's there, and add what isn't" {
  var project = halfway_website()
  expect project.rescope(Change {
    drop: ["shop", "booking"],
  }) fails ProjectError.feature_not_included("booking")

  expect project.rescope(Change {
    drop: ["shop"],
    add: ["shop"],
  }) fails ProjectError.feature_already_included("shop")

  expect project.rescope(Change { drop: ["shop"], add: ["blog"] }) fails PlanError.unknown_feature(
    "blog"
  )
  expect project.price() == 8000
}

test "progress can't be undone, or made on work that isn't needed" {
  var project = halfway_website()
  expect project.record_progress("catalog", 49) fails ProjectError.progress_undone("catalog", 50)
  expect project.record_progress("calendar", 1) fails ProjectError.task_not_needed("calendar")

  _ = project.rescope(Change { drop: ["shop"] })
  expect project.record_progress("catalog", 51) fails ProjectError.task_not_needed("catalog")
  project.record_progress("catalog", 50)
}

test "a milestone can only name a feature of the bid" {
  var agreement = website_agreement()
  agreement.milestones[1].feature = "booking"
  expect Project(website_plan(), agreement) fails ProjectError.feature_not_included("booking")
}

test "a feature's milestone goes with it, even after a payment and another change" {
  var agreement = website_agreement()
  agreement.milestones[1].feature = "shop"
  var project = Project(website_plan(), agreement)
  project.record_payment(3500)
  _ = project.rescope(Change { add: ["booking"] })
  expect project.schedule.milestones == [
    Milestone { name: "Beta", amount: 3166.67, feature: "shop" },
    Milestone { name: "Launch", amount: 6333.33 },
  ]

  _ = project.rescope(Change { drop: ["shop"] })
  expect project.schedule.milestones == [Milestone { name: "Launch", amount: 5900 }]
}

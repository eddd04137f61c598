import ./plan { Feature, Plan }
import ./project { Change }
import ./website { halfway_website, website_agreement, website_plan }

fn task_summary(project: Project) -> Text {
  Statement(project).tasks.map(task => "{task.name} {task.status.name}").join(", ")
}

fn feature_summary(project: Project) -> Text {
  Statement(project).features.map(feature => "{feature.name} {feature.status.name}").join(", ")
}

test "a swap sorts the groundwork into needed, reusable and wasted" {
  var project = halfway_website()
  _ = project.rescope(Change { drop: ["shop"], add: ["booking"] })
  expect task_summary(project)
    == "design needed, content needed, payments reusable, catalog wasted, checkout canceled, "
      + "calendar needed, reservations needed"
  expect feature_summary(project) == "pages included, shop abandoned, booking included"
}

test "wasted groundwork becomes reusable when a later feature needs it, at no new charge" {
  var project = halfway_website()
  _ = project.rescope(Change { drop: ["shop"] })
  wasted = TaskEntry {
    name: "payments",
    status: :wasted,
    percent_done: 100,
    built: 1200,
    charge: 1200,
  }

  expect Statement(project).tasks[2] == wasted

  _ = project.rescope(Change { add: ["booking"] })
  expect Statement(project).tasks[2] == TaskEntry { ..wasted, status: :reusable }
}

test "groundwork is reusable whether a swap is made in one change or in two" {
  changes = each(
    [Change { drop: ["shop"] }, Change { add: ["booking"] }],
    [Change { add: ["booking"] }, Change { drop: ["shop"] }],
  )
  var project = halfway_website()
  for change in changes { _ = project.rescope(change) }
  expect task_summary(project).starts_with("design needed, content needed, payments reusable, ")
}

test "shared groundwork is reusable once the last feature that it was begun for has gone" {
  var project = halfway_website()
  _ = project.rescope(Change { drop: ["shop"], add: ["booking"] })
  _ = project.rescope(Change { drop: ["pages"] })
  expect task_summary(project).starts_with("design reusable, content canceled, payments reusable, ")
}

test "work is needed again when the feature that it was begun for comes back" {
  var project = halfway_website()
  _ = project.rescope(Change { drop: ["shop"] })
  _ = project.rescope(Change { add: ["shop"] })
  expect task_summary(project) == task_summary(halfway_website())
}

test "a feature whose only built work is still needed is dropped, and not abandoned" {
  var project = Project(website_plan(), website_agreement())
  project.record_progress("design", 100)
  _ = project.rescope(Change { drop: ["shop"] })
  expect feature_summary(project) == "pages included, shop dropped"
  expect task_summary(project)
    == "design needed, content needed, payments canceled, catalog canceled, checkout canceled"
}

test "a feature stays on the statement through later changes" {
  var project = halfway_website()
  _ = project.rescope(Change { drop: ["shop"] })
  _ = project.rescope(Change { add: ["booking"] })
  _ = project.rescope(Change { drop: ["pages"] })
  _ = project.rescope(Change {})
  expect feature_summary(project) == "pages dropped, shop abandoned, booking included"
}

test "a feature isn't abandoned for work that was done after it had gone" {
  var project = Project(website_plan(), website_agreement())
  _ = project.rescope(Change { drop: ["shop"] })
  project.record_progress("design", 100)
  expect feature_summary(project) == "pages included, shop dropped"

  _ = project.rescope(Change { drop: ["pages"] })
  expect feature_summary(project) == "pages abandoned, shop dropped"
}

test "a feature isn't abandoned for work that was done before it came, even if that's reported again" {
  var project = halfway_website()
  _ = project.rescope(Change { drop: ["shop"], add: ["booking"] })
  if each(false, true) { project.record_progress("payments", 100) }
  _ = project.rescope(Change { drop: ["booking"] })
  expect feature_summary(project) == "pages included, shop abandoned, booking dropped"
  expect task_summary(project).starts_with("design needed, content needed, payments wasted, ")
}

test "any rise in a wasted task counts, and not only the first" {
  var project = Project(website_plan(), website_agreement())
  project.record_progress("payments", 50)
  _ = project.rescope(Change { drop: ["shop"], add: ["booking"] })
  project.record_progress("payments", 60)
  _ = project.rescope(Change { drop: ["booking"] })
  expect feature_summary(project) == "pages included, shop abandoned, booking abandoned"
}

test "each of a feature's times in the project counts, and the time between them doesn't" {
  (steps_before_work, status) = each((0, "abandoned"), (1, "dropped"), (2, "abandoned"))
  var project = Project(website_plan(), website_agreement())
  for i, change in [
    Change { drop: ["shop"] },
    Change { add: ["shop"] },
    Change { drop: ["shop", "pages"] },
  ] {
    if i == steps_before_work { project.record_progress("design", 50) }
    _ = project.rescope(change)
  }

  expect feature_summary(project) == "pages abandoned, shop {status}"
}

test "a feature is abandoned only if one task was needed by it, worked on in its time and wasted" {
  var project = Project(website_plan(), website_agreement())
  project.record_progress("payments", 50)
  _ = project.rescope(Change { add: ["booking"] })
  project.record_progress("design", 50)   // Booking needs this, but it isn't wasted.
  project.record_progress("catalog", 50)  // This is wasted, but booking doesn't need it.
  _ = project.rescope(Change { drop: ["shop", "booking"] })
  expect feature_summary(project) == "pages included, shop abandoned, booking dropped"
}

test "a feature stops being abandoned when its wasted work is put to use" {
  var project = Project(website_plan(), website_agreement())
  project.record_progress("payments", 50)
  _ = project.rescope(Change { drop: ["shop"] })
  expect feature_summary(project) == "pages included, shop abandoned"

  _ = project.rescope(Change { add: ["booking"] })
  expect feature_summary(project) == "pages included, shop dropped, booking included"
}

test "when no feature remains, what's owed is one closing payment, until it's paid" {
  (payment, owed, refund_due) =
    each((Money(0), Money(1400), Money(0)), (1399.99, 0.01, 0), (1400, 0, 0), (1400.01, 0, 0.01))
  var project = halfway_website()
  _ = project.rescope(Change { drop: ["pages", "shop"] })
  project.record_payment(payment)

  statement = Statement(project)
  expect statement.has_ended() and statement.refund_due == refund_due
  expect statement.milestones
    == [Milestone { name: "Closing", amount: owed }].filter(due => due.amount > 0)
}

test "the closing payment stands in for the balance, when every milestone went with its feature" {
  var agreement = website_agreement()
  for edit milestone in agreement.milestones { milestone.feature = "shop" }
  var project = Project(website_plan(), agreement)
  _ = project.rescope(Change { drop: ["pages", "shop"] })
  expect Statement(project).milestones == [Milestone { name: "Closing", amount: 800 }]

  _ = project.rescope(Change { add: ["pages"] })
  expect Statement(project).milestones == [Milestone { name: "Balance", amount: 4020 }]
}

test "a project hasn't ended while it has a feature, even one that needs no work" {
  plan = website_plan()
  features = plan.features + [Feature { name: "advice", needs: [] }]
  var project = Project(Plan(plan.tasks, features), website_agreement())
  _ = project.rescope(Change { drop: ["pages", "shop"], add: ["advice"] })

  statement = Statement(project)
  expect not statement.has_ended()
  expect statement.milestones.map(due => due.name) == ["Deposit", "Beta", "Launch"]
}

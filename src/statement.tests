import ./plan { Feature, Plan }
import ./project { Change }
import ./website { halfway_website, website_agreement, website_plan }

fn task_summary(project: Project) -> Text {
  Statement(project).tasks.map(task => "{task.name} {task.status.name}").join(", ")
}

fn feature_summary(project: Project) -> Text {
  Statement(project).features.map(feature => "{feature.name} {feature.status.name}").join(", ")
}

test "a swap sorts the groundwork into needed, reusable and wasted" {
  var project = halfway_website()
  _ = project.rescope(Change { drop: ["shop"], add: ["booking"] })
  expect task_summary(project)
    == "design needed, content needed, payments reusable, catalog wasted, checkout canceled, "
      + "calendar needed, reservations needed"
  expect feature_summary(project) == "pages included, shop abandoned, booking included"
}

test "wasted groundwork becomes reusable when a later feature needs it, at no new charge" {
  var project = halfway_website()
  _ = project.rescope(Change { drop: ["shop"] })
  wasted = TaskEntry {
    name: "payments",
    status: :wasted,
    percent_done: 100,
    built: 1200,
    charge: 1200,
  }

  expect Statement(project).tasks[2] == wasted

  _ = project.rescope(Change { add: ["booking"] })
  expect Statement(project).tasks[2] == TaskEntry { ..wasted, status: :reusable }
}

test "groundwork is reusable whether a swap is made in one change or in two" {
  changes = each(
    [Change { drop: ["shop"] }, Change { add: ["booking"] }],
    [Change { add: ["booking"] }, Change { drop: ["shop"] }],
  )
  var project = halfway_website()
  for change in changes { _ = project.rescope(change) }
  expect task_summary(project).starts_with("design needed, content needed, payments reusable, ")
}

test "shared groundwork is reusable once the last feature that it was begun for has gone" {
  var project = halfway_website()
  _ = project.rescope(Change { drop: ["shop"], add: ["booking"] })
  _ = project.rescope(Change { drop: ["pages"] })
  expect task_summary(project).starts_with("design reusable, content canceled, payments reusable, ")
}

test "work is needed again when the feature that it was begun for comes back" {
  var project = halfway_website()
  _ = project.rescope(Change { drop: ["shop"] })
  _ = project.rescope(Change { add: ["shop"] })
  expect task_summary(project) == task_summary(halfway_website())
}

test "a feature whose only built work is still needed is dropped, and not abandoned" {
  var project = Project(website_plan(), website_agreement())
  project.record_progress("design", 100)
  _ = project.rescope(Change { drop: ["shop"] })
  expect feature_summary(project) == "pages included, shop dropped"
  expect task_summary(project)
    == "design needed, content needed, payments canceled, catalog canceled, checkout canceled"
}

test "a feature stays on the statement through later changes" {
  var project = halfway_website()
  _ = project.rescope(Change { drop: ["shop"] })
  _ = project.rescope(Change { add: ["booking"] })
  _ = project.rescope(Change { drop: ["pages"] })
  _ = project.rescope(Change {})
  expect feature_summary(project) == "pages dropped, shop abandoned, booking included"
}

// This is an open question in NOTES.md.
test "a dropped feature is abandoned once work that it needed is wasted, whenever that was built" {
  var project = Project(website_plan(), website_agreement())
  _ = project.rescope(Change { drop: ["shop"] })
  project.record_progress("design", 100)
  expect feature_summary(project) == "pages included, shop dropped"

  _ = project.rescope(Change { drop: ["pages"] })
  expect feature_summary(project) == "pages abandoned, shop abandoned"
}

test "when no feature remains, what's owed is one closing payment, until it's paid" {
  (payment, owed, refund_due) =
    each((Money(0), Money(1400), Money(0)), (1399.99, 0.01, 0), (1400, 0, 0), (1400.01, 0, 0.01))
  var project = halfway_website()
  _ = project.rescope(Change { drop: ["pages", "shop"] })
  project.record_payment(payment)

  statement = Statement(project)
  expect statement.has_ended() and statement.refund_due == refund_due
  expect statement.milestones
    == [Milestone { name: "Closing", amount: owed }].filter(due => due.amount > 0)
}

test "the closing payment stands in for the balance, when every milestone went with its feature" {
  var agreement = website_agreement()
  for edit milestone in agreement.milestones { milestone.feature = "shop" }
  var project = Project(website_plan(), agreement)
  _ = project.rescope(Change { drop: ["pages", "shop"] })
  expect Statement(project).milestones == [Milestone { name: "Closing", amount: 800 }]

  _ = project.rescope(Change { add: ["pages"] })
  expect Statement(project).milestones == [Milestone { name: "Balance", amount: 4020 }]
}

test "a project hasn't ended while it has a feature, even one that needs no work" {
  plan = website_plan()
  features = plan.features + [Feature { name: "advice", needs: [] }]
  var project = Project(Plan(plan.tasks, features), website_agreement())
  _ = project.rescope(Change { drop: ["pages", "shop"], add: ["advice"] })

  statement = Statement(project)
  expect not statement.has_ended()
  expect statement.milestones.map(due => due.name) == ["Deposit", "Beta", "Launch"]
}

import ./project { Change }
import ./website { halfway_website, website_agreement, website_plan }

fn task_summary(project: Project) -> Text {
  Statement(project).tasks.map(task => "{task.name} {task.status.name}").join(", ")
}

fn feature_summary(project: Project) -> Text {
  Statement(project).features.map(feature => "{feature.name} {feature.status.name}").join(", ")
}

test "a swap sorts the groundwork into needed, reusable and wasted" {
  var project = halfway_website()
  _ = project.rescope(Change { drop: ["shop"], add: ["booking"] })
  expect task_summary(project)
    == "design needed, content needed, payments reusable, catalog wasted, checkout canceled, "
      + "calendar needed, reservations needed"
  expect feature_summary(project) == "pages included, shop abandoned, booking included"
}

test "wasted groundwork becomes reusable when a later feature needs it, at no new charge" {
  var project = halfway_website()
  _ = project.rescope(Change { drop: ["shop"] })
  wasted = TaskEntry {
    name: "payments",
    status: :wasted,
    percent_done: 100,
    built: 1200,
    charge: 1200,
  }

  expect Statement(project).tasks[2] == wasted

  _ = project.rescope(Change { add: ["booking"] })
  expect Statement(project).tasks[2] == TaskEntry { ..wasted, status: :reusable }
}

test "groundwork is reusable whether a swap is made in one change or in two" {
  changes = each(
    [Change { drop: ["shop"] }, Change { add: ["booking"] }],
    [Change { add: ["booking"] }, Change { drop: ["shop"] }],
  )
  var project = halfway_website()
  for change in changes { _ = project.rescope(change) }
  expect task_summary(project).starts_with("design needed, content needed, payments reusable, ")
}

test "shared groundwork is reusable once the last feature that it was begun for has gone" {
  var project = halfway_website()
  _ = project.rescope(Change { drop: ["shop"], add: ["booking"] })
  _ = project.rescope(Change { drop: ["pages"] })
  expect task_summary(project).starts_with("design reusable, content canceled, payments reusable, ")
}

test "work is needed again when the feature that it was begun for comes back" {
  var project = halfway_website()
  _ = project.rescope(Change { drop: ["shop"] })
  _ = project.rescope(Change { add: ["shop"] })
  expect task_summary(project) == task_summary(halfway_website())
}

test "a feature whose only built work is still needed is dropped, and not abandoned" {
  var project = Project(website_plan(), website_agreement())
  project.record_progress("design", 100)
  _ = project.rescope(Change { drop: ["shop"] })
  expect feature_summary(project) == "pages included, shop dropped"
  expect task_summary(project)
    == "design needed, content needed, payments canceled, catalog canceled, checkout canceled"
}

test "a feature stays on the statement through later changes" {
  var project = halfway_website()
  _ = project.rescope(Change { drop: ["shop"] })
  _ = project.rescope(Change { add: ["booking"] })
  _ = project.rescope(Change { drop: ["pages"] })
  _ = project.rescope(Change {})
  expect feature_summary(project) == "pages dropped, shop abandoned, booking included"
}

// This is an open question in NOTES.md.
test "a dropped feature is abandoned once work that it needed is wasted, whenever that was built" {
  var project = Project(website_plan(), website_agreement())
  _ = project.rescope(Change { drop: ["shop"] })
  project.record_progress("design", 100)
  expect feature_summary(project) == "pages included, shop dropped"

  _ = project.rescope(Change { drop: ["pages"] })
  expect feature_summary(project) == "pages abandoned, shop abandoned"
}

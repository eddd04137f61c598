// Variations on examples/website.json, for the tests that read a project's file. Values are given
// as JSON text, so that those tests also pin down the names in the file, and can give wrong values.
import json
import ./money { Money }

const website: Str = embed "../examples/website.json"

// The events are kept as they were written, since a tree can't hold a repeated key.
pub type Example { without_events: json.Tree, events: List<Text> }

// A bid of 8,000 for the pages and the shop, which list at 10,000. Its two events pay the deposit
// of 3,000, finish design and payments, and build half of the catalog.
pub fn example() -> Example {
  var tree = parsed(website)
  events = list_in(tree, "history").map(event => event.json())
  _ = tree.remove("history")
  Example { without_events: tree, events }
}

// The same bid, before any payment or work.
pub fn unstarted_example() -> Example { Example { ..example(), events: [] } }

pub fn Example.source(self) -> Text {
  @without_events.json().trim_suffix("}") + `,"history":[` + @events.join(",") + "]}"
}

// Adds an event to the end of the history.
pub fn Example.then(take self, event: Str) -> Example {
  @events.push(event)
  self
}

pub fn Example.with_task(take self, task: Str) -> Example {
  expect @without_events.push_at(["tasks"], parsed(task))
  self
}

pub fn Example.with_first_task(take self, task: Str) -> Example {
  tasks = [parsed(task)] + list_in(@without_events, "tasks")
  expect @without_events.put("tasks", :list(tasks))
  self
}

pub fn Example.with_feature(take self, feature: Str) -> Example {
  expect @without_events.push_at(["features"], parsed(feature))
  self
}

pub fn Example.with_task_field(take self, task: Str, field: Str, value: Str) -> Example {
  tasks = list_in(@without_events, "tasks")
  index = tasks.find_where(each => each.at("name").as_text() == task) else panic("no such task")
  @with_value("tasks.{index}.{field}", value)
}

pub fn Example.with_minimum(take self, task: Str, fee: Money) -> Example {
  @with_task_field(task, "minimum_fee", "{fee}")
}

pub fn Example.with_milestones(take self, milestones: [Str]) -> Example {
  @with_value("agreement.milestones", "[" + milestones.join(",") + "]")
}

// Sets the value at a path such as "agreement.price".
pub fn Example.with_value(take self, path: Str, value: Str) -> Example {
  expect @without_events.put_at(path.split('.').list(), parsed(value))
  self
}

// Changes the name of a task, a feature or a milestone, wherever it's used.
pub fn Example.renamed(self, name: Str, new_name: Str) -> Example {
  (before, after) = (json.quote(name), json.quote(new_name))
  expect @source().contains(before)
  Example {
    without_events: parsed(@without_events.json().replace(before, after)),
    events: @events.map(event => event.replace(before, after)),
  }
}

fn parsed(source: Str) -> json.Tree { json.parse(source).tree() }

fn list_in(tree: json.Tree, field: Str) -> [json.Tree] {
  tree.list_at(field) else panic("the example has no such list")
}

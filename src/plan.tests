fn task(name: Str, take needs: List<Text> = []) -> Task { Task { name, list_price: 100, needs } }

fn feature(name: Str, take needs: List<Text>) -> Feature { Feature { name, needs } }

test "a feature needs its tasks, and what they build on" {
  plan = Plan(
    [task("checkout", ["payments"]), task("payments", ["accounts"]), task("accounts"), task("map")],
    [feature("shop", ["checkout"]), feature("members", ["accounts", "accounts"])],
  )
  expect plan.tasks_needed([true, false]) == [true, true, true, false]
  expect plan.tasks_needed([false, true]) == [false, false, true, false]
  expect plan.tasks_needed([false, false]) == [false, false, false, false]
}

test "tasks that need each other come and go together" {
  plan = Plan([task("a", ["b"]), task("b", ["a", "b"])], [feature("f", ["b"])])
  expect plan.tasks_needed([true]) == [true, true]
  expect plan.tasks_needed([false]) == [false, false]
}

test "each name has to mean one thing" {
  expect Plan([task("a"), task("a")], []) fails PlanError.repeated_task("a")
  expect Plan([], [feature("f", []), feature("f", [])]) fails PlanError.repeated_feature("f")
  expect Plan([task("a", ["b"])], []) fails PlanError.unknown_task("b")
  expect Plan([], [feature("f", ["b"])]) fails PlanError.unknown_task("b")

  plan = Plan([task("a"), task("b")], [feature("b", ["b"])])
  expect plan.task_number("b") == 1 and plan.feature_number("b") == 0
  expect plan.feature_number("a") fails PlanError.unknown_feature("a")
}

test "the list prices have to fit in an amount" {
  most = Task { name: "most", list_price: max_amount }
  expect Plan([most], []).tasks.size == 1
  expect Plan([most, task("more")], []) fails PlanError.too_expensive
}

test "a minimum fee can be up to the list price, even if no feature needs the task" {
  expect Plan([Task { ..task("a"), minimum_fee: 100 }], []).tasks[0].minimum_fee == 100

  tasks = [task("a"), Task { ..task("b"), minimum_fee: 100.01 }]
  expect Plan(tasks, []) fails PlanError.minimum_above_list_price("b")
}

// The features that are on offer, and the tasks that each depends on.
import graph
import ./money { Amount, Money, max_amount }

// A piece of work, with the names of the tasks that it builds on.
pub data Task {
  name: Text,
  list_price: Amount,
  needs: List<Text> = [],
  minimum_fee: Amount = 0,  // The least fee for canceling it, if that much of its price is unbuilt.
}

// Something that the client can order, with the names of the tasks that it depends on.
pub data Feature { name: Text, needs: List<Text> }

pub type PlanError =
  | repeated_task(Text)
  | repeated_feature(Text)
  | unknown_task(Text)
  | unknown_feature(Text)
  | too_expensive
  | minimum_above_list_price(Text)

pub PlanError is Shown {
  fn text(self) -> Text {
    match self {
      :repeated_task(name) => "there are two tasks named \"{name}\""
      :repeated_feature(name) => "there are two features named \"{name}\""
      :unknown_task(name) => "there's no task named \"{name}\""
      :unknown_feature(name) => "there's no feature named \"{name}\""
      :too_expensive => "the list prices add up to more than {max_amount}"
      :minimum_above_list_price(name) =>
        "the minimum fee of the task \"{name}\" is more than its list price"
    }
  }
}

// Tasks and features are numbered in the order that they were given.
pub type Plan {
  pub readonly tasks: List<Task>,
  pub readonly features: List<Feature>,
  task_numbers: Map<Text, Size>,
  feature_numbers: Map<Text, Size>,
  task_needs: List<List<Size>>,
  feature_needs: List<List<Size>>,
  needed_by: graph.Graph,  // Leads from each task to those that build on it.
}
  claim @task_needs.size == @tasks.size and @feature_needs.size == @features.size

  // Each name leads to the one task or feature that has it.
  claim every name, number in @task_numbers { number < @tasks.size and @tasks[number].name == name }
  claim every number, task in @tasks { @task_numbers.get(task.name) == number }
  claim every name, number in @feature_numbers {
    number < @features.size and @features[number].name == name
  }

  claim every number, feature in @features { @feature_numbers.get(feature.name) == number }

  // The numbered needs, which decide what's charged, are the ones that were given by name.
  claim every i, task in @tasks { are_named(@task_needs[i], task.needs, @tasks) }
  claim every i, feature in @features { are_named(@feature_needs[i], feature.needs, @tasks) }

// Whether these are the numbers of the tasks that have these names.
spec fn are_named(numbers: [Size], names: [Text], tasks: [Task]) -> Bool {
  numbers.size == names.size
    and every i, number in numbers { number < tasks.size and tasks[number].name == names[i] }
}

// Whether each name means one thing, the list prices fit in an amount, and no minimum fee is above
// its list price.
spec fn is_valid_plan(tasks: [Task], features: [Feature]) -> Bool {
  (every i, task in tasks {
    every j in 0..i { tasks[j].name != task.name }
  })
    and (every i, feature in features {
      every j in 0..i { features[j].name != feature.name }
    })
    and (every task in tasks { are_known(task.needs, tasks) })
    and (every feature in features { are_known(feature.needs, tasks) })
    and tasks.sum(task => Money(task.list_price)) <= max_amount
    and (every task in tasks { task.minimum_fee <= task.list_price })
}

spec fn are_known(names: [Text], tasks: [Task]) -> Bool {
  every name in names {
    any task in tasks { task.name == name }
  }
}

pub fn Plan.new(take tasks: List<Task>, take features: List<Feature>) -> Plan {
  claim succeeds == is_valid_plan(old tasks, old features)
  claim if succeeds {
    result.tasks == old tasks and result.features == old features
  }

  var task_numbers = Map<Text, Size>(), total: Money = 0
  for number, task in tasks {
    invariant total == tasks[..number].sum(each => Money(each.list_price)) and total <= max_amount
    invariant every i in 0..number { task_numbers.get(tasks[i].name) == i }
    invariant every name, earlier in task_numbers {
      earlier < number and tasks[earlier].name == name
    }

    if task_numbers.has(task.name) { fail PlanError.repeated_task(task.name) }
    task_numbers[task.name] = number
    total += task.list_price
    if total > max_amount { fail PlanError.too_expensive }
    if task.minimum_fee > task.list_price { fail PlanError.minimum_above_list_price(task.name) }
  }

  var feature_numbers = Map<Text, Size>()
  for number, feature in features {
    invariant every i in 0..number { feature_numbers.get(features[i].name) == i }
    invariant every name, earlier in feature_numbers {
      earlier < number and features[earlier].name == name
    }

    if feature_numbers.has(feature.name) { fail PlanError.repeated_feature(feature.name) }
    feature_numbers[feature.name] = number
  }

  task_needs = tasks.map(task => numbers_of(task.needs, task_numbers))
  feature_needs = features.map(feature => numbers_of(feature.needs, task_numbers))
  needed_by = graph.Graph
    .of(task_needs, (edges, needs) => {
      for task in needs { edges.add(task) }
    })
    .reversed()
  Plan { tasks, features, task_numbers, feature_numbers, task_needs, feature_needs, needed_by }
}

fn numbers_of(names: [Text], task_numbers: Map<Text, Size>) -> List<Size> {
  names.map(name => task_numbers.get(name) else fail PlanError.unknown_task(name))
}

pub fn Plan.task_number(self, name: Str) -> Size {
  claim succeeds == any task in @tasks { task.name == name }
  claim if succeeds {
    result < @tasks.size and every i, task in @tasks { (task.name == name) == (i == result) }
  }

  @task_numbers.get(name) else fail PlanError.unknown_task(name)
}

pub fn Plan.feature_number(self, name: Str) -> Size {
  claim succeeds == any feature in @features { feature.name == name }
  claim if succeeds {
    result < @features.size
      and every i, feature in @features { (feature.name == name) == (i == result) }
  }

  @feature_numbers.get(name) else fail PlanError.unknown_feature(name)
}

// Whether the flagged tasks include all that the flagged features need, directly or not.
pub spec fn Plan.covers(self, has_task: [Bool], has_feature: [Bool]) -> Bool {
  has_task.size == @tasks.size
    and are_met(@feature_needs, has_feature, has_task, [])
    and are_met(@task_needs, has_task, has_task, [])
}

// Whether each task that a chosen item needs is flagged, or is waiting to be.
spec fn are_met(needs: [List<Size>], is_chosen: [Bool], has_task: [Bool], pending: [Size]) -> Bool {
  every i in 0..min(needs.size, is_chosen.size) {
    if is_chosen[i] {
      every task in needs[i] {
        (task < has_task.size and has_task[task]) or pending.has(task)
      }
    }
  }
}

// Whether the features can't be built without this task.
pub spec fn Plan.is_essential(self, task: Int, has_feature: [Bool]) -> Bool {
  every has_task: [Bool] {
    if @covers(has_task, has_feature) { 0 <= task < has_task.size and has_task[task] }
  }
}

// Given a flag for each feature, returns a flag for each task, which is set if a flagged feature
// needs it, directly or through other tasks. Tasks that need each other come and go together.
pub fn Plan.tasks_needed(self, has_feature: [Bool]) -> List<Bool> {
  require has_feature.size == @features.size
  claim @covers(result, has_feature)
  claim every task in 0..result.size {
    if result[task] { @is_essential(task, has_feature) }
  }

  claim if not has_feature.has(true) { not result.has(true) }

  var is_needed = List.filled(@tasks.size, false), pending = List<Size>()
  for feature, needs in @feature_needs {
    if has_feature[feature] { pending.extend(needs) }
  }

  while not pending.is_empty() {
    invariant are_met(@feature_needs, has_feature, is_needed, pending)
    invariant are_met(@task_needs, is_needed, is_needed, pending)
    invariant every task in pending { @is_essential(task, has_feature) }

    // A task is only flagged after it has been pending, so nothing extra gets in.
    invariant every task in 0..is_needed.size {
      if is_needed[task] { @is_essential(task, has_feature) }
    }

    task = pending.pop() else never
    if is_needed[task] { continue }
    is_needed[task] = true
    pending.extend(@task_needs[task])
  }

  is_needed
}

// Returns a flag for each feature, which is set if it needs one of these tasks, directly or through
// other tasks.
pub fn Plan.features_needing(self, tasks: [Int]) -> List<Bool> {
  // allow(slow-guard): the search visits each of these tasks anyway.
  leads_to_one = @needed_by.reached(tasks)
  @feature_needs.map(needs => needs.any(task => leads_to_one[task]))
}

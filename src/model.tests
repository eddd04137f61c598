// Compares generated projects with a slow model, which works in whole cents from the rules in
// README.md and shares no code with the library.
import ./discount { DiscountScope }
import ./ledger { Terms }
import ./money { Money, Percent }
import ./plan { Feature, Plan, Task }
import ./project { Agreement, Change, Project }
import ./schedule { Milestone }
import ./statement { Statement, TaskStatus }

// With so few tasks and features, they often overlap.
const task_count = 6
const feature_count = 4

type TaskNumber = Int where 0 <= it < task_count
type FeatureNumber = Int where 0 <= it < feature_count

data Bid {
  list_cents: [u16; task_count],
  builds_on: [TaskNumber?; task_count],
  feature_tasks: [(TaskNumber, TaskNumber); feature_count],
  has_feature: [Bool; feature_count],
  cents: u16,
  fee_percent: Percent,
  discount_covers: DiscountScope,
}

// A change drops each flagged feature that's in the project, and adds each that isn't.
type Step = work(TaskNumber, Percent) | pay(u16) | refund(u16) | change([Bool; feature_count])

data ModelTask {
  list: Int,
  done: Int = 0,
  built: Int = 0,
  unbuilt: Int = 0,
  was_ordered: Bool = false,
  is_reused: Bool = false,
}

data Model { bid: Bid, has_feature: [Bool; feature_count], tasks: List<ModelTask>, held: Int = 0 }

fn Bid.needs(self, has_feature: [Bool], task: Int) -> Bool {
  for feature, (first, second) in @feature_tasks {
    if not has_feature[feature] { continue }
    for start in [first, second] {
      var at = start
      for _ in 0..task_count {
        if at == task { return true }
        at = @builds_on[at] else break
      }
    }
  }

  false
}

fn Bid.weights(self) -> List<Int> {
  List.filled_by(task_count, i => if @needs(@has_feature, i) { Int(@list_cents[i]) } else { 0 })
}

// Rounds each share down, and gives the spare cents to those that lost the most.
fn shares(cents: Int, weights: [Int]) -> List<Int> {
  whole = weights.sum()
  if whole == 0 { return List.filled(weights.size, 0) }
  var parts = weights.map(weight => cents * weight / whole)
  by_loss = List.filled_by(weights.size, i => i).sorted_by(i => -(cents * weights[i] % whole))
  for i in by_loss[..cents - parts.sum()] { parts[i] += 1 }
  parts
}

fn Model.new(bid: Bid) -> Model {
  prices = shares(bid.cents, bid.weights())
  tasks = List.filled_by(task_count, i => {
    ModelTask {
      list: bid.list_cents[i],
      unbuilt: prices[i],
      was_ordered: bid.needs(bid.has_feature, i),
    }
  })

  Model { bid, has_feature: bid.has_feature, tasks }
}

fn Model.needs(self, task: Int) -> Bool { @bid.needs(@has_feature, task) }

fn Model.charge(self, i: Int) -> Int {
  @tasks[i].built + @tasks[i].unbuilt * (if @needs(i) { 100 } else { Int(@bid.fee_percent) }) / 100
}

fn Model.price(self) -> Int { List.filled_by(task_count, i => @charge(i)).sum() }

fn Model.status(self, i: Int) -> TaskStatus {
  if not @needs(i) {
    return if @tasks[i].done > 0 { :wasted } else { :canceled }
  }

  if @tasks[i].is_reused { :reusable } else { :needed }
}

// Returns false if the report is refused.
fn Model.work(edit self, i: Int, done: Int) -> Bool {
  if done == @tasks[i].done { return true }
  if done < @tasks[i].done or not @needs(i) { return false }
  edit task = @tasks[i]
  earned = task.unbuilt * (done - task.done) / (100 - task.done)
  task.built += earned
  task.unbuilt -= earned
  task.done = done
  true
}

fn Model.change(edit self, flips: [Bool]) {
  var after = @has_feature, kept = copy @has_feature
  for i, is_flipped in flips {
    after[i] = @has_feature[i] != is_flipped
    kept[i] = @has_feature[i] and not is_flipped
  }

  var canceled_list = 0, freed = 0, new_list = List.filled(task_count, 0)
  for i, task in @tasks {
    list_left = task.list - task.list * task.done / 100
    if @bid.needs(after, i) and not @needs(i) { new_list[i] = list_left }
    if @needs(i) and not @bid.needs(after, i) {
      canceled_list += list_left
      freed += max(list_left - task.unbuilt, 0)
    }
  }

  bid_list = @bid.weights().sum()
  swapped = freed * min(new_list.sum(), canceled_list) / max(canceled_list, 1)
  discount = match @bid.discount_covers {
    :bid_only => 0
    :swaps => swapped
    :all_work => max(swapped, new_list.sum() * (bid_list - @bid.cents) / bid_list)
  }

  for i, share in shares(discount, new_list) {
    if not @bid.needs(after, i) { continue }
    @tasks[i].was_ordered = true
    @tasks[i].unbuilt = max(@tasks[i].unbuilt, new_list[i] - share)
    if not @bid.needs(kept, i) { @tasks[i].is_reused = @tasks[i].done > 0 }
  }

  @has_feature = after
}

fn feature_names(is_chosen: fn(Int) -> Bool) -> List<Text> {
  List.filled_by(feature_count, i => i).filter(i => is_chosen(i)).map(i => "f{i}")
}

fn Bid.project(self) -> Project {
  tasks = List.filled_by(task_count, i => Task {
    name: "t{i}",
    list_price: Money.units(@list_cents[i]),
    needs: if @builds_on[i] is some(other) { ["t{other}"] } else { [] },
  })

  features = List.filled_by(feature_count, i => Feature {
    name: "f{i}",
    needs: ["t{@feature_tasks[i].0}", "t{@feature_tasks[i].1}"],
  })

  agreed = feature_names(i => @has_feature[i])
  third = Money.units(@cents / 3)
  Project(Plan(tasks, features), Agreement {
    features: agreed,
    price: Money.units(@cents),
    milestones: [
      Milestone { name: "first", amount: third },
      Milestone { name: "second", amount: third, feature: agreed.first() },
      Milestone { name: "third", amount: Money.units(@cents) - third * 2 },
    ],
    terms: Terms { cancellation_fee_percent: @fee_percent, discount_covers: @discount_covers },
  })
}

fn take_step(edit project: Project, edit model: Model, step: Step) {
  match step {
    :work(task, percent) => if model.work(task, percent) {
      project.record_progress("t{task}", percent)
    } else {
      expect project.record_progress("t{task}", percent) fails _
    }
    :pay(cents) => {
      project.record_payment(Money.units(cents))
      model.held += cents
    }
    :refund(cents) => if cents <= max(model.held - model.price(), 0) {
      project.record_refund(Money.units(cents))
      model.held -= cents
    } else {
      expect project.record_refund(Money.units(cents)) fails _
    }
    :change(flips) => {
      _ = project.rescope(Change {
        drop: feature_names(i => flips[i] and model.has_feature[i]),
        add: feature_names(i => flips[i] and not model.has_feature[i]),
      })

      model.change(flips)
    }
  }
}

fn expect_same(project: Project, model: Model) {
  statement = Statement(project)
  ordered = List.filled_by(task_count, i => i).filter(i => model.tasks[i].was_ordered)
  expect statement.tasks.map(task => (task.name, task.status, task.built.units, task.charge.units))
    == ordered.map(i => ("t{i}", model.status(i), model.tasks[i].built, model.charge(i)))
  expect statement.revised_price.units == model.price()
  expect statement.refund_due.units == max(model.held - model.price(), 0)
  expect statement.milestones.sum(due => due.amount.units) == max(model.price() - model.held, 0)

  // Stopping costs the same as dropping every feature.
  var stopped = copy model
  stopped.change(model.has_feature)
  expect statement.due_on_stopping.units == stopped.price() - model.held

  // No task ever costs more than the larger of its list price and its share of the bid.
  for i, task in Model(model.bid).tasks {
    expect project.ledger.lines[i].charge(100).units <= max(task.list, task.unbuilt)
  }
}

test "a project agrees with the model after every step" (bid: Bid, steps: List<Step>) {
  if bid.weights().sum() == 0 {
    expect bid.project() fails _
    return
  }

  var project = bid.project(), model = Model(bid)
  expect_same(project, model)
  for step in steps {
    take_step(edit project, edit model, step)
    expect_same(project, model)
  }
}

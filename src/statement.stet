// Where a project stands: its price, its remaining payments, and what became of each piece of work.
import ./line { Line }
import ./money { Money, Percent }
import ./project { Project }
import ./schedule { Milestone, total }

pub type FeatureStatus =
  | included   // It's part of the project.
  | dropped    // It has gone, and no work that was done for it while it was ordered is wasted.
  | abandoned  // It has gone, and some work that was done for it while it was ordered is wasted.

pub type TaskStatus =
  | needed    // It's part of the project.
  | reusable  // It was begun for features that have gone, and one that was added needs it.
  | wasted    // It was begun, and nothing needs it now.
  | canceled  // It wasn't begun, and nothing needs it now.

pub data FeatureEntry { name: Text, status: FeatureStatus }

// `charge` is what the task adds to the price, and `built` is the part of that for work that's
// done.
pub data TaskEntry {
  name: Text,
  status: TaskStatus,
  percent_done: Percent,
  built: Money,
  charge: Money,
}

// Features and tasks that were never ordered are left out.
pub data Statement {
  features: List<FeatureEntry>,
  tasks: List<TaskEntry>,
  revised_price: Money,
  paid: Money,
  refunded: Money,
  refund_due: Money,
  milestones: List<Milestone>,
  due_on_stopping: Money,  // This is negative if the client would get money back.
  conceded: Money,  // How much more the project would cost had no change had an agreed price.
}

// Whether no feature remains. Then the only milestone there can be is "Closing", which is due now.
pub fn Statement.has_ended(self) -> Bool { not @features.any(entry => entry.status is :included) }

// Whether all that's owed is in one closing payment, or there's none because nothing is.
spec fn is_closing(milestones: [Milestone], owed: Money) -> Bool {
  milestones.size == (if owed > 0 { 1 } else { 0 }) and every milestone in milestones {
    milestone.name == "Closing" and milestone.feature is none and milestone.amount == owed
  }
}

// Whether the entries are the features that have ever been in the project, in the plan's order, and
// just those that are in it now are shown as included.
spec fn lists_features(entries: [FeatureEntry], project: Project, count: Int) -> Bool {
  entries.map(entry => (entry.name, entry.status is :included))
    == range_list(0, count)
      .filter(i => project.ever_included(i))
      .map(i => (project.plan.features[i].name, project.has_feature[i]))
}

// Whether each feature that's shown as abandoned was in the project while wasted work was done.
spec fn blames_fairly(entries: [FeatureEntry], project: Project) -> Bool {
  every entry in entries {
    if entry.status is :abandoned {
      any i, feature in project.plan.features {
        feature.name == entry.name and project.work_log.saw_wasted_work(i, project.ledger.lines)
      }
    }
  }
}

// Whether this entry shows this task's own figures. It leaves open whether a task that's in the
// project is `needed` or `reusable`.
spec fn shows_task(entry: TaskEntry, project: Project, task: Int) -> Bool {
  line = project.ledger.lines.get(task) else return false
  entry.name == project.plan.tasks[task].name
    and entry.percent_done == line.percent_done
    and entry.built == line.built
    and entry.charge == line.charge(project.ledger.terms.cancellation_fee_percent)
    and (entry.status is :needed | :reusable) == line.is_in_scope()
    and (entry.status is :wasted) == (not line.is_in_scope() and line.percent_done > 0)
}

// Whether there's one entry for each task that has been ordered, in the plan's order.
spec fn lists_tasks(entries: [TaskEntry], project: Project, count: Int) -> Bool {
  ordered = range_list(0, count).filter(i => project.ledger.lines[i].standing is not :unordered)
  entries.size == ordered.size
    and every i, entry in entries { shows_task(entry, project, ordered[i]) }
}

pub fn Statement.new(project: Project) -> Statement {
  spec settlement = result.paid - result.refunded + result.due_on_stopping

  claim result.revised_price == project.price()
  claim result.revised_price == result.tasks.sum(task => task.charge)
  claim result.paid == project.schedule.paid and result.refunded == project.schedule.refunded
  claim result.paid + total(result.milestones) - result.refunded - result.refund_due
    == result.revised_price
  claim result.has_ended() == not project.has_feature.has(true)
  claim if project.has_feature.has(true) {
    result.milestones == project.schedule.due()
  } else {
    is_closing(result.milestones, result.revised_price - result.paid + result.refunded)
  }

  // A client who has dropped everything is billed just what it costs to stop.
  claim if result.has_ended() {
    total(result.milestones) - result.refund_due == result.due_on_stopping
  }

  claim result.refund_due == 0 or (result.refund_due > 0 and total(result.milestones) == 0)
  claim result.tasks.sum(task => task.built) <= settlement <= result.revised_price
  claim settlement.units == project.ledger.cents_to_stop()
  claim result.conceded == project.ledger.total_conceded() and result.conceded >= 0
  claim lists_features(result.features, project, project.plan.features.size)
  claim blames_fairly(result.features, project)
  claim lists_tasks(result.tasks, project, project.plan.tasks.size)

  Statement {
    features: feature_entries(project),
    tasks: task_entries(project),
    revised_price: project.price(),
    paid: project.schedule.paid,
    refunded: project.schedule.refunded,
    refund_due: project.schedule.refund_due(),
    milestones: milestones_due(project),
    due_on_stopping: project.due_on_stopping(),
    conceded: project.ledger.conceded(),
  }
}

// With no feature left, no milestone will be reached. The schedule still keeps them, since the
// client may come back.
fn milestones_due(project: Project) -> List<Milestone> {
  if project.has_feature.has(true) { return project.schedule.due() }
  owed = project.schedule.owed()
  if owed > 0 { [Milestone { name: "Closing", amount: owed }] } else { [] }
}

fn feature_entries(project: Project) -> List<FeatureEntry> {
  claim lists_features(result, project, project.plan.features.size)
  claim blames_fairly(result, project)

  is_listed = project.work_log.features_ever_included(project.has_feature)
  has_wasted_work = project.work_log.features_with_wasted_work(project.plan, project.ledger.lines)
  var entries = List<FeatureEntry>()
  for i, feature in project.plan.features {
    invariant lists_features(entries, project, i)
    invariant blames_fairly(entries, project)

    if not is_listed[i] { continue }
    entries.push(FeatureEntry {
      name: feature.name,
      status: feature_status(project.has_feature[i], has_wasted_work[i]),
    })
  }

  entries
}

table feature_status(is_included: Bool, has_wasted_work: Bool) -> FeatureStatus {
  true  | _     => :included
  false | false => :dropped
  false | true  => :abandoned
}

fn task_entries(project: Project) -> List<TaskEntry> {
  claim result.sum(task => task.charge) == project.ledger.total()
  claim result.sum(task => task.built) == project.ledger.lines.sum(line => Money(line.built))
  claim lists_tasks(result, project, project.plan.tasks.size)

  is_reusable =
    project.work_log.reusable_tasks(project.plan, project.ledger.lines, project.has_feature)
  var entries = List<TaskEntry>()
  for i, line in project.ledger.lines {
    invariant lists_tasks(entries, project, i)

    status = task_status(line, is_reusable[i]) else continue
    entries.push(TaskEntry {
      name: project.plan.tasks[i].name,
      status,
      percent_done: line.percent_done,
      built: line.built,
      charge: line.charge(project.ledger.terms.cancellation_fee_percent),
    })
  }

  entries
}

fn task_status(line: Line, is_reusable: Bool) -> TaskStatus? {
  match line.standing {
    :unordered => none
    :needed => if is_reusable { :reusable } else { :needed }
    :canceled => if line.is_wasted() { :wasted } else { :canceled }
  }
}

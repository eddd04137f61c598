// Which features a project had while each piece of work was done. The statement labels features and
// tasks by this record, and no amount depends on it.
import ./line { Line }
import ./plan { Plan }

data Work {
  tasks_begun: List<Size> = [],
  tasks_advanced: List<Size> = [],  // A task is listed each time that its percentage goes up.
}

// The time from the bid or a change up to the next change.
data Stage { has_feature: List<Bool>, work: Work }

// The project keeps its present features, so the log only learns a stage's when a change ends it.
// Until then, that stage's work can be neither wasted nor reusable.
pub type WorkLog { past_stages: List<Stage>, present_work: Work }

// Whether this feature was in the project at some time before the last change.
pub spec fn WorkLog.had(self, feature: Int) -> Bool {
  any stage in @past_stages { stage.has_feature.get(feature) == true }
}

// Whether this task's percentage has gone up at some time when this feature was in the project,
// whose present features are flagged in `has_feature`.
pub spec fn WorkLog.rose_during(self, task: Int, feature: Int, has_feature: [Bool]) -> Bool {
  saw_rise(@present_work, has_feature, task, feature)
    or any stage in @past_stages { saw_rise(stage.work, stage.has_feature, task, feature) }
}

spec fn saw_rise(work: Work, has_feature: [Bool], task: Int, feature: Int) -> Bool {
  has_feature.get(feature) == true and any advanced in work.tasks_advanced { advanced == task }
}

// Whether a task that's wasted now was worked on while this feature was in the project.
pub spec fn WorkLog.saw_wasted_work(self, feature: Int, lines: [Line]) -> Bool {
  any task, line in lines {
    not line.is_in_scope()
      and line.percent_done > 0
      and any stage in @past_stages { saw_rise(stage.work, stage.has_feature, task, feature) }
  }
}

pub fn WorkLog.new() -> WorkLog { WorkLog { past_stages: [], present_work: Work {} } }

// Records that a task's percentage went up.
pub fn WorkLog.record_rise(edit self, task: Size, is_first: Bool) {
  if is_first { @present_work.tasks_begun.push(task) }
  @present_work.tasks_advanced.push(task)
}

// Records a change, given the features that the project had until then.
pub fn WorkLog.end_stage(edit self, take has_feature: List<Bool>) {
  @past_stages.push(Stage { has_feature, work: replace(edit @present_work, Work {}) })
}

// A flag for each feature, which is set if it's in the project now or ever has been.
pub fn WorkLog.features_ever_included(self, has_feature: [Bool]) -> List<Bool> {
  claim result.size == has_feature.size
  claim every feature, is_flagged in result {
    is_flagged == (has_feature[feature] or @had(feature))
  }

  var was_included = copy has_feature
  for stage in @past_stages {
    for feature in 0..was_included.size {
      if stage.has_feature[feature] { was_included[feature] = true }
    }
  }

  was_included
}

// A flag for each task, which is set if it's part of the project, though all of the features that
// needed it when it was begun have gone.
pub fn WorkLog.reusable_tasks(self, plan: Plan, lines: [Line], has_feature: [Bool]) -> List<Bool> {
  var is_reusable = List.filled(lines.size, false)
  for stage in @past_stages {
    if stage.work.tasks_begun.is_empty() { continue }
    remains = List.filled_by(has_feature.size, i => stage.has_feature[i] and has_feature[i])
    is_still_needed = plan.tasks_needed(remains)
    for task in stage.work.tasks_begun {
      is_reusable[task] = lines[task].is_in_scope() and not is_still_needed[task]
    }
  }

  is_reusable
}

// A flag for each feature, which is set if it needs a task that's wasted now, and that task's
// percentage went up while the feature was in the project.
pub fn WorkLog.features_with_wasted_work(self, plan: Plan, lines: [Line]) -> List<Bool> {
  claim result.size == plan.features.size
  claim every feature, is_flagged in result {
    if is_flagged { @saw_wasted_work(feature, lines) }
  }

  var has_wasted_work = List.filled(plan.features.size, false)
  for stage in @past_stages {
    wasted = stage.work.tasks_advanced.filter(task => lines[task].is_wasted())
    if wasted.is_empty() { continue }
    for feature, needs_wasted_task in plan.features_needing(wasted) {
      if needs_wasted_task and stage.has_feature[feature] { has_wasted_work[feature] = true }
    }
  }

  has_wasted_work
}

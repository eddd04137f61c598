// A fixed-price project, from its bid through each report, payment and change of scope. This is the
// library's main module. A call that fails leaves the project as it was.
import ./concession { is_fair_concession }
import ./discount { is_agreed_discount }
import ./ledger { Ledger, Repricing, Terms, is_as_quoted, is_fair_change, list_price_of }
import ./line { is_fair_report }
import ./money { Amount, Money, NonNegativeMoney, Percent, max_amount }
import ./plan { Plan }
import ./schedule {
  Milestone, Schedule, is_fair_repricing, is_paid_in_order, not_for, raises_no_feature_milestone,
  total,
}
import ./work_log { WorkLog }

// The original bid. Its price may be below its tasks' list prices, or above them.
pub data Agreement {
  features: List<Text>,
  price: Amount,
  milestones: List<Milestone>,
  terms: Terms,
}

// The features that go and come in one change. A swap has some of each.
pub data Change {
  drop: List<Text> = [],
  add: List<Text> = [],
  // The whole project's price after the change, in place of the quote.
  price: NonNegativeMoney? = none,
  // These replace all of the unpaid ones.
  milestones: List<Milestone>? = none,
}

pub type ProjectError =
  | feature_not_included(Text)
  | feature_already_included(Text)
  | task_not_needed(Text)
  | progress_undone(task: Text, percent_done: Percent)
  | no_feature_remains

pub ProjectError is Shown {
  fn text(self) -> Text {
    match self {
      :feature_not_included(name) => "the feature \"{name}\" isn't part of the project"
      :feature_already_included(name) => "the feature \"{name}\" is already part of the project"
      :task_not_needed(name) => "no feature of the project needs the task \"{name}\""
      :progress_undone(name, percent) => "the task \"{name}\" is already {percent}% done"
      :no_feature_remains => "a change can't have milestones if no feature remains"
    }
  }
}

pub type Project {
  pub readonly plan: Plan,
  pub readonly has_feature: List<Bool>,  // Which of the plan's features are in the project now.
  pub readonly ledger: Ledger,
  pub readonly schedule: Schedule,
  pub readonly work_log: WorkLog,
}
  claim @has_feature.size == @plan.features.size

  // Every task that a remaining feature needs is being charged for, and no other is.
  claim @plan.covers(@ledger.scope(), @has_feature)
  claim every task, line in @ledger.lines {
    if line.is_in_scope() { @plan.is_essential(task, @has_feature) }
  }

  claim if not @has_feature.has(true) { not @ledger.scope().has(true) }
  claim @schedule.price == @ledger.total()

  // No payment is ever due, or set aside, for a feature that has gone.
  claim every milestone in @schedule.unpaid {
    if milestone.feature is some(name) { includes(@plan, @has_feature, name) }
  }

  // Only a change's own milestones can raise what's due at a milestone that names a feature.
  claim every pub method except [rescope] {
    raises_no_feature_milestone(old @schedule.unpaid, @schedule.unpaid)
  }

  // Only a change can alter the milestones that are set aside.
  claim every pub method except [rescope] { @schedule.set_aside() == (old @schedule).set_aside() }

  // The ledger prices the plan's tasks, and no call changes the plan, the terms or the bid's rate.
  claim every task, line in @ledger.lines { line.list_price == @plan.tasks[task].list_price }
  claim every task, line in @ledger.lines { line.minimum_fee == @plan.tasks[task].minimum_fee }
  claim every pub method {
    identical(@plan, old @plan)
      and @ledger.terms == old @ledger.terms
      and @ledger.bid == old @ledger.bid
  }

  // A feature is remembered exactly when it has been in the project.
  claim every pub method {
    every feature, is_included in @has_feature {
      @ever_included(feature) == ((old self).ever_included(feature) or is_included)
    }
  }

  // Nothing takes back work that's been built, or what it earned.
  claim every pub method {
    every task, line in (old self).ledger.lines {
      @ledger.lines[task].built >= line.built
        and @ledger.lines[task].percent_done >= line.percent_done
    }
  }

  // Only a change can alter what's conceded.
  claim every pub method except [rescope] {
    @ledger.total_conceded() == (old self).ledger.total_conceded()
  }

  // Work is noted for a feature exactly when a percentage goes up while it's in the project.
  claim every pub method {
    every feature in 0..@plan.features.size {
      every task, line in (old self).ledger.lines {
        has_risen = @ledger.lines[task].percent_done > line.percent_done
        @rose_during(task, feature)
          == ((old self).rose_during(task, feature) or (has_risen and (old @has_feature)[feature]))
      }
    }
  }

// Whether this feature is in the project now, or ever has been.
pub spec fn Project.ever_included(self, feature: Int) -> Bool {
  @has_feature.get(feature) == true or @work_log.had(feature)
}

// Whether this task's percentage has gone up at some time when this feature was in the project.
spec fn Project.rose_during(self, task: Int, feature: Int) -> Bool {
  @work_log.rose_during(task, feature, @has_feature)
}

// Whether the plan offers a feature with this name.
spec fn offers(plan: Plan, name: Str) -> Bool {
  any feature in plan.features { feature.name == name }
}

// Whether a feature with this name is flagged.
spec fn includes(plan: Plan, has_feature: [Bool], name: Str) -> Bool {
  any i in 0..min(plan.features.size, has_feature.size) {
    plan.features[i].name == name and has_feature[i]
  }
}

// Whether the bid is for features on offer, and its milestones are for those features and add up to
// its price.
spec fn is_valid_bid(plan: Plan, agreement: Agreement) -> Bool {
  (every name in agreement.features { offers(plan, name) })
    and (every milestone in agreement.milestones { is_for_one_of(agreement.features, milestone) })
    and total(agreement.milestones) == agreement.price
}

spec fn is_for_one_of(features: [Text], milestone: Milestone) -> Bool {
  if milestone.feature is some(name) { features.has(name) } else { true }
}

spec fn are_for_included(milestones: [Milestone], plan: Plan, has_feature: [Bool]) -> Bool {
  every milestone in milestones {
    if milestone.feature is some(name) { includes(plan, has_feature, name) }
  }
}

// Fails if a milestone names a feature that isn't flagged.
fn check_features(milestones: [Milestone], plan: Plan, has_feature: [Bool]) {
  require has_feature.size == plan.features.size
  claim succeeds == are_for_included(milestones, plan, has_feature)

  for milestone in milestones {
    name = milestone.feature else continue
    if not has_feature[plan.feature_number(name)] { fail ProjectError.feature_not_included(name) }
  }
}

pub fn Project.new(take plan: Plan, agreement: Agreement) -> Project {
  spec is_agreed = (old plan).features.map(feature => agreement.features.has(feature.name))

  claim succeeds
    == (is_valid_bid(old plan, agreement)
      and list_price_of((old plan).tasks, (old plan).tasks_needed(is_agreed)) > 0)
  claim if succeeds {
    result.price() == agreement.price and result.ledger.total_conceded() == 0
  }

  claim if succeeds {
    identical(result.plan, old plan) and result.ledger.terms == agreement.terms
  }

  claim if succeeds { result.ledger.is_bid_for(result.plan.tasks, agreement.price) }
  claim if succeeds {
    result.has_feature == is_agreed and every feature: Int { not result.work_log.had(feature) }
  }

  claim if succeeds {
    every task: Int, feature: Int { not result.rose_during(task, feature) }
  }

  claim if succeeds { result.schedule.paid == 0 and result.schedule.refunded == 0 }
  claim if succeeds {
    result.schedule.unpaid == agreement.milestones.filter(milestone => milestone.amount > 0)
  }

  var has_feature = List.filled(plan.features.size, false)
  for name in agreement.features { has_feature[plan.feature_number(name)] = true }

  prove has_feature == is_agreed
  check_features(agreement.milestones, plan, has_feature)

  ledger = Ledger(plan.tasks, plan.tasks_needed(has_feature), agreement.price, agreement.terms)
  schedule = Schedule(agreement.price, agreement.milestones)
  Project { plan, has_feature, ledger, schedule, work_log: WorkLog() }
}

// The revised price, which is what the project costs in all if it's finished as it now stands.
pub fn Project.price(self) -> Money { @schedule.price }

// What the client has to pay to stop now. It's negative if they'd get money back.
pub fn Project.due_on_stopping(self) -> Money {
  claim (@schedule.paid - @schedule.refunded + result).units == @ledger.cents_to_stop()
  claim if not @has_feature.has(true) { result == @schedule.balance_at(@price()) }

  @schedule.balance_at(@ledger.stop_price())
}

// Records how much of a task is done in all.
pub fn Project.record_progress(edit self, task: Str, percent_done: Percent) {
  claim if fails { identical(self, old self) }
  claim @price() == (old self).price()

  // It's accepted if it repeats what's known, or moves a task of the project forward.
  claim succeeds == any i, line in old @ledger.lines {
    @plan.tasks[i].name == task
      and (percent_done == line.percent_done
        or (percent_done > line.percent_done and line.is_in_scope()))
  }

  // It changes the task that it names, and nothing else.
  claim identical(self, Project { ..old self, ledger: @ledger, work_log: @work_log })
  claim every i, line in @ledger.lines {
    if succeeds and @plan.tasks[i].name == task {
      line.percent_done == percent_done and is_fair_report((old @ledger.lines)[i], line)
    } else {
      identical(line, (old @ledger.lines)[i])
    }
  }

  number = @plan.task_number(task)
  line = @ledger.lines[number]
  if percent_done == line.percent_done { return }
  if not line.is_in_scope() { fail ProjectError.task_not_needed(task) }
  if percent_done < line.percent_done { fail ProjectError.progress_undone(task, line.percent_done) }
  @work_log.record_rise(number, is_first: line.percent_done == 0)
  @ledger.advance(number, percent_done)
}

// Records a payment from the client.
pub fn Project.record_payment(edit self, amount: Amount) {
  claim if fails { identical(self, old self) }
  claim if succeeds { @schedule.paid == old @schedule.paid + amount }
  claim @price() == (old self).price()
  claim succeeds == (old @schedule.paid + amount <= max_amount)
  claim identical(self, Project { ..old self, schedule: @schedule })
  claim @schedule.refunded == old @schedule.refunded
  claim is_paid_in_order((old @schedule).due(), @schedule.due())

  @schedule.pay(amount)
}

// Records that some or all of the refund that's due has been paid to the client.
pub fn Project.record_refund(edit self, amount: Amount) {
  claim if fails { identical(self, old self) }
  claim if succeeds { @schedule.refunded == old @schedule.refunded + amount }
  claim @price() == (old self).price()
  claim succeeds == (amount == 0 or @schedule.paid - old @schedule.refunded - amount >= @price())
  claim identical(self, Project { ..old self, schedule: @schedule })
  claim @schedule.paid == old @schedule.paid and @schedule.due() == (old @schedule).due()

  @schedule.refund(amount)
}

// Whether a change drops what's there, and adds what's on offer and isn't there.
spec fn Project.can_drop_and_add(self, change: Change) -> Bool {
  (every name in change.drop { includes(@plan, @has_feature, name) }) and every name in change.add {
    offers(@plan, name) and not includes(@plan, @has_feature, name)
  }
}

// A flag for each feature, which is set if it's added, or is there and isn't dropped.
spec fn Project.features_after(self, change: Change) -> [Bool] {
  range_list(0, @plan.features.size).map(i => {
    name = @plan.features[i].name
    change.add.has(name) or (@has_feature[i] and not change.drop.has(name))
  })
}

// Whether any price is from what's built up to the quote, and any milestones are for features that
// remain, of which there's at least one, and add up to what's owed.
spec fn Project.can_agree(self, change: Change, new_features: [Bool], quote: Money) -> Bool {
  (if change.price is some(price) { @ledger.total_built() <= price <= quote })
    and if change.milestones is some(milestones) {
      price = if change.price is some(agreed) { Money(agreed) } else { quote }
      are_for_included(milestones, @plan, new_features)
        and new_features.has(true)
        and total(milestones) == @schedule.owed_at(price)
    }
}

// A flag for each feature that would be in the project after this change. It fails if the change
// drops or adds one that it can't.
fn Project.checked_features_after(self, change: Change) -> List<Bool> {
  claim succeeds == @can_drop_and_add(change)
  claim if succeeds { result == @features_after(change) }

  var new_features = copy @has_feature
  for name in change.drop {
    feature = @plan.feature_number(name)
    if not @has_feature[feature] { fail ProjectError.feature_not_included(name) }
    new_features[feature] = false
  }

  for name in change.add {
    feature = @plan.feature_number(name)
    if @has_feature[feature] { fail ProjectError.feature_already_included(name) }
    new_features[feature] = true
  }

  prove every i, feature in @plan.features {
    new_features[i]
      == (change.add.has(feature.name) or (@has_feature[i] and not change.drop.has(feature.name)))
  }

  new_features
}

// Fails if the price or the milestones are wrong, for a change that leaves these features and
// tasks.
fn Project.check_agreed(self, change: Change, new_features: [Bool], new_scope: [Bool]) {
  require new_features.size == @plan.features.size, new_scope.size == @ledger.lines.size
  claim succeeds == @can_agree(change, new_features, @ledger.quote(new_scope))

  if change.price is some(price) { @ledger.check_price(price, new_scope) }
  milestones = change.milestones else return
  check_features(milestones, @plan, new_features)
  if not new_features.has(true) { fail ProjectError.no_feature_remains }
  @schedule.check_total(change.price else @ledger.quote(new_scope), milestones)
}

// Drops and adds features, and reprices the project. To quote a change, make it on a copy.
pub fn Project.rescope(edit self, change: Change) -> Repricing {
  spec features = (old self).features_after(change)
  spec quote = (old @ledger).quote((old @plan).tasks_needed(features))
  spec terms = old @ledger.terms
  spec old_lines = old @ledger.lines
  spec remaining = not_for(Set.of(change.drop), old @schedule.unpaid)

  // The request. It's accepted exactly when it's valid, and drops and adds just what it names.
  claim succeeds
    == ((old self).can_drop_and_add(change) and (old self).can_agree(change, features, quote))
  claim if fails { identical(self, old self) } else { @has_feature == features }

  // The tasks. Built work keeps its charge, and ordered work gets the agreed discount.
  claim every task, line in @ledger.lines { is_fair_change(old_lines[task], line) }
  claim if succeeds {
    is_agreed_discount(old_lines, @ledger.lines, terms.discount_covers, @ledger.bid)
  }

  // The figures. They're the totals for the tasks, and lead from the old price to the new one.
  claim if succeeds {
    result.itemizes(old_lines, @ledger.scope(), terms.cancellation_fee_percent)
      and result.old_price == (old self).price()
      and result.new_price() == @price()
  }

  // The concession. An agreed price is the revised price, and nothing else concedes anything.
  claim if succeeds {
    result.concession == quote - @price()
      and @ledger.total_conceded() <= (old self).ledger.total_conceded() + result.concession
  }

  claim if succeeds {
    if change.price is some(price) {
      @price() == price
        and is_fair_concession(
          old_lines, @ledger.lines, result.concession, terms.cancellation_fee_percent,
        )
    } else {
      result.concession == 0
        and every task, line in @ledger.lines { is_as_quoted(old_lines[task], line) }
    }
  }

  // The payments. The milestones are the change's own, or else those that remain, repriced.
  claim @schedule.paid == old @schedule.paid and @schedule.refunded == old @schedule.refunded
  claim if succeeds {
    if change.milestones is some(milestones) {
      @schedule.unpaid == milestones.filter(milestone => milestone.amount > 0)
    } else {
      is_fair_repricing(remaining, @schedule.unpaid, @schedule.owed())
    }
  }

  // The rest are cross-checks, which rule out a harm even if a rule above is wrong. Only a change's
  // own milestones can raise one that names a feature.
  claim if change.milestones is none {
    raises_no_feature_milestone(old @schedule.unpaid, @schedule.unpaid)
  }

  // Dropping never raises the price, and adding never lowers it except by a concession.
  claim if change.add.is_empty() { @price() <= (old self).price() }
  claim if succeeds and change.drop.is_empty() {
    @price() + result.concession >= (old self).price()
  }

  // Dropping every feature costs the same as stopping, less any concession.
  claim if succeeds and not @has_feature.has(true) {
    (@price() + result.concession).units == (old self).ledger.cents_to_stop()
  }

  new_features = @checked_features_after(change)

  // A feature that isn't dropped stays, and so may its milestones.
  prove every i, feature in @plan.features {
    if @has_feature[i] and not change.drop.has(feature.name) { new_features[i] }
  }

  prove if change.add.is_empty() { @plan.covers(@ledger.scope(), new_features) }
  new_scope = @plan.tasks_needed(new_features)
  prove if change.drop.is_empty() { @plan.covers(new_scope, @has_feature) }
  @check_agreed(change, new_features, new_scope)

  // Nothing is refused after this.
  repricing = match change.price {
    some(price) => @ledger.rescope_at(new_scope, price)
    none => @ledger.rescope(new_scope)
  }

  match change.milestones {
    some(milestones) => @schedule.replace(repricing.new_price(), milestones)
    none => @schedule.reprice(repricing.new_price(), Set.of(change.drop))
  }

  @work_log.end_stage(replace(edit @has_feature, new_features))
  repricing
}

// Compares generated projects with a slow model, which works in whole cents from the rules in
// README.md and shares no code with the library.
import random
import ./discount { DiscountScope }
import ./ledger { NothingToPrice, PriceOutOfRange, Repricing, Terms }
import ./money { Money, Percent }
import ./plan { Feature, Plan, Task }
import ./project { Agreement, Change, Project }
import ./schedule { Milestone }
import ./statement { FeatureStatus, Statement, TaskStatus }

// With so few tasks and features, they often overlap.
const task_count = 6
const feature_count = 4
const milestone_count = 4

type TaskNumber = Int where 0 <= it < task_count
type FeatureNumber = Int where 0 <= it < feature_count

data Bid {
  list_cents: [u16; task_count],
  minimum_percents: [Percent; task_count],  // Each minimum fee, as a share of the list price.
  builds_on: [[TaskNumber?; 2]; task_count],
  feature_tasks: [(TaskNumber, TaskNumber); feature_count],
  has_feature: [Bool; feature_count],
  cents: u16,
  milestone_weights: [u8; milestone_count],
  milestone_features: [FeatureNumber?; milestone_count],
  fee_percent: Percent,
  discount_covers: DiscountScope,
}

// An agreed price, in thousandths of the way from what's built to the quote. The first and last
// values stand for a cent outside those limits.
type PricePoint = Int where -1 <= it <= 1001

// New milestones, which share what's owed by weight. The last may be a cent too large.
data Payments {
  weights: [u8; milestone_count],
  features: [FeatureNumber?; milestone_count],
  has_extra_cent: Bool,
}

// A change drops each flagged feature that's in the project, and adds each that isn't.
data Request { flips: [Bool; feature_count], price: PricePoint? = none, payments: Payments? = none }

type Step = work(TaskNumber, Percent) | pay(u16) | refund(u16) | change(Request)

data ModelTask {
  list: Int,
  done: Int = 0,
  built: Int = 0,
  unbuilt: Int = 0,
  fee: Int = 0,  // This is charged in place of `unbuilt` while nothing needs the task.
  was_ordered: Bool = false,
  begun_for: List<Int> = [],      // The project's features that needed it when work on it began.
  rose_during: Set<Int> = Set(),  // Each feature that was in the project when `done` went up.
}

data ModelMilestone { name: Text, cents: Int, feature: Text? = none }

// How a change moved the price.
data Breakdown {
  old_price: Int,
  credit: Int = 0,
  fee: Int = 0,
  new_work: Int = 0,
  discount: Int = 0,
  fee_waived: Int = 0,
  concession: Int = 0,
}

// What a change asks for the work that it orders, with each such task's unbuilt price.
data Offer { new_work: Int, discount: Int, unbuilt: List<Int> }

data Model {
  bid: Bid,
  has_feature: [Bool; feature_count],
  dropped: Set<Int> = Set(),
  tasks: List<ModelTask>,
  milestones: List<ModelMilestone>,
  set_aside: List<ModelMilestone> = [],  // These aren't shown, and no payment settles them.
  paid: Int = 0,
  refunded: Int = 0,
}

fn Bid.needs(self, has_feature: [Bool], task: Int) -> Bool {
  var is_needed = [false; task_count]
  for feature, (first, second) in @feature_tasks {
    if not has_feature[feature] { continue }
    is_needed[first] = true
    is_needed[second] = true
  }

  for _ in 0..task_count {
    for i, others in @builds_on {
      for other in others {
        if is_needed[i] and other is some(n) { is_needed[n] = true }
      }
    }
  }

  is_needed[task]
}

fn Bid.feature_needs(self, feature: Int, task: Int) -> Bool {
  @needs(List.filled_by(feature_count, i => i == feature), task)
}

fn Bid.minimum_cents(self, task: Int) -> Int {
  Int(@list_cents[task]) * @minimum_percents[task] / 100
}

fn Bid.weights(self) -> List<Int> {
  List.filled_by(task_count, i => if @needs(@has_feature, i) { Int(@list_cents[i]) } else { 0 })
}

// Rounds each share down, and gives the spare cents to those that lost the most.
fn shares(cents: Int, weights: [Int]) -> List<Int> {
  whole = weights.sum()
  if whole == 0 { return List.filled(weights.size, 0) }
  var parts = weights.map(weight => cents * weight / whole)
  by_loss = List.filled_by(weights.size, i => i).sorted_by(i => -(cents * weights[i] % whole))
  for i in by_loss[..cents - parts.sum()] { parts[i] += 1 }
  parts
}

// The last one has at least some weight, so that they add up to the cents.
fn milestone_amounts(cents: Int, drawn: [u8]) -> List<Int> {
  var weights = drawn.map(weight => Int(weight))
  weights[milestone_count - 1] += 1
  shares(cents, weights)
}

fn Payments.milestones(self, owed: Int) -> List<ModelMilestone> {
  var amounts = milestone_amounts(owed, @weights)
  if @has_extra_cent { amounts[milestone_count - 1] += 1 }
  List.filled_by(milestone_count, i => ModelMilestone {
    name: "n{i}",
    cents: amounts[i],
    feature: @features[i].map(n => "f{n}"),
  })
}

fn Bid.milestones(self) -> List<ModelMilestone> {
  amounts = milestone_amounts(@cents, @milestone_weights)
  List.filled_by(milestone_count, i => ModelMilestone {
    name: "m{i}",
    cents: amounts[i],
    feature: if @milestone_features[i] is some(n) and @has_feature[n] { "f{n}" } else { none },
  })
}

fn Model.new(bid: Bid) -> Model {
  prices = shares(bid.cents, bid.weights())
  tasks = List.filled_by(task_count, i => {
    ModelTask {
      list: bid.list_cents[i],
      unbuilt: prices[i],
      was_ordered: bid.needs(bid.has_feature, i),
    }
  })

  milestones = bid.milestones().filter(milestone => milestone.cents > 0)
  Model { bid, has_feature: bid.has_feature, tasks, milestones }
}

fn Model.needs(self, task: Int) -> Bool { @bid.needs(@has_feature, task) }

fn Model.charge(self, i: Int) -> Int {
  @tasks[i].built + if @needs(i) { @tasks[i].unbuilt } else { @tasks[i].fee }
}

fn Model.price(self) -> Int { List.filled_by(task_count, i => @charge(i)).sum() }

fn Model.held(self) -> Int { @paid - @refunded }

// Once every feature has gone, the client is shown one payment in place of the milestones.
fn Model.shown_milestones(self) -> List<ModelMilestone> {
  if @has_feature.has(true) { return @milestones }
  if @price() <= @held() { return [] }
  [ModelMilestone { name: "Closing", cents: @price() - @held() }]
}

fn Model.feature_status(self, feature: Int) -> FeatureStatus {
  if @has_feature[feature] { return :included }
  for i in 0..task_count {
    is_wasted = @bid.feature_needs(feature, i) and @task_status(i) is :wasted
    if is_wasted and @tasks[i].rose_during.has(feature) { return :abandoned }
  }

  :dropped
}

fn Model.task_status(self, i: Int) -> TaskStatus {
  if not @needs(i) {
    return if @tasks[i].done > 0 { :wasted } else { :canceled }
  }

  is_orphaned = @tasks[i].begun_for.all(feature => not @has_feature[feature])
  if @tasks[i].done > 0 and is_orphaned { :reusable } else { :needed }
}

// Returns false if the report is refused.
fn Model.work(edit self, i: Int, done: Int) -> Bool {
  if done == @tasks[i].done { return true }
  if done < @tasks[i].done or not @needs(i) { return false }
  if @tasks[i].done == 0 {
    @tasks[i].begun_for = List
      .filled_by(feature_count, feature => feature)
      .filter(feature => @has_feature[feature] and @bid.feature_needs(feature, i))
  }

  for feature, is_included in @has_feature {
    if is_included { @tasks[i].rose_during.add(feature) }
  }

  edit task = @tasks[i]
  earned = task.unbuilt * (done - task.done) / (100 - task.done)
  task.built += earned
  task.unbuilt -= earned
  task.done = done
  true
}

fn Model.pay(edit self, cents: Int) {
  @paid += cents
  var left = cents
  while @milestones.size > 0 and @milestones[0].cents <= left {
    left -= @milestones.remove(0).cents
  }

  if @milestones.size > 0 { @milestones[0].cents -= left }
}

fn Model.reschedule(edit self) {
  @milestones.append(replace(edit @set_aside, []))
  for feature, is_included in @has_feature {
    if not is_included {
      @milestones.retain(milestone => milestone.feature != "f{feature}")
    }
  }

  owed = max(@price() - @held(), 0)
  if owed == 0 {
    @set_aside = replace(edit @milestones, [])
    return
  }

  owes_more = owed > @milestones.sum(milestone => milestone.cents)
  if owes_more and @milestones.all(milestone => milestone.feature is not none) {
    @milestones.push(ModelMilestone { name: "Balance", cents: 1 })
  }

  all = List.filled_by(@milestones.size, i => i)
  kept = all.filter(i => owes_more and @milestones[i].feature is not none)
  others = all.filter(i => not kept.has(i))
  rest = owed - kept.sum(i => @milestones[i].cents)
  for n, share in shares(rest, others.map(i => @milestones[i].cents)) {
    @milestones[others[n]].cents = share
  }

  @milestones.retain(milestone => milestone.cents > 0)
}

// Shares a discount by list price. What would take returning work below its old price goes to the
// returning work that's still above its own.
fn Model.discount_shares(self, discount: Int, new_list: [Int]) -> List<Int> {
  var parts = shares(discount, new_list), excess = List.filled(task_count, 0), unused = 0
  for i, task in @tasks {
    if not task.was_ordered or new_list[i] == 0 { continue }
    price = max(new_list[i] - parts[i], task.unbuilt)
    excess[i] = price - task.unbuilt
    unused += parts[i] - max(new_list[i] - price, 0)
  }

  for i, more in shares(min(unused, excess.sum()), excess) { parts[i] += more }
  parts
}

fn Model.flipped(self, flips: [Bool]) -> [Bool; feature_count] {
  var after = @has_feature
  for i, is_flipped in flips { after[i] = @has_feature[i] != is_flipped }
  after
}

// Only a model in which no price was ever agreed is asked for this.
fn Model.offer(self, flips: [Bool]) -> Offer {
  after = @flipped(flips)
  var canceled_list = 0, freed = 0, new_list = List.filled(task_count, 0)
  for i, task in @tasks {
    list_left = task.list - task.list * task.done / 100
    if @bid.needs(after, i) and not @needs(i) { new_list[i] = list_left }
    if @needs(i) and not @bid.needs(after, i) {
      canceled_list += list_left
      freed += max(list_left - task.unbuilt, 0)
    }
  }

  bid_list = @bid.weights().sum()
  swapped = freed * min(new_list.sum(), canceled_list) / max(canceled_list, 1)
  discount = match @bid.discount_covers {
    :bid_only => 0
    :swaps => swapped
    :all_work => max(swapped, new_list.sum() * (bid_list - @bid.cents) / bid_list)
  }

  var offer = Offer { new_work: 0, discount: 0, unbuilt: List.filled(task_count, 0) }
  for i, share in @discount_shares(discount, new_list) {
    if @needs(i) or not @bid.needs(after, i) { continue }
    undiscounted = max(@tasks[i].unbuilt, new_list[i])
    offer.unbuilt[i] = max(@tasks[i].unbuilt, new_list[i] - share)
    offer.new_work += undiscounted
    offer.discount += undiscounted - offer.unbuilt[i]
  }

  offer
}

// Makes a change at its quote, and leaves the milestones to the caller.
fn Model.change(edit self, flips: [Bool], offer: Offer) -> Breakdown {
  var breakdown = Breakdown {
    old_price: @price(),
    new_work: offer.new_work,
    discount: offer.discount,
  }

  after = @flipped(flips)
  for i, is_flipped in flips {
    if @has_feature[i] and is_flipped { @dropped.add(i) }
  }

  for i in 0..task_count {
    (was_needed, is_needed) = (@needs(i), @bid.needs(after, i))
    edit task = @tasks[i]
    if was_needed and not is_needed {
      task.fee = max(task.unbuilt * @bid.fee_percent / 100, @bid.minimum_cents(i))

      // Canceling a task never costs more than finishing it.
      if task.fee > task.unbuilt { task.fee = task.unbuilt }
      breakdown.credit += task.unbuilt
      breakdown.fee += task.fee
    } else if is_needed and not was_needed {
      breakdown.fee_waived += task.fee
      task.unbuilt = offer.unbuilt[i]
      task.was_ordered = true
    }
  }

  @has_feature = after
  breakdown
}

// Takes as many of these cents as it can off the chosen tasks, and returns the rest.
fn Model.reduce(edit self, cents: Int, chosen: [Int]) -> Int {
  amounts = chosen.map(i => @charge(i) - @tasks[i].built)
  taken = min(cents, amounts.sum())
  for n, share in shares(taken, amounts) {
    i = chosen[n]
    if @needs(i) { @tasks[i].unbuilt -= share } else { @tasks[i].fee -= share }
  }

  cents - taken
}

fn Model.concede(edit self, cents: Int, before: Model) {
  all = List.filled_by(task_count, i => i)
  var left = @reduce(cents, all.filter(i => @needs(i) and not before.needs(i)))
  left = @reduce(left, all.filter(i => not @needs(i)))
  expect @reduce(left, all.filter(i => @needs(i) and before.needs(i))) == 0
}

fn feature_names(is_chosen: fn(Int) -> Bool) -> List<Text> {
  List.filled_by(feature_count, i => i).filter(i => is_chosen(i)).map(i => "f{i}")
}

fn ModelMilestone.in_money(self) -> Milestone {
  Milestone { name: @name, amount: Money.units(@cents), feature: @feature }
}

fn Breakdown.in_money(self) -> Repricing {
  Repricing {
    old_price: Money.units(@old_price),
    credit: Money.units(@credit),
    cancellation_fee: Money.units(@fee),
    new_work: Money.units(@new_work),
    discount: Money.units(@discount),
    fee_waived: Money.units(@fee_waived),
    concession: Money.units(@concession),
  }
}

fn Bid.project(self) -> Project {
  tasks = List.filled_by(task_count, i => Task {
    name: "t{i}",
    list_price: Money.units(@list_cents[i]),
    needs: @builds_on[i].filter_map(other => other.map(n => "t{n}")),
    minimum_fee: Money.units(@minimum_cents(i)),
  })

  features = List.filled_by(feature_count, i => Feature {
    name: "f{i}",
    needs: ["t{@feature_tasks[i].0}", "t{@feature_tasks[i].1}"],
  })

  Project(Plan(tasks, features), Agreement {
    features: feature_names(i => @has_feature[i]),
    price: Money.units(@cents),
    milestones: @milestones().map(due => due.in_money()),
    terms: Terms { cancellation_fee_percent: @fee_percent, discount_covers: @discount_covers },
  })
}

fn price_at(point: PricePoint, built: Int, quote: Int) -> Int {
  match point {
    -1 => max(built - 1, 0)
    1001 => quote + 1
    else => built + (quote - built) * point / 1000
  }
}

// A change that's refused leaves both models as they were.
fn make_change(edit project: Project, edit model: Model, edit unpriced: Model, request: Request) {
  var change = Change {
    drop: feature_names(i => request.flips[i] and model.has_feature[i]),
    add: feature_names(i => request.flips[i] and not model.has_feature[i]),
  }

  offer = unpriced.offer(request.flips)
  var changed = copy model
  var breakdown = changed.change(request.flips, offer)
  if request.price is some(point) {
    (built, quote) = (changed.tasks.sum(task => task.built), changed.price())
    price = price_at(point, built, quote)
    change.price = Money.units(price)
    if price < built or price > quote {
      limits = PriceOutOfRange { built: Money.units(built), quote: Money.units(quote) }
      _ = project.rescope(change) catch PriceOutOfRange(e) {
        expect e == limits
        return
      }

      panic("a price outside the limits was accepted")
    }

    breakdown.concession = quote - price
    changed.concede(breakdown.concession, model)
  }

  if request.payments is some(payments) {
    milestones = payments.milestones(max(changed.price() - changed.held(), 0))
    change.milestones = milestones.map(due => due.in_money())
    names_another =
      payments.features.any(feature => feature is some(n) and not changed.has_feature[n])
    if names_another or not changed.has_feature.has(true) or payments.has_extra_cent {
      expect project.rescope(change) fails _
      return
    }

    changed.milestones = milestones.filter(due => due.cents > 0)
    changed.set_aside = []
  } else {
    changed.reschedule()
  }

  expect project.rescope(change) == breakdown.in_money()
  model = changed
  _ = unpriced.change(request.flips, offer)
}

// `unpriced` has the same work and the same changes, but no price is ever agreed in it.
fn take_step(edit project: Project, edit model: Model, edit unpriced: Model, step: Step) {
  match step {
    :work(task, percent) => if model.work(task, percent) {
      expect unpriced.work(task, percent)
      project.record_progress("t{task}", percent)
    } else {
      expect project.record_progress("t{task}", percent) fails _
    }
    :pay(cents) => {
      project.record_payment(Money.units(cents))
      model.pay(cents)
    }
    :refund(cents) => if cents <= max(model.held() - model.price(), 0) {
      project.record_refund(Money.units(cents))
      model.refunded += cents
    } else {
      expect project.record_refund(Money.units(cents)) fails _
    }
    :change(request) => make_change(edit project, edit model, edit unpriced, request)
  }
}

fn expect_same(project: Project, model: Model, unpriced: Model) {
  statement = Statement(project)
  ordered = List.filled_by(task_count, i => i).filter(i => model.tasks[i].was_ordered)
  expect statement.tasks.map(task => (task.name, task.status, task.built.units, task.charge.units))
    == ordered.map(i => ("t{i}", model.task_status(i), model.tasks[i].built, model.charge(i)))
  expect statement.tasks.map(task => Int(task.percent_done))
    == ordered.map(i => model.tasks[i].done)

  listed =
    List.filled_by(feature_count, i => i).filter(i => model.has_feature[i] or model.dropped.has(i))
  expect statement.features.map(feature => (feature.name, feature.status))
    == listed.map(i => ("f{i}", model.feature_status(i)))

  expect statement.milestones == model.shown_milestones().map(due => due.in_money())
  expect (statement.paid.units, statement.refunded.units) == (model.paid, model.refunded)
  expect statement.revised_price.units == model.price()
  expect statement.conceded.units == unpriced.price() - model.price()
  expect statement.refund_due.units == max(model.held() - model.price(), 0)
  expect statement.milestones.sum(due => due.amount.units) == max(model.price() - model.held(), 0)

  // Stopping costs the same as dropping every feature.
  var stopped = copy model
  _ = stopped.change(model.has_feature, unpriced.offer(model.has_feature))
  expect statement.due_on_stopping.units == stopped.price() - model.held()

  // No task ever costs more than the larger of its list price and its share of the bid.
  for i, task in Model(model.bid).tasks {
    expect project.ledger.lines[i].charge(100).units <= max(task.list, task.unbuilt)
  }
}

fn expect_agreement(bid: Bid, steps: [Step]) {
  if bid.weights().sum() == 0 {
    expect bid.project() fails NothingToPrice {}
    return
  }

  var project = bid.project(), model = Model(bid), unpriced = Model(bid)
  expect_same(project, model, unpriced)
  for step in steps {
    take_step(edit project, edit model, edit unpriced, step)
    expect_same(project, model, unpriced)
  }
}

test "a project agrees with the model after every step" (bid: Bid, steps: List<Step>) {
  expect_agreement(bid, steps)
}

// A bid that's usually a little below its list price.
fn ordinary_bid(edit rng: random.Rng) -> Bid {
  var bid = Bid {
    list_cents: [0; task_count],
    minimum_percents: [0; task_count],
    builds_on: [[none; 2]; task_count],
    feature_tasks: [(0, 0); feature_count],
    has_feature: [false; feature_count],
    cents: 0,
    milestone_weights: [0; milestone_count],
    milestone_features: [none; milestone_count],
    fee_percent: rng.below(101),
    discount_covers: rng.choice(DiscountScope.all) else never,
  }

  for edit cents in bid.list_cents { cents = u16(rng.below(9000)) }
  for edit is_agreed in bid.has_feature { is_agreed = rng.chance(0.6) }
  for edit weight in bid.milestone_weights { weight = u8(rng.below(10)) }
  for edit others in bid.builds_on {
    for edit other in others { other = TaskNumber.of(rng.below(4 * task_count)) }
  }

  for edit pair in bid.feature_tasks { pair = (rng.below(task_count), rng.below(task_count)) }
  for edit feature in bid.milestone_features {
    feature = FeatureNumber.of(rng.below(feature_count + 1))
  }

  bid.cents = u16(bid.weights().sum() * rng.between(50, 110) / 100)
  bid
}

fn ordinary_payments(edit rng: random.Rng) -> Payments {
  var weights = [u8(0); milestone_count]
  var features: [FeatureNumber?; milestone_count] = [none; milestone_count]
  for edit weight in weights { weight = u8(rng.below(10)) }
  for edit feature in features { feature = FeatureNumber.of(rng.below(3 * feature_count)) }
  Payments { weights, features, has_extra_cent: rng.chance(0.1) }
}

// With `has_deals`, a change may have a price or milestones.
fn ordinary_step(edit rng: random.Rng, has_deals: Bool) -> Step {
  match rng.below(8) {
    0..=2 => :work(rng.below(task_count), rng.below(101))
    3 => :pay(u16(rng.below(5000)))
    4 => :refund(u16(rng.below(1000)))
    else => {
      var flips = [false; feature_count]
      for edit is_flipped in flips { is_flipped = rng.chance(0.3) }
      var request = Request { flips }
      if has_deals and rng.chance(0.4) { request.price = rng.between(-1, 1001) }
      if has_deals and rng.chance(0.3) { request.payments = ordinary_payments(edit rng) }
      :change(request)
    }
  }
}

// Generated values lean toward the extremes, so they seldom make a project that has a discount,
// half-built work and unpaid milestones through many changes.
test "a long project with ordinary amounts agrees with the model" (seed: u64) {
  var rng = random.new(seed)
  for _ in 0..5 {
    bid = ordinary_bid(edit rng)
    for has_deals in [false, true] {
      expect_agreement(bid, List.filled_by(30, _ => ordinary_step(edit rng, has_deals)))
    }
  }
}

test "a long project with minimum fees agrees with the model" (seed: u64) {
  var rng = random.new(seed)
  for _ in 0..5 {
    var bid = ordinary_bid(edit rng)
    for edit percent in bid.minimum_percents { percent = rng.below(101) }
    expect_agreement(bid, List.filled_by(30, _ => ordinary_step(edit rng, has_deals: true)))
  }
}

// The charges for all of a project's tasks, and how a change of scope alters them.
import ./concession { concede, is_fair_concession, reducibles, reducibles_in, tiers_of }
import ./discount {
  DiscountScope, Discounted, discount_granted, discounts_go_by_standard_prices,
  have_same_standard_prices, is_agreed_discount, task_discounts,
}
import ./line { Effect, Line, is_fair_report, sum_where }
import ./money { Amount, Money, Percent, is_fair_share, split }
import ./plan { Task }

part proofs/ledger, proofs/standard_prices

pub data Terms {
  // The share of a canceled task's unbuilt price that the client still pays. A task's own
  // minimum fee may raise that.
  cancellation_fee_percent: Percent,
  discount_covers: DiscountScope,
}

// Explains how a change of scope moved the price. None of its figures is negative.
pub data Repricing {
  old_price: Money,
  credit: Money = 0,            // The agreed price of unbuilt work that nothing needs now.
  cancellation_fee: Money = 0,  // The fee on that work.
  new_work: Money = 0,          // The undiscounted price of unbuilt work that's newly needed.
  discount: Money = 0,          // The part of the discount that carries over to that work.
  fee_waived: Money = 0,        // Earlier fees on work that's now ordered again.
  concession: Money = 0,        // How far the agreed price is below the quote.
}

pub fn Repricing.new_price(self) -> Money {
  @old_price - @credit + @cancellation_fee + @new_work - @discount - @fee_waived - @concession
}

pub data NothingToPrice {}

pub NothingToPrice is Shown {
  fn text(self) -> Text { "the agreed features need no task that has a list price" }
}

pub data PriceOutOfRange { built: Money, quote: Money }

pub PriceOutOfRange is Shown {
  fn text(self) -> Text {
    "the agreed price has to be between the {@built} that's built and the quote of {@quote}"
  }
}

// There's one line for each task of the plan, so no task can be charged twice.
pub type Ledger {
  pub readonly terms: Terms,
  pub readonly lines: List<Line>,
  pub readonly bid: Discounted,
}
  // The terms, the bid's rate, the list prices and the minimum fees are settled once, and no call
  // changes them.
  claim every method {
    @terms == old @terms
      and @bid == old @bid
      and @lines.size == old @lines.size
      and every i, line in @lines {
        line.list_price == (old @lines)[i].list_price
          and line.minimum_fee == (old @lines)[i].minimum_fee
      }
  }

// What the flagged tasks list at.
pub spec fn list_price_of(tasks: [Task], is_flagged: [Bool]) -> Money {
  range_list(0, min(tasks.size, is_flagged.size)).sum(i => {
    if is_flagged[i] { Money(tasks[i].list_price) } else { Money(0) }
  })
}

// Whether this is the ledger of a bid that's just been made, in which each task has its share of
// the price, to within a cent.
pub spec fn Ledger.is_bid_for(self, tasks: [Task], price: Money) -> Bool {
  @lines.size == tasks.size
    and @bid.list_price == list_price_of(tasks, @scope())
    and @bid.discount == max(@bid.list_price - price, 0)
    and every i, line in @lines {
      line.list_price == tasks[i].list_price
        and line.minimum_fee == tasks[i].minimum_fee
        and line.percent_done == 0
        and line.unbuilt == line.standard_unbuilt
        and if line.is_in_scope() {
          is_fair_share(line.unbuilt, price, line.list_price, @bid.list_price)
        } else {
          line.standing is :unordered
        }
    }
}

// Shares out the fixed price among the bid's tasks, in proportion to their list prices.
pub fn Ledger.new(tasks: [Task], is_in_bid: [Bool], price: Amount, terms: Terms) -> Ledger {
  require is_in_bid.size == tasks.size
  claim if succeeds { result.total() == price and result.scope() == is_in_bid }
  claim if succeeds { result.terms == terms and result.is_bid_for(tasks, price) }
  claim if succeeds { result.total_conceded() == 0 }
  claim succeeds == (list_price_of(tasks, is_in_bid) > 0)

  weights =
    List.filled_by(tasks.size, i => if is_in_bid[i] { Money(tasks[i].list_price) } else { 0 })
  list_price = weights.sum()
  if list_price == 0 { fail NothingToPrice {} }
  shares = split(price, weights)

  var lines = List<Line>()
  for i, task in tasks {
    lines.push(
      if is_in_bid[i] {
        Line.in_bid(task.list_price, shares[i], task.minimum_fee)
      } else {
        Line(task.list_price, task.minimum_fee)
      }
    )
  }

  Ledger { terms, lines, bid: Discounted { list_price, discount: max(list_price - price, 0) } }
}

// A flag for each task, which is set if it's part of the project.
pub fn Ledger.scope(self) -> List<Bool> { @lines.map(line => line.is_in_scope()) }

// Each task's charge, counted once. Claims use this, since a sum in the code could overflow.
pub spec fn Ledger.total(self) -> Money {
  @lines.sum(line => line.charge(@terms.cancellation_fee_percent))
}

// What the project costs in all, if it's finished as it now stands.
pub fn Ledger.price(self) -> Money {
  claim result == @total()

  @lines.sum(line => line.charge(@terms.cancellation_fee_percent))
}

// What built work has earned in all.
pub spec fn Ledger.total_built(self) -> Money { @lines.sum(line => Money(line.built)) }

// How far the charges are below the standard ones.
pub spec fn Ledger.total_conceded(self) -> Money {
  @lines.sum(line => line.conceded(@terms.cancellation_fee_percent))
}

// What the project would cost had no price ever been agreed for a change, less what it does cost.
pub fn Ledger.conceded(self) -> Money {
  claim result == @total_conceded() and result >= 0

  fee_percent = @terms.cancellation_fee_percent
  @lines.sum(line => line.standard_charge(fee_percent) - line.charge(fee_percent))
}

// All that's built, and the fee on each task's unbuilt price.
pub spec fn Ledger.cents_to_stop(self) -> Int {
  @lines.sum(line => line.built.units + line.fee_cents(@terms.cancellation_fee_percent))
}

// What the project costs in all, if the client stops now.
pub fn Ledger.stop_price(self) -> Money {
  claim @lines.sum(line => Money(line.built)) <= result <= @total()
  claim result.units == @cents_to_stop()

  @lines.sum(line => line.charge_if_canceled(@terms.cancellation_fee_percent))
}

pub fn Ledger.advance(edit self, task: Size, percent_done: Percent) {
  proved require task < @lines.size
  proved require @lines[task].is_in_scope(), percent_done >= @lines[task].percent_done
  claim @total() == (old self).total() and @scope() == (old self).scope()
  claim @total_conceded() == (old self).total_conceded()
  claim @lines[task].percent_done == percent_done
    and is_fair_report((old @lines)[task], @lines[task])
  claim every i, line in @lines { i == task or identical(line, (old @lines)[i]) }

  @lines[task].advance(percent_done)
}

// Whether a change to this scope has this effect on no task.
spec fn never_has(effect: Effect, lines: [Line], new_scope: [Bool]) -> Bool {
  every i in 0..min(lines.size, new_scope.size) { lines[i].effect_of(new_scope[i]) != effect }
}

// What a change to this scope takes off each task's quote.
fn Ledger.discounts(self, new_scope: [Bool]) -> List<Money> {
  task_discounts(@lines, new_scope, @terms.discount_covers, @bid)
}

// What a change of scope may do to one task. Built work stays as it was charged, and only work that
// comes into the project gets a new standard price. A task is unordered for just as long as it
// stays out.
pub spec fn is_fair_change(before: Line, after: Line) -> Bool {
  is_ordered = before.effect_of(after.is_in_scope()) is :orders
  after.list_price == before.list_price
    and after.minimum_fee == before.minimum_fee
    and after.percent_done == before.percent_done
    and after.built == before.built
    and after.standard_built == before.standard_built
    and (after.standing is :unordered) == (before.standing is :unordered and not is_ordered)
    and before.standard_unbuilt
      <= after.standard_unbuilt
      <= if is_ordered { before.quote() } else { before.standard_unbuilt }
}

// Whether a change left a task as it was quoted. Work that's ordered has its standard price, and
// other work keeps the concessions that it had.
pub spec fn is_as_quoted(before: Line, after: Line) -> Bool {
  if before.effect_of(after.is_in_scope()) is :orders {
    after.unbuilt == after.standard_unbuilt
  } else {
    after.unbuilt == before.unbuilt and after.reduced_fee == before.reduced_fee
  }
}

// Whether the credit, the fees and the new work are the totals for a change to this scope.
pub spec fn Repricing.itemizes(
  self,
  lines: [Line],
  new_scope: [Bool],
  fee_percent: Percent,
) -> Bool {
  @credit == sum_where(:cancels, lines, new_scope, line => Money(line.unbuilt))
    and @cancellation_fee
      == sum_where(:cancels, lines, new_scope, line => line.cancellation_fee(fee_percent))
    and @new_work == sum_where(:orders, lines, new_scope, line => line.quote())
    and @fee_waived
      == sum_where(:orders, lines, new_scope, line => line.cancellation_fee(fee_percent))
}

// Changes the scope to the tasks that are flagged in `new_scope`.
pub fn Ledger.rescope(edit self, new_scope: [Bool]) -> Repricing {
  require new_scope.size == @lines.size
  spec is_only_dropping = never_has(:orders, old @lines, new_scope)
  spec is_only_adding = never_has(:cancels, old @lines, new_scope)

  // The tasks.
  claim @scope() == new_scope
  claim every i, line in @lines {
    is_fair_change((old @lines)[i], line) and is_as_quoted((old @lines)[i], line)
  }

  // The quote's figures.
  claim result.old_price == (old self).total() and result.new_price() == @total()
  claim result.itemizes(old @lines, new_scope, @terms.cancellation_fee_percent)
  claim result.discount == discount_granted(old @lines, @lines)
    and is_agreed_discount(old @lines, @lines, @terms.discount_covers, @bid)
  claim result.concession == 0 and @total_conceded() <= (old self).total_conceded()

  // Which way the price moves.
  claim if is_only_dropping { @total() <= (old self).total() }
  claim if is_only_adding { @total() >= (old self).total() }
  claim if not new_scope.has(true) { @total().units == (old self).cents_to_stop() }

  // Each task's own discount, which the proof of `change_ignores_concessions` needs.
  claim result.discount == (old self).discounts(new_scope).sum()
  claim every i, line in old @lines {
    if line.effect_of(new_scope[i]) is :orders {
      @lines[i].standard_unbuilt == line.quote() - (old self).discounts(new_scope)[i]
    }
  }

  fee_percent = @terms.cancellation_fee_percent
  discounts = @discounts(new_scope)
  var repricing = Repricing { old_price: @price() }
  for i in 0..@lines.size {
    invariant repricing.new_price() == @lines.sum(line => line.charge(fee_percent))
    invariant if is_only_dropping { repricing.new_price() <= repricing.old_price }
    invariant if is_only_adding { repricing.new_price() >= repricing.old_price }
    invariant every j in i..@lines.size { identical(@lines[j], (old @lines)[j]) }
    invariant every j in 0..i {
      @lines[j].is_in_scope() == new_scope[j]
        and is_fair_change((old @lines)[j], @lines[j])
        and is_as_quoted((old @lines)[j], @lines[j])
    }

    invariant repricing.itemizes(old @lines, new_scope[..i], fee_percent)
    invariant repricing.discount == discount_granted((old @lines)[..i], @lines)
    invariant repricing.discount == discounts[..i].sum() and repricing.concession == 0
    invariant every j in 0..i {
      if (old @lines)[j].effect_of(new_scope[j]) is :orders {
        @lines[j].standard_unbuilt == (old @lines)[j].quote() - discounts[j]
      }
    }

    spec so_far = repricing
    spec lines_so_far = @lines
    rescope_line(edit @lines[i], new_scope[i], discounts[i], fee_percent, edit repricing)
    proof itemizes_one_more(so_far, repricing, old @lines, new_scope, i, fee_percent)
    proof grants_one_more(old @lines, lines_so_far, @lines, i)
  }

  repricing
}

// Whether this task's figures have been added to a repricing.
spec fn adds_figures(
  before: Repricing,
  after: Repricing,
  line: Line,
  will_be_in_scope: Bool,
  fee_percent: Percent,
) -> Bool {
  is_canceled = line.effect_of(will_be_in_scope) is :cancels
  is_ordered = line.effect_of(will_be_in_scope) is :orders
  fee = line.cancellation_fee(fee_percent)
  after.old_price == before.old_price
    and after.concession == before.concession
    and after.credit - before.credit == (if is_canceled { Money(line.unbuilt) } else { 0 })
    and after.cancellation_fee - before.cancellation_fee == (if is_canceled { fee } else { 0 })
    and after.new_work - before.new_work == (if is_ordered { line.quote() } else { 0 })
    and after.fee_waived - before.fee_waived == (if is_ordered { fee } else { 0 })
}

// Changes one task's place in the scope, and adds its figures to the repricing.
fn rescope_line(
  edit line: Line,
  will_be_in_scope: Bool,
  discount: Money,
  fee_percent: Percent,
  edit repricing: Repricing,
) {
  proved require discount >= 0
  spec is_ordered = (old line).effect_of(will_be_in_scope) is :orders

  claim line.is_in_scope() == will_be_in_scope and is_fair_change(old line, line)
  claim is_as_quoted(old line, line)
  claim adds_figures(old repricing, repricing, old line, will_be_in_scope, fee_percent)
  claim repricing.discount - old repricing.discount
    == if is_ordered { (old line).quote() - line.unbuilt } else { 0 }
  claim repricing.discount - old repricing.discount
    == if is_ordered { min(discount, (old line).unbuilt_discount()) } else { 0 }

  match line.effect_of(will_be_in_scope) {
    :cancels => {
      repricing.credit += line.unbuilt
      repricing.cancellation_fee += line.cancellation_fee(fee_percent)
      line.cancel()
    }
    :orders => {
      repricing.fee_waived += line.cancellation_fee(fee_percent)
      quote = line.quote()
      line.order(discount)
      repricing.new_work += quote
      repricing.discount += quote - line.unbuilt
    }
    :keeps | :leaves_out => {}
  }
}

// What the project would cost after a change to this scope, if no price is agreed for it.
pub fn Ledger.quote(self, new_scope: [Bool]) -> Money {
  require new_scope.size == @lines.size
  spec is_only_dropping = never_has(:orders, @lines, new_scope)
  spec is_only_adding = never_has(:cancels, @lines, new_scope)

  claim if is_only_dropping { result <= @total() }
  claim if is_only_adding { result >= @total() }
  claim if not new_scope.has(true) { result.units == @cents_to_stop() }

  var ledger = copy self
  ledger.rescope(new_scope).new_price()
}

// Fails unless this price may be agreed for a change to this scope.
pub fn Ledger.check_price(self, price: Money, new_scope: [Bool]) {
  require new_scope.size == @lines.size
  claim succeeds == (@total_built() <= price <= @quote(new_scope))

  built = @lines.sum(line => Money(line.built))
  quote = @quote(new_scope)
  if price < built or price > quote { fail PriceOutOfRange { built, quote } }
}

// Changes the scope as `rescope` does, and then concedes what the quote is above the agreed price.
pub fn Ledger.rescope_at(edit self, new_scope: [Bool], price: Money) -> Repricing {
  require new_scope.size == @lines.size
  proved require @total_built() <= price <= @quote(new_scope)
  claim @scope() == new_scope and @total() == price
  claim result.old_price == (old self).total() and result.new_price() == price
  claim result.concession == (old self).quote(new_scope) - price
  claim every i, line in @lines { is_fair_change((old @lines)[i], line) }
  claim is_agreed_discount(old @lines, @lines, @terms.discount_covers, @bid)
  claim result.itemizes(old @lines, new_scope, @terms.cancellation_fee_percent)
  claim is_fair_concession(old @lines, @lines, result.concession, @terms.cancellation_fee_percent)
  claim @total_conceded() <= (old self).total_conceded() + result.concession

  fee_percent = @terms.cancellation_fee_percent
  tiers = tiers_of(@lines, new_scope)
  quoted = @rescope(new_scope)
  concession = quoted.new_price() - price
  tasks = reducibles(@lines, tiers, fee_percent)
  concede(edit @lines, concession, tasks, fee_percent)
  prove reducibles_in(old @lines, @lines, fee_percent) == tasks
  Repricing { ..quoted, concession }
}

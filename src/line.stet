// What the client is charged for one task.
import ./money { Amount, Money, Percent, fraction_of }

pub type Standing =
  | unordered  // No feature that was ordered has needed it.
  | needed     // It's part of the project.
  | canceled   // It was ordered, and nothing needs it now.

// What a change of scope does to a task.
pub type Effect =
  | keeps       // It stays in the project.
  | orders      // It comes into the project, for the first time or again.
  | cancels     // It leaves the project.
  | leaves_out  // It stays out of the project.

// A task's agreed price is kept in two parts. Progress moves money from `unbuilt` to `built`, and
// nothing moves it back, so a change of scope can only ever reprice work that isn't done.
pub type Line {
  pub readonly list_price: Amount,
  pub readonly minimum_fee: Amount,
  pub readonly standing: Standing = :unordered,
  pub readonly percent_done: Percent = 0,
  pub readonly built: Amount = 0,
  pub readonly unbuilt: Amount = 0,
  // The standard price is what those two would be had no concession ever been made. New work and
  // its discount go by it, so that a concession never passes to other work.
  pub readonly standard_built: Amount = 0,
  pub readonly standard_unbuilt: Amount = 0,
  // What concessions have left of the fee, since the task was last canceled.
  pub readonly reduced_fee: Amount? = none,
  // The standard price when work on the task began. Ordering it again can only raise that.
  pub readonly starting_price: ProofOnly<Money> = proof_only(0),
}
  claim if @percent_done == 0 { @standard_built == 0 }
  claim if @percent_done == 100 { @standard_unbuilt == 0 }
  claim if @standing is :unordered { @percent_done == 0 and @standard_unbuilt == 0 }
  claim @built <= @standard_built and @unbuilt <= @standard_unbuilt
  claim @standing is :canceled or @reduced_fee is none

  // Concessions aside, built work has earned no more than its percentage of the task's price. Nor
  // has it earned less than that percentage of the starting price, but for rounding of under a cent
  // in each report.
  claim @standard_built.units * 100
    <= (@standard_built.units + @standard_unbuilt.units) * @percent_done
  claim (@standard_built.units + @percent_done) * 100 >= @starting_price.units * @percent_done
  claim @starting_price <= @standard_built + @standard_unbuilt

  // No call changes the list price or the minimum fee, or the starting price once work has begun.
  claim every method {
    @list_price == old @list_price
      and @minimum_fee == old @minimum_fee
      and if old @percent_done > 0 { @starting_price == old @starting_price }
  }

pub fn Line.new(list_price: Amount, minimum_fee: Amount = 0) -> Line {
  Line { list_price, minimum_fee }
}

// A task of the original bid, at its share of the fixed price.
pub fn Line.in_bid(list_price: Amount, share: Amount, minimum_fee: Amount = 0) -> Line {
  Line { list_price, minimum_fee, standing: :needed, unbuilt: share, standard_unbuilt: share }
}

pub fn Line.is_in_scope(self) -> Bool {
  claim result == (@standing is not :unordered | :canceled)

  @standing is :needed
}

// What a change does to this task, given whether it's in the scope after that change.
pub fn Line.effect_of(self, will_be_in_scope: Bool) -> Effect {
  // Other claims rely on this function, so it's checked against the task's standing.
  claim (result is :keeps | :cancels) == (@standing is :needed)
  claim (result is :keeps | :orders) == will_be_in_scope

  match (@is_in_scope(), will_be_in_scope) {
    (true, true) => :keeps
    (false, true) => :orders
    (true, false) => :cancels
    (false, false) => :leaves_out
  }
}

// Adds up a figure for each task on which a change to this scope has this effect.
pub spec fn sum_where(
  effect: Effect,
  lines: [Line],
  new_scope: [Bool],
  figure: fn(Line) -> Money,
) -> Money {
  range_list(0, min(lines.size, new_scope.size)).sum(i => {
    if lines[i].effect_of(new_scope[i]) == effect { figure(lines[i]) } else { Money(0) }
  })
}

pub fn Line.is_wasted(self) -> Bool { @standing is :canceled and @percent_done > 0 }

// The list price of the part that isn't built.
pub fn Line.unbuilt_list_price(self) -> Money {
  claim result.units == (@list_price.units * (100 - @percent_done)).ceil_div(100)

  @list_price - fraction_of(@list_price, @percent_done, 100)
}

// How far below that its standard price is.
pub fn Line.unbuilt_discount(self) -> Money {
  claim result >= 0 and @standard_unbuilt + result == max(@unbuilt_list_price(), @standard_unbuilt)

  max(@unbuilt_list_price() - @standard_unbuilt, 0)
}

// The terms' share of an unbuilt price, rounded down to a cent, or the minimum if that's more. It's
// the whole unbuilt price if that doesn't cover the minimum.
spec fn full_fee_cents(unbuilt: Money, minimum: Money, fee_percent: Percent) -> Int {
  if unbuilt < minimum { return unbuilt.units }
  max(unbuilt.units * fee_percent / 100, minimum.units)
}

// The fee for canceling this much unbuilt work. The minimum stops at the price of that work, or
// canceling a task could cost more than finishing it.
fn Line.fee_on(self, unbuilt: Amount, fee_percent: Percent) -> Money {
  claim result.units == full_fee_cents(unbuilt, @minimum_fee, fee_percent)

  max(fraction_of(unbuilt, fee_percent, 100), min(@minimum_fee, unbuilt))
}

// The full fee on the unbuilt price, unless a concession left less.
pub spec fn Line.fee_cents(self, fee_percent: Percent) -> Int {
  by_terms = full_fee_cents(@unbuilt, @minimum_fee, fee_percent)
  if @reduced_fee is some(reduced) { min(by_terms, reduced.units) } else { by_terms }
}

pub fn Line.cancellation_fee(self, fee_percent: Percent) -> Money {
  spec percentage = @unbuilt.units * fee_percent / 100

  claim result.units == @fee_cents(fee_percent)

  // The client never pays both the percentage and the minimum, or more than finishing would cost.
  claim result.units <= max(percentage, @minimum_fee.units) and result <= @unbuilt

  // Without a concession, it only falls short of the minimum if it's the whole unbuilt price.
  claim if @reduced_fee is none {
    result.units >= percentage and (result >= @minimum_fee or result == @unbuilt)
  }

  claim if @reduced_fee is none and @minimum_fee == 0 { result.units == percentage }

  fee = @fee_on(@unbuilt, fee_percent)
  if @reduced_fee is some(reduced) { min(fee, reduced) } else { fee }
}

pub fn Line.charge_if_canceled(self, fee_percent: Percent) -> Money {
  claim @built <= result <= @built + @unbuilt
  claim result.units == @built.units + @fee_cents(fee_percent)

  @built + @cancellation_fee(fee_percent)
}

// What this task adds to the project's price.
pub fn Line.charge(self, fee_percent: Percent) -> Money {
  claim @built <= result <= @built + @unbuilt
  claim if @is_in_scope() { result == @built + @unbuilt }
  claim if not @is_in_scope() { result == @charge_if_canceled(fee_percent) }
  claim if @standing is :unordered { result == 0 }

  if @is_in_scope() { @built + @unbuilt } else { @charge_if_canceled(fee_percent) }
}

// The part of that which built work hasn't earned: the unbuilt price, or the fee if it's canceled.
pub fn Line.unearned(self, fee_percent: Percent) -> Money {
  claim result >= 0 and @built + result == @charge(fee_percent)

  if @is_in_scope() { @unbuilt } else { @cancellation_fee(fee_percent) }
}

// What this task would add to the project's price had no concession ever been made.
pub fn Line.standard_charge(self, fee_percent: Percent) -> Money {
  claim result >= @charge(fee_percent)
  claim (result - @standard_built).units
    == if @is_in_scope() {
      @standard_unbuilt.units
    } else {
      full_fee_cents(@standard_unbuilt, @minimum_fee, fee_percent)
    }

  if @is_in_scope() { return @standard_built + @standard_unbuilt }
  @standard_built + @fee_on(@standard_unbuilt, fee_percent)
}

// The share of what was left to earn that the new work is of the work that was left, rounded down.
spec fn cents_earned(left: Money, was_done: Percent, done: Percent) -> Int {
  if done > was_done { left.units * (done - was_done) / (100 - was_done) } else { 0 }
}

// Whether a report earned its share of the unbuilt price, and of the standard one, and changed
// nothing else.
pub spec fn is_fair_report(before: Line, after: Line) -> Bool {
  after.list_price == before.list_price
    and after.minimum_fee == before.minimum_fee
    and after.standing == before.standing
    and after.reduced_fee == before.reduced_fee
    and after.percent_done >= before.percent_done
    and after.built + after.unbuilt == before.built + before.unbuilt
    and after.standard_built + after.standard_unbuilt
      == before.standard_built + before.standard_unbuilt
    and (after.built - before.built).units
      == cents_earned(before.unbuilt, before.percent_done, after.percent_done)
    and (after.standard_built - before.standard_built).units
      == cents_earned(before.standard_unbuilt, before.percent_done, after.percent_done)
}

// The work that's been done since the last report earns its share of what was left to earn.
pub fn Line.advance(edit self, percent_done: Percent) {
  proved require @is_in_scope(), percent_done >= @percent_done
  claim @percent_done == percent_done and is_fair_report(old self, self)
  claim if old @percent_done == 0 and percent_done > 0 { @starting_price == old @standard_unbuilt }

  if percent_done == @percent_done { return }
  @starting_price =
    proof_only(if @percent_done == 0 { Money(@standard_unbuilt) } else { @starting_price })
  earned = fraction_of(@unbuilt, percent_done - @percent_done, 100 - @percent_done)
  standard_earned =
    fraction_of(@standard_unbuilt, percent_done - @percent_done, 100 - @percent_done)
  proof leaves_enough(
    (@standard_built + @standard_unbuilt).units,
    @standard_unbuilt.units,
    standard_earned.units,
    @percent_done,
    percent_done,
  )
  proof earns_enough(
    @starting_price.units, @standard_built.units, @standard_unbuilt.units, standard_earned.units,
    @percent_done, percent_done,
  )
  @built += earned
  @unbuilt -= earned
  @standard_built += standard_earned
  @standard_unbuilt -= standard_earned
  @percent_done = percent_done
}

// If what's left of a price covers the work that's left, it still does after a report.
proof fn leaves_enough(price: Int, left: Int, earned: Int, was_done: Int, done: Int) {
  require 0 <= was_done < done <= 100, left * 100 >= price * (100 - was_done)
  require earned * (100 - was_done) <= left * (done - was_done)
  claim (left - earned) * 100 >= price * (100 - done)

  // Multiply the first requirement by the work that remains now.
  prove left * 100 * (100 - done) >= price * (100 - was_done) * (100 - done)

  // This is the claim, multiplied by the work that remained before.
  prove (left - earned) * 100 * (100 - was_done) >= price * (100 - done) * (100 - was_done)
}

// If built work has kept up with the starting price, but for a cent in each 1%, it still has after
// a report.
proof fn earns_enough(start: Int, built: Int, left: Int, earned: Int, was_done: Int, done: Int) {
  require 0 <= was_done < done <= 100, start <= built + left
  require (built + was_done) * 100 >= start * was_done
  require (earned + 1) * (100 - was_done) > left * (done - was_done)
  claim (built + earned + done) * 100 >= start * done

  // What's left covers the rest of the starting price, and so does the new work's share of it.
  prove left * (done - was_done) >= (start - built) * (done - was_done)

  // This gives the claim, multiplied by the work that remained before.
  prove (built + earned + 1 + was_done) * 100 * (100 - was_done) > start * done * (100 - was_done)
}

pub fn Line.cancel(edit self) {
  proved require @is_in_scope()

  @standing = :canceled
}

// What it costs to order the rest of this task with no discount. Canceled work never comes back
// cheaper than it was, or the client could cut its price by dropping it and asking for it again.
pub fn Line.quote(self) -> Money {
  claim if @standing is :unordered { result == @list_price }
  claim result == @standard_unbuilt + @unbuilt_discount()

  max(@unbuilt_list_price(), @standard_unbuilt)
}

// Brings the task into the project, with up to `discount` off the list price of what isn't built.
// That part loses any concession that it had.
pub fn Line.order(edit self, discount: Money) {
  proved require not @is_in_scope(), discount >= 0
  claim @is_in_scope() and @built == old @built and @percent_done == old @percent_done
  claim old @standard_unbuilt <= @unbuilt <= (old self).quote() <= @unbuilt + discount
  claim @unbuilt == @standard_unbuilt

  @standard_unbuilt = max(@unbuilt_list_price() - discount, @standard_unbuilt)
  @unbuilt = @standard_unbuilt
  @reduced_fee = none
  @standing = :needed
}

// How far a task's charge is below its standard one.
pub spec fn Line.conceded(self, fee_percent: Percent) -> Money {
  @standard_charge(fee_percent) - @charge(fee_percent)
}

// Whether this much came off what a task hasn't earned, and its built work and standard price
// stayed.
pub spec fn is_cut(before: Line, after: Line, cut: Money, fee_percent: Percent) -> Bool {
  after.unearned(fee_percent) == before.unearned(fee_percent) - cut
    and after.list_price == before.list_price
    and after.minimum_fee == before.minimum_fee
    and after.standing == before.standing
    and after.percent_done == before.percent_done
    and after.built == before.built
    and after.standard_built == before.standard_built
    and after.standard_unbuilt == before.standard_unbuilt
}

// Takes an amount off the unbuilt price, or off the fee if the task is canceled.
pub fn Line.concede(edit self, amount: Money, fee_percent: Percent) {
  proved require 0 <= amount <= @unearned(fee_percent)
  claim is_cut(old self, self, amount, fee_percent)

  if amount == 0 { return }
  if @is_in_scope() {
    @unbuilt -= amount
  } else {
    @reduced_fee = @cancellation_fee(fee_percent) - amount
  }
}

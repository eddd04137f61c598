// What the client is charged for one task.
import ./money { Amount, Money, Percent, fraction_of }

pub type Standing =
  | unordered  // No feature that was ordered has needed it.
  | needed     // It's part of the project.
  | canceled   // It was ordered, and nothing needs it now.

// A task's agreed price is kept in two parts. Progress moves money from `unbuilt` to `built`, and
// nothing moves it back, so a change of scope can only ever reprice work that isn't done.
pub type Line {
  pub readonly list_price: Amount,
  pub readonly standing: Standing = :unordered,
  pub readonly percent_done: Percent = 0,
  pub readonly built: Amount = 0,
  pub readonly unbuilt: Amount = 0,
  // What the task cost when work on it began. Ordering it again can only raise its price from
  // there.
  pub readonly starting_price: ProofOnly<Money> = proof_only(0),
}
  claim if @percent_done == 0 { @built == 0 }
  claim if @percent_done == 100 { @unbuilt == 0 }
  claim if @standing is :unordered { @percent_done == 0 and @unbuilt == 0 }

  // Built work has earned no more than its percentage of the task's price. Nor has it earned less
  // than that percentage of the starting price, but for rounding of under a cent in each report.
  claim @built.units * 100 <= (@built.units + @unbuilt.units) * @percent_done
  claim (@built.units + @percent_done) * 100 >= @starting_price.units * @percent_done
  claim @starting_price <= @built + @unbuilt

  // No call changes the list price, or the starting price once work has begun.
  claim every method {
    @list_price == old @list_price
      and if old @percent_done > 0 { @starting_price == old @starting_price }
  }

pub fn Line.new(list_price: Amount) -> Line { Line { list_price } }

// A task of the original bid, at its share of the fixed price.
pub fn Line.in_bid(list_price: Amount, share: Amount) -> Line {
  Line { list_price, standing: :needed, unbuilt: share }
}

pub fn Line.is_in_scope(self) -> Bool {
  claim result == (@standing is not :unordered | :canceled)

  @standing is :needed
}

pub fn Line.is_wasted(self) -> Bool { @standing is :canceled and @percent_done > 0 }

// The list price of the part that isn't built.
pub fn Line.unbuilt_list_price(self) -> Money {
  claim result.units == (@list_price.units * (100 - @percent_done)).ceil_div(100)

  @list_price - fraction_of(@list_price, @percent_done, 100)
}

// How far below that the client would pay for it.
pub fn Line.unbuilt_discount(self) -> Money {
  claim result >= 0 and @unbuilt + result == max(@unbuilt_list_price(), @unbuilt)

  max(@unbuilt_list_price() - @unbuilt, 0)
}

pub fn Line.cancellation_fee(self, fee_percent: Percent) -> Money {
  claim result.units == @unbuilt.units * fee_percent / 100

  fraction_of(@unbuilt, fee_percent, 100)
}

pub fn Line.charge_if_canceled(self, fee_percent: Percent) -> Money {
  claim @built <= result <= @built + @unbuilt
  claim result.units == @built.units + @unbuilt.units * fee_percent / 100

  @built + @cancellation_fee(fee_percent)
}

// What this task adds to the project's price.
pub fn Line.charge(self, fee_percent: Percent) -> Money {
  claim @built <= result <= @built + @unbuilt
  claim if @is_in_scope() { result == @built + @unbuilt }
  claim if not @is_in_scope() { result == @charge_if_canceled(fee_percent) }

  if @is_in_scope() { @built + @unbuilt } else { @charge_if_canceled(fee_percent) }
}

// Whether a report earned the share of the unbuilt price that it's of the unbuilt work, rounded
// down to a cent, and changed nothing else.
pub spec fn is_fair_report(before: Line, after: Line) -> Bool {
  earned = after.built.units - before.built.units
  newly_done = after.percent_done - before.percent_done
  after.list_price == before.list_price
    and after.standing == before.standing
    and after.built + after.unbuilt == before.built + before.unbuilt
    and newly_done >= 0
    and earned
      == if newly_done == 0 {
        0
      } else {
        before.unbuilt.units * newly_done / (100 - before.percent_done)
      }
}

// The work that's been done since the last report earns its share of what was left to earn.
pub fn Line.advance(edit self, percent_done: Percent) {
  proved require @is_in_scope(), percent_done >= @percent_done
  claim @percent_done == percent_done and @standing == old @standing
  claim @built >= old @built and @built + @unbuilt == old @built + old @unbuilt
  claim is_fair_report(old self, self)
  claim if old @percent_done == 0 and percent_done > 0 { @starting_price == old @unbuilt }

  if percent_done == @percent_done { return }
  @starting_price = proof_only(if @percent_done == 0 { Money(@unbuilt) } else { @starting_price })
  earned = fraction_of(@unbuilt, percent_done - @percent_done, 100 - @percent_done)
  proof leaves_enough(
    (@built + @unbuilt).units,
    @unbuilt.units,
    earned.units,
    @percent_done,
    percent_done,
  )
  @built += earned
  @unbuilt -= earned
  @percent_done = percent_done
}

// If what's left of a price covers the work that's left, it still does after a report.
proof fn leaves_enough(price: Int, left: Int, earned: Int, was_done: Int, done: Int) {
  require 0 <= was_done < done <= 100, left * 100 >= price * (100 - was_done)
  require earned * (100 - was_done) <= left * (done - was_done)
  claim (left - earned) * 100 >= price * (100 - done)

  // Multiply the first requirement by the work that remains now.
  prove left * 100 * (100 - done) >= price * (100 - was_done) * (100 - done)

  // This is the claim, multiplied by the work that remained before.
  prove (left - earned) * 100 * (100 - was_done) >= price * (100 - done) * (100 - was_done)
}

pub fn Line.cancel(edit self) {
  proved require @is_in_scope()

  @standing = :canceled
}

// What it costs to order the rest of this task with no discount. Canceled work never comes back
// cheaper than it was, or the client could cut its price by dropping it and asking for it again.
pub fn Line.quote(self) -> Money {
  claim if @standing is :unordered { result == @list_price }
  claim result == @unbuilt + @unbuilt_discount()

  max(@unbuilt_list_price(), @unbuilt)
}

// Brings the task into the project, with up to `discount` off the list price of what isn't built.
pub fn Line.order(edit self, discount: Money) {
  proved require not @is_in_scope(), discount >= 0
  claim @is_in_scope() and @built == old @built and @percent_done == old @percent_done
  claim old @unbuilt <= @unbuilt <= (old self).quote() <= @unbuilt + discount

  @unbuilt = max(@unbuilt_list_price() - discount, @unbuilt)
  @standing = :needed
}

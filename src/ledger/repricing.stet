// What a change of scope does to one task, and the figures that explain it to the client.
part of ledger

// Explains how a change of scope moved the price. None of its figures is negative.
pub data Repricing {
  old_price: Money,
  credit: Money = 0,            // The agreed price of unbuilt work that nothing needs now.
  cancellation_fee: Money = 0,  // The fee on that work.
  new_work: Money = 0,          // The undiscounted price of unbuilt work that's newly needed.
  discount: Money = 0,          // The part of the discount that carries over to that work.
  fee_waived: Money = 0,        // Earlier fees on work that's now ordered again.
  concession: Money = 0,        // How far the agreed price is below the quote.
}

pub fn Repricing.new_price(self) -> Money {
  @old_price - @credit + @cancellation_fee + @new_work - @discount - @fee_waived - @concession
}

// Whether the credit, the fees and the new work are the totals for a change to this scope.
pub spec fn Repricing.itemizes(
  self,
  lines: [Line],
  new_scope: [Bool],
  fee_percent: Percent,
) -> Bool {
  @credit == sum_where(:cancels, lines, new_scope, line => Money(line.unbuilt))
    and @cancellation_fee
      == sum_where(:cancels, lines, new_scope, line => line.cancellation_fee(fee_percent))
    and @new_work == sum_where(:orders, lines, new_scope, line => line.quote())
    and @fee_waived
      == sum_where(:orders, lines, new_scope, line => line.cancellation_fee(fee_percent))
}

// What a change of scope may do to one task. Built work stays as it was charged, and only work that
// comes into the project gets a new standard price. A task is unordered for just as long as it
// stays out.
pub spec fn is_fair_change(before: Line, after: Line) -> Bool {
  is_ordered = before.effect_of(after.is_in_scope()) is :orders
  after.list_price == before.list_price
    and after.minimum_fee == before.minimum_fee
    and after.percent_done == before.percent_done
    and after.built == before.built
    and after.standard_built == before.standard_built
    and (after.standing is :unordered) == (before.standing is :unordered and not is_ordered)
    and before.standard_unbuilt
      <= after.standard_unbuilt
      <= if is_ordered { before.quote() } else { before.standard_unbuilt }
}

// Whether a change left a task as it was quoted. Work that's ordered has its standard price, and
// other work keeps the concessions that it had.
pub spec fn is_as_quoted(before: Line, after: Line) -> Bool {
  if before.effect_of(after.is_in_scope()) is :orders {
    after.unbuilt == after.standard_unbuilt
  } else {
    after.unbuilt == before.unbuilt and after.reduced_fee == before.reduced_fee
  }
}

// Whether this task's figures have been added to a repricing.
spec fn adds_figures(
  before: Repricing,
  after: Repricing,
  line: Line,
  will_be_in_scope: Bool,
  fee_percent: Percent,
) -> Bool {
  is_canceled = line.effect_of(will_be_in_scope) is :cancels
  is_ordered = line.effect_of(will_be_in_scope) is :orders
  fee = line.cancellation_fee(fee_percent)
  after.old_price == before.old_price
    and after.concession == before.concession
    and after.credit - before.credit == (if is_canceled { Money(line.unbuilt) } else { 0 })
    and after.cancellation_fee - before.cancellation_fee == (if is_canceled { fee } else { 0 })
    and after.new_work - before.new_work == (if is_ordered { line.quote() } else { 0 })
    and after.fee_waived - before.fee_waived == (if is_ordered { fee } else { 0 })
}

// Changes one task's place in the scope, and adds its figures to the repricing.
fn rescope_line(
  edit line: Line,
  will_be_in_scope: Bool,
  discount: Money,
  fee_percent: Percent,
  edit repricing: Repricing,
) {
  proved require discount >= 0
  spec is_ordered = (old line).effect_of(will_be_in_scope) is :orders

  claim line.is_in_scope() == will_be_in_scope and is_fair_change(old line, line)
  claim is_as_quoted(old line, line)
  claim adds_figures(old repricing, repricing, old line, will_be_in_scope, fee_percent)
  claim repricing.discount - old repricing.discount
    == if is_ordered { (old line).quote() - line.unbuilt } else { 0 }
  claim repricing.discount - old repricing.discount
    == if is_ordered { min(discount, (old line).unbuilt_discount()) } else { 0 }

  match line.effect_of(will_be_in_scope) {
    :cancels => {
      repricing.credit += line.unbuilt
      repricing.cancellation_fee += line.cancellation_fee(fee_percent)
      line.cancel()
    }
    :orders => {
      repricing.fee_waived += line.cancellation_fee(fee_percent)
      quote = line.quote()
      line.order(discount)
      repricing.new_work += quote
      repricing.discount += quote - line.unbuilt
    }
    :keeps | :leaves_out => {}
  }
}

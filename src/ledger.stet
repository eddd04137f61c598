// The charges for all of a project's tasks. Its parts in ledger/ make the bid and change the scope.
import ./concession { concede, is_fair_concession, reducibles, reducibles_in, tiers_of }
import ./discount {
  DiscountScope, Discounted, discount_granted, discounts_go_by_standard_prices,
  have_same_standard_prices, is_agreed_discount, task_discounts,
}
import ./line { Effect, Line, is_fair_report, sum_where }
import ./money { Amount, Money, Percent, is_fair_share, split }
import ./plan { Task }

part ledger/bid, ledger/changes, ledger/repricing, proofs/ledger, proofs/standard_prices

pub data Terms {
  // The share of a canceled task's unbuilt price that the client still pays. A task's own
  // minimum fee may raise that.
  cancellation_fee_percent: Percent,
  discount_covers: DiscountScope,
}

// There's one line for each task of the plan, so no task can be charged twice.
pub type Ledger {
  pub readonly terms: Terms,
  pub readonly lines: List<Line>,
  pub readonly bid: Discounted,
}
  // The terms, the bid's rate, the list prices and the minimum fees are settled once, and no call
  // changes them.
  claim every method {
    @terms == old @terms
      and @bid == old @bid
      and @lines.size == old @lines.size
      and every i, line in @lines {
        line.list_price == (old @lines)[i].list_price
          and line.minimum_fee == (old @lines)[i].minimum_fee
      }
  }

// A flag for each task, which is set if it's part of the project.
pub fn Ledger.scope(self) -> List<Bool> { @lines.map(line => line.is_in_scope()) }

// Each task's charge, counted once. Claims use this, since a sum in the code could overflow.
pub spec fn Ledger.total(self) -> Money {
  @lines.sum(line => line.charge(@terms.cancellation_fee_percent))
}

// What the project costs in all, if it's finished as it now stands.
pub fn Ledger.price(self) -> Money {
  claim result == @total()

  @lines.sum(line => line.charge(@terms.cancellation_fee_percent))
}

// What built work has earned in all.
pub spec fn Ledger.total_built(self) -> Money { @lines.sum(line => Money(line.built)) }

// How far the charges are below the standard ones.
pub spec fn Ledger.total_conceded(self) -> Money {
  @lines.sum(line => line.conceded(@terms.cancellation_fee_percent))
}

// What the project would cost had no price ever been agreed for a change, less what it does cost.
pub fn Ledger.conceded(self) -> Money {
  claim result == @total_conceded() and result >= 0

  fee_percent = @terms.cancellation_fee_percent
  @lines.sum(line => line.standard_charge(fee_percent) - line.charge(fee_percent))
}

// All that's built, and the fee on each task's unbuilt price.
pub spec fn Ledger.cents_to_stop(self) -> Int {
  @lines.sum(line => line.built.units + line.fee_cents(@terms.cancellation_fee_percent))
}

// What the project costs in all, if the client stops now.
pub fn Ledger.stop_price(self) -> Money {
  claim @lines.sum(line => Money(line.built)) <= result <= @total()
  claim result.units == @cents_to_stop()

  @lines.sum(line => line.charge_if_canceled(@terms.cancellation_fee_percent))
}

pub fn Ledger.advance(edit self, task: Size, percent_done: Percent) {
  proved require task < @lines.size
  proved require @lines[task].is_in_scope(), percent_done >= @lines[task].percent_done
  claim @total() == (old self).total() and @scope() == (old self).scope()
  claim @total_conceded() == (old self).total_conceded()
  claim @lines[task].percent_done == percent_done
    and is_fair_report((old @lines)[task], @lines[task])
  claim every i, line in @lines { i == task or identical(line, (old @lines)[i]) }

  @lines[task].advance(percent_done)
}

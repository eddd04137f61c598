// A change of scope, at its quote or at an agreed price.
part of ledger

pub data PriceOutOfRange { built: Money, quote: Money }

pub PriceOutOfRange is Shown {
  fn text(self) -> Text {
    "the agreed price has to be between the {@built} that's built and the quote of {@quote}"
  }
}

// Whether a change to this scope has this effect on no task.
spec fn never_has(effect: Effect, lines: [Line], new_scope: [Bool]) -> Bool {
  every i in 0..min(lines.size, new_scope.size) { lines[i].effect_of(new_scope[i]) != effect }
}

// What a change to this scope takes off each task's quote.
fn Ledger.discounts(self, new_scope: [Bool]) -> List<Money> {
  task_discounts(@lines, new_scope, @terms.discount_covers, @bid)
}

// Changes the scope to the tasks that are flagged in `new_scope`.
pub fn Ledger.rescope(edit self, new_scope: [Bool]) -> Repricing {
  require new_scope.size == @lines.size
  spec is_only_dropping = never_has(:orders, old @lines, new_scope)
  spec is_only_adding = never_has(:cancels, old @lines, new_scope)

  // The tasks.
  claim @scope() == new_scope
  claim every i, line in @lines {
    is_fair_change((old @lines)[i], line) and is_as_quoted((old @lines)[i], line)
  }

  // The quote's figures.
  claim result.old_price == (old self).total() and result.new_price() == @total()
  claim result.itemizes(old @lines, new_scope, @terms.cancellation_fee_percent)
  claim result.discount == discount_granted(old @lines, @lines)
    and is_agreed_discount(old @lines, @lines, @terms.discount_covers, @bid)
  claim result.concession == 0 and @total_conceded() <= (old self).total_conceded()

  // Which way the price moves.
  claim if is_only_dropping { @total() <= (old self).total() }
  claim if is_only_adding { @total() >= (old self).total() }
  claim if not new_scope.has(true) { @total().units == (old self).cents_to_stop() }

  // Each task's own discount, which the proof of `change_ignores_concessions` needs.
  claim result.discount == (old self).discounts(new_scope).sum()
  claim every i, line in old @lines {
    if line.effect_of(new_scope[i]) is :orders {
      @lines[i].standard_unbuilt == line.quote() - (old self).discounts(new_scope)[i]
    }
  }

  fee_percent = @terms.cancellation_fee_percent
  discounts = @discounts(new_scope)
  var repricing = Repricing { old_price: @price() }
  for i in 0..@lines.size {
    invariant repricing.new_price() == @lines.sum(line => line.charge(fee_percent))
    invariant if is_only_dropping { repricing.new_price() <= repricing.old_price }
    invariant if is_only_adding { repricing.new_price() >= repricing.old_price }
    invariant every j in i..@lines.size { identical(@lines[j], (old @lines)[j]) }
    invariant every j in 0..i {
      @lines[j].is_in_scope() == new_scope[j]
        and is_fair_change((old @lines)[j], @lines[j])
        and is_as_quoted((old @lines)[j], @lines[j])
    }

    invariant repricing.itemizes(old @lines, new_scope[..i], fee_percent)
    invariant repricing.discount == discount_granted((old @lines)[..i], @lines)
    invariant repricing.discount == discounts[..i].sum() and repricing.concession == 0
    invariant every j in 0..i {
      if (old @lines)[j].effect_of(new_scope[j]) is :orders {
        @lines[j].standard_unbuilt == (old @lines)[j].quote() - discounts[j]
      }
    }

    spec so_far = repricing
    spec lines_so_far = @lines
    rescope_line(edit @lines[i], new_scope[i], discounts[i], fee_percent, edit repricing)
    proof itemizes_one_more(so_far, repricing, old @lines, new_scope, i, fee_percent)
    proof grants_one_more(old @lines, lines_so_far, @lines, i)
  }

  // Going task by task keeps the proofs about these two totals quick.
  prove every i, line in old @lines {
    @lines[i].conceded(fee_percent) <= line.conceded(fee_percent)
  }

  prove every i, line in old @lines {
    if not new_scope[i] {
      @lines[i].charge(fee_percent).units == line.built.units + line.fee_cents(fee_percent)
    }
  }

  repricing
}

// What the project would cost after a change to this scope, if no price is agreed for it.
pub fn Ledger.quote(self, new_scope: [Bool]) -> Money {
  require new_scope.size == @lines.size
  spec is_only_dropping = never_has(:orders, @lines, new_scope)
  spec is_only_adding = never_has(:cancels, @lines, new_scope)

  claim if is_only_dropping { result <= @total() }
  claim if is_only_adding { result >= @total() }
  claim if not new_scope.has(true) { result.units == @cents_to_stop() }

  var ledger = copy self
  ledger.rescope(new_scope).new_price()
}

// Fails unless this price may be agreed for a change to this scope.
pub fn Ledger.check_price(self, price: Money, new_scope: [Bool]) {
  require new_scope.size == @lines.size
  claim succeeds == (@total_built() <= price <= @quote(new_scope))

  built = @lines.sum(line => Money(line.built))
  quote = @quote(new_scope)
  if price < built or price > quote { fail PriceOutOfRange { built, quote } }
}

// Changes the scope as `rescope` does, and then concedes what the quote is above the agreed price.
pub fn Ledger.rescope_at(edit self, new_scope: [Bool], price: Money) -> Repricing {
  require new_scope.size == @lines.size
  proved require @total_built() <= price <= @quote(new_scope)
  claim @scope() == new_scope and @total() == price
  claim result.old_price == (old self).total() and result.new_price() == price
  claim result.concession == (old self).quote(new_scope) - price
  claim every i, line in @lines { is_fair_change((old @lines)[i], line) }
  claim is_agreed_discount(old @lines, @lines, @terms.discount_covers, @bid)
  claim result.itemizes(old @lines, new_scope, @terms.cancellation_fee_percent)
  claim is_fair_concession(old @lines, @lines, result.concession, @terms.cancellation_fee_percent)
  claim @total_conceded() <= (old self).total_conceded() + result.concession

  fee_percent = @terms.cancellation_fee_percent
  tiers = tiers_of(@lines, new_scope)
  quoted = @rescope(new_scope)
  concession = quoted.new_price() - price
  tasks = reducibles(@lines, tiers, fee_percent)
  concede(edit @lines, concession, tasks, fee_percent)
  prove reducibles_in(old @lines, @lines, fee_percent) == tasks
  Repricing { ..quoted, concession }
}

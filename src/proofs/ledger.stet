// Lemmas for the loop in `Ledger.rescope`, which extend its totals by one task, and for the rule
// that a change ignores concessions.
part of ledger

proof fn sums_one_more(lines: [Line], is_wanted: [Bool], i: Int, figure: fn(Line) -> Money) {
  require 0 <= i < lines.size, lines.size == is_wanted.size
  claim sum_canceled(lines, is_wanted[..i + 1], figure)
      - sum_canceled(lines, is_wanted[..i], figure)
    == if lines[i].is_in_scope() and not is_wanted[i] { figure(lines[i]) } else { 0 }
  claim sum_ordered(lines, is_wanted[..i + 1], figure) - sum_ordered(lines, is_wanted[..i], figure)
    == if is_wanted[i] and not lines[i].is_in_scope() { figure(lines[i]) } else { 0 }
}

proof fn itemizes_one_more(
  before: Repricing,
  after: Repricing,
  lines: [Line],
  is_wanted: [Bool],
  i: Int,
  fee_percent: Percent,
) {
  require 0 <= i < lines.size, lines.size == is_wanted.size
  require before.itemizes(lines, is_wanted[..i], fee_percent)
  require adds_figures(before, after, lines[i], is_wanted[i], fee_percent)
  claim after.itemizes(lines, is_wanted[..i + 1], fee_percent)

  // Taking one figure at a time keeps this proof quick.
  sums_one_more(lines, is_wanted, i, line => Money(line.unbuilt))
  sums_one_more(lines, is_wanted, i, line => line.cancellation_fee(fee_percent))
  sums_one_more(lines, is_wanted, i, line => line.quote())
}

proof fn grants_one_more(first: [Line], before: [Line], after: [Line], i: Int) {
  require 0 <= i < first.size, before.size == first.size, after.size == first.size
  require every j in 0..i { identical(after[j], before[j]) }

  spec is_ordered = after[i].is_in_scope() and not first[i].is_in_scope()
  claim discount_granted(first[..i + 1], after) - discount_granted(first[..i], before)
    == if is_ordered { first[i].quote() - after[i].standard_unbuilt } else { 0 }
}

proof fn discounts_ignore_concessions(a: Ledger, b: Ledger, is_wanted: [Bool]) {
  require are_same_but_for_concessions(a, b), is_wanted.size == a.lines.size
  claim a.discounts(is_wanted) == b.discounts(is_wanted)

  prove a.canceled_work(is_wanted) == b.canceled_work(is_wanted)
  prove a.ordered_list_prices(is_wanted) == b.ordered_list_prices(is_wanted)
  prove a.discount_shares(is_wanted) == b.discount_shares(is_wanted)
  prove a.limited_shares(is_wanted) == b.limited_shares(is_wanted)
}

proof fn quotes_ignore_concessions(a: [Line], b: [Line], is_wanted: [Bool]) {
  require a.size == is_wanted.size, b.size == is_wanted.size
  require every i, line in a {
    line.standing == b[i].standing and line.quote() == b[i].quote()
  }

  claim sum_ordered(a, is_wanted, line => line.quote())
    == sum_ordered(b, is_wanted, line => line.quote())
}

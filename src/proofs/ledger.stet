// Lemmas for the loop in `Ledger.rescope`, which extend its totals by one task.
part of ledger

proof fn sums_one_more(
  effect: Effect,
  lines: [Line],
  new_scope: [Bool],
  i: Int,
  figure: fn(Line) -> Money,
) {
  require 0 <= i < lines.size, lines.size == new_scope.size
  claim sum_where(effect, lines, new_scope[..i + 1], figure)
      - sum_where(effect, lines, new_scope[..i], figure)
    == if lines[i].effect_of(new_scope[i]) == effect { figure(lines[i]) } else { 0 }
}

proof fn itemizes_one_more(
  before: Repricing,
  after: Repricing,
  lines: [Line],
  new_scope: [Bool],
  i: Int,
  fee_percent: Percent,
) {
  require 0 <= i < lines.size, lines.size == new_scope.size
  require before.itemizes(lines, new_scope[..i], fee_percent)
  require adds_figures(before, after, lines[i], new_scope[i], fee_percent)
  claim after.itemizes(lines, new_scope[..i + 1], fee_percent)

  // Taking one figure at a time keeps this proof quick.
  sums_one_more(:cancels, lines, new_scope, i, line => Money(line.unbuilt))
  sums_one_more(:cancels, lines, new_scope, i, line => line.cancellation_fee(fee_percent))
  sums_one_more(:orders, lines, new_scope, i, line => line.quote())
  sums_one_more(:orders, lines, new_scope, i, line => line.cancellation_fee(fee_percent))
}

proof fn grants_one_more(first: [Line], before: [Line], after: [Line], i: Int) {
  require 0 <= i < first.size, before.size == first.size, after.size == first.size
  require every j in 0..i { identical(after[j], before[j]) }

  spec is_ordered = first[i].effect_of(after[i].is_in_scope()) is :orders
  claim discount_granted(first[..i + 1], after) - discount_granted(first[..i], before)
    == if is_ordered { first[i].quote() - after[i].standard_unbuilt } else { 0 }
}

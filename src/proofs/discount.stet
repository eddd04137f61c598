// The discount's share of the proof in standard_prices.stet.
part of discount

// Whether these are the same tasks at the same standard prices, whatever was conceded on them.
pub spec fn have_same_standard_prices(a: [Line], b: [Line]) -> Bool {
  a.size == b.size and every i, line in a {
    line.list_price == b[i].list_price
      and line.standing == b[i].standing
      and line.percent_done == b[i].percent_done
      and line.standard_built == b[i].standard_built
      and line.standard_unbuilt == b[i].standard_unbuilt
  }
}

pub proof fn discounts_go_by_standard_prices(
  a: [Line],
  b: [Line],
  new_scope: [Bool],
  covers: DiscountScope,
  bid: Discounted,
) {
  require have_same_standard_prices(a, b), new_scope.size == a.size
  claim task_discounts(a, new_scope, covers, bid) == task_discounts(b, new_scope, covers, bid)

  prove canceled_work(a, new_scope) == canceled_work(b, new_scope)
  prove ordered_list_prices(a, new_scope) == ordered_list_prices(b, new_scope)

  spec list_prices = ordered_list_prices(a, new_scope)
  spec amounts = split(
    carried_discount(covers, bid, canceled_work(a, new_scope), list_prices.sum()),
    list_prices,
  )
  prove with_limits(amounts, a, new_scope) == with_limits(amounts, b, new_scope)
}

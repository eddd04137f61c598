// How the ledger starts, from the fixed price of the bid.
part of ledger

pub data NothingToPrice {}

pub NothingToPrice is Shown {
  fn text(self) -> Text { "the agreed features need no task that has a list price" }
}

// What the flagged tasks list at.
pub spec fn list_price_of(tasks: [Task], is_flagged: [Bool]) -> Money {
  range_list(0, min(tasks.size, is_flagged.size)).sum(i => {
    if is_flagged[i] { Money(tasks[i].list_price) } else { Money(0) }
  })
}

// Whether this is the ledger of a bid that's just been made, in which each task has its share of
// the price, to within a cent.
pub spec fn Ledger.is_bid_for(self, tasks: [Task], price: Money) -> Bool {
  @lines.size == tasks.size
    and @bid.list_price == list_price_of(tasks, @scope())
    and @bid.discount == max(@bid.list_price - price, 0)
    and every i, line in @lines {
      line.list_price == tasks[i].list_price
        and line.minimum_fee == tasks[i].minimum_fee
        and line.percent_done == 0
        and line.unbuilt == line.standard_unbuilt
        and if line.is_in_scope() {
          is_fair_share(line.unbuilt, price, line.list_price, @bid.list_price)
        } else {
          line.standing is :unordered
        }
    }
}

// Shares out the fixed price among the bid's tasks, in proportion to their list prices.
pub fn Ledger.new(tasks: [Task], is_in_bid: [Bool], price: Amount, terms: Terms) -> Ledger {
  require is_in_bid.size == tasks.size
  claim if succeeds { result.total() == price and result.scope() == is_in_bid }
  claim if succeeds { result.terms == terms and result.is_bid_for(tasks, price) }
  claim if succeeds { result.total_conceded() == 0 }
  claim succeeds == (list_price_of(tasks, is_in_bid) > 0)

  weights =
    List.filled_by(tasks.size, i => if is_in_bid[i] { Money(tasks[i].list_price) } else { 0 })
  list_price = weights.sum()
  if list_price == 0 { fail NothingToPrice {} }
  shares = split(price, weights)

  var lines = List<Line>()
  for i, task in tasks {
    lines.push(
      if is_in_bid[i] {
        Line.in_bid(task.list_price, shares[i], task.minimum_fee)
      } else {
        Line(task.list_price, task.minimum_fee)
      }
    )
  }

  Ledger { terms, lines, bid: Discounted { list_price, discount: max(list_price - price, 0) } }
}

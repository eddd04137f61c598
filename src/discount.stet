// How much of the bid's discount carries over to new work.
import ./line { Line, sum_where }
import ./money { Money, fraction_of, split }

part proofs/discount

// The work that the agreement lets the discount cover.
pub type DiscountScope =
  | bid_only  // New work is charged at its list price.
  | swaps     // New work takes over the discount of the unbuilt work that the same change cancels.
  | all_work  // New work is discounted at the bid's rate.

// Some work's list price, and how much was taken off it.
pub data Discounted { list_price: Money, discount: Money } where 0 <= discount <= list_price

// Returns what a change to this scope takes off each task's quote. The agreement allows a discount
// for the whole change, which is shared among the ordered work by list price, and then held to each
// task's limit, since canceled work can only go back down to its old price.
pub fn task_discounts(
  lines: [Line],
  new_scope: [Bool],
  covers: DiscountScope,
  bid: Discounted,
) -> List<Money> {
  require new_scope.size == lines.size
  spec allowed = allowed_discount(lines, new_scope, covers, bid)

  claim result.size == lines.size and result.sum().units <= allowed
  claim every i, line in lines {
    0
      <= result[i]
      <= if line.effect_of(new_scope[i]) is :orders { line.unbuilt_discount() } else { 0 }
  }

  claim result.sum().units == allowed
    or (brings_back(lines, new_scope) and every i, line in lines {
      if new_scope[i] and line.standing is :canceled { result[i] == line.unbuilt_discount() }
    })

  list_prices = ordered_list_prices(lines, new_scope)
  discount = carried_discount(covers, bid, canceled_work(lines, new_scope), list_prices.sum())
  shares = with_limits(split(discount, list_prices), lines, new_scope)
  prove discount.units == allowed and shares.sum(share => share.amount) == discount

  // Only work that comes back can be offered more than its limit.
  prove every share in shares { share.is_returning or share.amount <= share.limit }

  within_limits(shares)
}

// How far below its quote a change priced the work that it brought into the project.
pub spec fn discount_granted(before: [Line], after: [Line]) -> Money {
  range_list(0, min(before.size, after.size)).sum(i => {
    is_ordered = before[i].effect_of(after[i].is_in_scope()) is :orders
    if is_ordered { before[i].quote() - after[i].standard_unbuilt } else { Money(0) }
  })
}

// Whether a change gave no more discount than the agreement allows, and kept none of it from the
// client without cause. The one cause is that canceled work came back, and is all at its old price.
pub spec fn is_agreed_discount(
  before: [Line],
  after: [Line],
  covers: DiscountScope,
  bid: Discounted,
) -> Bool {
  new_scope = after.map(line => line.is_in_scope())
  granted = discount_granted(before, after).units
  allowed = allowed_discount(before, new_scope, covers, bid)
  granted <= allowed
    and (granted == allowed or (brings_back(before, new_scope) and has_old_prices(before, after)))
}

// Whether each task that had been canceled has the standard price that it had before.
spec fn has_old_prices(before: [Line], after: [Line]) -> Bool {
  every i in 0..min(before.size, after.size) {
    if before[i].standing is :canceled { after[i].standard_unbuilt == before[i].standard_unbuilt }
  }
}

spec fn brings_back(lines: [Line], new_scope: [Bool]) -> Bool {
  any i in 0..min(lines.size, new_scope.size) { new_scope[i] and lines[i].standing is :canceled }
}

// The discount that the agreement allows on a change to this scope, in cents.
spec fn allowed_discount(
  lines: [Line],
  new_scope: [Bool],
  covers: DiscountScope,
  bid: Discounted,
) -> Int {
  allowed_cents(
    covers,
    bid,
    list_price_canceled(lines, new_scope).units,
    discount_given_up(lines, new_scope).units,
    sum_where(:orders, lines, new_scope, line => line.unbuilt_list_price()).units,
  )
}

// The discount on the unbuilt work that a change to this scope cancels.
spec fn discount_given_up(lines: [Line], new_scope: [Bool]) -> Money {
  sum_where(:cancels, lines, new_scope, line => line.unbuilt_discount())
}

// The list price of that work.
spec fn list_price_canceled(lines: [Line], new_scope: [Bool]) -> Money {
  sum_where(:cancels, lines, new_scope, line => line.unbuilt_list_price())
}

// The discount that the agreement allows on new work that lists at `new_list`, when it replaces
// work that listed at `canceled_list` and had `given_up` off. All of these are in cents.
spec fn allowed_cents(
  covers: DiscountScope,
  bid: Discounted,
  canceled_list: Int,
  given_up: Int,
  new_list: Int,
) -> Int {
  swapped = if canceled_list > 0 {
    given_up * min(new_list, canceled_list) / canceled_list
  } else {
    0
  }

  at_bid_rate = if bid.list_price > 0 {
    new_list * bid.discount.units / bid.list_price.units
  } else {
    0
  }

  match covers {
    :bid_only => 0
    :swaps => swapped
    :all_work => max(at_bid_rate, swapped)
  }
}

// The unbuilt work that a change to this scope would cancel.
fn canceled_work(lines: [Line], new_scope: [Bool]) -> Discounted {
  require new_scope.size == lines.size
  claim result.discount == discount_given_up(lines, new_scope)
  claim result.list_price == list_price_canceled(lines, new_scope)

  var list_price: Money = 0, discount: Money = 0
  for i, line in lines {
    if line.effect_of(new_scope[i]) is not :cancels { continue }
    list_price += line.unbuilt_list_price()
    discount += line.unbuilt_discount()
  }

  Discounted { list_price, discount }
}

// The list price of each task's unbuilt work, or 0 if a change to this scope wouldn't order it.
fn ordered_list_prices(lines: [Line], new_scope: [Bool]) -> List<Money> {
  require new_scope.size == lines.size

  List.filled_by(lines.size, i => {
    if lines[i].effect_of(new_scope[i]) is :orders { lines[i].unbuilt_list_price() } else { 0 }
  })
}

// The discount on other work at the same rate, which stops growing once it has all been used.
fn Discounted.moved_to(self, list_price: Money) -> Money {
  require list_price >= 0

  if list_price >= @list_price { return @discount }
  fraction_of(@discount, list_price.units, @list_price.units)
}

// The discount on any amount of other work at the same rate.
fn Discounted.extended_to(self, list_price: Money) -> Money {
  require list_price >= 0

  if @discount == 0 { return 0 }
  fraction_of(list_price, @discount.units, @list_price.units)
}

// Returns the discount on new work with this list price, which replaces the `canceled` work.
fn carried_discount(
  covers: DiscountScope,
  bid: Discounted,
  canceled: Discounted,
  list_price: Money,
) -> Money {
  require list_price >= 0
  claim 0 <= result <= list_price
  claim result.units == allowed_cents(
    covers, bid, canceled.list_price.units, canceled.discount.units, list_price.units,
  )

  // These two follow from that, and stay as cross-checks on `allowed_cents`. New work never beats
  // the bid's rate, except by taking over a discount that was given up. And where a discount may
  // carry over, a trade for as much work or more keeps all of it.
  claim result <= canceled.discount
    or result.units * bid.list_price.units <= list_price.units * bid.discount.units
  claim if covers is not :bid_only and list_price >= canceled.list_price {
    result >= canceled.discount
  }

  match covers {
    :bid_only => 0
    :swaps => canceled.moved_to(list_price)
    // The bid's shares were rounded, so its rate alone could make an even trade cost a cent.
    :all_work => max(bid.extended_to(list_price), canceled.moved_to(list_price))
  }
}

// A task's share of a change's discount, and the most that can come off its price.
data Share { amount: Money, limit: Money, is_returning: Bool } where amount >= 0 and limit >= 0

// Pairs each task's amount with its limit.
fn with_limits(amounts: [Money], lines: [Line], new_scope: [Bool]) -> List<Share> {
  require amounts.size == lines.size, new_scope.size == lines.size

  List.filled_by(lines.size, i => Share {
    amount: amounts[i],
    limit: lines[i].unbuilt_discount(),
    is_returning: new_scope[i] and lines[i].standing is :canceled,
  })
}

// Holds each share to its limit, and passes what's cut off to canceled work that's returning, in
// proportion to the room that it has. New tasks get none of that, or a client could make one free
// by ordering it along with work that can't take a discount.
fn within_limits(shares: [Share]) -> List<Money> {
  spec offered = shares.sum(share => share.amount)

  claim result.size == shares.size and result.sum() <= offered
  claim every i, share in shares {
    min(share.amount, share.limit) <= result[i] <= share.limit
      and (share.is_returning or result[i] <= share.amount)
  }

  claim result.sum() == offered or every i, share in shares {
    if share.is_returning { result[i] == share.limit }
  }

  claim if shares.all(share => share.amount <= share.limit) { result.sum() == offered }

  var amounts = shares.map(share => min(share.amount, share.limit))
  cut_off = shares.sum(share => share.amount) - amounts.sum()
  room =
    shares.map(share => if share.is_returning { max(share.limit - share.amount, 0) } else { 0 })
  spec held = amounts
  passed_on = split(min(cut_off, room.sum()), room)
  for i, more in passed_on {
    invariant amounts.sum() == held.sum() + passed_on[..i].sum()
    invariant every j, amount in amounts {
      amount == held[j] + if j < i { passed_on[j] } else { 0 }
    }

    amounts[i] += more
  }

  amounts
}

test "new work gets the discount that the agreement allows" {
  bid = Discounted { list_price: 10_000, discount: 2000 }
  canceled = Discounted { list_price: 1000, discount: 200 }
  expect carried_discount(:bid_only, bid, canceled, 3000) == 0
  expect carried_discount(:swaps, bid, canceled, 3000) == 200
  expect carried_discount(:swaps, bid, canceled, 250) == 50
  expect carried_discount(:all_work, bid, canceled, 3000) == 600
}

test "what a task can't take goes to returning work, and never to a new task" {
  full = Share { amount: 300, limit: 0, is_returning: true }
  fresh = Share { amount: 300, limit: 1000, is_returning: false }
  expect within_limits([full, fresh]) == [0, 300]
  expect within_limits([full, fresh, Share { ..full, limit: 400 }]) == [0, 300, 400]
  expect within_limits([full, Share { ..full, limit: 500 }, Share { ..full, limit: 700 }])
    == [0, 400, 500]
}

// How much of the bid's discount carries over to new work.
import ./money { Money, fraction_of, split }

// The work that the agreement lets the discount cover.
pub type DiscountScope =
  | bid_only  // New work is charged at its list price.
  | swaps     // New work takes over the discount of the unbuilt work that the same change cancels.
  | all_work  // New work is discounted at the bid's rate.

// Some work's list price, and how much was taken off it.
pub data Discounted { list_price: Money, discount: Money } where 0 <= discount <= list_price

// The discount on other work at the same rate, which stops growing once it has all been used.
fn Discounted.moved_to(self, list_price: Money) -> Money {
  require list_price >= 0

  if list_price >= @list_price { return @discount }
  fraction_of(@discount, list_price.units, @list_price.units)
}

// The discount on any amount of other work at the same rate.
fn Discounted.extended_to(self, list_price: Money) -> Money {
  require list_price >= 0

  if @discount == 0 { return 0 }
  fraction_of(list_price, @discount.units, @list_price.units)
}

// The discount that the agreement allows on new work that lists at `new_list`, when it replaces
// work that listed at `canceled_list` and had `given_up` off. All of these are in cents.
pub spec fn allowed_cents(
  scope: DiscountScope,
  bid: Discounted,
  canceled_list: Int,
  given_up: Int,
  new_list: Int,
) -> Int {
  swapped = if canceled_list > 0 {
    given_up * min(new_list, canceled_list) / canceled_list
  } else {
    0
  }

  at_bid_rate = if bid.list_price > 0 {
    new_list * bid.discount.units / bid.list_price.units
  } else {
    0
  }

  match scope {
    :bid_only => 0
    :swaps => swapped
    :all_work => max(at_bid_rate, swapped)
  }
}

// Returns the discount on new work with this list price, which replaces the `canceled` work.
pub fn carried_discount(
  scope: DiscountScope,
  bid: Discounted,
  canceled: Discounted,
  list_price: Money,
) -> Money {
  require list_price >= 0
  claim 0 <= result <= list_price
  claim result.units == allowed_cents(
    scope, bid, canceled.list_price.units, canceled.discount.units, list_price.units,
  )

  // These two follow from that, and stay as cross-checks on `allowed_cents`. New work never beats
  // the bid's rate, except by taking over a discount that was given up. And where a discount may
  // carry over, a trade for as much work or more keeps all of it.
  claim result <= canceled.discount
    or result.units * bid.list_price.units <= list_price.units * bid.discount.units
  claim if scope is not :bid_only and list_price >= canceled.list_price {
    result >= canceled.discount
  }

  match scope {
    :bid_only => 0
    :swaps => canceled.moved_to(list_price)
    // The bid's shares were rounded, so its rate alone could make an even trade cost a cent.
    :all_work => max(bid.extended_to(list_price), canceled.moved_to(list_price))
  }
}

// A task's share of a change's discount, and the most that can come off its price.
pub data Share { amount: Money, limit: Money, is_returning: Bool } where amount >= 0 and limit >= 0

// Holds each share to its limit, and passes what's cut off to canceled work that's returning, in
// proportion to the room that it has. New tasks get none of that, or a client could make one free
// by ordering it along with work that can't take a discount.
pub fn within_limits(shares: [Share]) -> List<Money> {
  spec offered = shares.sum(share => share.amount)

  claim result.size == shares.size and result.sum() <= offered
  claim every i, share in shares {
    min(share.amount, share.limit) <= result[i] <= share.limit
      and (share.is_returning or result[i] <= share.amount)
  }

  claim result.sum() == offered or every i, share in shares {
    if share.is_returning { result[i] == share.limit }
  }

  claim if shares.all(share => share.amount <= share.limit) { result.sum() == offered }

  var amounts = shares.map(share => min(share.amount, share.limit))
  cut_off = shares.sum(share => share.amount) - amounts.sum()
  room =
    shares.map(share => if share.is_returning { max(share.limit - share.amount, 0) } else { 0 })
  spec held = amounts
  passed_on = split(min(cut_off, room.sum()), room)
  for i, more in passed_on {
    invariant amounts.sum() == held.sum() + passed_on[..i].sum()
    invariant every j, amount in amounts {
      amount == held[j] + if j < i { passed_on[j] } else { 0 }
    }

    amounts[i] += more
  }

  amounts
}

test "new work gets the discount that the agreement allows" {
  bid = Discounted { list_price: 10_000, discount: 2000 }
  canceled = Discounted { list_price: 1000, discount: 200 }
  expect carried_discount(:bid_only, bid, canceled, 3000) == 0
  expect carried_discount(:swaps, bid, canceled, 3000) == 200
  expect carried_discount(:swaps, bid, canceled, 250) == 50
  expect carried_discount(:all_work, bid, canceled, 3000) == 600
}

test "what a task can't take goes to returning work, and never to a new task" {
  full = Share { amount: 300, limit: 0, is_returning: true }
  fresh = Share { amount: 300, limit: 1000, is_returning: false }
  expect within_limits([full, fresh]) == [0, 300]
  expect within_limits([full, fresh, Share { ..full, limit: 400 }]) == [0, 300, 400]
  expect within_limits([full, Share { ..full, limit: 500 }, Share { ..full, limit: 700 }])
    == [0, 400, 500]
}

const nothing = [false, false, false, false]
const shop = [true, true, false, false]
const booking = [true, false, true, false]

// The bid is for the shop, whose list price is 5,000.
fn shop_bid(price: Amount, discount_covers: DiscountScope = :bid_only) -> Ledger {
  tasks = [
    Task { name: "payments", list_price: 2000 },
    Task { name: "catalog", list_price: 3000 },
    Task { name: "calendar", list_price: 3000 },
    Task { name: "blog", list_price: 1000 },
  ]
  Ledger(tasks, shop, price, Terms { cancellation_fee_percent: 10, discount_covers })
}

test "the fixed price is shared out by list price, to the cent" {
  expect shop_bid(4000).lines.map(line => line.unbuilt) == [1600, 2400, 0, 0]
  expect shop_bid(0.04).lines.map(line => line.unbuilt) == [0.02, 0.02, 0, 0]
  expect shop_bid(0).price() == 0
}

test "a bid needs a task with a list price" {
  tasks = [Task { name: "free", list_price: 0 }, Task { name: "extra", list_price: 5 }]
  expect Ledger(tasks, [true, false], 10, Terms {
    cancellation_fee_percent: 0,
    discount_covers: :swaps,
  }) fails NothingToPrice {}
}

test "a swap keeps shared groundwork, and credits only what isn't built" {
  var ledger = shop_bid(4000)
  ledger.advance(0, 100)
  ledger.advance(1, 25)
  expect ledger.rescope(booking)
    == Repricing { old_price: 4000, credit: 1800, cancellation_fee: 180, new_work: 3000 }
  expect ledger.lines.map(line => line.standing) == [:needed, :canceled, :needed, :unordered]
  expect ledger.price() == 5380 and ledger.stop_price() == 2680
}

test "a fee is waived when the work is ordered again" {
  var ledger = shop_bid(4000)
  _ = ledger.rescope(nothing)
  expect ledger.rescope(shop) == Repricing { old_price: 400, new_work: 5000, fee_waived: 400 }
  expect ledger.price() == 5000
}

test "a swap carries the discount only as far as the agreement allows" {
  (scope, discount) = each((DiscountScope.bid_only, 0), (:swaps, 450), (:all_work, 600))
  var ledger = shop_bid(4000, scope)
  ledger.advance(1, 25)
  expect ledger.rescope(booking).discount == Money(discount)
  expect ledger.lines[2].unbuilt == Money(3000 - discount)
}

test "unstarted work trades evenly for work with the same list price" (cents: u16) {
  var ledger = shop_bid(Money.units(cents), each(:swaps, :all_work))
  repricing = ledger.rescope(booking)
  expect repricing.new_price() == repricing.old_price + repricing.cancellation_fee
}

test "a discount that was swapped away can't be had twice" {
  var ledger = shop_bid(4000, :swaps)
  expect ledger.rescope(booking).discount == 600
  expect ledger.rescope([true, true, true, false]).discount == 0
  expect ledger.price() == 7000
}

test "swapping back restores the price" {
  var ledger = shop_bid(4000, :swaps)
  _ = ledger.rescope(booking)
  _ = ledger.rescope(shop)
  expect ledger.price() == 4000 + 240  // The calendar's cancellation fee remains.
}

test "a bid above its list price has no discount, and its premium isn't carried" {
  var ledger = shop_bid(6000, each(DiscountScope.all))
  repricing = ledger.rescope(booking)
  expect (repricing.credit, repricing.new_work, repricing.discount) == (3600, 3000, 0)
}

// A bid whose discount covers swaps, and which has no cancellation fee.
fn free_swaps(list_prices: [Amount], is_in_bid: [Bool], price: Amount) -> Ledger {
  tasks = list_prices.map(list_price => Task { name: "task", list_price })
  Ledger(tasks, is_in_bid, price, Terms { cancellation_fee_percent: 0, discount_covers: :swaps })
}

test "undoing an even swap restores the price, though only some of the work had a discount" {
  (both, other) = ([true, true, false], [false, false, true])
  var ledger = free_swaps([1000, 1000, 2000], [true, false, false], 500)
  expect ledger.rescope(both).new_price() == 1500
  expect ledger.rescope(other).new_price() == 1500
  expect ledger.rescope(both).new_price() == 1500
}

test "undoing an even swap restores the price, though the bid's shares were rounded" {
  (bid, other) = ([true, true, true, false], [false, false, false, true])
  var ledger = free_swaps([1000, 1000, 1000, 3000], bid, 2000)
  expect ledger.rescope(other).new_price() == 2000
  expect ledger.rescope(bid).new_price() == 2000
}

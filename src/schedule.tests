import ./money { Percent, fraction_of }

fn three_milestones() -> Schedule {
  Schedule(1000, [
    Milestone { name: "Deposit", amount: 400 },
    Milestone { name: "Shop", amount: 200, feature: "shop" },
    Milestone { name: "Launch", amount: 400 },
  ])
}

fn Schedule.summary(self) -> Text {
  @due().map(milestone => "{milestone.name} {milestone.amount}").join(", ")
}

test "the milestones have to add up to the price" {
  amount: NonNegativeMoney = each(0, 9.99, 10.01, Money.units(Int.max_value()))
  expect Schedule(10, [Milestone { name: "All", amount }]) fails ScheduleError.wrong_total(10)
}

test "a payment settles the earliest milestones first" {
  var schedule = three_milestones()
  schedule.pay(450)
  expect schedule.summary() == "Shop 150.00, Launch 400.00"
}

test "a lower price is spread over what's unpaid, and a higher one spares a feature's milestone" {
  (price, summary) = each(
    (Money(500), "Shop 33.33, Launch 66.67"),
    (999.99, "Shop 200.00, Launch 399.99"),
    (1000, "Shop 200.00, Launch 400.00"),
    (1000.01, "Shop 200.00, Launch 400.01"),
    (1400, "Shop 200.00, Launch 800.00"),
  )
  var schedule = three_milestones()
  schedule.pay(400)
  schedule.reprice(price, Set())
  expect schedule.summary() == summary
}

test "a spare cent goes to the earlier of two milestones, and not to a feature's between them" {
  var schedule = three_milestones()
  schedule.reprice(1000.03, Set())
  expect schedule.summary() == "Deposit 400.02, Shop 200.00, Launch 400.01"
}

test "a balance follows the features' milestones, and takes any later rise" {
  var schedule = Schedule(200, [Milestone { name: "Shop", amount: 200, feature: "shop" }])
  schedule.reprice(300, Set())
  expect schedule.summary() == "Shop 200.00, Balance 100.00"

  schedule.reprice(450, Set())
  expect schedule.summary() == "Shop 200.00, Balance 250.00"
}

test "a dropped feature's milestone goes with it" {
  var schedule = three_milestones()
  schedule.reprice(900, Set.of(["shop"]))
  expect schedule.summary() == "Deposit 450.00, Launch 450.00"
}

test "more work after the last milestone is paid gets a new one" {
  var schedule = three_milestones()
  schedule.pay(1000)
  schedule.reprice(1250, Set())
  expect schedule.summary() == "Balance 250.00"
}

test "what was paid above the price is refunded, and no more" {
  var schedule = three_milestones()
  schedule.pay(600)
  schedule.reprice(500, Set())
  expect schedule.due().is_empty() and schedule.refund_due() == 100

  expect schedule.refund(100.01) fails ScheduleError.refund_not_due(100)
  schedule.refund(100)
  expect schedule.refund_due() == 0

  schedule.reprice(700, Set())
  expect schedule.summary() == "Launch 200.00"
}

test "the payments have to fit in an amount" {
  var schedule = three_milestones()
  schedule.pay(max_amount)
  expect schedule.pay(0.01) fails ScheduleError.too_much_paid
  expect schedule.refund_due() == max_amount - 1000
}

test "a milestone that's set aside goes for good with its feature" {
  var schedule = three_milestones()
  schedule.pay(400)
  schedule.reprice(400, Set())
  schedule.reprice(300, Set.of(["shop"]))
  schedule.reprice(1000, Set())
  expect schedule.summary() == "Launch 600.00"
}

test "a milestone that's rounded to 0 while money is owed doesn't return" {
  var schedule = three_milestones()
  schedule.pay(400)
  schedule.reprice(400.01, Set())
  schedule.reprice(400, Set())
  schedule.reprice(1000, Set())
  expect schedule.summary() == "Launch 600.00"
}

// What may happen while nothing is owed. A change's price and a refund are given as shares of the
// most that they can be.
type Interlude = change(Percent) | pay(u16) | refund(Percent)

fn Schedule.go_through(edit self, interlude: Interlude) {
  match interlude {
    :change(percent) => @reprice(fraction_of(@paid - @refunded, percent, 100), Set())
    :pay(amount) => @pay(Money(amount))
    :refund(percent) => @refund(fraction_of(@refund_due(), percent, 100))
  }
}

test "a time with nothing owed makes no difference to the milestones that follow it" (
  paid_cents: u16,
  interludes: List<Interlude>,
  owed_cents: u32,
) {
  var direct = three_milestones()
  direct.pay(Money.units(paid_cents))
  var paused = copy direct
  paused.go_through(:change(100))
  for interlude in interludes { paused.go_through(interlude) }
  expect paused.due().is_empty()

  direct.reprice(direct.paid + Money.units(owed_cents), Set())
  paused.reprice(paused.paid - paused.refunded + Money.units(owed_cents), Set())
  expect paused.due() == direct.due()
}

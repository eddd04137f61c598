test "built work is charged in full, and the rest of a canceled task only pays the fee" {
  var line = Line.in_bid(1000, 800)
  line.advance(25)
  expect (line.built, line.unbuilt) == (200, 600) and line.charge(10) == 800

  line.cancel()
  expect line.is_wasted() and line.charge(10) == 260
  expect line.charge(0) == 200 and line.charge(100) == 800
}

test "a finished task has earned every cent, however its progress was reported" (
  share: Amount,
  reports: List<Percent>,
) {
  var line = Line.in_bid(share, share)
  for percent in reports.sorted() {
    line.advance(percent)
    expect line.built <= fraction_of(share, percent, 100)
  }

  line.advance(100)
  line.cancel()
  expect line.charge(0) == share
}

test "a task that's ordered again is only repriced for what isn't built" {
  var line = Line.in_bid(1000, 800)
  line.advance(50)
  line.cancel()
  line.order(0)
  expect (line.built, line.unbuilt, line.standing) == (400, 500, :needed)
}

test "canceled work never comes back cheaper" {
  var line = Line.in_bid(1000, each(800, 1200))
  agreed = line.unbuilt
  line.cancel()
  line.order(500)
  expect line.unbuilt == agreed and line.standing == :needed
}

test "a task that was never ordered costs nothing" { expect Line(1000).charge(100) == 0 }

test "progress and the fee go by the reduced price, and the standard price carries on without it" {
  var line = Line.in_bid(1000, 800)
  line.advance(25)
  line.concede(300, 10)
  expect (line.built, line.unbuilt, line.standard_charge(10)) == (200, 300, 800)

  line.advance(50)
  line.cancel()
  expect (line.built, line.charge(10), line.standard_charge(10)) == (300, 320, 440)
}

test "a fee can be reduced again, down to nothing" {
  var line = Line.in_bid(1000, 800)
  line.cancel()
  line.concede(30, 10)
  expect line.charge(10) == 50 and line.charge_if_canceled(10) == 50

  line.concede(50, 10)
  expect line.charge(10) == 0 and line.standard_charge(10) == 80
}

test "a task that's ordered again keeps only the concession on its built part" {
  var line = Line.in_bid(1000, 800)
  line.concede(400, 10)
  line.advance(50)
  line.cancel()
  line.concede(20, 10)
  line.order(500)
  expect (line.built, line.unbuilt) == (200, 400)

  line.cancel()
  expect line.cancellation_fee(10) == 40
}

test "the fee is the percentage or the minimum, whichever is more" {
  (minimum, fee) = each((Money(0), Money(60)), (59.99, 60), (60, 60), (60.01, 60.01), (600, 600))
  var line = Line.in_bid(1000, 800, minimum)
  line.advance(25)
  expect line.charge(10) == 800 and line.charge_if_canceled(10) == 200 + fee

  line.cancel()
  expect line.charge(10) == 200 + fee and line.standard_charge(10) == 200 + fee
}

test "a minimum stops at the unbuilt price, so canceling never costs more than finishing" {
  (minimum, done, fee) = each((Money(800.01), 0, Money(800)), (400, 90, 80), (400, 100, 0))
  var line = Line.in_bid(1000, 800, minimum)
  line.advance(done)
  line.cancel()
  expect line.cancellation_fee(10) == fee and line.charge(10) == 800
}

test "a task that was never ordered isn't charged its minimum" {
  expect Line(1000, 400).charge(10) == 0 and Line(1000, 400).charge_if_canceled(10) == 0
}

test "a concession on the unbuilt price only lowers the fee once less than the minimum is left" {
  (concession, fee) = each((Money(100), Money(300)), (500, 300), (500.01, 299.99), (800, 0))
  var line = Line.in_bid(1000, 800, 300)
  line.concede(concession, 10)
  line.cancel()
  expect line.charge(10) == fee and line.standard_charge(10) == 300
}

test "a fee stays below its minimum after a concession, until the task is ordered again" {
  var line = Line.in_bid(1000, 800, 300)
  line.cancel()
  line.concede(250, 10)
  expect line.charge_if_canceled(10) == 50 and line.standard_charge(10) == 300

  line.order(0)
  expect line.charge(10) == 1000

  line.cancel()
  expect line.charge(10) == 300
}

test "a change's effect goes by whether the task is in the project before and after it" {
  var line = Line.in_bid(1000, 800)
  expect (line.effect_of(true), line.effect_of(false)) == (:keeps, :cancels)

  line.cancel()
  for out in [line, Line(1000)] {
    expect (out.effect_of(true), out.effect_of(false)) == (:orders, :leaves_out)
  }
}

// Changes that have an agreed price.
import server/scenarios
import ../example { example }
import ./helpers { expect_rows, printed, recorded }

test "an agreed price grants the even trade" with scenarios {
  output = printed(example(), "--drop shop --add booking --price 8000")
  expect_rows(output, [
    "Agreed concession -1,780.00",
    "Price after 8,000.00",
    "calendar needed 0% 0.00 1,764.00",
    "reservations needed 0% 0.00 756.00",
    "Concessions take 1,780.00 off this price.",
  ])
  expect output == recorded("even-trade.txt")
}

test "a concession that uses up the new work comes off the fees" with scenarios {
  output = printed(example(), "--drop shop --add booking --price 5300.01")
  expect_rows(output, [
    "catalog wasted 50% 1,200.00 1,242.86",
    "checkout canceled 0% 0.00 57.15",
    "calendar needed 0% 0.00 0.00",
    "reservations needed 0% 0.00 0.00",
  ])
  expect output == recorded("concession-off-fees.txt")
}

test "a later swap goes by the reduced prices, and gets its usual discount" with scenarios {
  file = example()
    .with_task(`{"name": "forum", "list_price": 4000, "needs": ["design"]}`)
    .with_feature(`{"name": "members", "needs": ["forum"]}`)
    .then(`{"change": {"drop": ["shop"], "add": ["booking"], "price": 8000}}`)
    .then(`{"progress": {"calendar": 50}}`)
  output = printed(file, "--drop booking --add members")
  expect_rows(output, [
    "Swap booking for members",
    "Credit for unbuilt work -1,638.00",
    "Cancellation fee 163.80",
    "Discount carried over -455.00",
  ])
  expect output == recorded("swap-after-concession.txt")
}

test "only the fee that's still charged is waived" with scenarios {
  output = printed(example().then(`{"change": {"drop": ["shop"], "price": 5300}}`), "--add shop")
  expect_rows(output, [
    "Cancellation fee 280.00",
    "Agreed concession -180.00",
    "Earlier fee waived -100.00",
  ])
  expect output == recorded("reduced-fee-waived.txt")
}

test "a price alone renegotiates the project, and may leave a refund due" with scenarios {
  output = printed(example().then(`{"payment": 2000}`), "--price 4500")
  expect_rows(output, ["Renegotiate", "Agreed concession -3,500.00", "Refund due -500.00"])
  expect output == recorded("price-alone.txt")
}

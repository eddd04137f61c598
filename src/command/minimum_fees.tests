// Tasks that have a minimum fee. The example's other fees are 10% of the unbuilt price.
import server/scenarios
import ../example { example, unstarted_example }
import ./helpers { expect_rows, printed, recorded }

test "a swap charges each task's percentage or its minimum, whichever is more" with scenarios {
  file = example().with_minimum("catalog", 100).with_minimum("checkout", 400)
  output = printed(file, "--drop shop --add booking")
  expect_rows(output, [
    "Cancellation fee 520.00",
    "catalog wasted 50% 1,200.00 1,320.00",
    "checkout canceled 0% 0.00 400.00",
  ])
  expect output == recorded("minimum-in-swap.txt")
}

test "a minimum on a task that's needed only shows in what's due on stopping" with scenarios {
  output = printed(example().with_minimum("checkout", 400).with_minimum("calendar", 3500), "--json")
  expect output.contains(`"revised_price":8000.00`) and output.contains(`"due_on_stopping":1640.00`)
  expect output == recorded("minimum-on-stopping.json")
}

test "dropping every feature charges the same minimums as stopping" with scenarios {
  output = printed(example().with_minimum("checkout", 400), "--drop pages --drop shop")
  expect_rows(output, ["checkout canceled 0% 0.00 400.00", "Due now 1,640.00"])
  expect output == recorded("minimum-on-dropping-all.txt")
}

test "shared groundwork pays no minimum while a feature needs it" with scenarios {
  file = unstarted_example()
    .with_minimum("design", 500)
    .with_minimum("payments", 300.5)
    .then(`{"payment": 3000}`)
  output = printed(file, "--drop shop")
  expect_rows(output, ["design needed 0% 0.00 1,600.00", "payments canceled 0% 0.00 300.50"])
  expect output == recorded("minimum-on-groundwork.txt")
}

test "a minimum is waived when its task returns, and charged once if it goes again" with scenarios {
  file = example()
    .with_minimum("checkout", 400)
    .then(`{"change": {"drop": ["shop"]}}`)
    .then(`{"change": {"add": ["shop"]}}`)
  output = printed(file, "--drop shop")
  expect_rows(output, [
    "Cancellation fee 520.00",
    "Earlier fee waived -520.00",
    "Cancellation fee 550.00",
    "checkout canceled 0% 0.00 400.00",
  ])
  expect output == recorded("minimum-waived.txt")
}

test "a concession can take a fee below its minimum" with scenarios {
  output = printed(example().with_minimum("checkout", 400), "--drop shop --price 5460")
  expect_rows(output, ["Agreed concession -260.00", "checkout canceled 0% 0.00 200.00"])
  expect output == recorded("minimum-conceded.txt")
}

test "a concession on a task's unbuilt price doesn't reduce its minimum" with scenarios {
  file = example()
    .with_minimum("calendar", 500)
    .then(`{"change": {"drop": ["shop"], "add": ["booking"], "price": 8000}}`)
  output = printed(file, "--drop booking")
  expect_rows(output, ["Agreed concession -1,780.00", "calendar canceled 0% 0.00 500.00"])
  expect output == recorded("minimum-after-concession.txt")
}

test "a nearly finished task pays less than its minimum, even beside another's credit"
    with scenarios {
  file = example().with_minimum("checkout", 400).then(`{"progress": {"checkout": 90}}`)
  output = printed(file, "--drop shop")
  expect_rows(output, ["Cancellation fee 280.00", "checkout wasted 90% 1,440.00 1,600.00"])
  expect output == recorded("minimum-limited.txt")
}

test "a minimum can't make a drop raise the price, or stopping cost more than finishing"
    with scenarios {
  // Only 160 of the project is left to build, all of it in checkout.
  file = example()
    .with_minimum("checkout", 400)
    .with_minimum("payments", 300)
    .then(`{"progress": {"content": 100, "catalog": 100, "checkout": 90}}`)
  expect printed(file).ends_with("they owe 5,000.00.\n")
  expect printed(file, "--drop shop").starts_with("""
    Drop shop
      Price before             8,000.00
      Credit for unbuilt work   -160.00
      Cancellation fee           160.00
      Price after              8,000.00

    """)
}

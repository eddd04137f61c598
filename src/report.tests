import ./discount { DiscountScope }
import ./money { Percent }
import ./schedule { Milestone }
import ./website { halfway_website }

test "a change's rows show each figure with its own sign" {
  change = Change { drop: ["shop", "blog"], add: ["booking", "map"] }
  repricing = Repricing {
    old_price: 8000,
    credit: 2800,
    cancellation_fee: 280,
    new_work: 5000,
    discount: 700,
    fee_waived: 0.05,
    concession: 1000,
  }

  expect change_section(PricedChange { change, repricing }) == """
    Swap shop, blog for booking, map
      Price before              8,000.00
      Credit for unbuilt work  -2,800.00
      Cancellation fee            280.00
      New work                  5,000.00
      Discount carried over      -700.00
      Earlier fee waived           -0.05
      Agreed concession        -1,000.00
      Price after               8,779.95

    """
}

test change_title {
  Change { drop: ["shop", "blog"] } => "Drop shop, blog"
  Change { add: ["booking"] }       => "Add booking"
  Change {}                         => "No change"
  Change { price: 0 }               => "Renegotiate"
  Change { milestones: [] }         => "Renegotiate"
  Change { add: ["map"], price: 9 } => "Add map"
}

test "a milestone is shown by its own name, and not its feature's" {
  milestones = [Milestone { name: "Beta", amount: 5000, feature: "shop" }]
  expect payment_section(Statement { ..Statement(halfway_website()), milestones }) == """
    Payments
      Received       3,000.00
      Due at Beta    5,000.00
      Revised price  8,000.00

    """
}

test "a client who is square owes nothing, and a cent either way is shown" {
  (due_on_stopping, words) =
    each((Money(0), "owe 0.00"), (0.01, "owe 0.01"), (-0.01, "get back 0.01"))
  statement = Statement { ..Statement(halfway_website()), due_on_stopping }
  expect stop_line(statement) == "If the client stops now, they {words}.\n"
}

test "concessions are mentioned from the first cent" {
  statement = Statement(halfway_website())
  expect concession_line(statement) == ""
  expect concession_line(Statement { ..statement, conceded: 0.01 })
    == "Concessions take 0.01 off this price.\n"
}

// Reads the amount that ends each row below a section's title, in cents, as a client would.
fn printed_cents(section: Str) -> List<Int> {
  section.lines()[1..].map(line => {
    amount = line.words().last() else panic("a row is blank")
    amount.replace(",", "").replace(".", "").to_int() else panic("a row has no amount")
  })
}

fn expect_adds_up(section: Str, total: Money) {
  cents = printed_cents(section)
  expect cents[..cents.size - 1].sum() == total.units and cents.last() == total.units
}

type FeatureFlags = [Bool; 3]
type Step = work(Percent) | pay(u16) | refund(u8) | flip(FeatureFlags, concession: u16?)

fn take_step(edit history: History, step: Step) {
  edit project = history.project
  match step {
    :work(percent) => for i, line in copy project.ledger.lines {
      if line.is_in_scope() and percent > line.percent_done {
        project.record_progress(copy project.plan.tasks[i].name, percent)
      }
    }
    :pay(amount) => project.record_payment(Money(amount))
    :refund(cents) => project.record_refund(min(Money.units(cents), project.schedule.refund_due()))
    :flip(is_flipped, concession) => {
      var change = Change {}
      for i, feature in project.plan.features {
        if not is_flipped[i] { continue }
        if project.has_feature[i] {
          change.drop.push(feature.name)
        } else {
          change.add.push(feature.name)
        }
      }

      if concession is some(amount) {
        var quoted = copy project
        built = project.ledger.lines.sum(line => Money(line.built))
        change.price = max(quoted.rescope(change).new_price() - Money(amount), built)
      }

      history.rescope(change)
    }
  }
}

test "the printed rows add up, and each change starts from the last one's price" (
  discount_covers: DiscountScope,
  steps: List<Step>,
) {
  var history = History { project: halfway_website(discount_covers) }
  for step in steps { take_step(edit history, step) }

  text = as_text(history)
  sections = text.split_text("\n\n").list()
  var price: Money = 8000
  for i, priced in history.changes {
    expect printed_cents(sections[i]).first() == price.units
    price = priced.repricing.new_price()
    expect_adds_up(sections[i], price)
  }

  [_, tasks, payments, _] = sections[history.changes.size..] else panic("a section is missing")
  expect printed_cents(tasks).sum() == price.units
  expect_adds_up(payments, price)
}

test "agreed prices alter no change's new work or discount, and `conceded` is all that they save" (
  discount_covers: DiscountScope,
  steps: List<Step>,
) {
  var history = History { project: halfway_website(discount_covers) }
  var unpriced = copy history
  for step in steps {
    take_step(edit history, step)
    take_step(
      edit unpriced,
      if step is :flip(is_flipped, _) { :flip(is_flipped, none) } else { step },
    )
    expect Statement(history.project).conceded == unpriced.project.price() - history.project.price()
  }

  expect history.changes.map(priced => (priced.repricing.new_work, priced.repricing.discount))
    == unpriced.changes.map(priced => (priced.repricing.new_work, priced.repricing.discount))
}

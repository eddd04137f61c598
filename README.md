# rescope

A library, with a small command, that reprices a freelancer's fixed bid as features are swapped,
dropped or abandoned. It finds which groundwork is still needed, reusable or wasted, and returns the
revised price, the new milestone payments and the amount due if the client stops now.

## The command

In [examples/website.json](examples/website.json), a website that lists at 10,000 was bid at 8,000,
and is half built. The client wants to trade the shop for a booking page with the same list price.

    stet build
    tmp/main examples/website.json --drop shop --add booking

```text
Swap shop for booking
  Price before              8,000.00
  Credit for unbuilt work  -2,800.00
  Cancellation fee            280.00
  New work                  5,000.00
  Discount carried over      -700.00
  Price after               9,780.00

Features
  pages    included
  shop     abandoned
  booking  included

Tasks                     Done     Built    Charge
  design        needed    100%  1,600.00  1,600.00
  content       needed      0%      0.00  1,200.00
  payments      reusable  100%  1,200.00  1,200.00
  catalog       wasted     50%  1,200.00  1,320.00
  checkout      canceled    0%      0.00    160.00
  calendar      needed      0%      0.00  3,010.00
  reservations  needed      0%      0.00  1,290.00

Payments
  Received       3,000.00
  Due at Beta    2,712.00
  Due at Launch  4,068.00
  Revised price  9,780.00

If the client stops now, they owe 1,830.00.
```

`--drop` and `--add` can be repeated, and together quote one change. The file is never written, so
add the change to its history once it's agreed. `--json` prints the same figures as JSON, and with no
file the command reads standard input. It exits with 1 if the project is refused, 2 for a wrong
option or a file that can't be read, and 3 if the output couldn't be written.

| In the file | What it holds |
|-|-|
| `tasks` | Each task's `name` and `list_price`, and any other tasks that it `needs` |
| `features` | Each feature's `name` and the tasks that it `needs`, including features that are only ordered later |
| `agreement` | The `features` of the bid, its `price`, its `milestones` and its `terms` |
| `agreement.milestones` | Each one's `name` and `amount`, and optionally the `feature` that it's for. They add up to the price |
| `agreement.terms` | `cancellation_fee_percent` and `discount_covers`, which are explained below |
| `history` | In order, any of `{"progress": {"catalog": 50}}` (the whole percentage done so far), `{"payment": 3000}`, `{"refund": 200}` and `{"change": {"drop": ["shop"], "add": ["booking"]}}` |

## How it prices

- The fixed price is shared among the bid's tasks in proportion to their list prices. A task keeps
  its price for as long as any feature needs it.
- When nothing needs a task, the client pays for the part that's built, and
  `cancellation_fee_percent` of the rest. Stopping is the same as dropping every feature.
- New work costs its list price, less the discount that `discount_covers` allows:
  - `bid_only`: none.
  - `swaps`: the discount on the unbuilt work that the same change cancels. If the new work has a
    lower list price than that work, it gets that much less of it.
  - `all_work`: the bid's rate.
- If a canceled task is needed again, its fee is waived and its built part isn't charged again. The
  rest is priced as new work, but never below what it cost before.
- Payments settle the earliest milestones first. After a change, what's owed is spread over the
  remaining milestones in proportion. What was paid above the price is due as a refund.

## The library

The library is the modules in src/ other than main.stet. It reaches no file, clock or network, and
[src/project.stet](src/project.stet) is the place to start. From a file beside it:

```stet
import ./ledger { Terms }
import ./plan { Feature, Plan, Task }
import ./project { Agreement, Change, Project }
import ./schedule { Milestone }
import ./statement { Statement }

fn main() {
  tasks = [
    Task { name: "payments", list_price: 1000 },
    Task { name: "checkout", list_price: 4000, needs: ["payments"] },
    Task { name: "calendar", list_price: 4000, needs: ["payments"] },
  ]
  features = [
    Feature { name: "shop", needs: ["checkout"] },
    Feature { name: "booking", needs: ["calendar"] },
  ]
  var project = Project(Plan(tasks, features), Agreement {
    features: ["shop"],
    price: 4000,
    milestones: [Milestone { name: "Launch", amount: 4000 }],
    terms: Terms { cancellation_fee_percent: 0, discount_covers: :swaps },
  })

  project.record_progress("payments", 100)
  project.record_progress("checkout", 25)
  project.record_payment(1000)
  _ = project.rescope(Change { drop: ["shop"], add: ["booking"] })

  statement = Statement(project)
  Console.print("{statement.revised_price}, or {statement.due_on_stopping} to stop")
}
```

That prints `5000.00, or 600.00 to stop`.

## What's proved, and what's tested

These are proved of every call to the library that returns:

- The price starts as the bid, and is always the sum of one charge for each task.
- A task is charged in full if a remaining feature needs it, directly or through other tasks.
  Otherwise it's charged only for what's built, plus the fee.
- No call lowers a task's progress or what its built work has earned. A change of scope alters
  neither, and doesn't reprice a task that stays.
- Payments received plus remaining milestones, less any refund, equal the revised price. There's
  never both a refund and a milestone due.
- A task that's new to the project costs no more than its list price. Under `bid_only` it gets no
  discount, and under `swaps` a change gives no more discount than the work that it cancels had.
- Dropping features never raises the price. In all, stopping costs at least what's built, and at
  most the revised price.
- A change, a report of progress, a payment or a refund that's refused changes nothing.

These are only tested: looking up tasks and features by name, so that a change drops and adds the
ones that it names; which requests are refused; the exact cents of each task's share, earnings and
discount, and of the amount due on stopping; how a balance is divided among milestones; the labels
such as reusable and abandoned; and reading the file and printing. Generated projects are compared
with a slow model, and a script runs one of 100,000 tasks and 200 changes.

Indexes and sums are checked at run time. A price, the total of the list prices and the total of the
payments can each be up to 10^15, which keeps sums exact, and more is refused.

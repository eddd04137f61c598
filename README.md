# rescope

rescope reprices a freelancer's fixed bid as features are swapped, dropped or abandoned. It finds which
groundwork is still needed, reusable or wasted, and returns the revised price, the new milestone
payments and the amount due if the client stops now. It's a library, with a small command that drives it.

## The command

In [examples/website.json](examples/website.json), a website that lists at 10,000 was bid at 8,000,
and is half built. The client wants to trade the shop for a booking page with the same list price. To
quote that change, run these from the project's top folder:

    stet build
    tmp/main examples/website.json --drop shop --add booking

```text
Swap shop for booking
  Price before              8,000.00
  Credit for unbuilt work  -2,800.00
  Cancellation fee            280.00
  New work                  5,000.00
  Discount carried over      -700.00
  Price after               9,780.00

Features
  pages    included
  shop     abandoned
  booking  included

Tasks                     Done     Built    Charge
  design        needed    100%  1,600.00  1,600.00
  content       needed      0%      0.00  1,200.00
  payments      reusable  100%  1,200.00  1,200.00
  catalog       wasted     50%  1,200.00  1,320.00
  checkout      canceled    0%      0.00    160.00
  calendar      needed      0%      0.00  3,010.00
  reservations  needed      0%      0.00  1,290.00

Payments
  Received       3,000.00
  Due at Beta    2,712.00
  Due at Launch  4,068.00
  Revised price  9,780.00

If the client stops now, they owe 1,830.00.
```

The labels say what became of each piece of work:

- A task that the project still needs is `needed`. It's `reusable` instead if all of the features that
  needed it when it was begun have gone.
- A task that nothing needs now is `wasted` if it was begun, and otherwise `canceled`.
- A feature that has gone is `abandoned` if it needs a wasted task, directly or not, whose percentage
  went up while the feature was in the project. Otherwise it's `dropped`.

### Options

`--drop` and `--add` can be repeated, and together quote one change. `--price AMOUNT` gives it an
agreed price, with or without those, so adding `--price 8000` above grants the even trade. `--json`
prints the same figures as JSON. A second `--price` is a wrong option, but a second `--json` changes
nothing. With no file, the command reads standard input.

It exits with 1 if the project is refused, 2 for a wrong option or a file that can't be read, and 3 if
the output couldn't be written.

### The project's file

The command never writes the file, so add a change to its history once it's agreed.

| In the file | What it holds |
|-|-|
| `tasks` | Each task's `name` and `list_price`, any other tasks that it `needs`, and optionally a `minimum_fee` for canceling it, up to its list price |
| `features` | Each feature's `name` and the tasks that it `needs`, including features that are only ordered later |
| `agreement` | The `features` of the bid, its `price`, its `milestones` and its `terms` |
| `agreement.milestones` | Each one's `name` and `amount`, and optionally the `feature` that it's for. They add up to the price |
| `agreement.terms` | `cancellation_fee_percent` and `discount_covers`, which are explained below |
| `history` | In order, any of `{"progress": {"catalog": 50}}` (the whole percentage done so far), `{"payment": 3000}`, `{"refund": 200}` and `{"change": {"drop": ["shop"], "add": ["booking"]}}` |
| A `change` | Any of `drop`, `add`, an agreed `price` for the whole project, and `milestones` in the agreement's form |

**Editing the plan reprices work that's already agreed.** The whole history is priced by the file's
present tasks, features and terms, and nothing can tell that they were edited. Record the swap above,
finish calendar and reservations, and then raise calendar's list price to 4,500, and the agreed 9,780.00
becomes 10,780.00. Editing a `minimum_fee`, any `needs` or the `terms` can reprice the past too.

So leave the terms, and every task and feature that's been ordered, alone, even after it's finished or
dropped. Order extra work as new tasks in a new feature, and `add` that feature in a change.

## How it prices

### Tasks, fees and the discount

- The fixed price is shared among the bid's tasks in proportion to their list prices. A task keeps
  its price for as long as any feature needs it, directly or through other tasks, unless a change has an
  agreed price.
- A report of progress earns its share of what the task had left to earn.
- When nothing needs a task, the client pays for the part that's built, and
  `cancellation_fee_percent` of the rest. Stopping is the same as dropping every feature.
- The fee is the task's `minimum_fee` if that's more. With a minimum of 400 on checkout, the swap above
  has a fee of 520.00. But a fee is never more than the task's unbuilt price, so that canceling can't
  cost more than finishing. A nearly finished task may pay less than its minimum, and a finished one
  pays no fee.
- New work costs its list price, less the discount that `discount_covers` allows:
  - `bid_only`: none.
  - `swaps`: the discount on the unbuilt work that the same change cancels. If the new work has a
    lower list price than that work, it gets that much less of it.
  - `all_work`: the bid's rate, or what `swaps` would allow if that's more.
- If a canceled task is needed again, its fee is waived and its built part isn't charged again. The
  rest is priced as new work, but never below what it cost before.

### Payments and milestones

- Payments settle the earliest milestones first. What was paid above the price is due as a refund.
- After a change, what's owed is spread over the remaining milestones in proportion. But if it's more
  than they add up to, each one that names a feature keeps its present amount, and the rest is spread
  over those that name none. If there are none, it's due at a last milestone, `Balance`.
- While no feature remains, all that's owed is due now, and the statement shows it as one milestone
  named `Closing`. If the client adds a feature later, the unpaid milestones return.
- If a change leaves nothing owed, the unpaid milestones are set aside at their amounts before it, and
  aren't shown. The next change that leaves money owed treats them as the remaining milestones.
- A milestone never returns once it's paid off, or rounded to 0 while money is owed, or its feature has
  gone.

### A change with an agreed price or its own milestones

- The change is quoted as usual. Its `price` can be from what's built in all up to that quote, and the
  difference is the concession. That comes off these, in proportion within each, and each is used up
  before the next:
  1. the unbuilt price of the tasks that the change orders;
  2. the fees still charged on all canceled tasks;
  3. the unbuilt price of the project's other tasks.
- Progress, credits, fees and stopping then go by the reduced prices.
- A concession can take a fee below its minimum. One on a task's unbuilt price leaves the minimum as it
  is, though the fee still can't be more than what's left of that price.
- New work and its discount go by *standard* prices, which are what the tasks would cost had no price
  ever been agreed. So a concession never carries over, and a canceled task that's ordered again loses
  the concession on its unbuilt part.
- The statement's `conceded` is what the project would cost at standard prices, less the revised price.
- A change's `milestones` replace all unpaid ones, including any that are set aside. A feature has to
  remain, they can only name features that do, and they have to add up to what's then owed, which is 0
  if a refund is due.

## The library

The library is the modules in src/ other than main.stet. It reaches no file, clock or network, and
[src/project.stet](src/project.stet) is the place to start. From a file beside it:

```stet
import ./ledger { Terms }
import ./plan { Feature, Plan, Task }
import ./project { Agreement, Change, Project }
import ./schedule { Milestone }
import ./statement { Statement }

fn main() {
  tasks = [
    Task { name: "payments", list_price: 1000 },
    Task { name: "checkout", list_price: 4000, needs: ["payments"] },
    Task { name: "calendar", list_price: 4000, needs: ["payments"] },
  ]
  features = [
    Feature { name: "shop", needs: ["checkout"] },
    Feature { name: "booking", needs: ["calendar"] },
  ]
  var project = Project(Plan(tasks, features), Agreement {
    features: ["shop"],
    price: 4000,
    milestones: [Milestone { name: "Launch", amount: 4000 }],
    terms: Terms { cancellation_fee_percent: 0, discount_covers: :swaps },
  })

  project.record_progress("payments", 100)
  project.record_progress("checkout", 25)
  project.record_payment(1000)
  _ = project.rescope(Change { drop: ["shop"], add: ["booking"] })

  statement = Statement(project)
  Console.print("{statement.revised_price}, or {statement.due_on_stopping} to stop")
}
```

That prints `5000.00, or 600.00 to stop`.

Bill from the statement's `milestones`, and not from the project's `schedule.unpaid`. That also holds
the milestones that are set aside, and those that `Closing` stands in for.

## What's proved, and what's tested

The rules under "How it prices", and those that [NOTES.md](NOTES.md) says must always hold, are proved
of every call to the library that returns, apart from the details that are listed below as only tested.
Where an amount is shared in proportion, the proof puts each share within a cent of its proportion.
These are proved too:

- A plan, a bid, a change, a report of progress, a payment or a refund is accepted exactly when it's
  valid. A change drops and adds just the features that it names, a report alters just its own task, and
  a payment or a refund alters no task.
- Each figure in a change's quote is the total for the tasks that it canceled or ordered. With the
  concession, they lead from the old price to the new one. A change that only adds features never
  lowers the price, except by a concession.
- A change gives all of the discount that's allowed, unless it brings back canceled work, and all of
  that work is already down to its old price.
- At standard prices, a task that's 40% done has earned at most 40% of its price, and at least 40% of
  what it cost when work began, less up to 40 cents of rounding. The same goes for any percentage.
- The statement lists each feature and task that was ever ordered, once, with each task's own figures.
  It says which of them are in the project, and which tasks are wasted. A feature is only `abandoned` if
  some wasted task's percentage went up while it was in the project.

These are only tested:

- Tests check which share gets a spare cent, how a change's discount is divided among the tasks that it
  orders, and how much less is given when canceled work can't take its share.
- They check that when a change lowers the milestones, those stay in order, and none is left out or
  repeated.
- They check that over a whole history, `conceded` is the difference from the same history with no
  prices. The proofs take one call at a time.
- They check whether a task is `needed` or `reusable`, that an abandoned feature needs the wasted task,
  and that every feature that should be `abandoned` is.
- They check the reason that's given for each refusal, and the names and amounts in its message.
- The proofs stop at the `Statement` and the `Repricing` that the library returns. So only tests cover
  reading the file, replaying its history, the options, and printing as text or JSON.

It isn't proved that a call never panics, since indexes and sums are checked at run time. The bid's
price, the total of the list prices and the total of the payments can each be up to 10^15, which keeps
sums exact, and more is refused.

`stet prove --thorough` checks the proofs, and `stet test --thorough --scripts` runs the tests. Those in
src/command/ compare the command's whole output with recorded statements. src/model.tests compares
generated projects with a slow model, on every figure and label. test/large.py runs a project of 100,000
tasks, with up to 100,000 milestones and 400 changes.

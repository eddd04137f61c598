# Notes

## Rules that must always hold

1. A task is charged once, however many features share it. It never has more than one fee at a time,
   however often it's been canceled.
2. A task is credited only when nothing remaining needs it, and is always credited then.
3. Completed work keeps what it earned. It's never refunded as though it were unstarted, charged at a
   new price or touched by a concession, so the price is never below what's built.
4. Payments received plus remaining milestones, less any refund, equal the revised price.
5. New work gets the discount only where the agreement allows, and a task that's new to the project
   never costs more than its list price.
6. Dropping a feature never raises the price. Stopping costs what dropping every feature is quoted at,
   which is never more than finishing or less than what's built. The amount due on stopping is that
   cost, less what's been paid and not refunded.
7. An agreed price is the revised price, to the cent. Its concession never grows: `conceded` is never
   negative, and only a change with a price can raise it.
8. Only a change's own milestones can raise what's due at a milestone that names a feature.
9. A change that leaves nothing owed loses no unpaid milestone, unless it drops that milestone's
   feature or gives its own milestones.
10. While no feature remains, nothing is shown as due at a later milestone.
11. A feature is never "abandoned" if no work was done while it was in the project.
12. A change, a report or a payment that's refused changes nothing.

## Other rules

README.md gives the main rules of pricing, and these are the rest.

### Amounts

- There's one currency, with two decimal places. A finer amount is refused, and never rounded.
- Fees, carried discounts and what each report of progress earns are rounded down to a cent. So many
  small reports can earn a few cents less than one large one, until the task is finished.
- When an amount is shared out, spare cents go to the shares that lost the most by rounding, and to
  the earlier of two that tie.

### The plan and the bid

- Names are compared exactly, and an unknown field in the file is refused.
- Tasks may need each other, and then come and go together.
- A minimum fee above its task's list price is refused, even if the task is never ordered.
- A bid above its list price is shared out like any other. New work doesn't pay that premium, but
  canceled work comes back with it.
- A bid whose tasks all have a list price of 0 is refused, since there's nothing to share it by.

### Progress and changes

- Progress can't go down, or be made on a task that nothing needs. It may be made before the tasks
  that it builds on are done.
- A change can't drop a feature that isn't in the project, or add one that is, even if it drops it too.
- A change may list a feature twice. Its title names each once, in the order first given, and the JSON
  echoes the change as given.
- A negative price on a change is malformed. Its only upper limit is the quote.

### Discounts, fees and concessions

- Each change is priced on its own. A drop and a later addition aren't a swap, so a feature that's taken
  back can cost more than it did in the bid. A swap for larger work, once it's swapped back, doesn't
  recover its whole discount.
- A change's discount is shared among the work that it orders, by list price. What would take a
  canceled task below its old price goes to the other canceled tasks that come back with it, down to
  their own old prices, and any more is unused. So undoing an even swap restores the price, apart from
  fees, but the same work can cost more in one change than in two.
- The limit on a fee is its own task's unbuilt price, even in a swap or beside other tasks' credits.
- A fee that a concession reduced stays reduced. If its task is ordered again, only the fee that's
  still charged is waived.
- `conceded` goes by the same minimum fees with and without agreed prices.

### Payments and milestones

- A payment may be more than what's owed. A refund can't be more than what's due.
- The agreement's milestones can only name features of the bid. A milestone of 0 is never shown, but it
  still has to name a feature of the project, if it names one.
- An empty list of milestones on a change counts as given, so it's accepted only if a feature remains
  and nothing is owed.
- A feature's milestone that one change lowered stays lowered when a later one leaves more owed.
- Milestones are set aside whether or not a feature remains. Payments, refunds and further changes that
  leave nothing owed don't alter their amounts.
- `Closing` names no feature, is printed as "Due now", and isn't there if nothing is owed. A payment
  reduces it, and also pays off the milestones that it stands in for, which changes still reprice. An
  agreed milestone that's named "Closing" is an ordinary one.

### Labels

- For "abandoned", any rise in a task's percentage counts, in any of the feature's times in the project.
  A repeated percentage doesn't.
- Whether work is "reusable" doesn't depend on the order of the changes.

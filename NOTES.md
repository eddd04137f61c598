# Notes

## Open questions about the spec

None.

## Rules that must always hold

1. A task is charged once, however many features share it.
2. A task is credited only when nothing remaining needs it, and is always credited then.
3. Completed work is never refunded as though it were unstarted, or charged at a new price.
4. Payments received plus remaining milestones, less any refund, equal the revised price.
5. New work gets the discount only where the agreement allows, and a task that's new to the project
   never costs more than its list price.
6. Dropping a feature never raises the price, and stopping never costs more than finishing.
7. A change, a report or a payment that's refused changes nothing.
8. While no feature remains, nothing is shown as due at a later milestone.
9. A feature is never "abandoned" if no work was done while it was in the project.
10. An agreed price is the revised price, to the cent.
11. A concession never grows: `conceded` is never negative, and only a change with a price can raise it.
12. No concession touches what built work has already earned, and neither the price nor the total cost
    of stopping is ever below that.
13. A task is never charged more than one fee at a time, however many features shared it and however
    often it's been canceled.
14. The amount due on stopping is what dropping every feature is quoted at, less what's been paid and
    not refunded.
15. Only a change's own milestones can raise what's due at a milestone that names a feature.
16. A change that leaves nothing owed loses no unpaid milestone, unless it drops that milestone's
    feature or gives its own milestones.

## Other rules

The owner has settled these:

- While the project has no feature, all that's owed is one milestone, "Closing", which names no
  feature and is printed as "Due now". A payment reduces it, and if nothing is owed it isn't there.
- The milestones that "Closing" stands in for are still repriced and paid off as usual, and are shown
  again once a feature is added. An agreed milestone that's named "Closing" is an ordinary one.
- A feature that has gone is "abandoned" if a task that it needs, directly or not, is wasted now, and
  that task's percentage went up while the feature was in the project. Otherwise it's "dropped". Any
  rise counts, in any of its times in the project, and a repeated percentage doesn't.
- Work is "reusable" if the project needs it, though all of the features that needed it when it was
  begun have gone. The order of the changes doesn't matter. Work that the developer could sell to
  another client earns this client no credit.
- A canceled task's fee is the terms' percentage of the part that wasn't built, or the task's minimum
  fee if that's more. It applies to swaps, drops and stopping alike, and each time that the task is
  canceled. There's no non-refundable deposit, and no minimum price.
- A fee never exceeds its own task's unbuilt price, whatever its minimum, so a finished task has none.
  The limit is on each task, even in a swap or beside other tasks' credits.
- A minimum fee above its task's list price is refused, even if the task is never ordered.
- A concession can take a fee below its minimum. One on a task's unbuilt price doesn't reduce the
  minimum, and `conceded` goes by the same minimums with and without agreed prices.
- The agreement allows the discount in one of three scopes: on the bid only, on work that's swapped
  in, or on all new work. Work that stays in the project never loses it.
- Each swap is priced on its own. So a swap for larger work, once it's swapped back, doesn't recover
  its whole discount.
- Canceled work never comes back below its old price, even where that keeps a premium or leaves a
  share of the discount unused. So the same work can cost more in one change than in two.
- A change may have an agreed price for the whole project, from what's built in all up to its quote.
  The quote less that price is the concession. It comes off the unbuilt price of the tasks that the
  change orders, then the fees still charged on all canceled tasks, then the unbuilt price of the
  other tasks. Each is used up before the next, and within each it's shared in proportion.
- A concession belongs to the work that it came off. Progress, credits, fees and stopping go by the
  reduced prices, and a reduced fee stays reduced. New work and its discount are always what they'd be
  had no price ever been agreed.
- So a canceled task that's ordered again loses the concession on its unbuilt part. Only the fee that's
  still charged is waived, and its built part keeps its charge.
- A feature that's dropped and later taken back can lose both its discount and its concession, so the
  same features can then cost more than the bid.
- A change may have milestones, which replace all unpaid ones. It's refused if they name a feature that
  isn't in the project after it, if no feature remains, or if they don't add up to what's then owed.
- After any other change, what's owed is spread over the remaining milestones in proportion, if it's no
  more than they add up to. Otherwise each one that names a feature keeps its present amount, even if an
  earlier change lowered it. The rest is spread over those that name none, or is due at a last
  milestone, "Balance", if there are none.
- When a change leaves nothing owed, the unpaid milestones are set aside at their amounts before it,
  whether or not a feature remains, and aren't shown. Payments, refunds and further changes that leave
  nothing owed don't alter those amounts. The next change that leaves money owed treats them as the
  remaining milestones. A change's own milestones, even an empty list, replace them all.
- A milestone that's paid off never returns. Nor does one that's rounded to 0 while money is owed, or
  one whose feature has gone, even if it was set aside.

These fill in the details:

- There's one currency, with two decimal places. A finer amount is refused, and never rounded.
- Fees, carried discounts and what each report of progress earns are rounded down to a cent. So many
  small reports can earn a few cents less than one large one, until the task is finished.
- When an amount is shared out, spare cents go to the shares that lost the most by rounding, and to
  the earlier of two that tie.
- A bid above its list price is shared out in the same way. New work doesn't pay that premium.
- A bid whose tasks all have a list price of 0 is refused, since there's nothing to share it by.
- A drop and a later, separate addition aren't a swap, so under `swaps` no discount carries over.
- A change's discount is shared among the work that it orders, by list price. What would take a
  canceled task below its old price goes to the other canceled tasks that come back with it, down to
  their own old prices. So undoing an even swap restores the price, apart from fees.
- Under `all_work`, a swap never gets less discount than it would under `swaps`.
- A change can't drop a feature that isn't in the project, or add one that is, even if it drops it too.
- A change may list a feature twice. Its title names each once, in the order first given, and the JSON
  echoes the change as given.
- Progress can't go down, or be made on a task that nothing needs. It may be made before the tasks
  that it builds on are done.
- Tasks may need each other, and then come and go together.
- A milestone that names a feature goes when that feature does, and the agreement's can only name
  one from the bid.
- An empty list of milestones on a change counts as given, so it's accepted only if a feature remains
  and nothing is owed. A milestone of 0 still has to name a feature of the project, if it names one.
- A negative price on a change is malformed. Its only upper limit is the quote.
- A payment may be more than what's owed. A refund can't be more than what's due.
- Names are compared exactly, and an unknown field in the file is refused.

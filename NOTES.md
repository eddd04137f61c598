# Notes

## Open questions about the spec

- **What makes groundwork "reusable"?** Here it's work that the project needs, though all of the
  features that needed it when it was begun have gone. The order of the changes doesn't matter. Work
  that the developer could sell to another client earns this client no credit.
- **What are the "terms for canceled work"?** Here they're one percentage, charged on the part of a
  canceled task that wasn't built. It applies to swaps, drops and stopping alike. There's no
  non-refundable deposit, and no minimum price.
- **Where may the agreement allow the discount?** Here it chooses one of three: on the bid only, on
  work that's swapped in, or on all new work. Work that stays in the project never loses it.
- **How does "abandoned" differ from "dropped"?** Here both are asked for in the same way, and a
  feature counts as abandoned if work that was built for it is wasted. That's any task that it
  needed, whenever it was built. So a feature that's dropped before any work turns to abandoned if
  groundwork that it shared is later built and wasted. So does one that's swapped in and dropped
  with no work, if it would have reused some. No amount depends on the label.
- **Should a swap for larger work, once undone, get its whole discount back?** Here it doesn't, since
  the discount was spread over the larger work. In the example, swapping the shop for booking and
  straight back costs 210 more than the bid, on top of booking's fee of 430.
- **Should canceled work come back at no less than its old price?** Here it does, so that dropping
  and reordering can't cut a price. But a task that was once added at list price and dropped gets no
  discount in a later swap, and its share isn't passed to new tasks. And a task that was bid above
  its list price comes back with that premium.
- **When is the money due once every feature has been dropped?** Here it stays spread over the unpaid
  milestones that name no feature, such as "Launch", though they'll never be reached.

## Rules that must always hold

1. A task is charged once, however many features share it.
2. A task is credited only when nothing remaining needs it, and is always credited then.
3. Completed work is never refunded as though it were unstarted, or charged at a new price.
4. Payments received plus remaining milestones, less any refund, equal the revised price.
5. New work gets the discount only where the agreement allows, and a task that's new to the project
   never costs more than its list price.
6. Dropping a feature never raises the price, and stopping never costs more than finishing.
7. A change, a report or a payment that's refused changes nothing.

## Other rules

- There's one currency, with two decimal places. A finer amount is refused, and never rounded.
- Fees, carried discounts and what each report of progress earns are rounded down to a cent. So many
  small reports can earn a few cents less than one large one, until the task is finished.
- When an amount is shared out, spare cents go to the shares that lost the most by rounding, and to
  the earlier of two that tie.
- A bid above its list price is shared out in the same way. New work doesn't pay that premium.
- A bid whose tasks all have a list price of 0 is refused, since there's nothing to share it by.
- A drop and a later, separate addition aren't a swap, so under `swaps` no discount carries over.
- A change's discount is shared among the work that it orders, by list price. What would take a
  canceled task below its old price goes to the other canceled tasks that come back with it, down to
  their own old prices. So undoing an even swap restores the price, apart from fees.
- Under `all_work`, a swap never gets less discount than it would under `swaps`.
- A change can't drop a feature that isn't in the project, or add one that is, even if it drops it too.
- Progress can't go down, or be made on a task that nothing needs. It may be made before the tasks
  that it builds on are done.
- Tasks may need each other, and then come and go together.
- A milestone that names a feature goes when that feature does, and can only name one from the bid.
  A milestone that falls to 0 goes too. If money is owed and none remains, it's due at "Balance".
- A payment may be more than what's owed. A refund can't be more than what's due.
- Names are compared exactly, and an unknown field in the file is refused.

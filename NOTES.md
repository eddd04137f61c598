# Notes

## Open questions about the spec

- **What makes groundwork "reusable"?** Here it's built work whose features were dropped, and which
  a feature that was added needs. Work that the developer could sell to another client earns this
  client no credit.
- **What are the "terms for canceled work"?** Here they're one percentage, charged on the part of a
  canceled task that wasn't built. It applies to swaps, drops and stopping alike. There's no
  non-refundable deposit, and no minimum price.
- **Where may the agreement allow the discount?** Here it chooses one of three: on the bid only, on
  work that's swapped in, or on all new work. Work that stays in the project never loses it.
- **How does "abandoned" differ from "dropped"?** Here both are asked for in the same way, and a
  feature counts as abandoned if work that was built for it is wasted.

## Rules that must always hold

1. A task is charged once, however many features share it.
2. A task is credited only when nothing remaining needs it, and is always credited then.
3. Completed work is never refunded as though it were unstarted, or charged at a new price.
4. Payments received plus remaining milestones, less any refund, equal the revised price.
5. New work gets the discount only where the agreement allows, and never costs more than its list
   price.
6. Dropping a feature never raises the price, and stopping never costs more than finishing.
7. A change, a report or a payment that's refused changes nothing.

# Reviews

## 2027-01-09, at f64b3e1

**No bug found.** What I tried, on the built command:

- About 15,800 random projects against a separate model that I wrote for this review, after reading the
  code. They had cycles, free tasks, bids above list price, minimum fees, agreed prices, milestones,
  refunds, and amounts from a cent to 10^15. Every figure and label in the JSON matched, the printed
  payments added up, and `conceded` was the difference from the same history with no prices.
- The 24 given cases, the README's library example, and a cent to each side of the limits on an agreed
  price, a minimum fee and a refund.
- Odd input: repeated and misspelled keys, two events in one, nulls, exponents, fractions of a cent, a
  file that's empty, cut short, doubled, nested or linked, the program's own output, wrong options, and
  names with control or wide characters. Each was read correctly or refused.
- Large input: 100,000 features in one swap, a cycle of 100,000 tasks, 5,000 changes, 500,000
  dependencies, and 20,000 payments on 5,000 milestones. Each took under a second.

### For the owner to decide

These all follow NOTES.md, so I don't count them as bugs, but each could hurt a user. Unless it says
otherwise, each starts from examples/website.json.

1. **A minimum fee can be cut, even to nothing, with no warning.** This is the open question in NOTES.md.
   - Give reservations a minimum of 400, add the change `{"add": ["booking"], "price": 8000}`, and run
     with `--drop booking`. The fee is 0.00. The ticket says that a concession on a task's unbuilt price
     doesn't reduce the minimum, which would make it 400.00, though this drop would then raise the price.
   - Give checkout a minimum of 400, report it 90% done, and run with `--drop shop`. Its fee is 160.00,
     and the price is 6,920.00. The whole minimum would give 7,160.00, which is still below the 8,000.00
     before, so rule 6 doesn't force this cut.
   - A minimum of 2,000 on checkout is accepted, but the bid prices that task at 1,600.00, and that's all
     that `--drop shop` charges for it.
2. **Unpaid milestones are lost for good if a change leaves nothing owed.** Make the history
   `[{"payment": 3000}, {"change": {"drop": ["shop", "pages"]}}]`, and run with `--add shop --add pages`.
   Beta and Launch were never paid, but all 7,000.00 is due at "Balance". NOTES.md says that a milestone
   that falls to 0 goes, while README.md says just that "the unpaid milestones return".
3. **New work can fall due at another feature's milestone.** Make the milestones Deposit 3,000, "Pages
   live" 500 for pages, and "Shop live" 4,500 for shop. After `--drop shop --add booking`, 6,780.00 is
   due at "Pages live", so booking is paid in full whether or not it's begun by then. A change's own
   `milestones` avoid this.
4. **The same work can cost more in one change than in two.** Take features a, b and c, each with one
   task that lists at 1,000, and a bid of 800 for a, under `swaps` with no fee. Add b, and then drop it.
   Swapping a for b and c now gives a price of 1,900.00, since b can't use its half of the discount.
   Swapping a for c, and then adding b, gives 1,800.00.

## 2027-01-09, second review, at a94a235

**No bug found.** The first review's model followed the code, so I used none. What I tried:

- 6,000 random histories, of 78,000 events, comparing the command with itself:
  - A quote gave the same statement as recording it, and the JSON's changes replayed to the same output.
  - A task or feature that's never ordered altered nothing. Nor did repeated or reordered `needs`, a
    repeated report, a payment split in two, or an empty change.
  - Reversing the plan altered no label, and moved the price by cents at most.
  - Every amount in the text matched the JSON.
- Harm, on the same histories. Beyond rounding, no series of swaps multiplied the discount, or took a
  task of a discounted bid above its list price. Progress never made stopping cheaper, and a drop with
  no agreed price never altered what stopping costs.
- Changing an earlier entry: a report, a list price, a minimum fee and a feature's `needs`. See 5 below.
- The library, from tests that I didn't commit: quoting on a copy, making a change twice, and carrying
  on after the largest possible price and milestones were refused.
- Numbers that could wrap or be rounded, such as 2^64 + 3,000 and 400 digits. Also `7,000`, `7000,50`
  and other ways to write `--price`, keys repeated by an escape, a byte order mark, UTF-16, Latin-1,
  and names that could forge a row. Each was read correctly, refused or made harmless. Of two
  `--price` options, the last counts.
- A slow pipe, closed input and output, and a full disk. Each had the right exit code.
- Large histories: 5,000 features each begun and dropped, 5,000 agreed prices on 5,000 tasks, 495,000
  reports, and 1,000 drops among 500,000 dependencies. The slowest took 3 seconds.

### For the owner to decide

The four cases above are still open. These two aren't bugs either, but could hurt a user. Each starts
from examples/website.json.

5. **Editing the plan reprices what's already agreed, with no warning.** The whole history is replayed
   with the file's present tasks and features. README.md and NOTES.md don't warn of this.
   - Record `{"change": {"drop": ["shop"], "add": ["booking"]}}`, which is 9,780.00. Later give checkout
     a minimum of 400, as you might when adding minimums to a running project. The old swap becomes
     10,020.00. Recording it with `"price": 9780` keeps the price, but shows a concession of 240.00
     that nobody made, and stopping costs 2,046.00 and not 1,830.00.
   - Record that swap, and report calendar and reservations 100% done. Then raise calendar's list price
     to 4,500. Both finished tasks cost more, and the price becomes 10,780.00.
   - Add a task, hosting, that lists at 1,000, to the `needs` of pages. It counts as part of the bid, so
     the finished design falls from 1,600.00 to 1,454.55, and stopping from 1,400.00 to 1,072.72. To be
     charged as new work, it has to be a new feature.
6. **Dropping a feature and taking it back can cost more than the bid, even after a concession.** This
   follows the settled rules. Record `{"change": {"price": 7000}}` and `{"change": {"drop": ["shop"]}}`,
   and run with `--add shop`. The same features, with no work done between, now cost 8,400.00. Shop has
   lost both its discount and its concession, and the statement shows that only as "New work". An
   agreed price on the last change avoids it.

## 2027-01-09, the owner's decisions

None of the six cases above is still open. Cases 1, 4 and 6 stay as built, and 2 and 3 are fixed.
NOTES.md has their rules. For case 5 the answers stay, and README.md warns of it.

// How a concession is shared among a project's tasks.
import ./money { Money, is_fair_share, split }

// What a concession comes off. Each is used up before the next.
pub type Tier =
  | ordered_work  // The unbuilt price of the tasks that the change orders.
  | fees          // The fees that are still charged on canceled tasks.
  | other_work    // The unbuilt price of the project's other tasks.

// The most that can come off one task's charge.
pub data Reducible { tier: Tier, amount: Money } where amount >= 0

spec fn tier_total(tier: Tier, tasks: [Reducible]) -> Money {
  tasks.sum(task => if task.tier == tier { task.amount } else { Money(0) })
}

// Whether a task gave up its proportion of what the earlier tiers left for its own, to within a
// cent. So it gave up nothing unless they're used up, and everything if a later tier gave anything.
pub spec fn is_fair_cut(
  cut: Money,
  task: Reducible,
  concession: Money,
  tasks: [Reducible],
) -> Bool {
  opaque
  earlier = match task.tier {
    :ordered_work => Money(0)
    :fees => tier_total(:ordered_work, tasks)
    :other_work => tier_total(:ordered_work, tasks) + tier_total(:fees, tasks)
  }

  whole = tier_total(task.tier, tasks)
  0 <= cut <= task.amount
    and if whole > 0 {
      is_fair_share(cut, min(max(concession - earlier, 0), whole), task.amount, whole)
    }
}

// Returns each task's share of the concession.
pub fn concession_shares(concession: Money, tasks: [Reducible]) -> List<Money> {
  proved require 0 <= concession <= tasks.sum(task => task.amount)
  claim result.size == tasks.size and result.sum() == concession
  claim every i, share in result { is_fair_cut(share, tasks[i], concession, tasks) }

  first = shares_in(:ordered_work, concession, tasks)
  second = shares_in(:fees, concession - first.sum(), tasks)
  third = shares_in(:other_work, concession - first.sum() - second.sum(), tasks)
  shares = List.filled_by(tasks.size, i => first[i] + second[i] + third[i])
  proof tiers_add_up(tasks)
  proof sums_add_up(first, second, third, shares)
  shares
}

proof fn tiers_add_up(tasks: [Reducible]) {
  claim tasks.sum(task => task.amount)
    == tier_total(:ordered_work, tasks) + tier_total(:fees, tasks) + tier_total(:other_work, tasks)

  if tasks.size > 0 { tiers_add_up(tasks[..tasks.size - 1]) }
}

proof fn sums_add_up(a: [Money], b: [Money], c: [Money], sums: [Money]) {
  require a.size == sums.size, b.size == sums.size, c.size == sums.size
  require every i, sum in sums { sum == a[i] + b[i] + c[i] }
  claim sums.sum() == a.sum() + b.sum() + c.sum()

  last = sums.size - 1
  if last >= 0 { sums_add_up(a[..last], b[..last], c[..last], sums[..last]) }
}

// Shares out as much of what's left of a concession as one tier can take.
fn shares_in(tier: Tier, left: Money, tasks: [Reducible]) -> List<Money> {
  proved require left >= 0
  spec whole = tier_total(tier, tasks)

  claim result.size == tasks.size and result.sum() == min(left, whole)
  claim every i, share in result {
    0 <= share <= tasks[i].amount
      and if tasks[i].tier == tier and whole > 0 {
        is_fair_share(share, min(left, whole), tasks[i].amount, whole)
      } else {
        share == 0
      }
  }

  weights = tasks.map(task => if task.tier == tier { task.amount } else { 0 })
  split(min(left, weights.sum()), weights)
}

test "each tier is used up before the next, and a spare cent goes to the earlier of a tie" {
  tasks = [
    Reducible { tier: :other_work, amount: 100 },
    Reducible { tier: :fees, amount: 10 },
    Reducible { tier: :ordered_work, amount: 300 },
    Reducible { tier: :fees, amount: 10 },
    Reducible { tier: :ordered_work, amount: 100 },
  ]
  expect concession_shares(0, tasks) == [0, 0, 0, 0, 0]
  expect concession_shares(100, tasks) == [0, 0, 75, 0, 25]
  expect concession_shares(400.01, tasks) == [0, 0.01, 300, 0, 100]
  expect concession_shares(421, tasks) == [1, 10, 300, 10, 100]
  expect concession_shares(520, tasks) == [100, 10, 300, 10, 100]
}

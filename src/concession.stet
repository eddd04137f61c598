// How a concession is shared among a project's tasks.
import ./money { Money, split }

// What a concession comes off. Each is used up before the next.
pub type Tier =
  | ordered_work  // The unbuilt price of the tasks that the change orders.
  | fees          // The fees that are still charged on canceled tasks.
  | other_work    // The unbuilt price of the project's other tasks.

// The most that can come off one task's charge.
pub data Reducible { tier: Tier, amount: Money } where amount >= 0

// Returns each task's share of the concession.
pub fn concession_shares(concession: Money, tasks: [Reducible]) -> List<Money> {
  proved require 0 <= concession <= tasks.sum(task => task.amount)
  claim result.size == tasks.size and result.sum() == concession
  claim every i, share in result { 0 <= share <= tasks[i].amount }

  first = shares_in(:ordered_work, concession, tasks)
  second = shares_in(:fees, concession - first.sum(), tasks)
  third = shares_in(:other_work, concession - first.sum() - second.sum(), tasks)
  List.filled_by(tasks.size, i => first[i] + second[i] + third[i])
}

// Shares out as much of what's left of a concession as one tier can take.
fn shares_in(tier: Tier, left: Money, tasks: [Reducible]) -> List<Money> {
  proved require left >= 0

  weights = tasks.map(task => if task.tier == tier { task.amount } else { 0 })
  split(min(left, weights.sum()), weights)
}

test "each tier is used up before the next, and a spare cent goes to the earlier of a tie" {
  tasks = [
    Reducible { tier: :other_work, amount: 100 },
    Reducible { tier: :fees, amount: 10 },
    Reducible { tier: :ordered_work, amount: 300 },
    Reducible { tier: :fees, amount: 10 },
    Reducible { tier: :ordered_work, amount: 100 },
  ]
  expect concession_shares(0, tasks) == [0, 0, 0, 0, 0]
  expect concession_shares(100, tasks) == [0, 0, 75, 0, 25]
  expect concession_shares(400.01, tasks) == [0, 0.01, 300, 0, 100]
  expect concession_shares(421, tasks) == [1, 10, 300, 10, 100]
  expect concession_shares(520, tasks) == [100, 10, 300, 10, 100]
}

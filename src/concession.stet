// How a concession is shared among a project's tasks.
import ./line { Effect, Line, is_cut }
import ./money { Money, Percent, is_fair_share, split }

part proofs/concession

// What a concession comes off. Each is used up before the next.
pub type Tier =
  | ordered_work  // The unbuilt price of the tasks that the change orders.
  | fees          // The fees that are still charged on canceled tasks.
  | other_work    // The unbuilt price of the project's other tasks.

// The most that can come off one task's charge.
pub data Reducible { tier: Tier, amount: Money } where amount >= 0

// Whether a change took this concession off its tasks, in the agreed order and proportions.
pub spec fn is_fair_concession(
  before: [Line],
  after: [Line],
  concession: Money,
  fee_percent: Percent,
) -> Bool {
  are_fairly_cut(after, reducibles_in(before, after, fee_percent), concession, fee_percent)
}

// What a concession could take off a task in a change: its unbuilt price or its fee, as quoted.
spec fn reducible(before: Line, after: Line, fee_percent: Percent) -> Reducible {
  match before.effect_of(after.is_in_scope()) {
    :orders => Reducible { tier: :ordered_work, amount: after.standard_unbuilt }
    :cancels | :leaves_out => Reducible {
      tier: :fees,
      amount: before.cancellation_fee(fee_percent),
    }
    :keeps => Reducible { tier: :other_work, amount: before.unbuilt }
  }
}

// Whether the lines now charge what was quoted for these tasks, less their cuts of the concession.
spec fn are_fairly_cut(
  lines: [Line],
  tasks: [Reducible],
  concession: Money,
  fee_percent: Percent,
) -> Bool {
  lines.size == tasks.size and every i, task in tasks {
    is_fair_cut(task.amount - lines[i].unearned(fee_percent), task, concession, tasks)
  }
}

pub spec fn reducibles_in(before: [Line], after: [Line], fee_percent: Percent) -> [Reducible] {
  range_list(0, min(before.size, after.size)).map(i => reducible(before[i], after[i], fee_percent))
}

spec fn tier_total(tier: Tier, tasks: [Reducible]) -> Money {
  tasks.sum(task => if task.tier == tier { task.amount } else { Money(0) })
}

// Whether a task gave up its proportion of what the earlier tiers left for its own, to within a
// cent. So it gave up nothing unless they're used up, and everything if a later tier gave anything.
spec fn is_fair_cut(cut: Money, task: Reducible, concession: Money, tasks: [Reducible]) -> Bool {
  opaque
  earlier = match task.tier {
    :ordered_work => Money(0)
    :fees => tier_total(:ordered_work, tasks)
    :other_work => tier_total(:ordered_work, tasks) + tier_total(:fees, tasks)
  }

  whole = tier_total(task.tier, tasks)
  0 <= cut <= task.amount
    and if whole > 0 {
      is_fair_share(cut, min(max(concession - earlier, 0), whole), task.amount, whole)
    }
}

table tier_of(effect: Effect) -> Tier {
  :orders                 => :ordered_work
  :cancels or :leaves_out => :fees
  :keeps                  => :other_work
}

// Each task's tier in a change to this scope, which hasn't been made yet.
pub fn tiers_of(lines: [Line], new_scope: [Bool]) -> List<Tier> {
  require new_scope.size == lines.size

  List.filled_by(lines.size, i => tier_of(lines[i].effect_of(new_scope[i])))
}

// What a concession can take off each task, once the change has been made at its quote.
pub fn reducibles(lines: [Line], tiers: [Tier], fee_percent: Percent) -> List<Reducible> {
  require tiers.size == lines.size

  List.filled_by(lines.size, i => Reducible {
    tier: tiers[i],
    amount: lines[i].unearned(fee_percent),
  })
}

// Takes each task's share of a concession off its charge.
pub fn concede(edit lines: [Line], concession: Money, tasks: [Reducible], fee_percent: Percent) {
  proved require tasks.size == lines.size
  proved require every i, task in tasks { task.amount == lines[i].unearned(fee_percent) }
  proved require 0 <= concession <= lines.sum(line => line.unearned(fee_percent))
  claim are_fairly_cut(lines, tasks, concession, fee_percent)
  claim lines.sum(line => line.charge(fee_percent))
    == (old lines).sum(line => line.charge(fee_percent)) - concession
  claim lines.sum(line => line.conceded(fee_percent))
    == (old lines).sum(line => line.conceded(fee_percent)) + concession
  claim every i, line in lines {
    cut = tasks[i].amount - line.unearned(fee_percent)
    cut >= 0 and is_cut((old lines)[i], line, cut, fee_percent)
  }

  cuts = concession_shares(concession, tasks)
  for i, cut in cuts {
    invariant every j in 0..i { is_cut((old lines)[j], lines[j], cuts[j], fee_percent) }
    invariant every j in i..lines.size { identical(lines[j], (old lines)[j]) }

    lines[i].concede(cut, fee_percent)
  }
}

// Returns each task's share of the concession.
fn concession_shares(concession: Money, tasks: [Reducible]) -> List<Money> {
  proved require 0 <= concession <= tasks.sum(task => task.amount)
  claim result.size == tasks.size and result.sum() == concession
  claim every i, share in result { is_fair_cut(share, tasks[i], concession, tasks) }

  first = shares_in(:ordered_work, concession, tasks)
  second = shares_in(:fees, concession - first.sum(), tasks)
  third = shares_in(:other_work, concession - first.sum() - second.sum(), tasks)
  shares = List.filled_by(tasks.size, i => first[i] + second[i] + third[i])
  proof tiers_add_up(tasks)
  proof sums_add_up(first, second, third, shares)
  shares
}

// Shares out as much of what's left of a concession as one tier can take.
fn shares_in(tier: Tier, left: Money, tasks: [Reducible]) -> List<Money> {
  proved require left >= 0
  spec whole = tier_total(tier, tasks)

  claim result.size == tasks.size and result.sum() == min(left, whole)
  claim every i, share in result {
    0 <= share <= tasks[i].amount
      and if tasks[i].tier == tier and whole > 0 {
        is_fair_share(share, min(left, whole), tasks[i].amount, whole)
      } else {
        share == 0
      }
  }

  weights = tasks.map(task => if task.tier == tier { task.amount } else { 0 })
  split(min(left, weights.sum()), weights)
}

test "each tier is used up before the next, and a spare cent goes to the earlier of a tie" {
  tasks = [
    Reducible { tier: :other_work, amount: 100 },
    Reducible { tier: :fees, amount: 10 },
    Reducible { tier: :ordered_work, amount: 300 },
    Reducible { tier: :fees, amount: 10 },
    Reducible { tier: :ordered_work, amount: 100 },
  ]
  expect concession_shares(0, tasks) == [0, 0, 0, 0, 0]
  expect concession_shares(100, tasks) == [0, 0, 75, 0, 25]
  expect concession_shares(400.01, tasks) == [0, 0.01, 300, 0, 100]
  expect concession_shares(421, tasks) == [1, 10, 300, 10, 100]
  expect concession_shares(520, tasks) == [100, 10, 300, 10, 100]
}

// Lemmas for `concession_shares`, which show that the three tiers' shares add up.
part of concession

proof fn tiers_add_up(tasks: [Reducible]) {
  claim tasks.sum(task => task.amount)
    == tier_total(:ordered_work, tasks) + tier_total(:fees, tasks) + tier_total(:other_work, tasks)

  if tasks.size > 0 { tiers_add_up(tasks[..tasks.size - 1]) }
}

proof fn sums_add_up(a: [Money], b: [Money], c: [Money], sums: [Money]) {
  require a.size == sums.size, b.size == sums.size, c.size == sums.size
  require every i, sum in sums { sum == a[i] + b[i] + c[i] }
  claim sums.sum() == a.sum() + b.sum() + c.sum()

  last = sums.size - 1
  if last >= 0 { sums_add_up(a[..last], b[..last], c[..last], sums[..last]) }
}

// What has been paid, and the milestones at which the rest falls due.
import ./money { Amount, Money, NonNegativeMoney, is_fair_share, max_amount, split }

// A payment that's still to come. If it names a feature, it goes when that feature is dropped.
pub data Milestone { name: Text, amount: NonNegativeMoney, feature: Text? = none }

pub type ScheduleError =
  | wrong_total(Money)
  | not_what_is_owed(Money)
  | too_much_paid
  | refund_not_due(Money)

pub ScheduleError is Shown {
  fn text(self) -> Text {
    match self {
      :wrong_total(price) => "the milestones don't add up to the price of {price}"
      :not_what_is_owed(owed) => "the milestones don't add up to the {owed} that's owed"
      :too_much_paid => "the payments add up to more than {max_amount}"
      :refund_not_due(due) => "the refund is more than the {due} that's due"
    }
  }
}

pub type Schedule {
  pub readonly price: NonNegativeMoney,
  pub readonly paid: Amount = 0,
  pub readonly refunded: NonNegativeMoney = 0,

  // While money is owed, these are due and add up to it. While nothing is, they're set aside, at
  // the amounts that they had before the change that left nothing owed.
  pub readonly unpaid: List<Milestone>,
}
  claim @refunded <= @paid
  claim if @price > @paid - @refunded { total(@unpaid) == @price - (@paid - @refunded) }
  claim every milestone in @unpaid { milestone.amount > 0 }

pub spec fn total(milestones: [Milestone]) -> Money {
  milestones.sum(milestone => Money(milestone.amount))
}

spec fn is_same_milestone(a: Milestone, b: Milestone) -> Bool {
  a.name == b.name and a.feature == b.feature
}

// Whether the last of the milestones remain, and only the first of those has been partly paid.
pub spec fn is_paid_in_order(before: [Milestone], after: [Milestone]) -> Bool {
  after.size <= before.size and every i, milestone in after {
    was = before[before.size - after.size + i]
    is_same_milestone(milestone, was)
      and if i == 0 { milestone.amount <= was.amount } else { milestone.amount == was.amount }
  }
}

// Whether the unpaid milestones are what they should be after a change that leaves this much owed.
// If that's nothing, none is lost or altered, since they're only set aside.
pub spec fn is_fair_repricing(before: [Milestone], after: [Milestone], owed: Money) -> Bool {
  if owed == 0 {
    after == before
  } else if owed <= total(before) {
    is_fair_lowering(before, after)
  } else {
    is_fair_raising(before, after)
  }
}

// Whether each milestone is an old one, with its proportion of the new total to within a cent.
spec fn is_fair_lowering(before: [Milestone], after: [Milestone]) -> Bool {
  every milestone in after { is_share_of(before, total(after), milestone) }
}

spec fn is_share_of(before: [Milestone], owed: Money, milestone: Milestone) -> Bool {
  any was in before {
    is_same_milestone(milestone, was)
      and is_fair_share(milestone.amount, owed, was.amount, total(before))
  }
}

// Whether the milestones that name a feature keep their amounts, and each of the others has its
// proportion of the rest to within a cent. If there are no others, the rest is a last "Balance".
spec fn is_fair_raising(before: [Milestone], after: [Milestone]) -> Bool {
  others = before.sum(was => if was.feature is none { Money(was.amount) } else { 0 })
  rest = total(after) - (total(before) - others)
  after.size == before.size + (if others == 0 { 1 } else { 0 }) and every i, milestone in after {
    if i == before.size {
      milestone.name == "Balance" and milestone.feature is none
    } else if milestone.feature is none {
      is_same_milestone(milestone, before[i])
        and is_fair_share(milestone.amount, rest, before[i].amount, others)
    } else {
      milestone == before[i]
    }
  }
}

// Whether each milestone that names a feature was there before, for at least as much.
pub spec fn raises_no_feature_milestone(before: [Milestone], after: [Milestone]) -> Bool {
  every milestone in after {
    if milestone.feature is not none {
      any was in before {
        is_same_milestone(milestone, was) and milestone.amount <= was.amount
      }
    }
  }
}

// The milestones that aren't for any of these features.
pub spec fn not_for(features: Set<Text>, milestones: [Milestone]) -> [Milestone] {
  milestones.filter(milestone => if milestone.feature is some(name) {
    not features.has(name)
  } else {
    true
  })
}

pub fn Schedule.new(price: Amount, take milestones: List<Milestone>) -> Schedule {
  claim succeeds == (total(old milestones) == price)
  claim if succeeds { result.price == price and result.paid == 0 }
  claim if succeeds {
    result.unpaid == (old milestones).filter(milestone => milestone.amount > 0)
  }

  if not add_up_to(price, milestones) { fail ScheduleError.wrong_total(price) }
  milestones.retain(milestone => milestone.amount > 0)
  Schedule { price, unpaid: milestones }
}

// This counts down, since the milestones come from outside and their sum could overflow.
fn add_up_to(amount: NonNegativeMoney, milestones: [Milestone]) -> Bool {
  claim result == (total(milestones) == amount)

  var left: Money = amount
  for milestone in milestones {
    if milestone.amount > left { return false }
    left -= milestone.amount
  }

  left == 0
}

// What the client would have to pay to settle at this price. It's negative if they've paid more.
pub fn Schedule.balance_at(self, price: Money) -> Money { price - (@paid - @refunded) }

// What would be left to pay at this price, which is 0 if a refund would be due.
pub fn Schedule.owed_at(self, price: Money) -> NonNegativeMoney {
  claim result == max(price - (@paid - @refunded), 0)

  max(@balance_at(price), 0)
}

pub fn Schedule.owed(self) -> NonNegativeMoney { @owed_at(@price) }

// The milestones at which what's owed falls due.
pub fn Schedule.due(self) -> [Milestone] {
  claim total(result) == @owed()

  if @owed() > 0 { @unpaid } else { [] }
}

// The milestones that return when a change leaves money owed again.
pub fn Schedule.set_aside(self) -> [Milestone] {
  claim @due() + result == @unpaid

  if @owed() > 0 { [] } else { @unpaid }
}

// What the developer has to give back, even if the project is finished as it now stands.
pub fn Schedule.refund_due(self) -> Money {
  claim @paid + total(@due()) - @refunded - result == @price
  claim 0 <= result <= @paid - @refunded
  claim result == 0 or total(@due()) == 0

  max(-@balance_at(@price), 0)
}

// A payment settles the earliest milestones first. Whatever is left over is due back as a refund.
pub fn Schedule.pay(edit self, amount: Amount) {
  claim fails == (old @paid + amount > max_amount)
  claim is_paid_in_order((old self).due(), @due())
  claim if fails { identical(self, old self) } else { @paid == old @paid + amount }
  claim @price == old @price and @refunded == old @refunded
  claim @set_aside() == (old self).set_aside()

  paid = Amount.of(@paid + amount) else fail ScheduleError.too_much_paid
  if @owed() > 0 { @unpaid = unpaid_after(amount, @unpaid) }
  @paid = paid
}

fn unpaid_after(payment: Amount, milestones: [Milestone]) -> List<Milestone> {
  proved require milestones.all(milestone => milestone.amount > 0)
  claim total(result) == max(total(milestones) - payment, 0)
  claim is_paid_in_order(milestones, result) and result.all(milestone => milestone.amount > 0)

  var left: Money = payment, unpaid = List<Milestone>()
  for i, milestone in milestones {
    invariant left == max(payment - total(milestones[..i]), 0)

    part = min(left, milestone.amount)
    left -= part
    if part < milestone.amount {
      unpaid.push(Milestone { ..milestone, amount: milestone.amount - part })
    }
  }

  unpaid
}

pub fn Schedule.refund(edit self, amount: Amount) {
  claim fails == (amount > (old self).refund_due())
  claim if fails { identical(self, old self) } else { @refunded == old @refunded + amount }
  claim @price == old @price and @paid == old @paid
  claim @unpaid == old @unpaid and @owed() == (old self).owed()

  if amount > @refund_due() { fail ScheduleError.refund_not_due(@refund_due()) }
  @refunded += amount
}

// Spreads what's owed at the new price over the milestones that remain. One that names a feature
// may fall, but never rises. If nothing is owed, they're set aside until something is.
pub fn Schedule.reprice(edit self, price: NonNegativeMoney, dropped_features: Set<Text>) {
  spec kept = not_for(dropped_features, old @unpaid)

  claim @price == price and @paid == old @paid and @refunded == old @refunded
  claim is_fair_repricing(kept, @unpaid, @owed())
  claim raises_no_feature_milestone(old @unpaid, @unpaid)

  owed = @owed_at(price)
  remaining = @unpaid.filter(milestone => {
    not (milestone.feature is some(name) and dropped_features.has(name))
  })

  extra = owed - remaining.sum(milestone => Money(milestone.amount))
  @unpaid = if owed == 0 {
    remaining
  } else if extra <= 0 {
    lowered_to(owed, remaining)
  } else {
    raised_by(extra, remaining)
  }

  @price = price
}

// Fails unless these milestones add up to what would be owed at this price.
pub fn Schedule.check_total(self, price: NonNegativeMoney, milestones: [Milestone]) {
  claim succeeds == (total(milestones) == @owed_at(price))

  owed = @owed_at(price)
  if not add_up_to(owed, milestones) { fail ScheduleError.not_what_is_owed(owed) }
}

// Sets a new price, with these milestones in place of the unpaid ones, even if those are set aside.
pub fn Schedule.replace(edit self, price: NonNegativeMoney, milestones: [Milestone]) {
  proved require total(milestones) == @owed_at(price)
  claim @price == price and @paid == old @paid and @refunded == old @refunded
  claim @unpaid == milestones.filter(milestone => milestone.amount > 0)

  @unpaid = milestones.filter(milestone => milestone.amount > 0)
  @price = price
}

// Lowers the milestones in proportion, until they add up to what's owed.
fn lowered_to(owed: NonNegativeMoney, milestones: [Milestone]) -> List<Milestone> {
  proved require owed <= total(milestones)
  claim total(result) == owed
  claim is_fair_lowering(milestones, result) and result.all(milestone => milestone.amount > 0)
  claim raises_no_feature_milestone(milestones, result)

  weights = milestones.map(milestone => Money(milestone.amount))
  var lowered = List<Milestone>()
  for i, share in split(owed, weights) {
    invariant every milestone in lowered { is_share_of(milestones, owed, milestone) }

    if share > 0 { lowered.push(Milestone { ..milestones[i], amount: share }) }
  }

  lowered
}

// Shares an extra amount among the milestones that name no feature, in proportion. If there are
// none, it's due in a new one.
fn raised_by(extra: NonNegativeMoney, milestones: [Milestone]) -> List<Milestone> {
  proved require extra > 0, milestones.all(milestone => milestone.amount > 0)
  claim total(result) == total(milestones) + extra
  claim is_fair_raising(milestones, result) and result.all(milestone => milestone.amount > 0)
  claim raises_no_feature_milestone(milestones, result)

  weights = milestones.map(milestone => {
    if milestone.feature is none { Money(milestone.amount) } else { 0 }
  })

  var raised = copy milestones
  if weights.sum() == 0 {
    raised.push(Milestone { name: "Balance", amount: extra })
  } else {
    for i, share in split(extra, weights) { raised[i].amount += share }
  }

  raised
}

// Why `repayments_for` works. Lay the debts end to end along a ruler, and the credits beside them.
// A repayment is then where its sender's debt overlaps its receiver's credit. None of this runs.
part of repayment

// Where on the ruler someone's debt begins, and their credit.
spec fn debt_mark(balances: [Int], at: Int) -> Int {
  if 0 < at <= balances.size { debt_mark(balances, at - 1) + max(balances[at - 1], 0) } else { 0 }
}

spec fn credit_mark(balances: [Int], at: Int) -> Int {
  if 0 < at <= balances.size {
    credit_mark(balances, at - 1) + max(-balances[at - 1], 0)
  } else {
    0
  }
}

spec fn overlap(balances: [Int], sender: Int, receiver: Int) -> Int {
  start = max(debt_mark(balances, sender), credit_mark(balances, receiver))
  end = min(debt_mark(balances, sender + 1), credit_mark(balances, receiver + 1))
  max(end - start, 0)
}

pub spec fn are_repayments_for(repayments: [Repayment], balances: [Int]) -> Bool {
  are_repayments_until(repayments, balances, balances.size, 0)
}

spec fn are_repayments_until(
  repayments: [Repayment],
  balances: [Int],
  sender: Int,
  receiver: Int,
) -> Bool {
  every i in 0..balances.size {
    every j in 0..balances.size {
      amount_between(repayments, i, j)
        == if i < sender or (i == sender and j < receiver) { overlap(balances, i, j) } else { 0 }
    }
  }
}

// How far along the ruler the loop has got when it comes to this pair.
spec fn moved_before(balances: [Int], sender: Int, receiver: Int) -> Int {
  min(
    max(credit_mark(balances, receiver), debt_mark(balances, sender)),
    debt_mark(balances, sender + 1),
  )
}

// What's left of someone's balance beyond that point.
spec fn left_at(balances: [Int], at: Int, moved: Int) -> Int {
  debt = debt_mark(balances, at + 1) - max(debt_mark(balances, at), moved)
  credit = credit_mark(balances, at + 1) - max(credit_mark(balances, at), moved)
  max(debt, 0) - max(credit, 0)
}

spec fn is_left_at(left: [Int], balances: [Int], moved: Int) -> Bool {
  left.size == balances.size and every at, rest in left { rest == left_at(balances, at, moved) }
}

spec fn are_in_order(balances: [Int], i: Int, j: Int) -> Bool {
  debt_mark(balances, i) <= debt_mark(balances, j)
    and credit_mark(balances, i) <= credit_mark(balances, j)
}

proof fn marks_rise(balances: [Int]) {
  claim every j in 0..=balances.size {
    every i in 0..=j { are_in_order(balances, i, j) }
  }

  prove every j in 0..=balances.size {
    every i in 0..=j { are_in_order(balances, i, j) }
  } by {
    marks_rise_to(balances, j)
  }
}

proof fn marks_rise_to(balances: [Int], j: Int) {
  require 0 <= j <= balances.size
  claim every i in 0..=j { are_in_order(balances, i, j) }

  if j > 0 { marks_rise_to(balances, j - 1) }
}

proof fn marks_add_up(balances: [Int], at: Int) {
  require 0 <= at <= balances.size
  claim debt_mark(balances, at) - credit_mark(balances, at) == balances[..at].sum()

  if at > 0 { marks_add_up(balances, at - 1) }
}

// As much as fits both is their overlap, and paying it moves the loop on to the next pair.
proof fn one_step(balances: [Int], sender: Int, receiver: Int) {
  require 0 <= sender < balances.size and 0 <= receiver < balances.size

  spec moved = moved_before(balances, sender, receiver)
  spec amount = overlap(balances, sender, receiver)
  claim amount == max(min(left_at(balances, sender, moved), -left_at(balances, receiver, moved)), 0)
  claim if amount > 0 { balances[sender] > 0 > balances[receiver] }
  claim moved_before(balances, sender, receiver + 1) == moved + amount
  claim every at in 0..balances.size {
    left_at(balances, at, moved + amount)
      == left_at(balances, at, moved) - change_for(at, sender, receiver, amount)
  }

  marks_rise(balances)
}

// Paying all or part of a repayment cuts the same stretch out of the debts and the credits.
pub proof fn paying_keeps_other_repayments(
  before: [Int],
  after: [Int],
  was: [Repayment],
  now: [Repayment],
  sender: Int,
  receiver: Int,
  amount: Int,
) {
  require are_repayments_for(was, before)
    and are_repayments_for(now, after)
    and after.size == before.size
  require 0 <= sender < before.size and 0 <= receiver < before.size
  require 0 < amount <= amount_between(was, sender, receiver)
  require every at, balance in before {
    after[at] == balance - change_for(at, sender, receiver, amount)
  }

  claim every i in 0..before.size {
    every j in 0..before.size {
      amount_between(now, i, j)
        == amount_between(was, i, j) - (if i == sender and j == receiver { amount } else { 0 })
    }
  }

  marks_rise(before)
  prove amount <= overlap(before, sender, receiver)
  marks_shift(before, after, sender, receiver, amount, before.size)
}

proof fn marks_shift(
  before: [Int],
  after: [Int],
  sender: Int,
  receiver: Int,
  amount: Int,
  end: Int,
) {
  require after.size == before.size and 0 <= end <= before.size
  require 0 <= sender < before.size and 0 <= receiver < before.size
  require 0 < amount <= min(before[sender], -before[receiver])
  require every at, balance in before {
    after[at] == balance - change_for(at, sender, receiver, amount)
  }

  claim every at in 0..=end {
    debt_mark(after, at) == debt_mark(before, at) - (if at > sender { amount } else { 0 })
      and credit_mark(after, at)
        == credit_mark(before, at) - (if at > receiver { amount } else { 0 })
  }

  if end > 0 {
    marks_shift(before, after, sender, receiver, amount, end - 1)
  }
}

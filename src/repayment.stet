// Works out who is to pay whom, so that some balances all come to zero. It knows nothing of trips.
part repayment_proofs

import ./cost { Cents }

// What one person is to pay another, which the page and NOTES.md call a line of the plan. The
// people are indexes into the balances.
pub data Repayment { sender: Size, receiver: Size, amount: Cents }

// The first who owes pays the first who is owed, as much as fits both, and so on.
pub fn repayments_for(balances: [Cents]) -> List<Repayment> {
  require balances.sum() == 0
  claim are_repayments_for(result, balances)

  // Making the repayments brings every balance to exactly zero.
  claim every at, balance in balances { net_sent(result, at) == balance }

  // Nobody pays unless they owe, or is paid unless they're owed.
  claim every repayment in result {
    repayment.amount > 0
      and repayment.sender < balances.size
      and repayment.receiver < balances.size
      and balances[repayment.sender] > 0 > balances[repayment.receiver]
  }

  var left: List<Cents> = balances, repayments = List<Repayment>()
  proof marks_rise(balances)
  proof marks_add_up(balances, balances.size)
  for sender in 0..balances.size {
    invariant is_left_at(left, balances, debt_mark(balances, sender))
    invariant every at, balance in balances { net_sent(repayments, at) + left[at] == balance }
    invariant are_repayments_until(repayments, balances, sender, 0)

    for receiver in 0..balances.size {
      invariant is_left_at(left, balances, moved_before(balances, sender, receiver))
      invariant every at, balance in balances { net_sent(repayments, at) + left[at] == balance }
      invariant are_repayments_until(repayments, balances, sender, receiver)

      proof one_step(balances, sender, receiver)
      amount = min(left[sender], -left[receiver])
      if amount > 0 {
        repayments.push(Repayment { sender, receiver, amount })
        left[sender] -= amount
        left[receiver] += amount
      }
    }
  }

  repayments
}

// What these repayments have someone send, less what they have them receive.
pub spec fn net_sent(repayments: [Repayment], at: Int) -> Int {
  repayments.sum(it => change_for(at, it.sender, it.receiver, it.amount))
}

// How much a payment takes off someone's balance.
pub spec fn change_for(at: Int, sender: Int, receiver: Int, amount: Int) -> Int {
  (if at == sender { amount } else { 0 }) - (if at == receiver { amount } else { 0 })
}

pub spec fn amount_between(repayments: [Repayment], sender: Int, receiver: Int) -> Int {
  repayments.sum(it => if it.sender == sender and it.receiver == receiver { it.amount } else { 0 })
}

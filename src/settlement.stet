// Who is to pay whom, so that some balances all come to zero.
part settlement_proofs

import ./cost { Cents }

// The people are positions among the balances.
pub data Line { sender: Size, receiver: Size, amount: Cents }

// The first who owes pays the first who is owed, as much as fits both, and so on.
pub fn lines_for(balances: [Cents]) -> List<Line> {
  require balances.sum() == 0
  claim is_plan_for(result, balances)

  // Following the lines brings every balance to exactly zero.
  claim every at, balance in balances { net_sent(result, at) == balance }

  // Nobody pays unless they owe, or is paid unless they're owed.
  claim every line in result {
    line.amount > 0
      and line.sender < balances.size
      and line.receiver < balances.size
      and balances[line.sender] > 0 > balances[line.receiver]
  }

  var left: List<Cents> = balances, lines = List<Line>()
  proof marks_rise(balances)
  proof marks_add_up(balances, balances.size)
  for sender in 0..balances.size {
    invariant is_left_at(left, balances, debt_mark(balances, sender))
    invariant every at, balance in balances { net_sent(lines, at) + left[at] == balance }
    invariant is_plan_until(lines, balances, sender, 0)

    for receiver in 0..balances.size {
      invariant is_left_at(left, balances, moved_before(balances, sender, receiver))
      invariant every at, balance in balances { net_sent(lines, at) + left[at] == balance }
      invariant is_plan_until(lines, balances, sender, receiver)

      proof one_step(balances, sender, receiver)
      amount = min(left[sender], -left[receiver])
      if amount > 0 {
        lines.push(Line { sender, receiver, amount })
        left[sender] -= amount
        left[receiver] += amount
      }
    }
  }

  lines
}

// What these lines have someone send, less what they have them receive.
pub spec fn net_sent(lines: [Line], at: Int) -> Int {
  lines.sum(line => change_for(at, line.sender, line.receiver, line.amount))
}

// How much a payment takes off someone's balance.
pub spec fn change_for(at: Int, sender: Int, receiver: Int, amount: Int) -> Int {
  (if at == sender { amount } else { 0 }) - (if at == receiver { amount } else { 0 })
}

pub spec fn amount_between(lines: [Line], sender: Int, receiver: Int) -> Int {
  lines.sum(line => if line.sender == sender and line.receiver == receiver {
    line.amount
  } else {
    0
  })
}

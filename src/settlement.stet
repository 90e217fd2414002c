// Who is to pay whom, so that some balances all come to zero.
import ./cost { Cents }

// The people are positions among the balances.
pub data Line { sender: Size, receiver: Size, amount: Cents }

// The first who owes pays the first who is owed, as much as fits both, and so on.
pub fn lines_for(balances: [Cents]) -> List<Line> {
  var left: List<Cents> = balances, lines = List<Line>()
  for sender in 0..balances.size {
    for receiver in 0..balances.size {
      amount = min(left[sender], -left[receiver])
      if amount > 0 {
        lines.push(Line { sender, receiver, amount })
        left[sender] -= amount
        left[receiver] += amount
      }
    }
  }

  lines
}

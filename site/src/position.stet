// Tells someone what they're to pay or get.
import ../../share/names { isolated }
import ../../src/settling { Position, Summary }
import ../../src/trip { Currency }
import ../../src/trips { Heading }
import ./words { money }

pub view PositionCard(trip: Heading, summary: Summary) {
  live repayments = summary.plan else []

  <div class="card row">
    <PositionNotes position={summary.position} currency={trip.currency}>
      for i, repayment in @repayments key i {
        amount = money(repayment.amount, trip.currency)
        if repayment.sender.is_me {
          <small>"{amount} to {isolated(repayment.receiver.name)}"</small>
        } else if repayment.receiver.is_me {
          <small>"{amount} from {isolated(repayment.sender.name)}"</small>
        }
      }
    </PositionNotes>
    <a class="button end" href="/trips/{trip.id}/shares">"Settle up"</a>
  </div>
}

// `children` can say with whom they're to settle.
pub view PositionNotes(position: Position, currency: Currency, children: view()) {
  live to_people = position.balance - position.to_suppliers

  <div class="position">
    if @to_people > 0 {
      <b>"You're to pay {money(@to_people, currency)}"</b>
    } else if @to_people < 0 {
      <b>"You're to get {money(-@to_people, currency)}"</b>
    } else if position.balance == 0 and position.refunds.is_empty() {
      <b class="success">"You're settled"</b>
    }
    children()
    if position.to_suppliers > 0 {
      <b>"You're to pay suppliers {money(position.to_suppliers, currency)}"</b>
    }
    for i, refund in position.refunds key i {
      <span>
        "You have a refund of {money(refund.amount, currency)} to collect for {isolated(refund.title)}"
      </span>
    }
    if position.to_confirm > 0 {
      <span class="badge warning">
        "{position.to_confirm.with_noun("payment", "payments")} to confirm"
      </span>
    }
  </div>
}

// A party's payments, to suppliers and to each other.
import calls { Edit, ExportCall }
import server/scenarios { TestClient }
import ../cost { Amount }
import ../costs
import ../payments
import ../settling
import ../suppliers
import ../trip { Paid }
import ./party { Party, locked_party }
import ./samples { booked }

// Each has paid $200 for their own flight, which can still be canceled, and Ann for the chalet.
pub fn party_with_flights() -> Party {
  party = locked_party()
  party.ann.send(Server.costs.add(party.id, booked("Flights", 200, 9, :per_person).booking))
  for name in ["ann", "bo", "cy"] { pay_supplier(party, "Flights", name, 200) }
  pay_supplier(party, "Chalet", "ann", 900)
  party
}

// ## To suppliers

pub fn paying_call(party: Party, title: Str, person: Str, paid: Paid) -> ExportCall<Paid> {
  bills = party.ann.send(Server.suppliers.list(party.id))
  bill = bills.first_where(it => it.title == title) else panic("it isn't listed")
  was = bill.outlays.first_where(it => it.person == person)?.paid else 0
  Server.suppliers.set_paid(party.id, bill.id, person, Edit.of(was, paid))
}

pub fn pay_supplier(party: Party, title: Str, name: Str, paid: Paid) {
  _ = party.ann.send(paying_call(party, title, party.id_of(name), paid))
}

// Each refund to collect, in cents.
pub fn refunds(party: Party) -> Text {
  outlays = party.ann.send(Server.suppliers.list(party.id)).flat_map(bill => bill.outlays)
  outlays.filter(it => it.refund != 0).map(it => "{it.name} {it.refund}").join(", ")
}

// ## To each other

pub fn sending(party: Party, sender: Str, receiver: Str, amount: Amount) -> ExportCall<()> {
  Server.payments.record(party.id, party.id_of(sender), party.id_of(receiver), amount)
}

// The id of the first unconfirmed payment that they're shown.
pub fn awaited(party: Party, member: TestClient) -> Text {
  member.send(Server.payments.list(party.id, false, 1)).rows[0].id
}

// The payments that they're shown, in cents. Those that are unconfirmed come first, with a "?".
pub fn seen_by(party: Party, member: TestClient) -> Text {
  [(false, "?"), (true, "")]
    .flat_map(((is_confirmed, mark)) => {
      rows = member.send(Server.payments.list(party.id, is_confirmed, 1)).rows
      rows.map(it => Text("{it.transfer.sender}>{it.transfer.receiver} {it.transfer.amount}{mark}"))
    })
    .join(", ")
}

// The repayments that they're shown, in cents.
pub fn who_pays_whom(party: Party, member: TestClient) -> Text {
  repayments = member.send(Server.settling.summary(party.id)).plan else panic("there's no plan")
  repayments.map(it => "{it.sender.name}>{it.receiver.name} {it.amount}").join(", ")
}

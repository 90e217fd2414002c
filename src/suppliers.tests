import calls { Seen }
import server/scenarios
import ./cost { Booking }
import ./costs
import ./main { play }
import ./scenes/money { pay_supplier, paying_call, refunds }
import ./scenes/party { Party, cost_named, locked_party, rebook }
import ./scenes/samples { chalet }

with scenarios

fn dues(party: Party) -> List<Cents> {
  party.ann.send(Server.suppliers.list(party.id)).map(bill => bill.due)
}

test "only the organizer records what a supplier was paid, and not past the cost's total" {
  play(() => {
    party = locked_party()
    paying = paying_call(party, "Chalet", party.id_of("bo"), 900)
    expect party.bo.send(paying) fails e and e.kind is :forbidden
    expect dues(party) == [900_00, 300_00]
    _ = party.ann.send(paying)
    expect dues(party) == [0, 300_00]
    expect pay_supplier(party, "Chalet", "cy", 0.01) fails e
      and e.message.contains("past this cost's")
    expect party.ann.send(paying_call(party, "Van", "nobody", 1)) fails e
      and e.message == "They were never on this trip."
  })
}

test "a cost can't be removed until what was paid toward it is refunded" {
  play(() => {
    party = locked_party()
    removal = Server.costs.remove(party.id, Seen.of(cost_named(party.ann, party.id, "Chalet")))
    late = paying_call(party, "Chalet", party.id_of("bo"), 5)
    pay_supplier(party, "Chalet", "bo", 0.01)
    expect party.ann.send(late) fails e and e.code == "changed_elsewhere"
    expect party.ann.send(removal) fails e and e.message.contains("has been paid toward")
    pay_supplier(party, "Chalet", "bo", 0)
    party.ann.send(removal)
    expect party.ann.send(late) fails e and e.message == "That cost has been removed."
  })
}

test "an excess falls on those who paid over their share, and a figure can then only go down" {
  play(() => {
    party = locked_party()
    pay_supplier(party, "Chalet", "cy", 500)
    pay_supplier(party, "Chalet", "bo", 300)
    pay_supplier(party, "Chalet", "ann", 100)
    rebook(party.ann, party.id, Booking { ..chalet, amount: 600 })
    expect refunds(party) == "bo 10000, cy 20000" and dues(party) == [0, 300_00]
    expect pay_supplier(party, "Chalet", "ann", 100.01) fails e and e.kind is :invalid
    pay_supplier(party, "Chalet", "cy", 250)
    expect refunds(party) == "bo 5000"
  })
}

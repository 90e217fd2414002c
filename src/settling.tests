// Settling up, from the first payment to the last. The chalet is locked in, and the van is open.
import server/scenarios { TestClient }
import ./cost { Booking }
import ./leaving
import ./main { play }
import ./organizing
import ./payments
import ./scenes/money {
  awaited, party_with_flights, pay_supplier, refunds, seen_by, sending, who_pays_whom,
}
import ./scenes/party { Party, event_count, leave_at, locked_party, rebook, skip_days }
import ./scenes/samples { chalet }
import ./scenes/users { joined }
import ./shares

with scenarios

fn position(party: Party, member: TestClient) -> Position {
  member.send(Server.settling.summary(party.id)).position
}

fn paid_by_ann(party: Party) -> Cents { party.ann.send(Server.shares.payers(party.id))[0].paid }

const settled = Position { balance: 0, to_suppliers: 0, refunds: [], to_confirm: 0 }

test "the organizer collects for suppliers, and whoever paid one is paid back" {
  play(() => {
    party = locked_party()
    expect position(party, party.ann).to_suppliers == 1200_00
    expect who_pays_whom(party, party.bo) == "bo>ann 40000, cy>ann 40000"
    pay_supplier(party, "Chalet", "bo", 900)
    expect position(party, party.ann).to_suppliers == 300_00
    expect who_pays_whom(party, party.bo) == "ann>bo 10000, cy>bo 40000"
  })
}

test "a payment changes no figure until it's confirmed, and then counts once" {
  play(() => {
    party = locked_party()
    (id, ann, bo, cy) = (party.id, party.ann, party.bo, party.cy)
    pay_supplier(party, "Chalet", "ann", 900)
    (figures, events) = (ann.send(Server.shares.payers(id)), event_count(party))
    bo.send(sending(party, "bo", "ann", 150))
    payment = awaited(party, ann)
    for member in [bo, cy] {
      expect member.send(Server.payments.confirm(id, payment)) fails e and e.kind is :forbidden
    }

    expect ann.send(Server.shares.payers(id)) == figures
    expect who_pays_whom(party, ann) == "bo>ann 40000, cy>ann 40000"
    for _ in 0..2 { ann.send(Server.payments.confirm(id, payment)) }
    for member in [ann, bo, cy] {
      expect member.send(Server.payments.cancel(id, payment)) fails e
        and e.kind == if member.name == "cy" { :forbidden } else { :invalid }
    }

    expect paid_by_ann(party) == 750_00
      and who_pays_whom(party, ann) == "bo>ann 25000, cy>ann 40000"
    cy.send(sending(party, "cy", "ann", 400))
    ann.send(Server.payments.cancel(id, awaited(party, ann)))
    expect who_pays_whom(party, ann) == "bo>ann 25000, cy>ann 40000"
      and event_count(party) == events + 4

    ann.send(sending(party, "ann", "bo", 10))
    expect ann.send(Server.payments.confirm(id, awaited(party, ann))) fails e
      and e.kind is :forbidden
  })
}

test "someone who paid and was replaced is paid back by the newcomer, and sees only that" {
  play(() => {
    (party, di) = (locked_party(), joined("di"))
    pay_supplier(party, "Chalet", "ann", 900)
    party.ann.send(sending(party, "bo", "ann", 400))
    party.cy.send(sending(party, "cy", "ann", 1))
    expect party.bo.send(Server.leaving.outlook(party.id))?.balance == -100_00
    leave_at(party, party.bo, 300_00)
    expect who_pays_whom(party, party.bo) == "cy>ann 35000, cy>bo 10000"

    party.admit(di)
    expect who_pays_whom(party, party.ann) == "cy>ann 40000, di>bo 40000"
    expect who_pays_whom(party, party.bo) == "di>bo 40000"
      and seen_by(party, party.bo) == "bo>ann 40000"
    expect party.bo.send(Server.settling.summary(party.id)).members.map(it => it.name)
      == ["ann", "bo", "di"]

    di.send(sending(party, "di", "bo", 400))
    party.bo.send(Server.payments.confirm(party.id, awaited(party, party.bo)))
    expect position(party, party.bo) == settled
      and who_pays_whom(party, party.ann) == "cy>ann 40000"
  })
}

test "money that the organizer holds for suppliers goes with the job" {
  play(() => {
    party = locked_party()
    for name in ["bo", "cy"] { party.ann.send(sending(party, name, "ann", 400)) }
    expect paid_by_ann(party) == -800_00 and position(party, party.ann).balance == 1200_00
    expect who_pays_whom(party, party.ann) == ""
    pay_supplier(party, "Chalet", "ann", 900)
    expect who_pays_whom(party, party.ann) == ""
    party.ann.send(Server.organizing.hand_over(party.id, party.id_of("cy")))
    expect who_pays_whom(party, party.ann) == "ann>cy 30000"
  })
}

test "a leaver collects their own ticket from its supplier, and not from the others" {
  play(() => {
    party = party_with_flights()
    after = Position {
      ..settled,
      balance: 300_00,
      refunds: [Refund { title: "Flights", amount: 200_00 }],
    }

    expect party.bo.send(Server.leaving.outlook(party.id)) == after
    leave_at(party, party.bo, 300_00)
    expect position(party, party.bo) == after
    expect who_pays_whom(party, party.bo) == "bo>ann 30000, cy>ann 45000"
    pay_supplier(party, "Flights", "bo", 0)
    expect refunds(party) == "" and who_pays_whom(party, party.bo) == "bo>ann 30000, cy>ann 45000"
  })
}

test "a refund is a guess until the real one is recorded" {
  play(() => {
    party = locked_party()
    pay_supplier(party, "Chalet", "ann", 500)
    pay_supplier(party, "Chalet", "bo", 400)
    rebook(party.ann, party.id, Booking { ..chalet, amount: 450.01 })
    expect refunds(party) == "ann 34999, bo 10000"
    expect who_pays_whom(party, party.cy) == "cy>ann 20000, cy>bo 5000"
    pay_supplier(party, "Chalet", "bo", 0)
    expect refunds(party) == "ann 4999"
      and who_pays_whom(party, party.cy) == "bo>ann 25000, cy>ann 25000"
  })
}

test "paying part of a line changes no other, and both kinds of payment outlast the trip" {
  play(() => {
    party = locked_party()
    party.admit(joined("di"))
    pay_supplier(party, "Chalet", "cy", 500)
    pay_supplier(party, "Chalet", "di", 400)
    pay_supplier(party, "Van", "di", 300)
    expect who_pays_whom(party, party.ann) == "ann>cy 20000, ann>di 10000, bo>di 30000"
    skip_days(25)
    expect party.bo.send(Server.leaving.standing(party.id)) is :trip_over(_)
    party.ann.send(sending(party, "bo", "di", 250))
    expect who_pays_whom(party, party.ann) == "ann>cy 20000, ann>di 10000, bo>di 5000"
    pay_supplier(party, "Van", "di", 0)
    expect position(party, party.ann).to_suppliers == 300_00
  })
}

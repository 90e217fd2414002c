import calls { Seen }
import server/scenarios { stored_rows }
import ./cost { Booking }
import ./costs
import ./main { play }
import ./moving
import ./payments
import ./scenes/money { awaited, pay_supplier, sending }
import ./scenes/party { cost_named, leave_at, party_of_three, party_without_bo, rebook }
import ./scenes/samples { march, ski_week, van }

with scenarios

test "nobody but the organizer can do the organizer's jobs" {
  play(() => {
    party = party_of_three()
    (id, bo) = (party.id, party.bo)
    expect rebook(bo, id, Booking { ..van, amount: 1 }) fails e and e.kind is :forbidden
    renaming = Edit.of(ski_week, Plan { ..ski_week, name: "Bo's week" })
    expect bo.send(Server.organizing.change_plan(id, renaming)) fails e and e.kind is :forbidden
    expect bo.send(Server.moving.preview(id, march(21))) fails e and e.kind is :forbidden
    for call in [
      Server.moving.move(id, march(21)),
      Server.costs.add(id, van),
      Server.costs.remove(id, Seen.of(cost_named(bo, id, "Van"))),
      Server.organizing.hand_over(id, party.id_of("bo")),
      Server.organizing.replace_link(id),
      Server.organizing.delete(id),
    ] {
      expect bo.send(call) fails e and e.message == "Only the organizer can do that."
    }
  })
}

test "a trip isn't handed to someone who has left, or deleted while they owe" {
  play(() => {
    party = party_without_bo()
    leave_at(party, party.cy, 300_00)
    expect party.ann.send(Server.organizing.hand_over(party.id, party.id_of("bo"))) fails e
      and e.message == "Choose someone else who is still going."
    expect party.ann.send(Server.organizing.delete(party.id)) fails e
      and e.message.contains("can't be deleted")
  })
}

type Stake = balance | refund | unconfirmed_payment

test "a trip isn't deleted until those who have gone have nothing at stake" {
  stake = each(Stake.all)
  play(() => {
    party = party_of_three()
    rebook(party.ann, party.id, Booking { ..van, amount: 100, pricing: :per_person })
    pay_supplier(party, "Van", "ann", 100)
    match stake {
      :balance => party.ann.send(sending(party, "bo", "ann", 0.01))
      :refund => pay_supplier(party, "Van", "bo", 100)
      :unconfirmed_payment => party.bo.send(sending(party, "bo", "cy", 1))
    }

    for leaver in [party.bo, party.cy] { leave_at(party, leaver, 0) }
    deletion = Server.organizing.delete(party.id)
    expect party.ann.send(deletion) fails e and e.message.contains("can't be deleted")
    match stake {
      :balance => party.bo.send(sending(party, "ann", "bo", 0.01))
      :refund => pay_supplier(party, "Van", "bo", 0)
      :unconfirmed_payment =>
        party.ann.send(Server.payments.cancel(party.id, awaited(party, party.ann)))
    }

    party.ann.send(deletion)
    expect not stored_rows().any(row => row.table == "payments")
  })
}

import calls { Seen }
import test_tabs { css }
import server/scenarios { stored_rows }
import ./cost { Booking }
import ./costs
import ./joining
import ./main { play }
import ./moving
import ./payments
import ./scenes/money { awaited, pay_supplier, sending }
import ./scenes/party { booked_by, cost_named, leave_at, party_of_three, party_without_bo, rebook }
import ./scenes/samples { march, ski_week, van }
import ./scenes/users { joined }

with scenarios

test "nobody but the organizer can do the organizer's jobs" {
  play(() => {
    party = party_of_three()
    (id, bo) = (party.id, party.bo)
    expect rebook(bo, id, Booking { ..van, amount: 1 }) fails e and e.kind is :forbidden
    renaming = Edit.of(ski_week, Plan { ..ski_week, name: "Bo's week" })
    expect bo.send(Server.organizing.change_plan(id, renaming)) fails e and e.kind is :forbidden
    expect bo.send(Server.moving.preview(id, march(21))) fails e and e.kind is :forbidden
    for call in [
      Server.moving.move(id, march(21)),
      Server.costs.add(id, van),
      Server.costs.remove(id, Seen.of(cost_named(bo, id, "Van"))),
      Server.organizing.hand_over(id, party.id_of("bo")),
      Server.organizing.replace_link(id),
      Server.organizing.delete(id),
    ] {
      expect bo.send(call) fails e and e.message == "Only the organizer can do that."
    }
  })
}

test "a trip isn't handed to someone who has left, or deleted while they owe" {
  play(() => {
    party = party_without_bo()
    leave_at(party, party.cy, 300_00)
    expect party.ann.send(Server.organizing.hand_over(party.id, party.id_of("bo"))) fails e
      and e.message == "Choose someone else who is still going."
    expect party.ann.send(Server.organizing.delete(party.id)) fails e
      and e.message.contains("can't be deleted")
  })
}

type Stake = balance | refund | unconfirmed_payment

test "a trip isn't deleted until those who have gone have nothing at stake" {
  stake = each(Stake.all)
  play(() => {
    party = party_of_three()
    rebook(party.ann, party.id, Booking { ..van, amount: 100, pricing: :per_person })
    pay_supplier(party, "Van", "ann", 100)
    match stake {
      :balance => party.ann.send(sending(party, "bo", "ann", 0.01))
      :refund => pay_supplier(party, "Van", "bo", 100)
      :unconfirmed_payment => party.bo.send(sending(party, "bo", "cy", 1))
    }

    for leaver in [party.bo, party.cy] { leave_at(party, leaver, 0) }
    deletion = Server.organizing.delete(party.id)
    expect party.ann.send(deletion) fails e and e.message.contains("can't be deleted")
    match stake {
      :balance => party.bo.send(sending(party, "ann", "bo", 0.01))
      :refund => pay_supplier(party, "Van", "bo", 0)
      :unconfirmed_payment =>
        party.ann.send(Server.payments.cancel(party.id, awaited(party, party.ann)))
    }

    party.ann.send(deletion)
    expect not stored_rows().any(row => row.table == "payments")
  })
}

test "the organizer edits the plan, replaces the link and hands over" with test_tabs {
  play(() => {
    party = party_of_three()
    tab = party.open(party.ann)
    expect not tab.is_visible("I can't make it")
    tab.click("Settings")
    tab.type("Name", "Spa day")
    tab.type("First day", "2027-03-03")
    tab.type("Last day", "2027-03-03")
    tab.click("Save")
    expect tab.is_visible("The trip can't end before the last day to cancel Van.")
    tab.type("Last day", "2027-03-04")
    tab.click("Save")
    expect tab.texts(css("h1")) == ["Spa day"]

    tab.click("Replace the link")
    tab.click("Replace")
    (di, new_code) = (joined("di"), Text(tab.value("Invitation link").cut_last('/').1 else ""))
    expect di.send(Server.joining.invitation(party.id, party.code)) fails e and e.kind is :not_found
    expect di.send(Server.joining.invitation(party.id, new_code)).trip.plan.ends == march(4)

    tab.type("New organizer", party.id_of("bo"))
    tab.click("Hand over")
    tab.click("Yes, hand it over")
    expect tab.is_visible("I can't make it") and not tab.is_visible("Settings")
    party.bo.send(Server.costs.add(party.id, van))
  })
}

test "an organizer deletes a trip that nobody has joined" with test_tabs {
  play(() => {
    ann = joined("ann")
    tab = ann.open_tab("/trips/{booked_by(ann)}/settings")
    tab.click("Delete this trip")
    tab.click("Delete")
    expect tab.is_visible("No trips yet")
  })
}

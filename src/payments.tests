import tasks
import server/scenarios { TestClient, kill, start }
import ./main { play }
import ./organizing
import ./scenes/money { awaited, seen_by, sending, who_pays_whom }
import ./scenes/party {
  Party, event_count, leave_at, open_party, party_of_three, planned_by, skip_days,
}
import ./scenes/users { joined }
import ./shares

with scenarios

test "a payment counts at once if its receiver records it, or an organizer who didn't send it" {
  play(() => {
    party = party_of_three()
    party.bo.send(sending(party, "bo", "cy", 1))
    party.cy.send(sending(party, "bo", "cy", 2))
    party.ann.send(sending(party, "bo", "cy", 3))
    party.ann.send(sending(party, "ann", "bo", 4))
    expect party.cy.send(sending(party, "bo", "ann", 5)) fails e and e.kind is :forbidden
    expect party.ann.send(sending(party, "ann", "ann", 6)) fails e
      and e.message == "Choose two different people."
    expect party.ann.send(Server.payments.record(party.id, "nobody", party.id_of("ann"), 7)) fails e
      and e.message == "They were never on this trip."
    expect seen_by(party, party.ann) == "ann>bo 400?, bo>cy 100?, bo>cy 300, bo>cy 200"
    expect seen_by(party, party.cy) == "bo>cy 100?, ann>bo 400?, bo>cy 300, bo>cy 200"
  })
}

test "a sender who becomes the organizer still can't confirm, and nor can the last organizer" {
  play(() => {
    party = party_of_three()
    party.bo.send(sending(party, "bo", "cy", 1))
    party.ann.send(Server.organizing.hand_over(party.id, party.id_of("bo")))
    payment = awaited(party, party.bo)
    for member in [party.ann, party.bo] {
      expect member.send(Server.payments.confirm(party.id, payment)) fails e
        and e.kind is :forbidden
    }

    expect party.ann.send(Server.payments.cancel(party.id, payment)) fails e
      and e.kind is :forbidden
  })
}

test "of two who confirm and two who cancel at the same time, one side wins, once and for good" {
  play(() => {
    party = party_of_three()
    party.bo.send(sending(party, "bo", "cy", 1))
    (payment, events) = (awaited(party, party.bo), event_count(party))
    (yes, no) =
      (Server.payments.confirm(party.id, payment), Server.payments.cancel(party.id, payment))
    racing = [(party.ann, yes), (party.bo, no), (party.cy, yes), (party.cy, no)]
    are_done = simulate(only: [], () => {
      tasks.map_index(4, i => racing[i].0.post_call(racing[i].1).status() == 200)
    })

    is_confirmed = are_done[0]
    expect are_done == [is_confirmed, not is_confirmed, is_confirmed, not is_confirmed]
    kill()
    start([])
    expect seen_by(party, party.bo) == if is_confirmed { "bo>cy 100" } else { "" }
    expect event_count(party) == events + 1
  })
}

test "someone who has gone handles their own payments, and can't tell that there are others" {
  play(() => {
    party = party_of_three()
    party.cy.send(sending(party, "cy", "ann", 1))
    cys = awaited(party, party.cy)
    (to_bo, from_bo) = (sending(party, "ann", "bo", 2), sending(party, "bo", "cy", 3))
    party.bo.send(from_bo)
    leave_at(party, party.bo, 0)
    party.ann.send(to_bo)
    expect seen_by(party, party.bo) == "ann>bo 200?, bo>cy 300?"
    party.bo.send(Server.payments.confirm(party.id, awaited(party, party.bo)))
    party.bo.send(Server.payments.cancel(party.id, awaited(party, party.bo)))
    expect seen_by(party, party.bo) == "ann>bo 200"
    for guess in [cys, "none"] {
      for call in [
        Server.payments.confirm(party.id, guess),
        Server.payments.cancel(party.id, guess),
      ] {
        expect party.bo.send(call) fails e and e.message == "There's no such payment."
      }
    }
  })
}

// Anyone can learn an id like this one from another trip.
fn id_of_a_stranger() -> Text {
  ed = joined("ed")
  ed.send(Server.shares.payers(planned_by(ed)))[0].id
}

// How the member is answered as they record a cent to `other`, and then a cent from them.
fn answers_to(party: Party, member: TestClient, own_id: Text, other: Text) -> List<Text> {
  [(own_id, other), (other, own_id)].map(((sender, receiver)) => {
    reply = member.post_call(Server.payments.record(party.id, sender, receiver, 0.01))
    Text("{reply.status()} {reply.body}")
  })
}

test "someone who has gone records a payment only with those who are named on their own page" {
  play(() => {
    (party, ed) = (open_party(), id_of_a_stranger())
    (bo, cy) = (party.id_of("bo"), party.id_of("cy"))
    party.ann.send(sending(party, "cy", "ann", 100))
    leave_at(party, party.cy, 0)
    party.admit(joined("di"))
    expect who_pays_whom(party, party.ann) == "bo>ann 40000, di>ann 30000, di>cy 10000"
    for name in ["ann", "di"] { party.cy.send(sending(party, "cy", name, 1)) }

    (refusals, events) = (answers_to(party, party.cy, cy, ed), event_count(party))
    expect refusals.all(it => it.starts_with("400") and it.contains("never on this trip"))
    expect answers_to(party, party.cy, cy, bo) == refusals and event_count(party) == events

    // A payment names him until it's canceled.
    party.bo.send(sending(party, "bo", "cy", 5))
    party.cy.send(Server.payments.cancel(party.id, awaited(party, party.cy)))
    expect answers_to(party, party.cy, cy, bo) == refusals
    party.bo.send(sending(party, "bo", "cy", 5))
    party.cy.send(sending(party, "cy", "bo", 2))
    party.cy.send(sending(party, "bo", "cy", 3))
    expect seen_by(party, party.cy)
      == "bo>cy 500?, cy>bo 200?, cy>di 100?, cy>ann 100?, bo>cy 300, cy>ann 10000"
  })
}

test "someone in line records a payment with anyone, and once released, with nobody unnamed" {
  play(() => {
    party = party_of_three()
    (to_ann, to_cy) = (sending(party, "bo", "ann", 1), sending(party, "bo", "cy", 1))
    skip_days(2)
    leave_at(party, party.bo, 300_00)
    party.bo.send(to_cy)
    party.bo.send(Server.payments.cancel(party.id, awaited(party, party.bo)))
    party.admit(joined("di"))
    for call in [to_ann, to_cy] {
      expect party.bo.send(call) fails e and e.message == "They were never on this trip."
    }
  })
}

test "at their limit of payments, someone who has gone still can't tell who has joined" {
  set_time_limit(2m)
  play(() => {
    (party, ed) = (party_of_three(), id_of_a_stranger())
    (bo, cy, call) = (party.id_of("bo"), party.id_of("cy"), sending(party, "cy", "ann", 1))
    for _ in 0..500 { party.cy.send(call) }
    leave_at(party, party.cy, 0)
    expect party.cy.send(call) fails e and e.message.contains("up to 500 payments")
    expect answers_to(party, party.cy, cy, bo) == answers_to(party, party.cy, cy, ed)
  })
}

test "each person records up to 500 payments, which come in pages" {
  set_time_limit(2m)
  play(() => {
    party = party_of_three()
    party.bo.send(sending(party, "bo", "cy", 10_000_000))
    call = sending(party, "bo", "cy", 0.01)
    for _ in 1..500 { party.bo.send(call) }
    last = party.cy.send(Server.payments.list(party.id, false, 21))
    expect (last.number, last.rows.size) == (20, 25)
      and last.rows.last()?.transfer.amount == 10_000_000_00
    party.bo.send(Server.payments.cancel(party.id, awaited(party, party.bo)))
    expect party.bo.send(call) fails e and e.message.contains("up to 500 payments")
    party.cy.send(call)
  })
}
